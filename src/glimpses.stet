// As much of each answer as the understudy is allowed to know. The game itself never calls this.
// glimpses.tests reads the same facts out of the words that are printed.
import ./cues { Cue, Version }
import ./horse { HeadAct, Mark, RearAct }
import ./performance { Performance, Turn }

pub data Pose { head: HeadAct = :still, rear: RearAct = :still }

// What the cast asks for, and where, if they name a place.
pub data Errand { pose: Pose, place: Mark? = none }

pub table errand_for(cue: Cue, version: Version) -> Errand {
  :entrance | _       => Errand { pose: Pose {}, place: :trapdoor }
  :witness  | :first  => Errand { pose: Pose { head: :nod } }
  :witness  | :second => Errand { pose: Pose { head: :shake } }
  :offer    | :first  => Errand { pose: Pose { head: :shake } }
  :offer    | :second => Errand { pose: Pose { head: :nod } }
  :hornpipe | :first  => Errand { pose: Pose { head: :neigh, rear: :dance } }
  :hornpipe | :second => Errand { pose: Pose { head: :neigh, rear: :swish } }
  :key      | _       => Errand { pose: Pose { head: :bite } }
  :door     | :first  => Errand { pose: Pose { rear: :kick }, place: :tower }
  :door     | :second => Errand { pose: Pose { head: :bite }, place: :tower }
  :tunnel   | _       => Errand { pose: Pose { rear: :sit }, place: :trapdoor }
  :speech   | _       => Errand { pose: Pose {} }
  :polka    | _       => Errand { pose: Pose { rear: :dance } }
  :bow      | _       => Errand { pose: Pose { head: :bow } }
}

// Each end is told its own instruction, and where the horse is. Only the head is shown the
// `target`, which is the key or Posy, and only the rear hears the errand.
pub type Glimpse =
  | from_head(act: HeadAct, mark: Mark, target: Mark?)
  | from_rear(act: RearAct, mark: Mark, errand: Errand?)

// `show` is how the turn left things.
pub fn glimpse(turn: Turn, show: Performance) -> Glimpse {
  horse = show.horse
  target: Mark? = if show.cue is some(:key | :speech) { show.spot } else { none }
  errand: Errand? = if turn.progress is :called(_) {
    errand_for(turn.cue, turn.version)
  } else {
    none
  }

  match horse.occupied {
    :head => :from_head(horse.head, horse.mark, target)
    :rear => :from_rear(horse.rear, horse.mark, errand)
  }
}
