// What can go wrong. The words are in play/ad_libs.stet.
import ./cues { Cue, Version }
import ./horse { HeadAct, Horse, Mark, RearAct }

// A mishap that wrecks a piece of scenery renames it for the rest of the night.
pub table Mishap | wrecks: Mark? = none | wreckage: Str = "" {
  gate           | :gate                | "fallen gate"
  pump           | :pump                | "gushing pump"
  haystack       | :haystack            | "flat haystack"
  tower          | :tower               | "leaning tower"
  bustle
  wig
  curtsy
  concertina
  stretch
  denial
  confession
  glue
  waking
}

// The shapes that the horse makes when its ends disagree.
pub table tangle(head: HeadAct, rear: RearAct) -> Mishap? {
  :bow            | :dance => :curtsy
  :bow            | :trot  => :concertina
  :left or :right | :sit   => :stretch
  _               | _      => none
}

// One beat of the play. The horse began it at `from`, and `is_given` says that the cast had already
// given the cue, since nobody can answer a question wrongly before it's asked.
pub data Situation { horse: Horse, from: Mark, cue: Cue, version: Version, is_given: Bool }

pub fn Mishap.happens(self, now: Situation) -> Bool {
  horse = now.horse
  kicks = horse.rear == :kick
  is_stuck = horse.rear == :trot and horse.head is :left | :right and horse.mark == now.from
  is_first = now.version == :first
  may_kick_tower = now.cue == :door and (is_first or not now.is_given)
  match self {
    :gate => horse.mark == :gate and (kicks or is_stuck)
    :pump => horse.mark == :pump and kicks
    :haystack => horse.mark == :haystack and (kicks or horse.rear == :sit)
    :tower => horse.mark == :tower and (is_stuck or (kicks and not may_kick_tower))
    :bustle => horse.mark == :trapdoor and kicks
    :wig => horse.mark == :trapdoor and horse.head == :bite
    :curtsy | :concertina | :stretch => tangle(horse.head, horse.rear) == self
    :denial => now.is_given and now.cue == :witness and is_first and horse.head == :shake
    :confession => now.is_given and now.cue == :witness and not is_first and horse.head == :nod
    :glue => now.is_given
      and now.cue == :offer
      and horse.head == if is_first { :nod } else { :shake }
    :waking => now.is_given and now.cue == :key and horse.head == :neigh
  }
}
