// Proves that every cue can be managed, by playing it. The game itself never calls this.
import ./cues { Cue }
import ./horse { Command, HeadAct, Horse, Mark, RearAct }
import ./performance { Performance }

// A cue stays within reach after this many wasted beats, which is enough to go and listen to the
// cue, and come back to see where to go.
const spare_beats = 2

// Plays the current cue to its end, and returns whether it was managed. The horse may be anywhere,
// doing anything, after any mishaps.
pub fn manages(edit show: Performance) -> Bool {
  require show.cue is not none and show.calls <= 1 + spare_beats
  claim result
  claim terminates

  if show.calls == 0 { _ = show.play(:wait) }
  cue = show.cue else panic("a cue can't end as it's given")
  loop {
    invariant show.cue == cue and show.calls > 0
    invariant show.calls + beats_needed(cue, show.spot, show.horse) <= cue.patience + 1
    decreases show.beats_left()

    match show.play(next_move(cue, show.spot, show.horse)).progress {
      :managed => return true
      :covered => return false
      :called(_) | :holding(_) => {}
    }
  }
}

data Pose { head: HeadAct = :still, rear: RearAct = :still }

table pose_for(cue: Cue) -> Pose {
  :entrance or :speech => Pose {}
  :witness             => Pose { head: :nod }
  :offer               => Pose { head: :shake }
  :hornpipe            => Pose { head: :neigh, rear: :dance }
  :key                 => Pose { head: :bite }
  :door                => Pose { rear: :kick }
  :tunnel              => Pose { rear: :sit }
  :polka               => Pose { rear: :dance }
  :bow                 => Pose { head: :bow }
}

// Travel to the spot, and then strike the cue's pose.
fn goal(cue: Cue, spot: Mark?, horse: Horse) -> Pose {
  if spot is some(mark) and mark != horse.mark {
    return Pose { head: if Int(mark) < Int(horse.mark) { :left } else { :right }, rear: :trot }
  }

  pose_for(cue)
}

// Puts this end right first, and then the other.
fn next_move(cue: Cue, spot: Mark?, horse: Horse) -> Command {
  pose = goal(cue, spot, horse)
  if horse.occupied == :head and horse.head != pose.head { return :tell_head(pose.head) }
  if horse.occupied == :rear and horse.rear != pose.rear { return :tell_rear(pose.rear) }
  if horse.head == pose.head and horse.rear == pose.rear { :wait } else { :wriggle }
}

// At most how many beats `next_move` takes to meet the cue.
spec fn beats_needed(cue: Cue, spot: Mark?, horse: Horse) -> Int {
  pose = goal(cue, spot, horse)
  head_is_wrong = horse.head != pose.head
  rear_is_wrong = horse.rear != pose.rear
  this_end = Int(if horse.occupied == :head { head_is_wrong } else { rear_is_wrong })
  other_is_wrong = if horse.occupied == :head { rear_is_wrong } else { head_is_wrong }
  if spot is some(mark) and mark != horse.mark {
    posing = if cue == :entrance { 0 } else { 3 }
    if not other_is_wrong { return (Int(mark) - Int(horse.mark)).abs() + posing }

    // Until both ends are right, the horse may drift as far off as the stage allows.
    return this_end + 1 + max(Int(mark), Int(Mark.tower) - Int(mark)) + posing
  }

  max(this_end + 2 * Int(other_is_wrong), 1)
}
