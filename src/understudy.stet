// Proves that every cue can be managed, by playing it. The game itself never calls this.
import ./cues { Cue, Version }
import ./glimpses { Errand, Glimpse, Pose, errand_for, glimpse }
import ./horse { Command, HeadAct, Horse, Mark, RearAct }
import ./performance { Performance }

// A cue stays within reach after this many wasted beats, which is enough to go and listen to the
// cue, and come back to see where to go.
const spare_beats = 2

// Plays the current cue to its end, and returns whether it was managed. The horse may be anywhere,
// doing anything, after any mishaps.
pub fn manages(edit show: Performance) -> Bool {
  require show.cue is not none and show.calls <= 1 + spare_beats
  claim result
  claim terminates

  if not show.is_cue_given() { _ = show.play(:wait) }
  cue = show.cue else panic("a cue can't end as it's given")
  version = cue.version_in(show.script_number)
  loop {
    invariant show.cue == cue
      and cue.version_in(show.script_number) == version
      and show.is_cue_given()
    invariant show.calls + beats_needed(cue, version, show.spot, show.horse) <= cue.patience + 1
    decreases show.beats_left()

    match show.play(next_move(errand_for(cue, version).pose, show.spot, show.horse)).progress {
      :managed => return true
      :covered => return false
      :called(_) | :holding(_) => {}
    }
  }
}

// Plays the current cue knowing only what's printed from now on. It doesn't know which end it's in,
// what either end was left doing or what the cue is, and it may already have wasted a beat.
pub fn manages_by_glimpses(edit show: Performance) -> Bool {
  require show.cue is not none and show.calls <= 1
  claim result
  claim terminates
  claim never panics

  cue = show.cue else panic("the curtain is down")
  spec version = cue.version_in(show.script_number)
  var understudy = Understudy.new()
  loop {
    invariant show.cue == cue and cue.version_in(show.script_number) == version
    invariant understudy.is_right_about(show)
    invariant understudy.is_in_time(cue, show)
    decreases show.beats_left()

    proof each_move_helps(cue, version, show.spot, show.horse)
    turn = show.play(understudy.next_move())
    if turn.progress is :managed | :covered { return turn.progress == :managed }

    proof there_is_time(cue, version, show.spot, show.horse)
    understudy.learn(glimpse(turn, show))
  }
}

// What a player has gathered since the last cue ended. No method of it is given the Performance.
pub type Understudy {
  horse: Horse = Horse {},
  has_looked: Bool = false,
  target: Mark? = none,
  errand: Errand? = none,
}

pub fn Understudy.new() -> Understudy { Understudy {} }

pub fn Understudy.learn(edit self, glimpse: Glimpse) {
  match glimpse {
    :from_head(head, mark, target) => {
      @horse = Horse { ..@horse, occupied: :head, head, mark }
      @has_looked = true
      @target = target
    }
    :from_rear(rear, mark, errand) => {
      @horse = Horse { ..@horse, occupied: :rear, rear, mark }
      @errand = errand else @errand
    }
  }
}

// Two wriggles show it both ends, and then it knows all that it needs.
pub fn Understudy.next_move(self) -> Command {
  if @has_looked and @errand is some(errand) {
    return next_move(errand.pose, errand.place else @target, @horse)
  }

  :wriggle
}

// Travel to the spot, and then strike the cue's pose.
fn goal(pose: Pose, spot: Mark?, horse: Horse) -> Pose {
  if spot is some(mark) and mark != horse.mark {
    return Pose { head: if Int(mark) < Int(horse.mark) { :left } else { :right }, rear: :trot }
  }

  pose
}

// Puts this end right first, and then the other.
fn next_move(wanted: Pose, spot: Mark?, horse: Horse) -> Command {
  pose = goal(wanted, spot, horse)
  if horse.occupied == :head and horse.head != pose.head { return :tell_head(pose.head) }
  if horse.occupied == :rear and horse.rear != pose.rear { return :tell_rear(pose.rear) }
  if horse.head == pose.head and horse.rear == pose.rear { :wait } else { :wriggle }
}

// At most how many beats `next_move` takes to meet the cue.
spec fn beats_needed(cue: Cue, version: Version, spot: Mark?, horse: Horse) -> Int {
  pose = goal(errand_for(cue, version).pose, spot, horse)
  head_is_wrong = horse.head != pose.head
  rear_is_wrong = horse.rear != pose.rear
  this_end = Int(if horse.occupied == :head { head_is_wrong } else { rear_is_wrong })
  other_is_wrong = if horse.occupied == :head { rear_is_wrong } else { head_is_wrong }
  if spot is some(mark) and mark != horse.mark {
    posing = if cue == :entrance { 0 } else { 3 }
    if not other_is_wrong { return (Int(mark) - Int(horse.mark)).abs() + posing }

    // Until both ends are right, the horse may drift as far off as the stage allows.
    return this_end + 1 + max(Int(mark), Int(Mark.tower) - Int(mark)) + posing
  }

  max(this_end + 2 * Int(other_is_wrong), 1)
}

// Whatever it has gathered is still true.
spec fn Understudy.is_right_about(self, show: Performance) -> Bool {
  target = if show.cue is some(:key | :speech) { show.spot } else { none }
  knows_head = @horse.head == show.horse.head and @target == target
  knows_rear = @horse.rear == show.horse.rear
    and show.cue is some(cue)
    and @errand == errand_for(cue, cue.version_in(show.script_number))
  knows_place = @horse.occupied == show.horse.occupied and @horse.mark == show.horse.mark
  (not @has_looked or (knows_head and knows_place and show.is_cue_given()))
    and (@errand is none or (knows_rear and knows_place and show.is_cue_given()))
}

// Finding things out uses up no more than the spare beats.
spec fn Understudy.is_in_time(self, cue: Cue, show: Performance) -> Bool {
  version = cue.version_in(show.script_number)
  if @has_looked and @errand is not none {
    return show.calls + beats_needed(cue, version, show.spot, show.horse) <= cue.patience + 1
  }

  // A horse that's already comforting Posy hears no errand, and loses no time by wriggling.
  if cue == :speech and show.is_cue_given() and cue.is_met(version, show.horse, show.spot) {
    return show.calls <= 1 + spare_beats
  }

  if @has_looked { return show.calls <= 2 and show.horse.occupied == :head }
  if @errand is not none { return show.calls <= 2 and show.horse.occupied == :rear }
  show.calls <= 1
}

proof fn each_move_helps(cue: Cue, version: Version, spot: Mark?, horse: Horse) {
  claim if any mark: Mark { spot == cue.spot(mark) } {
    next = horse.after(next_move(errand_for(cue, version).pose, spot, horse))
    if cue.is_met(version, next, spot) {
      cue.hold == 0
        or beats_needed(cue, version, spot, next) <= beats_needed(cue, version, spot, horse)
    } else {
      beats_needed(cue, version, spot, next) < beats_needed(cue, version, spot, horse)
    }
  } by {
    cases cue
  }
}

proof fn there_is_time(cue: Cue, version: Version, spot: Mark?, horse: Horse) {
  claim if any mark: Mark { spot == cue.spot(mark) } {
    1 <= beats_needed(cue, version, spot, horse) <= cue.patience - spare_beats
  } by {
    cases cue
  }
}
