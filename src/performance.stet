// Where the play has got to, and how one command moves it on.
import ./cues { Cue, ScriptNumber, Version }
import ./horse { Command, Horse, Mark }
import ./mishaps { Mishap, Situation }

// These are upper bounds, in beats, and only claims use them.
const longest_cue = 16
pub const longest_night = longest_cue * Cue.all.size

pub type Performance {
  pub readonly script_number: ScriptNumber = 1,
  pub readonly horse: Horse = Horse {},
  pub readonly cue: Cue? = Cue.entrance,        // This is none once the curtain is down.
  pub readonly calls: Int = 0,                  // How many times the cast has given this cue.
  pub readonly held: Int = 0,                   // How many beats of its hold the horse has done.
  pub readonly spot: Mark? = none,              // Where the cue wants the horse, if it matters.
  pub readonly earlier: List<Horse> = [],       // The horse on each beat of this cue so far.
  pub readonly accidents: List<Accident> = [],  // Each mishap is here at most once.
  pub readonly outcomes: List<Outcome> = [],
  pub readonly wriggles: Int = 0,
}
  claim 0 <= @calls <= if @cue is some(cue) { cue.patience } else { 0 }
  claim 0 <= @held <= if @cue is some(cue) and @is_cue_given() { cue.hold } else { 0 }
  claim if @cue is some(cue) and @is_cue_given() {
    any mark: Mark { @spot == cue.spot(mark) }
  }
  claim every mishap: Mishap { @accidents.count(accident => accident.mishap == mishap) <= 1 }
  claim 0
    <= @wriggles
    <= if @cue is some(cue) { longest_cue * Int(cue) + @calls + @held } else { longest_night }

pub data Accident { mishap: Mishap, cue: Cue, version: Version }

// How a cue ended, how the horse stood at that moment, and how it stood on each beat before.
pub data Outcome {
  cue: Cue,
  version: Version,
  is_managed: Bool,
  held: Int,
  horse: Horse,
  earlier: List<Horse>,
}

// `called` counts from 0, which is the cue as it's written. The rest are the cast's ad libs.
pub type Progress = called(Int) | holding(Int) | managed | covered

// What one command led to. `mishaps` has those that happened for the first time.
pub data Turn { cue: Cue, version: Version, spot: Mark?, progress: Progress, mishaps: List<Mishap> }

pub fn Performance.new(script_number: ScriptNumber) -> Performance { Performance { script_number } }

// Whether the cast has given the current cue. If not, the next beat is the free one that gives it.
pub fn Performance.is_cue_given(self) -> Bool {
  // Other claims call this as the code does. This one keeps a slip here from changing them too.
  claim result == (@calls != 0)

  @calls > 0
}

pub fn Performance.has_had(self, mishap: Mishap) -> Bool {
  @accidents.any(accident => accident.mishap == mishap)
}

// Whether the two are the same in everything but their script's number.
pub spec fn Performance.is_twin_of(self, other: Performance) -> Bool {
  self == Performance { ..other, script_number: @script_number }
}

// No performance can go on for more commands than this.
pub spec fn Performance.beats_left(self) -> Int {
  claim 0 <= result <= longest_night
  claim (result == 0) == (@cue is none)

  cue = @cue else return 0
  longest_cue * (Cue.all.size - Int(cue)) - @calls - @held
}

// `play` as a value, for claims, which can't make a call that edits.
pub fn Performance.after(self, command: Command) -> Performance {
  require @cue is not none

  var next = self
  _ = next.play(command)
  next
}

pub fn Performance.play(edit self, command: Command) -> Turn {
  require @cue is not none

  // The play never touches the horse's instructions. Only the actor does.
  claim @horse == (old @horse).after(command)

  // The script stays the same all night, and each cue is played as that script has it.
  claim @script_number == old @script_number
  claim result.version == result.cue.version_in(@script_number)

  // Every command brings the curtain nearer, and nothing skips a cue or ends the play early.
  claim @beats_left() < (old self).beats_left()
  claim result.cue == old @cue
  claim if result.progress is :called(_) | :holding(_) {
    @cue == old @cue
  } else if @cue is some(next) {
    Int(next) == Int(result.cue) + 1
  } else {
    result.cue == :bow
  }

  // Posy dries away from the horse, and stays where she is. She is helped exactly when the horse is
  // beside her with both ends quiet, and it takes three such beats.
  claim if result.cue == :speech {
    is_helped = result.progress is :holding(_) | :managed
    is_quiet = @horse.head is :still | :nuzzle | :bow and @horse.rear is :still | :sit
    if not (old self).is_cue_given() {
      result.spot is some(spot) and spot != @horse.mark and @spot == spot and not is_helped
    } else {
      result.spot == old @spot
        and is_helped == (is_quiet and result.spot == @horse.mark)
        and (result.progress == :managed) == (is_helped and old @held == 2)
        and if @cue == :speech { @spot == old @spot and @held == old @held + Int(is_helped) }
    }
  }

  // The record that the couple go by gains just what happened in this beat, and loses nothing.
  claim @wriggles == old @wriggles + if @horse.occupied == old @horse.occupied { 0 } else { 1 }
  claim @accidents
    == old @accidents
      + result.mishaps.map(mishap => Accident { mishap, cue: result.cue, version: result.version })
  claim every mishap: Mishap {
    result.mishaps.has(mishap)
      == (not (old self).has_had(mishap) and mishap.happens(Situation {
        horse: @horse,
        from: old @horse.mark,
        cue: result.cue,
        version: result.version,
        is_given: (old self).is_cue_given(),
      }))
  }

  claim if @cue == old @cue {
    @outcomes == old @outcomes and @earlier == old @earlier + [@horse]
  } else {
    outcome = Outcome {
      cue: result.cue,
      version: result.version,
      is_managed: result.cue.is_met(result.version, @horse, result.spot),
      held: old @held,
      horse: @horse,
      earlier: old @earlier,
    }

    @outcomes == old @outcomes + [outcome] and @earlier.is_empty()
  }

  // The cast plays a cue as managed exactly when it goes on the record as managed.
  claim if result.progress is :managed | :covered {
    @outcomes.last()?.is_managed == (result.progress == :managed)
  }

  cue = @cue else panic("the curtain is down")
  version = cue.version_in(@script_number)
  now = Situation {
    horse: @horse.after(command),
    from: @horse.mark,
    cue,
    version,
    is_given: @is_cue_given(),
  }

  mishaps = Mishap.all.filter(mishap => mishap.happens(now) and not @has_had(mishap))
  @accidents += mishaps.map(mishap => Accident { mishap, cue, version })
  @horse = now.horse
  if command == :wriggle { @wriggles += 1 }
  if not now.is_given { @spot = cue.spot(@horse.mark) }
  spot = @spot

  // A cue can't be met before it's given, so there's a free beat after each to get ready in.
  progress: Progress = if now.is_given and cue.is_met(version, @horse, spot) {
    if @held < cue.hold { :holding(@held) } else { :managed }
  } else if @calls < cue.patience {
    :called(@calls)
  } else {
    :covered
  }

  match progress {
    :called(_) => {
      @calls += 1
      @earlier.push(@horse)
    }
    :holding(_) => {
      @held += 1
      @earlier.push(@horse)
    }
    :managed | :covered => {
      is_managed = progress == :managed
      @outcomes.push(Outcome {
        cue,
        version,
        is_managed,
        held: @held,
        horse: @horse,
        earlier: @earlier,
      })

      @earlier = []
      @cue = cue.next()
      @calls = 0
      @held = 0
      @spot = none
    }
  }

  Turn { cue, version, spot, progress, mishaps }
}
