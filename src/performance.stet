// Where the play has got to, and how one command moves it on.
import ./cues { Cue }
import ./horse { Command, Horse, Mark }
import ./mishaps { Mishap, Situation }

pub type Performance {
  pub readonly horse: Horse = Horse {},
  pub readonly cue: Cue? = Cue.entrance,        // This is none once the curtain is down.
  pub readonly calls: Int = 0,                  // How many times the cast has given this cue.
  pub readonly held: Int = 0,                   // How many beats of its hold the horse has done.
  pub readonly spot: Mark? = none,              // Where the cue wants the horse, if it matters.
  pub readonly accidents: List<Accident> = [],  // Each mishap is here at most once.
  pub readonly outcomes: List<Outcome> = [],
  pub readonly wriggles: Int = 0,
}
  claim 0 <= @calls <= if @cue is some(cue) { cue.patience } else { 0 }
  claim 0 <= @held <= if @cue is some(cue) and @calls > 0 { cue.hold } else { 0 }

pub data Accident { mishap: Mishap, cue: Cue }

// How a cue ended, and how the horse stood at that moment.
pub data Outcome { cue: Cue, is_managed: Bool, held: Int, horse: Horse }

// `called` counts from 0, which is the cue as it's written. The rest are the cast's ad libs.
pub type Progress = called(Int) | holding(Int) | managed | covered

// What one command led to. `mishaps` has those that happened for the first time.
pub data Turn { cue: Cue, spot: Mark?, progress: Progress, mishaps: List<Mishap> }

pub fn Performance.new() -> Performance { Performance {} }

pub fn Performance.has_had(self, mishap: Mishap) -> Bool {
  @accidents.any(accident => accident.mishap == mishap)
}

pub fn Performance.play(edit self, command: Command) -> Turn {
  require @cue is not none

  // The play never touches the horse's instructions. Only the actor does.
  claim @horse == (old @horse).after(command)

  cue = @cue else panic("the curtain is down")
  now = Situation { horse: @horse.after(command), from: @horse.mark, cue, is_given: @calls > 0 }
  mishaps = Mishap.all.filter(mishap => mishap.happens(now) and not @has_had(mishap))
  @accidents += mishaps.map(mishap => Accident { mishap, cue })
  @horse = now.horse
  if command == :wriggle { @wriggles += 1 }
  if @calls == 0 { @spot = cue.spot(@horse.mark) }
  spot = @spot

  // A cue can't be met before it's given, so there's a free beat after each to get ready in.
  progress: Progress = if @calls > 0 and cue.is_met(@horse, spot) {
    if @held < cue.hold { :holding(@held) } else { :managed }
  } else if @calls < cue.patience {
    :called(@calls)
  } else {
    :covered
  }

  match progress {
    :called(_) => @calls += 1
    :holding(_) => @held += 1
    :managed | :covered => {
      @outcomes.push(Outcome { cue, is_managed: progress == :managed, held: @held, horse: @horse })
      @cue = cue.next()
      @calls = 0
      @held = 0
      @spot = none
    }
  }

  Turn { cue, spot, progress, mishaps }
}
