// Works out what the command line asks for. std/cli would also accept `-h`, `--` and `--script=3`,
// which have to be refused like any other argument.
import ./cues { ScriptNumber, script_count }

pub type Invocation = play(Choice) | explain
pub type Choice = script(ScriptNumber) | any_script
pub type Mistake = bad_value | stray_argument

pub const usage = """
  Both Ends of the Horse: play both ends of a pantomime horse, one at a time.

  --script N plays script N, from 1 to {script_count}. With no option, it's script 1.
  --script any draws one at random. You're told which when the night ends.
  --help shows this.

  Four cues differ from script to script, so go back and listen.
  """

pub fn read(arguments: [Text]) -> Invocation {
  match arguments.map(argument => argument[..])[..] {
    [] => :play(:script(1))
    ["--help"] => :explain
    ["--script"] => fail Mistake.bad_value
    ["--script", value] => :play(read_choice(value))
    ["--script", value, "--help"] | ["--help", "--script", value] => {
      _ = read_choice(value)
      :explain
    }
    else => fail Mistake.stray_argument
  }
}

fn read_choice(value: Str) -> Choice {
  if value == "any" { return :any_script }

  number = value.parse_digits(10) else fail Mistake.bad_value
  :script(ScriptNumber.of(number) else fail Mistake.bad_value)
}

pub fn Mistake.message(self) -> LogLine {
  match self {
    :bad_value => "--script takes a number from 1 to {script_count}, or any"
    :stray_argument => "expected --script with a number from 1 to {script_count} or any, or --help"
  }
}

// Each script is equally likely to be drawn.
pub fn Choice.script_number(self) -> ScriptNumber {
  match self {
    :script(number) => number
    :any_script => 1 + Random.below(script_count)
  }
}
