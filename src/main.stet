// Both Ends of the Horse: reads a line, prints what comes of it, and so on until the curtain.
import io
import unicode/wrapping
import ./cues { ScriptNumber }
import ./game { Game }
import ./options
import ./typing

const page_width = 79.0

// The player is shown only what the game gave, since that's all that has been through the senses.
// The usage is shown instead of a night.
claim never uses Stdout except [print]

claim before print(paragraphs) {
  last Game.start returned paragraphs
    or last Game.answer returned paragraphs
    or last Game.leave returned paragraphs
    or (last options.read returned :explain and paragraphs == ["{options.usage}"])
}

// The game is given what the player typed.
claim before Game.answer(_, line) {
  last io.Reader.read_line returned some(typed) and line == typed.utf8_lossy()
}

// The couple are called in early only when the player quits, or the input ends.
claim before Game.leave(_) {
  last io.Reader.read_line returned none or last typing.understand returned :quit
}

// Returns the rows to print, with a blank one after each paragraph.
fn lay_out(paragraphs: [Text]) -> List<Text> {
  paragraphs.flat_map(paragraph => {
    unbroken = paragraph.replace("\n  ", " ")
    wrapping.at_spaces(unbroken, page_width, word => F64(word.char_count())) + [""]
  })
}

fn print(paragraphs: [Text]) {
  claim io.printed() == lay_out(paragraphs).flat_map(row => "{row}\n".bytes)

  for row in lay_out(paragraphs) { Console.print(row) }
}

// `uses` keeps standard error and files from becoming another way to tell the player something.
fn play_night(script_number: ScriptNumber) uses Console, Stdin, files.read {
  claim never panics

  // There's one game, and each of its answers is printed.
  claim Game.new.calls.size <= 1, Game.start.calls.size <= 1
  claim before Game.new(number) { number == script_number }
  claim after Game.start(_) returned paragraphs { print(paragraphs) called }
  claim after Game.answer(_, _) returned paragraphs { print(paragraphs) called }
  claim after Game.leave(_) returned paragraphs { print(paragraphs) called }

  // Each line is answered once, and its answer printed once, before the next is read.
  claim before io.Reader.read_line(_, _) {
    lines = io.Reader.read_line.calls.size
    Game.answer.calls.size == lines and print.calls.size == 1 + lines
  }

  claim before Game.answer(_, _) { Game.answer.calls.size < io.Reader.read_line.calls.size }
  claim before print(_) { print.calls.size <= io.Reader.read_line.calls.size }

  // It doesn't stop until the game says that the night is over, unless the input can't be read.
  claim if succeeds { last Game.is_over returned true }

  var game = Game.new(script_number), input = io.stdin()
  print(game.start())
  while not game.is_over() {
    if input.read_line() is some(line) {
      print(game.answer(line.utf8_lossy()))
    } else {
      print(game.leave())
    }
  }
}

fn main() -> u8 {
  invocation = options.read(Env.args().map(argument => "{argument}")) catch mistake {
    return io.report(2, mistake.message())
  }

  match invocation {
    :play(choice) => play_night(choice.script_number())
    :explain => print([options.usage])
  }

  0
}
