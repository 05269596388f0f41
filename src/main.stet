// Both Ends of the Horse: reads a line, prints what comes of it, and so on until the curtain.
import io
import unicode/wrapping
import ./game { Game }

const page_width = 79.0

// Returns the rows to print, with a blank one after each paragraph.
fn lay_out(paragraphs: [Text]) -> List<Text> {
  paragraphs.flat_map(paragraph => {
    unbroken = paragraph.replace("\n  ", " ")
    wrapping.at_spaces(unbroken, page_width, word => F64(word.char_count())) + [""]
  })
}

fn print(paragraphs: [Text]) {
  for row in lay_out(paragraphs) { Console.print(row) }
}

fn main() {
  var game = Game.new(), input = io.stdin()
  print(game.start())
  while not game.is_over() {
    if input.read_line() is some(line) {
      print(game.answer(line.utf8_lossy()))
    } else {
      print(game.leave())
    }
  }
}
