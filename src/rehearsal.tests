// What the tests share for playing the game: a way to type lines, and two nights that go well.
import ./cues { ScriptNumber }
import ./game { Game }
import ./horse { Command }

pub fn started(script_number: ScriptNumber = 1) -> Game {
  var game = Game.new(script_number)
  _ = game.start()
  game
}

// "Still" by itself would stop whichever end the actor is in.
pub fn line_for(command: Command) -> Text {
  match command {
    :tell_head(:still) => "stop the head"
    :tell_rear(:still) => "stop the rear"
    :tell_head(act) => "{act.name}"
    :tell_rear(act) => "{act.name}"
    :wriggle => "wriggle"
    :wait => "wait"
  }
}

// Plays lines that are separated by commas, and returns the answer to each.
fn play_lines(edit game: Game, lines: Str) -> List<List<Text>> {
  lines.split(',').map(line => game.answer(line))
}

// Plays `lines`, and returns the answer to the last.
pub fn type_in(edit game: Game, lines: Str) -> Text {
  answers = play_lines(edit game, lines)
  answers[answers.size - 1].join("\n")
}

// Plays `lines` from the start of a night, and returns every paragraph that answers them.
pub fn shown_in(script_number: ScriptNumber, lines: Str) -> List<Text> {
  var game = started(script_number)
  play_lines(edit game, lines).flat_map(answer => answer)
}

// Plays `lines` from the start of a night, and expects each of `passages` in what's shown, in
// order.
pub fn expect_night(script_number: ScriptNumber, lines: Str, passages: [Str]) {
  var unread = shown_in(script_number, lines).join(" ").words().list().join(" ")
  for passage in passages {
    wanted = passage.words().list().join(" ")
    expect unread.contains(wanted)
    unread = "{unread.cut_text(wanted).1 else ""}"
  }
}

// Returns the first paragraph of the answer to one line, which may have commas in it.
pub fn reply_to(edit game: Game, line: Str) -> Text { game.answer(line)[0] }

pub const hooves_down = "You put both hooves down and leave them there."
pub const not_known = "Custard doesn't know that one. HELP lists what he does know."

// Script 1, with every cue met and no mishap.
pub const scene_one = "trot, wriggle, right, wait"
pub const scene_two = "stop, nod, stop, shake"
pub const scene_three = "wriggle, dance, wriggle, neigh, stop, wriggle, trot, wriggle, left, bite"

pub const scene_four =
  "right, wait, wait, stop, wriggle, kick, trot, wriggle, left, wait, stop, w, sit"

pub const scene_five = "trot, wriggle, left, wait, nuzzle, wriggle, stop, wait, wait"
pub const scene_six = "wait, dance, stop, wriggle, bow"
pub const to_moonrise = "{scene_one}, {scene_two}, {scene_three}, {scene_four}"
pub const to_finale = "{to_moonrise}, {scene_five}"
pub const flawless = "{to_finale}, {scene_six}"

// The same for script 16, a cue at a time. Each starts in the rear, where the prompter can be
// asked.
pub const flawless_16: List<Text> = [
  "trot, w, right, wait, stop, w",
  "w, shake, stop, w",
  "w, nod, stop, w",
  "swish, w, neigh, stop, w",
  "trot, w, left, bite, right, wait, wait, stop, w",
  "w, bite, left, wait, stop, w",
  "sit, trot",
  "w, left, wait, stop, w, stop, wait, wait, wait",
  "dance, stop",
  "w, bow",
]
