import ./cues { ScriptNumber }
import ./game { Game }

fn started(script_number: ScriptNumber) -> Game {
  var game = Game.new(script_number)
  _ = game.start()
  game
}

// Plays lines that are separated by commas, and returns all that the prompter said.
fn prompts_in(script_number: ScriptNumber, lines: Str) -> List<Text> {
  var game = started(script_number), shown = List<Text>()
  for line in lines.split(',') { shown += game.answer(line) }
  shown.filter_map(paragraph => paragraph.strip_prefix("PROMPTER: ").map(words => "{words}"))
}

const entrance = "Get to the trapdoor. In the rear, TROT. In the head, steer RIGHT."

test "only a line with no other known word gets a prompt" {
  var game = started(1)
  expect game.answer("Prompt, please!")[0] == "PROMPTER: {entrance}"
  expect game.answer("PROMPT")[0] == "PROMPTER: {entrance}"
  expect game.answer("prompter") == ["Custard doesn't know that one. HELP lists what he does know."]
  expect game.answer("help prompt") == game.answer("help")
  expect game.answer("trot, and be prompt") == ["One thing at a time. There is only one of you."]
  expect game.answer("a prompt trot")[0].starts_with("You start trotting.")
  expect game.answer("prompt")[0] == "PROMPTER: {entrance}"
}

test "the prompter goes on to the next cue when the cast covers for one" {
  night = [8, 7, 6, 7, 11, 12, 10, 13, 6, 6].map(beats => "prompt{", wait".repeat(beats)}")
  expect prompts_in(1, night.join(", ")) == [
    "{entrance}",
    "In the head, NOD.",
    "In the head, SHAKE.",
    "In the rear, DANCE. In the head, NEIGH.",
    "Get to the key. In the head, BITE.",
    "Get to the tower. In the rear, KICK.",
    "Get to the trapdoor. In the rear, SIT.",
    "Get to Posy. STOP both ends.",
    "In the rear, DANCE.",
    "In the head, BOW.",
  ]
}

test "in script 16 the prompter gives each second version" {
  night = """
    prompt, trot, w, right, wait, stop, w, prompt, w, shake, stop, w, prompt, w, nod, stop, w, prompt,
    swish, w, neigh, stop, w, prompt, trot, w, left, bite, right, wait, wait, stop, w, prompt, w, bite,
    left, wait, stop, w, prompt, sit, trot, prompt, w, left, wait, stop, w, stop, wait, wait, wait,
    prompt, dance, stop, prompt, w, bow
    """
  expect prompts_in(16, night) == [
    "{entrance}",
    "In the head, SHAKE.",
    "In the head, NOD.",
    "In the rear, SWISH. In the head, NEIGH.",
    "Get to the key. In the head, BITE.",
    "Get to the tower. In the head, BITE.",
    "Get to the trapdoor. In the rear, SIT.",
    "Get to Posy. STOP both ends.",
    "In the rear, DANCE.",
    "In the head, BOW.",
  ]
}

test "a cue is prompted up to its last call, and in script 3 both questions want a nod" {
  night = """
    w, nod, w, prompt, wait, prompt, prompt, wait, wait, prompt, wait, wait, prompt, wait, wait, prompt
    """
  expect prompts_in(3, night) == List.filled(4, "{entrance}") + List.filled(2, "In the head, NOD.")
}

test "a cue with one version is prompted before it's given, and the night can still be flawless" {
  night = """
    trot, w, right, wait, stop, w, w, nod, stop, w, w, shake, stop, w, dance, w, neigh, stop, w, trot,
    w, left, bite, right, wait, wait, stop, w, kick, trot, w, left, wait, stop, w, sit, trot, w, left,
    wait, stop, w, stop, wait, wait, wait, dance, prompt, stop, prompt, w
    """
  expect prompts_in(1, night) == ["In the head, BOW.", "In the head, BOW."]

  var game = started(1)
  for line in night.split(',') { _ = game.answer(line) }
  expect game.answer("bow").join("\n").contains("Every cue, and nothing broken")
}
