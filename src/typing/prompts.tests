// Which lines call for a prompt. prompter.tests has what the prompter then says.
import ./samples { action_words, all_marks, non_letter_marks, one_of_each_kind }
import /src/horse { End }
import /src/rehearsal { not_known, started }
import /src/typing { understand }

test "a longer word isn't \"prompt\"" {
  line = each("prompter", "prompts", "promptly", "impromptu", "prompté")
  expect understand(line, each(End.all)) == :unclear(:unknown)
}

test "beside a word that the game knows, \"prompt\" is skipped" {
  occupied = each(End.all)
  for word in "{action_words} {one_of_each_kind} take exit then never don’t steer".words() {
    if word == "the" { continue }
    for line in ["prompt {word}", "{word}, prompt!", "prompt? {word}"] {
      stray = line.replace("prompt", "rhubarb")
      expect (line, understand(line, occupied)) == (line, understand(stray, occupied))
    }
  }
}

test "only a line with no other known word gets a prompt" {
  entrance = "Get to the trapdoor. In the rear, TROT. In the head, steer RIGHT."
  var game = started()
  expect game.answer("Prompt, please!")[0] == "PROMPTER: {entrance}"
  expect game.answer("PROMPT")[0] == "PROMPTER: {entrance}"
  expect game.answer("prompter") == ["{not_known}"]
  expect game.answer("help prompt") == game.answer("help")
  expect game.answer("trot, and be prompt") == ["One thing at a time. There is only one of you."]
  expect game.answer("a prompt trot")[0].starts_with("You start trotting.")
  expect game.answer("prompt")[0] == "PROMPTER: {entrance}"
}

test "\"prompt\" calls for one, with any capitals, marks and unknown words" {
  mark = each(non_letter_marks.char_list())
  line =
    each("prompt", "Prompt, please!", "call for a PROMPT", "prompt{mark}", "{mark}prompt{mark}")
  expect understand(line, each(End.all)) == :prompt
}

test "\"prompt\" calls for one with any two marks, on either side" {
  punctuation = "{all_marks} ".char_list()
  for one in punctuation {
    for other in punctuation {
      for line in ["{one}{other}prompt", "{one}prompt{other}", "prompt{one}{other}"] {
        expect (line, understand(line, :rear)) == (line, :prompt)
      }
    }
  }
}

test "no punctuation around its words spoils a call for a prompt" (gaps: [List<u8>; 3]) {
  punctuation = "{all_marks} ????".char_list()
  runs = gaps.map(picks => picks.map(pick => "{punctuation[pick % punctuation.size]}").join(""))
  (first, second) = each(("prompt", ""), ("Prompt", "please"), ("a", "PROMPT"), ("can't", "prompt"))
  line = "{runs[0]}{first}{runs[1]} {second}{runs[2]}"
  expect (line, understand(line, each(End.all))) == (line, :prompt)
}

test "a question mark doesn't turn a call for a prompt into help" {
  var game = started()
  line = each("prompt...?", "prompt!?", "\"prompt\"?", "prompt ?")
  expect game.answer(line) == game.answer("prompt")
  expect game.answer(each("help prompt", "?")) == game.answer("help")
}
