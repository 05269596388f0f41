// Which lines are refused, and which refusal comes first.
import ./samples { action_words, non_letter_marks, one_of_each_kind }
import /src/horse { End }
import /src/rehearsal { hooves_down, not_known, reply_to, started, type_in }
import /src/typing { Doubt, Request, understand }

// Returns the ways to say "not" that only matter in a line that would cost a beat.
fn denials() -> List<Text> {
  var words: List<Text> = ["cannot", "cant", "wont", "donʼt"]
  for stem in "ca wo sha must should could did does is ai".words() {
    for apostrophe in "'’´ʼ".chars { words.push("{stem}n{apostrophe}t") }
  }

  words
}

test "a doubtful line is never acted on" {
  expect understand(each("xyzzy", "...", "héllo", "don't kick"), :rear) == :unclear(:unknown)
  expect understand("trot and then wriggle", :rear) == :unclear(:several)
  expect understand(each("steer", "go to the pump"), :head) == :unclear(:which_way)
}

test "a line with two reasons to refuse it gets the first" {
  (line, doubt) = each(
    ("don't trot and kick", Doubt.unknown),
    ("nod? and kick", Doubt.unknown),
    ("wait and kick", Doubt.unknown),
    ("never quit", Doubt.unknown),
    ("can't trot and kick", Doubt.several),
    ("quit and sit", Doubt.several),
    ("can't quit", Doubt.leaving),
    ("can't stop both", Doubt.several),
    ("can't steer", Doubt.which_way),
    ("can't go back", Doubt.already_here),
  )
  expect understand(line, :rear) == :unclear(doubt)
}

expect understand("stay and sit", :rear) == :unclear(:several)
expect understand("quit, stay sitting", :rear) == :unclear(:leaving)

// Saying no

test "a denial refuses just the lines that would cost a beat" {
  denial = each(denials())
  written = each("{denial}", denial.upper_ascii(), "“{denial}?”", "'{denial}'", "ʼ{denial}ʼ")
  occupied = each(End.all)
  singles = "{action_words} {one_of_each_kind} take prompt"
  for rest in singles.words().list() + ["go stop kicking", "stop both", "take a bow"] {
    undenied = understand("rhubarb {rest}", occupied)
    wanted: Request = if undenied is :act(_) { :unclear(:unknown) } else { undenied }
    for line in ["{written} {rest}", "{rest}, I {written}"] {
      expect (line, understand(line, occupied)) == (line, wanted)
    }
  }
}

test "a word that only looks like a denial is skipped" {
  word = each("canter", "scant", "wonton", "can t", "want", "it's", "Iʼll", "'tis", "rock'n'twist")
  expect understand("{word} kick", each(End.all)) == :act(:tell_rear(:kick))
}

test "a line that says not to kick doesn't kick" {
  var game = started()
  line = each("can't kick", "won't kick", "won’t kick", "donʼt kick", "I cannot kick")
  expect game.answer(line) == ["{not_known}"] and game == started()
  expect game.answer("I can't remember, prompt") == game.answer("prompt")
}

// A first order that may be only English

test "\"no\", \"still\" and \"wait\" are refused only ahead of a different order" {
  occupied = each(End.all)
  expect understand(each("no kicking", "no, stop!", "wait, stop!"), occupied) == :unclear(:unknown)
  expect understand(each("no", "No! Shake your head!"), occupied) == :act(:tell_head(:shake))
  stopped: Request = if occupied == :head {
    :act(:tell_head(:still))
  } else {
    :act(:tell_rear(:still))
  }

  expect understand(each("keep still", "stand still"), occupied) == stopped
}

test "\"stay\" is read as \"still\" is, beside any action" {
  occupied = each(End.all)
  for action in action_words.words() {
    for line in [
      "stay {action}",
      "{action} stay",
      "go take stay, {action}",
      "stay still {action}",
    ] {
      expect (line, understand(line, occupied))
        == (line, understand(line.replace("stay", "still"), occupied))
    }
  }
}

test "a line that says to stay sitting doesn't stand up" {
  var game = started()
  _ = game.answer("sit")
  expect game.answer("stay sitting") == ["{not_known}"]
  expect type_in(edit game, "wait").contains("[REAR, sitting]")
  expect reply_to(edit game, each("stay", "stay still")) == hooves_down
}

// Punctuation on a known word

expect understand("nod?", :rear) == :unclear(:unknown)

test "a curly apostrophe doesn't turn \"don't\" into \"do\"" {
  expect understand(each("don’t kick", "don’t quit", "stop… kicking"), :rear) == :unclear(:unknown)
}

test "a mark on any word leaves the line's meaning as it was, or gets it refused" {
  mark = each(non_letter_marks.char_list())
  occupied = each(End.all)
  vocabulary = "{one_of_each_kind.replace("?", "")} take don never then exit"
  for first in vocabulary.words() {
    for second in vocabulary.words() {
      plain = understand("{first} {second}", occupied)
      for line in [
        "{mark}{first} {second}",
        "{first}{mark} {second}",
        "{first}{mark}{second}",
        "{first} {mark}{second}",
        "{first} {second}{mark}",
      ] {
        request = understand(line, occupied)
        if request is :act(_) | :quit { expect (line, request) == (line, plain) }
      }
    }
  }
}

test "U+02BC counts as a letter, except to a prompt, a stop or a \"can't\"" {
  expect understand(each("ʼkickʼ", "ʼstopʼ", "a bow? ʼ"), :rear) == :unclear(:unknown)
  expect understand("ʼnotʼ kick", :rear) == :act(:tell_rear(:kick))
  expect understand("quit ʼ", :rear) == :unclear(:leaving)
  expect understand("ʼpromptʼ", :rear) == :prompt
  expect understand("ʼstopʼ kicking", :rear) == :act(:tell_rear(:still))
  expect understand("ʼcannotʼ kick", :rear) == :unclear(:unknown)
}
