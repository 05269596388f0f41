// When "take" is a bite, and when it's skipped.
import ./samples { action_words, non_letter_marks, one_of_each_kind }
import /src/horse { End }
import /src/rehearsal { flawless, started, type_in }
import /src/typing { understand }

test "\"take\" bites when the line names no other action" {
  line = each(
    "take",
    "take key",
    "Take the key!",
    "take the key?",
    "take the key ?",
    "go take the key",
    "help me take it",
    "take the exit",
    "take a nap",
  )
  expect understand(line, each(End.all)) == :act(:tell_head(:bite))
}

expect understand("don't take the key", :head) == :unclear(:unknown)
expect understand("go and take the key", :head) == :unclear(:several)

test "\"take\" changes nothing, anywhere in a line that names an action" {
  occupied = each(End.all)
  for action in action_words.words() {
    for before in one_of_each_kind.words() {
      for after in one_of_each_kind.words() {
        words = [before, action, after]
        for at in 0..=words.size {
          line = "{words[..at].join(" ")} take {words[at..].join(" ")}"
          expect (line, understand(line, occupied)) == (line, understand(words.join(" "), occupied))
        }
      }
    }
  }
}

test "\"take\" changes nothing in front of an action that stands alone" {
  action = each(action_words.words().list())
  filler = each("", "a", "a step", "take the")
  occupied = each(End.all)
  expect understand("take {filler} {action}", occupied) == understand(action, occupied)
}

test "\"take\" changes nothing in front of an action with a mark on it" {
  mark = each(non_letter_marks.char_list())
  occupied = each(End.all)
  for action in action_words.words() {
    for filler in ["", "a", "your", "the", "take a"] {
      line = "{filler} {action}{mark}"
      expect (line, understand("take {line}", occupied)) == (line, understand(line, occupied))
    }
  }
}

test "a bow can be taken with any capitals and punctuation" {
  mark = each(non_letter_marks.char_list())
  whose = each("a", "your", "A", "Your")
  line = each(
    "take {whose} bow{mark}",
    "{mark}TAKE {whose} BOW{mark}{mark}",
    "Take{mark} {whose} Bow {mark}",
    "take{mark}{whose}{mark}bow",
  )
  expect understand(line, each(End.all)) == :act(:tell_head(:bow))
}

test "\"a bow?\" is read as \"take a bow?\" is" {
  expect understand(each("a bow?", "your bow…"), :head) == :act(:tell_head(:bow))
}

test "a player who types the Dame's own words at the curtain call takes the bow" {
  var game = started()
  ending = type_in(edit game, flawless.replace("bow", "take a bow"))
  expect ending.contains("a proper bow") and ending.contains("Every cue, and nothing broken")
}
