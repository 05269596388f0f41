// Which lines are orders to stop, and which end they stop.
import ./samples { all_marks }
import /src/horse { Command, End, HeadAct, RearAct }
import /src/rehearsal { hooves_down, not_known, reply_to, started, type_in }
import /src/typing { Request, understand }

// All that a player may call each end in an order to stop, and some words that name neither.
const head_words = """
  head front forward forwards steer steering left l right r nod nodding yes shake shaking refuse neigh
  neighing whinny sing singing bite biting grab eat nuzzle nuzzling comfort kiss bow bowing
  """
const rear_words = """
  rear back backward backwards hind trot trots trotting walk walking gallop galloping run running dance
  dancing hornpipe polka kick kicking buck sit sitting swish swishing wag conduct conducting
  """
const words_for_neither_end = "the go turn help wriggle look take exit prompt stand"

// Returns each of those words, with the ends that it names.
fn stop_vocabulary() -> List<(Text, List<End>)> {
  var vocabulary: List<(Text, List<End>)> = [("both", [:head, :rear])]
  for word in head_words.words() { vocabulary.push((word, [:head])) }
  for word in rear_words.words() { vocabulary.push((word, [:rear])) }
  for word in words_for_neither_end.words() { vocabulary.push((word, [])) }
  vocabulary
}

table stop_wanted(names_head: Bool, names_rear: Bool, occupied: End) -> Request {
  true  | true  | _     => :unclear(:several)
  true  | false | _     => :act(:tell_head(:still))
  false | true  | _     => :act(:tell_rear(:still))
  false | false | :head => :act(:tell_head(:still))
  false | false | :rear => :act(:tell_rear(:still))
}

test "stop is for this end, unless it names the other" {
  expect understand(each("stop", "stand quietly", "go still"), :head) == :act(:tell_head(:still))
  expect understand(each("stop", "stop dancing"), :rear) == :act(:tell_rear(:still))
  expect understand(each("stop dancing", "stop the rear"), :head) == :act(:tell_rear(:still))
}

test "an end that's named before \"stop\" is the one that's stopped" {
  expect understand(each("rear stop", "keep the rear still"), :head) == :act(:tell_rear(:still))
  expect understand("rear, stop kicking", :rear) == :act(:tell_rear(:still))
}

test "telling one end to stop never starts anything, or stops the other" {
  (end, names, acts) = each(
    (End.head, "head front", HeadAct.all.map(act => "{act.name}")),
    (End.rear, "rear back", RearAct.all.map(act => "{act.name}")),
  )
  occupied = each(End.all)
  stopped: Command = if end == :head { :tell_head(:still) } else { :tell_rear(:still) }
  for name in names.words() {
    for stop in "stop stand stay halt whoa".words() {
      for act in acts + [""] {
        for line in ["{name} {stop} {act}", "{stop} {name} {act}", "{stop} {act} {name}"] {
          is_doubtful = stop == "stay" and act is not "still" | ""
          wanted: Request = if is_doubtful { :unclear(:unknown) } else { :act(stopped) }
          expect (line, understand(line, occupied)) == (line, wanted)
        }
      }

      // With an order for the other end as well, it's two things at once.
      other = if end == :head { "trot" } else { "nod" }
      for line in ["{name} {stop}, {other}", "{stop} {name}, {other}"] {
        expect (line, understand(line, occupied)) == (line, :unclear(:several))
      }
    }
  }
}

test "an order to stop is for the end that it names, whatever the order of its words" {
  // "Stand" makes an order to stop when it leads, and the other three do so anywhere.
  stop = each("stop", "halt", "whoa", "stand")
  at = if stop == "stand" { 0 } else { each(0..=2) }
  occupied = each(End.all)
  vocabulary = stop_vocabulary()
  for (first, first_ends) in vocabulary {
    for (second, second_ends) in vocabulary {
      var words: List<Text> = [first, second]
      words.insert(at, stop)
      line = words.join(" ")
      named = first_ends + second_ends
      wanted = stop_wanted(named.has(:head), named.has(:rear), occupied)
      expect (line, understand(line, occupied)) == (line, wanted)
    }
  }
}

test "no stop starts anything, or stops the wrong end" (picks: List<(u8, u8)>, occupied: End) {
  var vocabulary = stop_vocabulary()
  for word in "stop halt whoa still stay wait and not quit".words() { vocabulary.push((word, [])) }
  gaps = [" ", " ", " ", ", ", "! ", "-", " ? ", " … "]
  var line = "", named = List<End>()
  for (word_pick, gap_pick) in picks.first_items(8) {
    (word, ends) = vocabulary[word_pick % vocabulary.size]
    line += "{word}{gaps[gap_pick % gaps.size]}"
    named += ends
    for stop in ["STOP", "Halt!", "whoa", "still"] {
      :act(command) = understand("{line}{stop}", occupied) else continue
      if stop != "still" { expect command is :tell_head(:still) | :tell_rear(:still) }
      if command == :tell_head(:still) { expect not named.has(:rear) }
      if command == :tell_rear(:still) { expect not named.has(:head) }
    }
  }
}

test "no mark hides an order to stop, or the end that it names" {
  mark = each(all_marks.char_list())
  for name in rear_words.words() {
    for line in [
      "stop the {name}{mark}s legs",
      "{name}, {mark}stop{mark}",
      "stop {mark}{name}{mark}",
    ] {
      request = understand(line, :head)
      if request is not :unclear(_) { expect (line, request) == (line, :act(:tell_rear(:still))) }
    }
  }
}

test "a line that's doubtful for another reason isn't rescued by \"stop\"" {
  occupied = each(End.all)
  for line in ["wait, stop both", "don't stop", "stop?", "stop nodding? trot", "no, stop"] {
    expect understand(line, occupied) == :unclear(:unknown)
  }

  expect understand("go and stop", occupied) == :unclear(:several)
  expect understand("quit, stop both", occupied) == :unclear(:leaving)
}

test "the words that name an end in an order to stop mean nothing in other lines" {
  word = each("steering", "hind", "walking", "galloping", "running", "both")
  other = each("the", "nod", "kick", "sit still", "wriggle", "take", "help", "prompt")
  occupied = each(End.all)
  expect understand("{word} {other}", occupied) == understand(other, occupied)
}

expect understand("sit still", :rear) == :act(:tell_rear(:sit))
expect understand("stop the rearʼs legs", :head) == :act(:tell_rear(:still))

test "an order to stop is one wherever \"stop\" comes in the line" {
  var game = started()
  expect reply_to(edit game, "go stop kicking") == "You go on standing still."
  for line in ["help, stop trotting!", "dancing, stop"] {
    _ = game.answer("trot")
    expect reply_to(edit game, line) == hooves_down
  }

  expect game.answer("wait, stop") == ["{not_known}"]
}

test "the hind legs aren't stopped by an order for the head, or for both ends" {
  var game = started()
  _ = type_in(edit game, "w, right, w, trot")
  for line in ["stop both ends", "stop nodding, trot"] {
    expect game.answer(line) == ["One thing at a time. There is only one of you."]
  }

  expect reply_to(edit game, "stop steering").starts_with("You can't reach the head")
  expect reply_to(edit game, "stop walking") == hooves_down
}

test "the head isn't stopped by an order for the hind legs" {
  var game = started()
  _ = type_in(edit game, "dance, w, nod")
  for line in [
    "stop the hind legs",
    "wriggle back to stop dancing",
    "wriggle to stop dancing",
    "go stop the rear",
    "keep the hind legs still",
  ] {
    expect reply_to(edit game, line).starts_with("You can't reach the hind legs")
  }

  expect reply_to(edit game, "stop steering") == "You face the front and keep still."
}
