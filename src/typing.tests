import unicode
import ./cues { Cue, Version }
import ./horse { HeadAct, RearAct }
import ./play/moonrise
import ./script

test "every instruction can be given by its name, from either end" {
  head = each(HeadAct.all)
  rear = each(RearAct.all)
  expect understand(head.name, :head) == :act(:tell_head(head))
  expect understand(rear.name, :rear) == :act(:tell_rear(rear))
  if head != :still {
    expect understand(head.name, :rear) == :act(:tell_head(head))
  }

  if rear != :still {
    expect understand(rear.name, :head) == :act(:tell_rear(rear))
  }
}

expect understand("  Please NOD your head!", :head) == :act(:tell_head(:nod))
expect understand("steer left", :head) == :act(:tell_head(:left))
expect understand("head right", :head) == :act(:tell_head(:right))
expect understand("trot left", :head) == :act(:tell_head(:left))
expect understand("trot left", :rear) == :act(:tell_rear(:trot))
expect understand("sit still", :rear) == :act(:tell_rear(:sit))

test "stop is for this end, unless it names the other" {
  expect understand(each("stop", "stand quietly", "go still"), :head) == :act(:tell_head(:still))
  expect understand(each("stop", "stop dancing"), :rear) == :act(:tell_rear(:still))
  expect understand(each("stop dancing", "stop the rear"), :head) == :act(:tell_rear(:still))
}

test "wriggling goes to the other end, and never away from the end that was named" {
  expect understand(each("w", "wriggle", "wriggle forward", "go to head"), :rear) == :act(:wriggle)
  expect understand(each("wriggle", "back", "switch to rear"), :head) == :act(:wriggle)
  expect understand("wriggle forward", :head) == :unclear(:already_here)
}

test "an empty line, looking and listening all let a beat go by" {
  expect understand(each("", "  ", "wait", "look", "listen"), each(End.all)) == :act(:wait)
}

expect understand("help", :head) == :help
expect understand("?", :head) == :help
expect understand("Quit.", :rear) == :quit

test "a doubtful line is never acted on" {
  expect understand(each("xyzzy", "...", "héllo", "don't kick"), :rear) == :unclear(:unknown)
  expect understand("trot and then wriggle", :rear) == :unclear(:several)
  expect understand(each("steer", "go to the pump"), :head) == :unclear(:which_way)
}

test "any line gets an answer, whatever its case" (line: Text, occupied: End) {
  expect understand(line, occupied) == understand(line.upper_ascii(), occupied)
}

const action_words = """
  left l right r nod nodding yes shake shaking no refuse neigh neighing whinny sing singing bite
  biting grab eat nuzzle nuzzling comfort kiss bow bowing trot trots trotting walk gallop run dance
  dancing hornpipe polka kick kicking buck sit sitting swish swishing wag wriggle w wiggle switch swap
  wait z look listen watch stop stand still stay halt whoa head front forward forwards rear back
  backward backwards conduct conducting nod? kick? look…
  """

// One word of each kind, to stand on either side of an action.
const company = "the nod bite kick wriggle wait stop head back go help quit and not bow?"

test "\"take\" changes nothing, anywhere in a line that names an action" {
  occupied = each(End.all)
  for action in action_words.words() {
    for before in company.words() {
      for after in company.words() {
        words = [before, action, after]
        for at in 0..=words.size {
          line = "{words[..at].join(" ")} take {words[at..].join(" ")}"
          expect (line, understand(line, occupied)) == (line, understand(words.join(" "), occupied))
        }
      }
    }
  }
}

test "\"take\" changes nothing in front of an action that stands alone" {
  action = each(action_words.words().list())
  filler = each("", "a", "a step", "take the")
  occupied = each(End.all)
  expect understand("take {filler} {action}", occupied) == understand(action, occupied)
}

test "\"take\" bites when the line names no other action" {
  line = each(
    "take",
    "take key",
    "Take the key!",
    "take the key?",
    "take the key ?",
    "go take the key",
    "help me take it",
    "take the exit",
    "take a nap",
  )
  expect understand(line, each(End.all)) == :act(:tell_head(:bite))
}

expect understand("don't take the key", :head) == :unclear(:unknown)
expect understand("go and take the key", :head) == :unclear(:several)

const marks = "!\"#$%&'()*+,-./:;<=>?@[\\]^_`\{|}~…“”‘’—¿"

test "a bow can be taken with any capitals and punctuation" {
  mark = each(marks.char_list())
  whose = each("a", "your", "A", "Your")
  line = each(
    "take {whose} bow{mark}",
    "{mark}TAKE {whose} BOW{mark}{mark}",
    "Take{mark} {whose} Bow {mark}",
    "take{mark}{whose}{mark}bow",
  )
  expect understand(line, each(End.all)) == :act(:tell_head(:bow))
}

// The plain word for each action that the cast asks for during a cue.
table asked_for(cue: Cue, version: Version) -> Str {
  :entrance | _       => "trot right whoa"
  :witness  | :first  => "nod"
  :witness  | :second => "shake"
  :offer    | :first  => "shake"
  :offer    | :second => "nod"
  :hornpipe | :first  => "dance neigh"
  :hornpipe | :second => "swish neigh"
  :key      | _       => "bite look"
  :door     | :first  => "right kick"
  :door     | :second => "right bite"
  :tunnel   | _       => "sit"
  :speech   | _       => "stand still"
  :polka    | _       => "dance"
  :bow      | _       => "still bow"
}

// Every speech that's made during a cue, and each of its sentences and clauses.
fn quotations(cue: Cue, version: Version) -> Set<Text> {
  passage = script.passage(cue, version, :pump)
  var beats = passage.calls + [passage.managed], quotes = Set<Text>()
  if cue == :speech { beats.push(moonrise.fidgeting()) }
  for beat in beats {
    heard = beat.heard.replace("\n  ", " ")
    for line in heard.lines() {
      (_speaker, some(speech)) = line.cut(':') else continue
      pieces = speech.split_in(ascii_set(".!?")) + speech.split_in(ascii_set(".!?,:"))
      quotes.add("{speech.trim()}")
      for piece in pieces { quotes.add("{piece.trim()}") }
    }
  }

  quotes
}

test "the cast's own words get the action that they ask for, or are refused" {
  version = each(Version.all)
  var misreadings = List<(Text, End, Command)>()
  for cue in Cue.all {
    for quote in quotations(cue, version) {
      asked = asked_for(cue, version).words().filter(word => quote.lower_ascii().contains(word))
      if asked.is_empty() { continue }
      for occupied in End.all {
        :act(command) = understand(quote, occupied) else continue
        if not asked.any(word => understand(word, occupied) == :act(command)) {
          misreadings.push((quote, occupied, command))
        }
      }
    }
  }

  expect misreadings == []
}

test "a curly apostrophe doesn't turn \"don't\" into \"do\"" {
  expect understand(each("don’t kick", "don’t quit", "stop… kicking"), :rear) == :unclear(:unknown)
}

test "a mark on any word leaves the line's meaning as it was, or gets it refused" {
  mark = each(marks.char_list())
  occupied = each(End.all)
  vocabulary = "{company.replace("?", "")} take don never then exit"
  for first in vocabulary.words() {
    for second in vocabulary.words() {
      plain = understand("{first} {second}", occupied)
      for line in [
        "{mark}{first} {second}",
        "{first}{mark} {second}",
        "{first}{mark}{second}",
        "{first} {mark}{second}",
        "{first} {second}{mark}",
      ] {
        request = understand(line, occupied)
        if request is :act(_) | :quit { expect (line, request) == (line, plain) }
      }
    }
  }
}

// Leaving can't be undone, so it has to be all that the line says.
test "the night is given up only by a line that says nothing else" (other: Text, occupied: End) {
  word = each("quit", "exit")
  expect understand(" {word.upper_ascii()}!", occupied) == :quit
  if other.chars.any(c => unicode.is_letter(c)) {
    expect understand("{word} {other}", occupied) != :quit
    expect understand("{other} {word}", occupied) != :quit
  }
}

test "\"quit\" never starts the action that follows it" {
  line = "quit {each(action_words.words().list())}"
  expect understand(line, each(End.all)) is :unclear(_)
}

test "the Dame's plea for Posy doesn't shake the head" {
  request = understand("No tricks. Stand by her, quietly.", each(End.all))
  expect request != :act(:tell_head(:shake))
}

test "\"no\", \"still\" and \"wait\" are refused only ahead of a different order" {
  occupied = each(End.all)
  expect understand(each("no kicking", "no, stop!", "wait, stop!"), occupied) == :unclear(:unknown)
  expect understand(each("no", "No! Shake your head!"), occupied) == :act(:tell_head(:shake))
  expect understand(each("keep still", "stand still"), occupied) == :act(stop_order(occupied))
}

test "an end that's named before \"stop\" is the one that's stopped" {
  expect understand(each("rear stop", "keep the rear still"), :head) == :act(:tell_rear(:still))
  expect understand("rear, stop kicking", :rear) == :act(:tell_rear(:still))
}

test "telling one end to stop never starts anything, or stops the other" {
  (end, names, acts) = each(
    (End.head, "head front", HeadAct.all.map(act => "{act.name}")),
    (End.rear, "rear back", RearAct.all.map(act => "{act.name}")),
  )
  occupied = each(End.all)
  stopped: Command = if end == :head { :tell_head(:still) } else { :tell_rear(:still) }
  for name in names.words() {
    for stop in "stop stand stay halt whoa".words() {
      for act in acts + [""] {
        for line in ["{name} {stop} {act}", "{stop} {name} {act}", "{stop} {act} {name}"] {
          is_doubtful = stop == "stay" and act is not "still" | ""
          wanted: Request = if is_doubtful { :unclear(:unknown) } else { :act(stopped) }
          expect (line, understand(line, occupied)) == (line, wanted)
        }
      }

      // With an order for the other end as well, it's two things at once.
      other = if end == :head { "trot" } else { "nod" }
      for line in ["{name} {stop}, {other}", "{stop} {name}, {other}"] {
        expect (line, understand(line, occupied)) == (line, :unclear(:several))
      }
    }
  }
}

test "\"a bow?\" is read as \"take a bow?\" is" {
  expect understand(each("a bow?", "your bow…"), :head) == :act(:tell_head(:bow))
}

test "\"take\" changes nothing in front of an action with a mark on it" {
  mark = each(marks.char_list())
  occupied = each(End.all)
  for action in action_words.words() {
    for filler in ["", "a", "your", "the", "take a"] {
      line = "{filler} {action}{mark}"
      expect (line, understand("take {line}", occupied)) == (line, understand(line, occupied))
    }
  }
}

test "conducting the hornpipe is a swish, and never a dance" {
  line = each(
    "conduct",
    "conducting",
    "conduct the hornpipe",
    "conduct the hornpipe with a swish of his tail",
    "a swish of his tail",
  )
  expect understand(line, each(End.all)) == :act(:tell_rear(:swish))
}

expect understand("dance the hornpipe", :rear) == :act(:tell_rear(:dance))
expect understand("hornpipe", :rear) == :act(:tell_rear(:dance))

test "\"prompt\" calls for one, with any capitals, marks and unknown words" {
  mark = each(marks.char_list())
  line =
    each("prompt", "Prompt, please!", "call for a PROMPT", "prompt{mark}", "{mark}prompt{mark}")
  expect understand(line, each(End.all)) == :prompt
}

test "a longer word isn't \"prompt\"" {
  line = each("prompter", "prompts", "promptly", "impromptu", "prompté")
  expect understand(line, each(End.all)) == :unclear(:unknown)
}

test "beside a word that the game knows, \"prompt\" is skipped" {
  occupied = each(End.all)
  for word in "{action_words} {company} take exit then never don’t steer".words() {
    if word == "the" { continue }
    for line in ["prompt {word}", "{word}, prompt!", "prompt? {word}"] {
      stray = line.replace("prompt", "rhubarb")
      expect (line, understand(line, occupied)) == (line, understand(stray, occupied))
    }
  }
}

// All that a player may call each end in an order to stop, and some words that name neither.
const head_words = """
  head front forward forwards steer steering left l right r nod nodding yes shake shaking refuse neigh
  neighing whinny sing singing bite biting grab eat nuzzle nuzzling comfort kiss bow bowing
  """
const rear_words = """
  rear back backward backwards hind trot trots trotting walk walking gallop galloping run running dance
  dancing hornpipe polka kick kicking buck sit sitting swish swishing wag conduct conducting
  """
const endless_words = "the go turn help wriggle look take exit prompt stand"

// Returns each of those words, with the ends that it names.
fn stop_vocabulary() -> List<(Text, List<End>)> {
  var vocabulary: List<(Text, List<End>)> = [("both", [:head, :rear])]
  for word in head_words.words() { vocabulary.push((word, [:head])) }
  for word in rear_words.words() { vocabulary.push((word, [:rear])) }
  for word in endless_words.words() { vocabulary.push((word, [])) }
  vocabulary
}

table stop_wanted(names_head: Bool, names_rear: Bool, occupied: End) -> Request {
  true  | true  | _     => :unclear(:several)
  true  | false | _     => :act(:tell_head(:still))
  false | true  | _     => :act(:tell_rear(:still))
  false | false | :head => :act(:tell_head(:still))
  false | false | :rear => :act(:tell_rear(:still))
}

test "an order to stop is for the end that it names, whatever the order of its words" {
  // "Stand" makes an order to stop when it leads, and the other three do so anywhere.
  stop = each("stop", "halt", "whoa", "stand")
  at = if stop == "stand" { 0 } else { each(0..=2) }
  occupied = each(End.all)
  vocabulary = stop_vocabulary()
  for (first, first_ends) in vocabulary {
    for (second, second_ends) in vocabulary {
      var words: List<Text> = [first, second]
      words.insert(at, stop)
      line = words.join(" ")
      named = first_ends + second_ends
      wanted = stop_wanted(named.has(:head), named.has(:rear), occupied)
      expect (line, understand(line, occupied)) == (line, wanted)
    }
  }
}

test "no stop starts anything, or stops the wrong end" (picks: List<(u8, u8)>, occupied: End) {
  var vocabulary = stop_vocabulary()
  for word in "stop halt whoa still stay wait and not quit".words() { vocabulary.push((word, [])) }
  gaps = [" ", " ", " ", ", ", "! ", "-", " ? ", " … "]
  var line = "", named = List<End>()
  for (word_pick, gap_pick) in picks.first_items(8) {
    (word, ends) = vocabulary[word_pick % vocabulary.size]
    line += "{word}{gaps[gap_pick % gaps.size]}"
    named += ends
    for stop in ["STOP", "Halt!", "whoa", "still"] {
      :act(command) = understand("{line}{stop}", occupied) else continue
      if stop != "still" { expect command is :tell_head(:still) | :tell_rear(:still) }
      if command == :tell_head(:still) { expect not named.has(:rear) }
      if command == :tell_rear(:still) { expect not named.has(:head) }
    }
  }
}

test "a line that's doubtful for another reason isn't rescued by \"stop\"" {
  occupied = each(End.all)
  for line in ["wait, stop both", "don't stop", "stop?", "stop nodding? trot", "no, stop"] {
    expect understand(line, occupied) == :unclear(:unknown)
  }

  expect understand("go and stop", occupied) == :unclear(:several)
  expect understand("quit, stop both", occupied) == :unclear(:leaving)
}

test "the words that name an end in an order to stop mean nothing in other lines" {
  word = each("steering", "hind", "walking", "galloping", "running", "both")
  other = each("the", "nod", "kick", "sit still", "wriggle", "take", "help", "prompt")
  occupied = each(End.all)
  expect understand("{word} {other}", occupied) == understand(other, occupied)
}

// Returns the ways to say "not" that only matter in a line that would cost a beat.
fn denials() -> List<Text> {
  var words: List<Text> = ["cannot", "cant", "wont", "donʼt"]
  for stem in "ca wo sha must should could did does is ai".words() {
    for apostrophe in "'’´ʼ".chars { words.push("{stem}n{apostrophe}t") }
  }

  words
}

test "a denial refuses just the lines that would cost a beat" {
  denial = each(denials())
  written = each("{denial}", denial.upper_ascii(), "“{denial}?”", "'{denial}'", "ʼ{denial}ʼ")
  occupied = each(End.all)
  singles = "{action_words} {company} take prompt"
  for rest in singles.words().list() + ["go stop kicking", "stop both", "take a bow"] {
    undenied = understand("rhubarb {rest}", occupied)
    wanted: Request = if undenied is :act(_) { :unclear(:unknown) } else { undenied }
    for line in ["{written} {rest}", "{rest}, I {written}"] {
      expect (line, understand(line, occupied)) == (line, wanted)
    }
  }
}

test "a word that only looks like a denial is skipped" {
  word = each("canter", "scant", "wonton", "can t", "want", "it's", "Iʼll", "'tis", "rock'n'twist")
  expect understand("{word} kick", each(End.all)) == :act(:tell_rear(:kick))
}

test "\"stay\" is read as \"still\" is, beside any action" {
  occupied = each(End.all)
  for action in action_words.words() {
    for line in [
      "stay {action}",
      "{action} stay",
      "go take stay, {action}",
      "stay still {action}",
    ] {
      expect (line, understand(line, occupied))
        == (line, understand(line.replace("stay", "still"), occupied))
    }
  }
}

expect understand("stay and sit", :rear) == :unclear(:several)
expect understand("quit, stay sitting", :rear) == :unclear(:leaving)

test "no punctuation around its words spoils a call for a prompt" (gaps: [List<u8>; 3]) {
  punctuation = "{marks}´ʼ ????".char_list()
  runs = gaps.map(picks => picks.map(pick => "{punctuation[pick % punctuation.size]}").join(""))
  (first, second) = each(("prompt", ""), ("Prompt", "please"), ("a", "PROMPT"), ("can't", "prompt"))
  line = "{runs[0]}{first}{runs[1]} {second}{runs[2]}"
  expect (line, understand(line, each(End.all))) == (line, :prompt)
}

test "\"prompt\" calls for one with any two marks, on either side" {
  punctuation = "{marks}´ʼ ".char_list()
  for one in punctuation {
    for other in punctuation {
      for line in ["{one}{other}prompt", "{one}prompt{other}", "prompt{one}{other}"] {
        expect (line, understand(line, :rear)) == (line, :prompt)
      }
    }
  }
}

test "no mark hides an order to stop, or the end that it names" {
  mark = each("{marks}´ʼ".char_list())
  for name in rear_words.words() {
    for line in [
      "stop the {name}{mark}s legs",
      "{name}, {mark}stop{mark}",
      "stop {mark}{name}{mark}",
    ] {
      request = understand(line, :head)
      if request is not :unclear(_) { expect (line, request) == (line, :act(:tell_rear(:still))) }
    }
  }
}

test "a line with two reasons to refuse it gets the first" {
  (line, doubt) = each(
    ("don't trot and kick", Doubt.unknown),
    ("nod? and kick", Doubt.unknown),
    ("wait and kick", Doubt.unknown),
    ("never quit", Doubt.unknown),
    ("can't trot and kick", Doubt.several),
    ("quit and sit", Doubt.several),
    ("can't quit", Doubt.leaving),
    ("can't stop both", Doubt.several),
    ("can't steer", Doubt.which_way),
    ("can't go back", Doubt.already_here),
  )
  expect understand(line, :rear) == :unclear(doubt)
}

expect understand("back", :rear) == :unclear(:already_here)
expect understand("forward", :head) == :unclear(:already_here)
expect understand("quit fidgeting", :head) == :unclear(:leaving)
expect understand("exit stage", :head) == :unclear(:leaving)
expect understand("nod?", :rear) == :unclear(:unknown)
expect understand("trot, wriggle, right", :rear) == :act(:tell_rear(:trot))
expect understand("stop the rearʼs legs", :head) == :act(:tell_rear(:still))

test "a question mark asks for help only if it stands alone, and no other word is known" {
  expect understand(each("what ?", "(?)", "can't ?"), :rear) == :help
  expect understand(each("what?", "??", "…?", "? ?", "help ?"), :rear) == :unclear(:unknown)
}

test "U+02BC counts as a letter, except to a prompt, a stop or a \"can't\"" {
  expect understand(each("ʼkickʼ", "ʼstopʼ", "a bow? ʼ"), :rear) == :unclear(:unknown)
  expect understand("ʼnotʼ kick", :rear) == :act(:tell_rear(:kick))
  expect understand("quit ʼ", :rear) == :unclear(:leaving)
  expect understand("ʼpromptʼ", :rear) == :prompt
  expect understand("ʼstopʼ kicking", :rear) == :act(:tell_rear(:still))
  expect understand("ʼcannotʼ kick", :rear) == :unclear(:unknown)
}
