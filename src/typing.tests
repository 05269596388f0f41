// The plain orders, help and leaving. Each of the other rules has a file of tests in typing/.
import unicode
import ./cues { Cue, Version }
import ./horse { HeadAct, RearAct }
import ./play/moonrise
import ./rehearsal { started, to_moonrise, type_in }
import ./script
import ./typing/samples { action_words }

// Orders

test "every instruction can be given by its name, from either end" {
  head = each(HeadAct.all)
  rear = each(RearAct.all)
  expect understand(head.name, :head) == :act(:tell_head(head))
  expect understand(rear.name, :rear) == :act(:tell_rear(rear))
  if head != :still {
    expect understand(head.name, :rear) == :act(:tell_head(head))
  }

  if rear != :still {
    expect understand(rear.name, :head) == :act(:tell_rear(rear))
  }
}

expect understand("  Please NOD your head!", :head) == :act(:tell_head(:nod))
expect understand("steer left", :head) == :act(:tell_head(:left))
expect understand("head right", :head) == :act(:tell_head(:right))
expect understand("trot left", :head) == :act(:tell_head(:left))
expect understand("trot left", :rear) == :act(:tell_rear(:trot))
expect understand("trot, wriggle, right", :rear) == :act(:tell_rear(:trot))

test "conducting the hornpipe is a swish, and never a dance" {
  line = each(
    "conduct",
    "conducting",
    "conduct the hornpipe",
    "conduct the hornpipe with a swish of his tail",
    "a swish of his tail",
  )
  expect understand(line, each(End.all)) == :act(:tell_rear(:swish))
}

expect understand("dance the hornpipe", :rear) == :act(:tell_rear(:dance))
expect understand("hornpipe", :rear) == :act(:tell_rear(:dance))

test "wriggling goes to the other end, and never away from the end that was named" {
  expect understand(each("w", "wriggle", "wriggle forward", "go to head"), :rear) == :act(:wriggle)
  expect understand(each("wriggle", "back", "switch to rear"), :head) == :act(:wriggle)
  expect understand("wriggle forward", :head) == :unclear(:already_here)
  expect understand("forward", :head) == :unclear(:already_here)
  expect understand("back", :rear) == :unclear(:already_here)
}

test "an empty line, looking and listening all let a beat go by" {
  expect understand(each("", "  ", "wait", "look", "listen"), each(End.all)) == :act(:wait)
}

test "any line gets an answer, whatever its case" (line: Text, occupied: End) {
  expect understand(line, occupied) == understand(line.upper_ascii(), occupied)
}

// Help

expect understand("help", :head) == :help
expect understand("?", :head) == :help

test "a question mark asks for help only if it stands alone, and no other word is known" {
  expect understand(each("what ?", "(?)", "can't ?"), :rear) == :help
  expect understand(each("what?", "??", "…?", "? ?", "help ?"), :rear) == :unclear(:unknown)
}

// Leaving

expect understand("Quit.", :rear) == :quit
expect understand("quit fidgeting", :head) == :unclear(:leaving)
expect understand("exit stage", :head) == :unclear(:leaving)

// Leaving can't be undone, so it has to be all that the line says.
test "the night is given up only by a line that says nothing else" (other: Text, occupied: End) {
  word = each("quit", "exit")
  expect understand(" {word.upper_ascii()}!", occupied) == :quit
  if other.chars.any(c => unicode.is_letter(c)) {
    expect understand("{word} {other}", occupied) != :quit
    expect understand("{other} {word}", occupied) != :quit
  }
}

test "\"quit\" never starts the action that follows it" {
  line = "quit {each(action_words.words().list())}"
  expect understand(line, each(End.all)) is :unclear(_)
}

test "telling the horse to quit fidgeting doesn't end the night" {
  var game = started()
  _ = type_in(edit game, "{to_moonrise}, trot, w, left, wait")
  before = game
  _ = type_in(
    edit game,
    each("quit fidgeting", "quit steering", "quit it", "exit stage", "quit nodding"),
  )
  expect not game.is_over() and game == before
}

// The cast's own words

// The plain word for each action that the cast asks for during a cue.
table asked_for(cue: Cue, version: Version) -> Str {
  :entrance | _       => "trot right whoa"
  :witness  | :first  => "nod"
  :witness  | :second => "shake"
  :offer    | :first  => "shake"
  :offer    | :second => "nod"
  :hornpipe | :first  => "dance neigh"
  :hornpipe | :second => "swish neigh"
  :key      | _       => "bite look"
  :door     | :first  => "right kick"
  :door     | :second => "right bite"
  :tunnel   | _       => "sit"
  :speech   | _       => "stand still"
  :polka    | _       => "dance"
  :bow      | _       => "still bow"
}

// Every speech that's made during a cue, and each of its sentences and clauses.
fn quotations(cue: Cue, version: Version) -> Set<Text> {
  passage = script.passage(cue, version, :pump)
  var beats = passage.calls + [passage.managed], quotes = Set<Text>()
  if cue == :speech { beats.push(moonrise.fidgeting()) }
  for beat in beats {
    heard = beat.heard.replace("\n  ", " ")
    for line in heard.lines() {
      (_speaker, some(speech)) = line.cut(':') else continue
      pieces = speech.split_in(ascii_set(".!?")) + speech.split_in(ascii_set(".!?,:"))
      quotes.add("{speech.trim()}")
      for piece in pieces { quotes.add("{piece.trim()}") }
    }
  }

  quotes
}

test "the cast's own words get the action that they ask for, or are refused" {
  version = each(Version.all)
  var misreadings = List<(Text, End, Command)>()
  for cue in Cue.all {
    for quote in quotations(cue, version) {
      asked = asked_for(cue, version).words().filter(word => quote.lower_ascii().contains(word))
      if asked.is_empty() { continue }
      for occupied in End.all {
        :act(command) = understand(quote, occupied) else continue
        if not asked.any(word => understand(word, occupied) == :act(command)) {
          misreadings.push((quote, occupied, command))
        }
      }
    }
  }

  expect misreadings == []
}

test "the Dame's plea for Posy doesn't shake the head" {
  request = understand("No tricks. Stand by her, quietly.", each(End.all))
  expect request != :act(:tell_head(:shake))
}
