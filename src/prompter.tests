// What the prompter says. typing/prompts.tests has which lines call for a prompt.
import ./cues { ScriptNumber }
import ./game { Game }
import ./horse { Command, End, Horse, Mark }
import ./mishaps { Mishap, Situation }
import ./rehearsal {
  expect_night, flawless_16, line_for, reply_to, scene_two, shown_in, started, to_finale,
  to_moonrise, type_in,
}
import ./tour
import ./typing { understand }

const entrance = "Get to the trapdoor. In the rear, TROT. In the head, steer RIGHT."

// Plays `lines` from the start of a night, and returns all that the prompter said.
fn prompts_in(script_number: ScriptNumber, lines: Str) -> List<Text> {
  shown = shown_in(script_number, lines)
  shown.filter_map(paragraph => paragraph.strip_prefix("PROMPTER: ").map(words => "{words}"))
}

// A prompt as a player would read it. An order is a sentence that ends in capitals.
data Advice { destination: Text? = none, orders: List<Command> = [] }

fn read_advice(words: Str) -> Advice {
  var advice = Advice {}
  for sentence in words.trim_suffix(".").split_text(". ") {
    if sentence.strip_prefix("Get to ") is some(place) {
      advice.destination = "{place.trim_prefix("the ")}"
    } else if sentence == "STOP both ends" {
      advice.orders += [Command.tell_head(:still), Command.tell_rear(:still)]
    } else {
      end: End = if sentence.starts_with("In the head, ") { :head } else { :rear }
      expect sentence.starts_with("In the {end.name}, ")
      :act(order) = understand(sentence, end) else panic("that isn't an order")
      expect (order is :tell_head(_)) == (end == :head)
      advice.orders.push(order)
    }
  }

  advice
}

fn posed(orders: [Command], mark: Mark) -> Horse {
  var horse = Horse { mark }
  for order in orders {
    if order is :tell_head(act) { horse.head = act }
    if order is :tell_rear(act) { horse.rear = act }
  }

  horse
}

// This goes by the rules for meeting a cue and for mishaps, and not by a copy of the prompts.
fn expect_good_advice(advice: Advice, show: Performance) {
  cue = show.cue else panic("the curtain is down")
  version = cue.version_in(show.script_number)
  spot = if show.calls > 0 { show.spot } else { cue.spot(show.horse.mark) }
  expect advice.destination == match cue {
    :key => "key"
    :speech => "Posy"
    else => spot.map(mark => "{mark.name}")
  }

  horse = posed(advice.orders, spot else show.horse.mark)
  now = Situation { horse, from: show.horse.mark, cue, version, is_given: true }
  expect cue.is_met(version, horse, spot)
  expect Mishap.all.filter(mishap => mishap.happens(now)) == []

  // No order is to spare. The entrance's are the way to the trapdoor, and Posy's are to do nothing.
  if cue == :entrance {
    expect horse.head == :right and horse.rear == :trot
    expect Int(show.horse.mark) < Int(Mark.trapdoor)
  } else if cue != :speech {
    for order in advice.orders {
      others = advice.orders.filter(other => other != order)
      if cue == :bow and order == :tell_rear(:still) {
        after_polka = posed([Command.tell_rear(:dance)] + others, horse.mark)
        expect mishaps.tangle(after_polka.head, after_polka.rear) is not none
      } else {
        expect not cue.is_met(version, posed(others, horse.mark), spot)
      }
    }
  }
}

// How a prompt is given

test "the help ends by offering a prompt, at the opening too" {
  offer = "\nIf you're lost, call for a PROMPT. It costs nothing."
  var game = Game.new(1)
  expect game.start()[1].ends_with(offer)
  expect game.answer("help")[0].ends_with(offer)
}

test "a prompt is one paragraph, and then the bearings" {
  var game = started()
  expect game.answer("Prompt, please!") == [
    "PROMPTER: {entrance}",
    "[REAR, standing still]\nUnderfoot: drips of green paint, and GATE in Len's chalk.",
  ]
}

type PromptCount = Int where 0 <= it <= 3

test "prompts change nothing else in a night" (steps: List<(PromptCount, Command)>) {
  set_time_limit(120s)
  script_number = each(1..=16)
  last_line = each("wait", "quit")
  var game = started(script_number), unprompted = started(script_number)
  for (prompts, command) in steps {
    if game.is_over() { return }
    for _ in 0..prompts { _ = game.answer("prompt") }
    expect game.answer(line_for(command)) == unprompted.answer(line_for(command))
  }

  while not game.is_over() {
    _ = game.answer("prompt")
    expect game.answer(last_line) == unprompted.answer(last_line)
  }
}

// Which cue it's for

test "the prompter goes on to the next cue when the cast covers for one" {
  night = [8, 7, 6, 7, 11, 12, 10, 13, 6, 6].map(beats => "prompt{", wait".repeat(beats)}")
  expect prompts_in(1, night.join(", ")) == [
    "{entrance}",
    "In the head, NOD.",
    "In the head, SHAKE.",
    "In the rear, DANCE. In the head, NEIGH.",
    "Get to the key. In the head, BITE.",
    "Get to the tower. In the rear, KICK.",
    "Get to the trapdoor. In the rear, SIT.",
    "Get to Posy. STOP both ends.",
    "In the rear, DANCE.",
    "In the rear, STOP. In the head, BOW.",
  ]
}

test "in script 16 the prompter gives each second version" {
  night = flawless_16.map(lines => "prompt, {lines}").join(", ")
  expect prompts_in(16, night) == [
    "{entrance}",
    "In the head, SHAKE.",
    "In the head, NOD.",
    "In the rear, SWISH. In the head, NEIGH.",
    "Get to the key. In the head, BITE.",
    "Get to the tower. In the head, BITE.",
    "Get to the trapdoor. In the rear, SIT.",
    "Get to Posy. STOP both ends.",
    "In the rear, DANCE.",
    "In the rear, STOP. In the head, BOW.",
  ]
}

test "a cue is prompted up to its last call, and in script 3 both questions want a nod" {
  night = """
    w, nod, w, prompt, wait, prompt, prompt, wait, wait, prompt, wait, wait, prompt, wait, wait, prompt
    """
  expect prompts_in(3, night) == List.filled(4, "{entrance}") + List.filled(2, "In the head, NOD.")
}

test "a cue with one version is prompted before it's given, and the night can still be flawless" {
  // This player goes back to hear each question, and only stands beside Posy.
  listening = to_finale.replace(scene_two, "stop, w, w, nod, stop, w, w, shake")
  night = "{listening.replace("nuzzle", "stop")}, wait, dance, prompt, stop, prompt, w"
  expect prompts_in(1, night) == List.filled(2, "In the rear, STOP. In the head, BOW.")

  var game = started()
  _ = type_in(edit game, night)
  expect game.answer("bow").join("\n").contains("Every cue, and nothing broken")
}

// When it's held back

test "the head can't hear the prompter" {
  var game = started()
  _ = game.answer("wriggle")
  expect game.answer("prompt") == [
    "No prompt can reach you through the padding. WRIGGLE back first.",
    "[HEAD, keeping still]\n<gate> - pump - trapdoor - haystack - tower",
  ]
}

test "a cue with two versions is held back, however often it's asked for, until a beat brings it" {
  (script_number, reply) = each((1, "NOD"), (2, "SHAKE"))
  var game = started(script_number)
  _ = type_in(edit game, "wriggle, right, wriggle, trot, wait")
  for _ in 0..2 {
    expect reply_to(edit game, "prompt")
      == "PROMPTER: Your cue is coming. WAIT for it. Ask me again once it's been given."
  }

  _ = game.answer(each("wait", "stop"))
  expect reply_to(edit game, "prompt") == "PROMPTER: In the head, {reply}."
}

test "a player who's given no directions is told what to type to get them" {
  set_time_limit(120s)
  tour.visit_every_position(visit => {
    var game = visit.game, show = visit.show, beats = 0
    while show.cue is some(cue) {
      said = game.answer("prompt")[0].replace("PROMPTER: ", "")
      if said == directions(cue, cue.version_in(show.script_number)) { return }

      line = said.words().filter(word => word == word.upper_ascii()).join(" ")
      expect not line.is_empty()
      :act(command) = understand(line, show.horse.occupied) else panic("that isn't an order")
      _ = game.answer(line)
      _ = show.play(command)

      // It takes one beat to get to the rear, and one for a cue to be given.
      beats += 1
      expect beats <= if visit.show.horse.occupied == :head { 2 } else { 1 }
    }
  })
}

// Whether its advice is good

test "in every position, a prompt says just what the cue wants, or is held back for a reason" {
  set_time_limit(120s)
  tour.visit_every_position(visit => {
    var game = visit.game
    if game.is_over() { return }

    [paragraph, bearings] = game.answer("prompt")[..] else panic("expected two paragraphs")
    expect game == visit.game and bearings == visit.answer.last()
    if visit.show.horse.occupied == :head {
      expect paragraph == muffled
    } else if visit.turn.progress is :managed | :covered
        and visit.show.cue is some(:witness | :offer | :hornpipe | :door) {
      expect paragraph == "PROMPTER: {too_soon}"
    } else {
      words = paragraph.strip_prefix("PROMPTER: ") else panic("the prompter didn't speak")
      expect_good_advice(read_advice(words), visit.show)
    }
  })
}

test "the prompter's own words get an action that they name, or are refused" {
  words = directions(each(Cue.all), each(Version.all))
  occupied = each(End.all)
  orders = read_advice(words).orders
  speech = "PROMPTER: {words}"
  for piece in words.split_in(ascii_set(".")) + words.split_in(ascii_set(".,")) + [speech[..]] {
    // A piece with no word in capitals, such as "In the rear", asks for no action.
    if not piece.words().any(word => word == word.upper_ascii()) { continue }
    if piece.contains("STOP both ends") or piece.contains("STOP. In the head") {
      expect understand(piece, occupied) == :unclear(:several)
    } else if piece.trim() == "STOP" and occupied == :head {
      // Without its "In the rear", it names neither end.
      expect understand(piece, occupied) == :act(:tell_head(:still))
    } else {
      expect understand(piece, occupied) is :act(command) and orders.has(command)
    }
  }
}

test "a prompt says what the cue wants, and not what the other end has to stop" {
  night = to_moonrise.replace("kick", "kick, prompt").replace("wait, stop, w, sit", "w, sit")
  expect_night(1, "{night}, quit", [
    "PROMPTER: Get to the trapdoor. In the rear, SIT. [REAR, kicking]",
    "You sit, the front legs set off without you",
    "The trapdoor shuts beneath you with a boom.",
    "LEN: In Scene Four your front set off and your back stayed sitting.",
    "LEN: You sat on the vicar nicely.",
  ])
}

test "the bow's prompt stops the polka first, and so keeps a night flawless" {
  var game = started()
  _ = type_in(edit game, "{to_finale}, wait, dance")
  expect reply_to(edit game, "prompt") == "PROMPTER: In the rear, STOP. In the head, BOW."
  expect type_in(edit game, "stop, wriggle, bow").contains("Every cue, and nothing broken")
}

test "however the polka ends, the rear can follow the next prompt to a bow with no new mishap" {
  set_time_limit(120s)
  var endings = 0
  tour.visit_every_position(visit => {
    if visit.turn.cue != :polka or visit.show.cue != :bow or visit.show.horse.occupied != :rear {
      return
    }

    endings += 1
    var game = visit.game, show = visit.show
    for order in read_advice(game.answer("prompt")[0].trim_prefix("PROMPTER: ")).orders {
      if (order is :tell_head(_)) != (show.horse.occupied == :head) { _ = show.play(:wriggle) }

      // A head that was left bowing has met the cue by now.
      if show.cue is not none { _ = show.play(order) }
    }

    expect show.cue is none and show.outcomes.last()?.is_managed == true
    expect show.accidents[visit.show.accidents.size..] == []
  })

  expect endings > 0
}
