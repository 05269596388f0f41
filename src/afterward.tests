import ./diary { Diary }
import ./game { Game }
import ./horse { Command, Horse }
import ./reader { ends_a_cue, read_glimpse }
import ./rehearsal { line_for, started }
import ./tour
import ./understudy { Understudy }

fn performed(commands: [Command]) -> Performance {
  var show = Performance.new(1)
  for command in commands {
    if show.cue is not none { _ = show.play(command) }
  }

  while show.cue is not none { _ = show.play(:wait) }
  show
}

fn said(show: Performance) -> Text { talk(show).join("\n").replace("\n  ", " ") }

test "a horse that does nothing is credited with nothing, and blamed for no mishap" {
  words = said(performed([]))
  expect words.contains("You never left the back end")
  expect words.contains("She had to come and find you by the gate")
  expect words.contains("you were by the gate, standing like a sideboard")
  expect words.contains("Not one cue")
  expect not words.contains("in Scene")
}

test "they say what the horse was doing instead" {
  words = said(performed([:tell_rear(:swish), :wriggle, :tell_head(:nuzzle)]))
  expect words.contains("You changed ends 1 time.")
  expect words.contains("We got a horse nuzzling in front and swishing behind")
}

test "a mishap is placed in its scene" {
  waits: List<Command> = List.filled(8, Command.wait)
  expect said(performed([:tell_rear(:kick)])).contains("You had the gate down in Scene One")
  expect said(performed(waits + [:tell_rear(:kick)])).contains("the gate down in Scene Two")
}

test "they tell a horse that reached Posy from one that didn't" {
  outcome = Outcome {
    cue: :speech,
    version: :first,
    is_managed: false,
    held: 1,
    horse: Horse {},
    earlier: [],
  }

  expect remark(:outcome(outcome)).contains("she took hold of you")
  expect not remark(:outcome(Outcome { ..outcome, held: 0 })).contains("took hold")
}

test "each thing that happened is brought up once, and Posy last" (commands: List<Command>) {
  show = performed(commands)
  all = topics(show)
  expect all.size == show.accidents.size + Cue.all.size
  for accident in show.accidents { expect all.has(:accident(accident)) }
  for outcome in show.outcomes { expect all.has(:outcome(outcome)) }
  expect all.last() is some(:outcome(last)) and last.cue == :speech
}

test "they pass on the half of the moonrise that the actor missed" {
  outcome = Outcome {
    cue: :speech,
    version: :first,
    is_managed: each(true, false),
    held: 2,
    horse: Horse {},
    earlier: [],
  }

  up_front = Outcome { ..outcome, horse: Horse { occupied: :head } }
  expect remark(:outcome(outcome)).contains("you won't have seen")
  expect remark(:outcome(up_front)).contains("I'll stand here quietly with you")
}

// `ending` is the last answer of a night in which `lines` were typed.
fn expect_true_account(script_number: Int, lines: [Text], ending: [Text]) {
  heading = ending.find("--- Afterward ---") else panic("they said nothing")
  paragraphs = ending[heading + 1..].map(paragraph => paragraph.replace("\n  ", " "))
  diary = Diary.of(script_number, lines)
  expect diary.untruths.keys().filter(phrase => paragraphs.any(said => said.contains(phrase))) == []

  remarks = diary.talk()
  expect paragraphs.size == remarks.size
  for at, remark in remarks {
    for phrase in remark { expect paragraphs[at].contains(phrase) }
  }
}

test "wherever the night ends, they credit and blame just what was typed" {
  set_time_limit(120s)
  tour.visit_every_position(stop => {
    var game = stop.game
    ending = if game.is_over() { stop.answer } else { game.answer("quit") }
    expect_true_account(stop.show.script_number, stop.lines, ending)
  })
}

// Drawn commands alone would hardly ever get a cue, so the understudy lends a hand with each.
data Attempt { good_moves: GoodMoves, slips: Slips, recovers: Bool }
type GoodMoves = Int where 0 <= it <= 10
type Slips = List<Slip> where it.size <= 6
type Slip = command(Command) | help | nonsense

// Returns the lines that it typed, and the answer to the last, which ended the cue.
fn attempt_cue(edit game: Game, attempt: Attempt) -> (List<Text>, List<Text>) {
  var lines = List<Text>(), player = Understudy.new()
  loop {
    slip = attempt.slips.get(lines.size - attempt.good_moves)
    line: Text = match slip {
      some(:command(command)) => line_for(command)
      some(:help) => "help"
      some(:nonsense) => "rhubarb"
      none if lines.size < attempt.good_moves or attempt.recovers => line_for(player.next_move())
      none => "wait"
    }

    lines.push(line)
    answer = game.answer(line)
    if ends_a_cue(answer) { return (lines, answer) }
    if slip is not some(:help | :nonsense) and read_glimpse(answer) is some(glimpse) {
      player.learn(glimpse)
    }
  }
}

test "after a whole night, they credit and blame just what was typed" (attempts: [Attempt; 10]) {
  script_number = each(1..=16)
  var game = Game.new(script_number), typed = List<Text>()
  var ending = game.start()
  for attempt in attempts {
    (lines, answer) = attempt_cue(edit game, attempt)
    typed += lines
    ending = answer
  }

  expect_true_account(script_number, typed, ending)
}

// Some remarks sum up a whole cue, so one odd beat anywhere in it could make them false.
test "one stray command at any beat of a good night leaves their account true" {
  script_number = each(1..=16)
  cue = each(Cue.all)
  recovers = each(true, false)
  good = Attempt { good_moves: 0, slips: [], recovers: true }
  var at_cue = started(script_number), lead_up = List<Text>()
  for _ in 0..Int(cue) { lead_up += attempt_cue(edit at_cue, good).0 }

  var rehearsal = copy at_cue
  beats = attempt_cue(edit rehearsal, good).0.size

  // Whichever end the stray command is for, the actor takes it back at once.
  for good_moves in 0..beats {
    for command in tour.commands {
      undo = if command is :tell_head(_) { Command.tell_head(:still) } else { :tell_rear(:still) }
      var game = copy at_cue
      slips: Slips = [:command(command), :command(undo)]
      (lines, answer) = attempt_cue(edit game, Attempt { good_moves, slips, recovers })
      ending = if game.is_over() { answer } else { game.answer("quit") }
      expect_true_account(script_number, lead_up + lines, ending)
    }
  }
}
