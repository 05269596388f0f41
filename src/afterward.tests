import ./diary { Diary }
import ./game { Game }
import ./horse { Command, Horse }
import ./reader { ends_a_cue, read_glimpse }
import ./rehearsal {
  expect_night, flawless, line_for, scene_one, started, to_finale, to_moonrise, type_in,
}
import ./tour
import ./understudy { Understudy }

fn performed(commands: [Command]) -> Performance {
  var show = Performance.new(1)
  for command in commands {
    if show.cue is not none { _ = show.play(command) }
  }

  while show.cue is not none { _ = show.play(:wait) }
  show
}

fn said(show: Performance) -> Text { talk(show).join("\n").replace("\n  ", " ") }

// What the couple say if the actor types `lines` and then only waits.
fn talk_after(lines: Str) -> Text {
  var game = started()
  var answer = type_in(edit game, lines)
  while not game.is_over() { answer = type_in(edit game, "wait") }
  answer.replace("\n  ", " ")
}

// What they bring up

test "a horse that does nothing is credited with nothing, and blamed for no mishap" {
  words = said(performed([]))
  expect words.contains("You never left the back end")
  expect words.contains("She had to come and find you by the gate")
  expect words.contains("you were by the gate, standing like a sideboard")
  expect words.contains("Not one cue")
  expect not words.contains("in Scene")
}

test "they say what the horse was doing instead" {
  words = said(performed([:tell_rear(:swish), :wriggle, :tell_head(:nuzzle)]))
  expect words.contains("You changed ends 1 time.")
  expect words.contains("We got a horse nuzzling in front and swishing behind")
}

test "a mishap is placed in its scene" {
  waits: List<Command> = List.filled(8, Command.wait)
  expect said(performed([:tell_rear(:kick)])).contains("You had the gate down in Scene One")
  expect said(performed(waits + [:tell_rear(:kick)])).contains("the gate down in Scene Two")
}

test "each thing that happened is brought up once, and Posy last" (commands: List<Command>) {
  show = performed(commands)
  all = topics(show)
  expect all.size == show.accidents.size + Cue.all.size
  for accident in show.accidents { expect all.has(:accident(accident)) }
  for outcome in show.outcomes { expect all.has(:outcome(outcome)) }
  expect all.last() is some(:outcome(last)) and last.cue == :speech
}

test "the couple notice a bow that was taken while still dancing" {
  var game = started()
  ending = type_in(edit game, flawless.replace("dance, stop, wriggle, bow", "dance, wriggle, bow"))
  expect ending.contains("with the back end still dancing") and not ending.contains("a proper bow")
  expect ending.contains("In Scene Six you were bowing at one end")
}

test "the couple don't deny a bow or a polka that came in too early" {
  expect not talk_after("{to_finale}, dance, stop").contains("didn't dance the polka")
  expect not talk_after("{to_finale}, wriggle, wait, wait, wait, wait, wait, bow, stop")
    .contains("never took your bow")
}

test "an early polka is a missed cue, and a dancing bow is both a cue and a mishap" {
  finale = "dance, stop, wait, wait, wait, wait, dance, w, bow"
  expect_night(1, "{to_finale.replace("nuzzle", "stop")}, {finale}", [
    "DAME: He's the maypole!",
    "DAME: The moon is up, the scenery's still here.",
    "LEN: You'd finished your polka before the rest of them had found their partners.",
    "LEN: In Scene Six you were bowing at one end and dancing at the other.",
    "MAUD: And you took your bow with the back end still dancing.",
    "LEN: I made it 9 out of 10, on the cues.",
  ])
}

// What they say of Posy

test "they tell a horse that reached Posy from one that didn't" {
  outcome = Outcome {
    cue: :speech,
    version: :first,
    is_managed: false,
    held: 1,
    horse: Horse {},
    earlier: [],
  }

  expect remark(:outcome(outcome)).contains("she took hold of you")
  expect not remark(:outcome(Outcome { ..outcome, held: 0 })).contains("took hold")
}

test "they pass on the half of the moonrise that the actor missed" {
  outcome = Outcome {
    cue: :speech,
    version: :first,
    is_managed: each(true, false),
    held: 2,
    horse: Horse {},
    earlier: [],
  }

  up_front = Outcome { ..outcome, horse: Horse { occupied: :head } }
  expect remark(:outcome(outcome)).contains("you won't have seen")
  expect remark(:outcome(up_front)).contains("I'll stand here quietly with you")
}

test "Maud doesn't say that a horse did nothing, if it kicked and danced beside Posy" {
  talk = talk_after("{to_moonrise}, trot, w, left, wait, stop, w, stop, kick, dance, stop")
  expect talk.contains("you went over to her")
  expect not talk.contains("didn't do anything at all")
  expect talk.contains("in the end you just stood there")
}

test "she does say so of a horse that pulled up beside Posy and kept still" {
  talk = talk_after("{to_moonrise}, trot, w, left, wait, stop, w, stop")
  expect talk.contains("And you just stood there, and didn't do anything at all.")
}

// How the night ends

test "after an early exit, the couple talk only about what was played" {
  var game = started()
  ending = type_in(edit game, "{scene_one}, stop, quit")
  expect game.is_over()
  expect ending.contains("before the end of Scene Two") and ending.contains("there's a horse")
  expect not ending.contains("nod") and not ending.contains("little girl")
}

test "Posy isn't left stuck by an actor who walks out" {
  var game = started()
  ending = type_in(edit game, "{to_moonrise}, wait, quit")
  expect ending.contains("Posy gets her line from Len")
}

test "the last paragraph names the script, however the night ends, and nothing else does" {
  number = each(1..=16)
  last_line = each("wait", "quit")
  var game = Game.new(number)
  var shown = game.start() + game.answer("help")
  while not game.is_over() { shown += game.answer(last_line) }
  expect shown.pop() == "That was script {number} of 16. To be surprised, start with --script any."
  expect shown.filter(paragraph => paragraph.contains("script") or paragraph.contains("16")) == []
}

// Their whole account, against the diary's

// `ending` is the last answer of a night in which `lines` were typed.
fn expect_true_account(script_number: Int, lines: [Text], ending: [Text]) {
  heading = ending.find("--- Afterward ---") else panic("they said nothing")
  paragraphs = ending[heading + 1..].map(paragraph => paragraph.replace("\n  ", " "))
  diary = Diary.of(script_number, lines)
  expect diary.untruths.keys().filter(phrase => paragraphs.any(said => said.contains(phrase))) == []

  remarks = diary.talk()
  expect paragraphs.size == remarks.size
  for at, remark in remarks {
    for phrase in remark { expect paragraphs[at].contains(phrase) }
  }
}

test "wherever the night ends, they credit and blame just what was typed" {
  set_time_limit(120s)
  tour.visit_every_position(visit => {
    var game = visit.game
    ending = if game.is_over() { visit.answer } else { game.answer("quit") }
    expect_true_account(visit.show.script_number, visit.lines, ending)
  })
}

// Drawn commands alone would hardly ever get a cue, so the understudy lends a hand with each.
data Attempt { good_moves: GoodMoves, slips: Slips, recovers: Bool }
type GoodMoves = Int where 0 <= it <= 10
type Slips = List<Slip> where it.size <= 6
type Slip = command(Command) | help | nonsense

// Returns the lines that it typed, and the answer to the last, which ended the cue.
fn attempt_cue(edit game: Game, attempt: Attempt) -> (List<Text>, List<Text>) {
  var lines = List<Text>(), player = Understudy.new()
  loop {
    slip = attempt.slips.get(lines.size - attempt.good_moves)
    line: Text = match slip {
      some(:command(command)) => line_for(command)
      some(:help) => "help"
      some(:nonsense) => "rhubarb"
      none if lines.size < attempt.good_moves or attempt.recovers => line_for(player.next_move())
      none => "wait"
    }

    lines.push(line)
    answer = game.answer(line)
    if ends_a_cue(answer) { return (lines, answer) }
    if slip is not some(:help | :nonsense) and read_glimpse(answer) is some(glimpse) {
      player.learn(glimpse)
    }
  }
}

test "after a whole night, they credit and blame just what was typed" (attempts: [Attempt; 10]) {
  script_number = each(1..=16)
  var game = Game.new(script_number), typed = List<Text>()
  var ending = game.start()
  for attempt in attempts {
    (lines, answer) = attempt_cue(edit game, attempt)
    typed += lines
    ending = answer
  }

  expect_true_account(script_number, typed, ending)
}

// Some remarks sum up a whole cue, so one odd beat anywhere in it could make them false.
test "one stray command at any beat of a good night leaves their account true" {
  script_number = each(1..=16)
  cue = each(Cue.all)
  recovers = each(true, false)
  good = Attempt { good_moves: 0, slips: [], recovers: true }
  var at_cue = started(script_number), lead_up = List<Text>()
  for _ in 0..Int(cue) { lead_up += attempt_cue(edit at_cue, good).0 }

  var rehearsal = copy at_cue
  beats = attempt_cue(edit rehearsal, good).0.size

  // Whichever end the stray command is for, the actor takes it back at once.
  for good_moves in 0..beats {
    for command in tour.commands {
      undo = if command is :tell_head(_) { Command.tell_head(:still) } else { :tell_rear(:still) }
      var game = copy at_cue
      slips: Slips = [:command(command), :command(undo)]
      (lines, answer) = attempt_cue(edit game, Attempt { good_moves, slips, recovers })
      ending = if game.is_over() { answer } else { game.answer("quit") }
      expect_true_account(script_number, lead_up + lines, ending)
    }
  }
}
