import ./cues { Cue }
import ./glimpses { Errand }
import ./mishaps { Mishap }
import ./reader { read_errand }
import ./rehearsal { flawless, line_for, scene_five, scene_one, scene_six, started, type_in }
import ./tour

// Wriggles back, and returns what the cast can be heard asking for.
fn Game.listen(edit self) -> Errand {
  read_errand(@answer("wriggle")) else panic("nothing was asked for")
}

test "help and nonsense cost nothing, but an order for the wrong end costs a beat" {
  var game = started()
  _ = type_in(edit game, "help, xyzzy, steer")
  expect game.show == started().show
  expect type_in(edit game, "neigh").contains("You can't reach the head")
  expect game.show.calls == 2 and game.show.horse == started().show.horse
}

test "the play can be played to its last bow, with every cue and no mishap" {
  var game = started()
  ending = type_in(edit game, flawless)
  expect ending.contains("you see the whole hall stand up")
  expect ending.contains("you gave her your nose") and ending.contains("a proper bow")
  expect ending.contains("Every cue, and nothing broken")
  expect game.is_over()
}

test "whatever is typed, no voice reaches the head, and the night ends" (commands: List<Command>) {
  var game = started(), beats = 0
  lines = commands.map(command => line_for(command)) + ["wait"]
  while not game.is_over() {
    answer = type_in(edit game, lines[beats % lines.size])
    beats += 1
    (on_stage, afterward) = answer.cut_text("--- Afterward ---")
    expect (afterward is not none) == game.is_over()
    if game.show.horse.occupied == :head {
      for voice in [
        "DAME", "BARON", "PIP", "POSY", "CHILD", "VILLAGER", "EVERYONE", "LEN", "[REAR",
      ] {
        expect not on_stage.contains(voice)
      }
    } else {
      expect not on_stage.contains("[HEAD") and not on_stage.contains("Custard trots to")
    }
  }

  expect beats < 100
}

// Every choice that this player makes goes by the printed words.
test "a player who goes back to listen gets every cue with no mishap, whatever the script" {
  var game = started(each(1..=16))
  _ = type_in(edit game, "{scene_one}, stop")
  for _question in 0..2 {
    reply = game.listen().pose.head
    _ = type_in(edit game, "wriggle, {reply.name}, stop")
  }

  act = game.listen().pose.rear
  _ = type_in(edit game, "{act.name}, wriggle, neigh, stop, wriggle, trot, wriggle, left, bite")
  _ = type_in(edit game, "right, wait, wait, stop")
  way_in = if game.listen().pose.rear == :kick { "kick, trot, wriggle" } else { "wriggle, bite" }
  ending = type_in(edit game, "{way_in}, left, wait, stop, wriggle, sit, {scene_five}, {scene_six}")
  expect ending.contains("Every cue, and nothing broken")
  expect game.show.outcomes.count(outcome => outcome.is_managed) == 10
  expect game.show.accidents == []
}

const changing_cues: List<Cue> = [:witness, :offer, :hornpipe, :door]

// Types `lines` into a script, and into its twin, which differs only in `cue`.
fn expect_no_giveaway(script_number: ScriptNumber, cue: Cue, lines: [Text]) {
  shift = if cue.version_in(script_number) == :first { cue.worth } else { -cue.worth }
  var game = Game.new(script_number), twin = Game.new(script_number + shift)
  expect game.start() == twin.start()
  for line in lines {
    is_its_beat = game.show.cue == cue
    if is_its_beat and game.show.calls == 3 { return }

    answers_match = game.answer(line) == twin.answer(line)
    if is_its_beat {
      is_met = game.show.cue != cue or twin.show.cue != cue
      mishaps_differ = Mishap.all.any(one => game.show.has_had(one) != twin.show.has_had(one))
      if is_met or mishaps_differ { return }
      if game.show.horse.occupied == :rear { continue }
    }

    expect answers_match and game.answer("help") == twin.answer("help")
    expect game.answer("prompt") == twin.answer("prompt")
  }
}

test "wherever a cue finds the horse, nothing has given its version away, and the head can't tell" {
  set_time_limit(120s)
  tour.visit_every_position(stop => {
    if changing_cues.has(stop.turn.cue) and stop.turn.progress is :called(0..=2) {
      expect_no_giveaway(stop.show.script_number, stop.turn.cue, stop.lines)
    }
  })
}

test "no version is given away in any script, whatever is typed" (commands: List<Command>) {
  lines = commands.map(command => line_for(command)) + ["wriggle"]
  night = List.filled_by(100, beat => copy lines[beat % lines.size])
  for script_number in 1..=16 {
    for cue in changing_cues { expect_no_giveaway(script_number, cue, night) }
  }
}
