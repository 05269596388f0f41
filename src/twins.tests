import ./cues { Cue }
import ./mishaps { Mishap }
import ./rehearsal { line_for }
import ./tour

const changing_cues: List<Cue> = [:witness, :offer, :hornpipe, :door]

// Types `lines` into a script, and into its twin, which differs only in `cue`.
fn expect_no_giveaway(script_number: ScriptNumber, cue: Cue, lines: [Text]) {
  shift = if cue.version_in(script_number) == :first { cue.worth } else { -cue.worth }
  var game = Game.new(script_number), twin = Game.new(script_number + shift)
  expect game.start() == twin.start()
  for line in lines {
    is_its_beat = game.show.cue == cue
    if is_its_beat and game.show.calls == 3 { return }

    answers_match = game.answer(line) == twin.answer(line)
    if is_its_beat {
      is_met = game.show.cue != cue or twin.show.cue != cue
      mishaps_differ = Mishap.all.any(one => game.show.has_had(one) != twin.show.has_had(one))
      if is_met or mishaps_differ { return }
      if game.show.horse.occupied == :rear { continue }
    }

    expect answers_match and game.answer("help") == twin.answer("help")
    expect game.answer("prompt") == twin.answer("prompt")
  }
}

test "wherever a cue finds the horse, nothing has given its version away, and the head can't tell" {
  set_time_limit(120s)
  tour.visit_every_position(visit => {
    if changing_cues.has(visit.turn.cue) and visit.turn.progress is :called(0..=2) {
      expect_no_giveaway(visit.show.script_number, visit.turn.cue, visit.lines)
    }
  })
}

test "no version is given away in any script, whatever is typed" (commands: List<Command>) {
  lines = commands.map(command => line_for(command)) + ["wriggle"]
  night = List.filled_by(100, beat => copy lines[beat % lines.size])
  for script_number in 1..=16 {
    for cue in changing_cues { expect_no_giveaway(script_number, cue, night) }
  }
}
