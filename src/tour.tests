// Takes the real Game through every position that a player can get it into.
import ./cues { Cue, ScriptNumber }
import ./game { Game }
import ./horse { Command, End, HeadAct, Horse, Mark, RearAct }
import ./performance { Performance, Progress, Turn }
import ./rehearsal { line_for, started }

pub const commands: List<Command> = [Command.wriggle, Command.wait]
  + HeadAct.all.map(act => Command.tell_head(act))
  + RearAct.all.map(act => Command.tell_rear(act))

// A position leaves out the record of the night, so each is seen with only one list of mishaps.
data Position { horse: Horse, cue: Cue, progress: Progress, calls: Int, held: Int, spot: Mark? }

// A position, as it was first reached: by typing `lines`, the last of which got `answer`.
pub data Visit { lines: List<Text>, answer: List<Text>, turn: Turn, show: Performance, game: Game }

// Script 1 has the first version of every cue, and script 16 has every second version.
pub fn visit_every_position(inspect: fn(Visit)) {
  visit_script(1, inspect)
  visit_script(16, inspect)
}

fn visit_script(script_number: ScriptNumber, inspect: fn(Visit)) {
  var visited = Set<Position>()
  var pending: List<(List<Text>, Performance, Game)> = [
    ([], Performance.new(script_number).after(:wait), started(script_number)),
  ]
  while pending.pop() is some((earlier_lines, earlier, earlier_game)) {
    for command in commands {
      var show = earlier
      turn = show.play(command)
      position = Position {
        horse: show.horse,
        cue: turn.cue,
        progress: turn.progress,
        calls: show.calls,
        held: show.held,
        spot: turn.spot,
      }

      if visited.has(position) { continue }

      visited.add(position)
      var game = earlier_game
      answer = game.answer(line_for(command))
      lines = earlier_lines + [line_for(command)]
      inspect(Visit { lines, answer, turn, show, game })
      if show.cue is not none { pending.push((lines, show, game)) }
    }
  }
}

test "the tour gets to every beat of every cue, in both ends" {
  script_number = each(1, 16)
  var beats = Set<(Cue, Progress, End)>()
  visit_script(script_number, visit => {
    Visit { turn, show, .. } = visit
    beats.add((turn.cue, turn.progress, show.horse.occupied))
  })

  var missed = List<(Cue, Progress, End)>()
  for cue in Cue.all {
    var all: List<Progress> = [:managed, :covered]
    for call in 0..cue.patience { all.push(:called(call)) }
    for beat in 0..cue.hold { all.push(:holding(beat)) }
    for progress in all {
      for end in End.all {
        if not beats.has((cue, progress, end)) { missed.push((cue, progress, end)) }
      }
    }
  }

  // The very first call is made before anything is typed. `fair.key` says why the rear never
  // hears the key come off its nail.
  expect missed
    == [(:entrance, :called(0), :head), (:entrance, :called(0), :rear), (:key, :managed, :rear)]
}
