import ./glimpses { Errand }
import ./reader { read_errand }
import ./rehearsal { flawless, line_for, scene_five, scene_one, scene_six, started, type_in }

// Wriggles back, and returns what the cast can be heard asking for.
fn Game.listen(edit self) -> Errand {
  read_errand(@answer("wriggle")) else panic("nothing was asked for")
}

test "help and nonsense cost nothing, but an order for the wrong end costs a beat" {
  var game = started()
  _ = type_in(edit game, "help, xyzzy, steer")
  expect game.show == started().show
  expect type_in(edit game, "neigh").contains("You can't reach the head")
  expect game.show.calls == 2 and game.show.horse == started().show.horse
}

test "the play can be played to its last bow, with every cue and no mishap" {
  var game = started()
  ending = type_in(edit game, flawless)
  expect ending.contains("you see the whole hall stand up")
  expect ending.contains("you gave her your nose") and ending.contains("a proper bow")
  expect ending.contains("Every cue, and nothing broken")
  expect game.is_over()
}

test "whatever is typed, no voice reaches the head, and the night ends" (commands: List<Command>) {
  var game = started(), beats = 0
  lines = commands.map(command => line_for(command)) + ["wait"]
  while not game.is_over() {
    answer = type_in(edit game, lines[beats % lines.size])
    beats += 1
    (on_stage, afterward) = answer.cut_text("--- Afterward ---")
    expect (afterward is not none) == game.is_over()
    if game.show.horse.occupied == :head {
      for voice in [
        "DAME", "BARON", "PIP", "POSY", "CHILD", "VILLAGER", "EVERYONE", "LEN", "[REAR",
      ] {
        expect not on_stage.contains(voice)
      }
    } else {
      expect not on_stage.contains("[HEAD") and not on_stage.contains("Custard trots to")
    }
  }

  expect beats < 100
}

// Every choice that this player makes goes by the printed words.
test "a player who goes back to listen gets every cue with no mishap, whatever the script" {
  var game = started(each(1..=16))
  _ = type_in(edit game, "{scene_one}, stop")
  for _question in 0..2 {
    reply = game.listen().pose.head
    _ = type_in(edit game, "wriggle, {reply.name}, stop")
  }

  act = game.listen().pose.rear
  _ = type_in(edit game, "{act.name}, wriggle, neigh, stop, wriggle, trot, wriggle, left, bite")
  _ = type_in(edit game, "right, wait, wait, stop")
  way_in = if game.listen().pose.rear == :kick { "kick, trot, wriggle" } else { "wriggle, bite" }
  ending = type_in(edit game, "{way_in}, left, wait, stop, wriggle, sit, {scene_five}, {scene_six}")
  expect ending.contains("Every cue, and nothing broken")
  expect game.show.outcomes.count(outcome => outcome.is_managed) == 10
  expect game.show.accidents == []
}
