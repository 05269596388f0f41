// Everything that there is to notice of the play in one turn, from either end.
import ./horse { Horse, Mark }
import ./performance { Performance, Turn }
import ./play/moonrise
import ./script { Beat }
import ./senses { Notice, felt, heard, seen }

// `horse` is how the turn left things.
pub fn happenings(turn: Turn, horse: Horse) -> List<Notice> {
  var notices = List<Notice>()
  if turn.progress == :called(0) and turn.cue.opens_scene() {
    // The actor knows the running order, and either end can tell that the scene has changed.
    heading = "--- Scene {turn.cue.scene.number}: {turn.cue.scene.title} ---"
    notices += [felt(:head, heading), felt(:rear, heading)]
  }

  notices += both_ways(scripted(turn))
  if turn.cue == :speech and turn.progress is :called(_) and turn.spot == horse.mark {
    notices += both_ways(moonrise.fidgeting())
  }

  notices
}

fn scripted(turn: Turn) -> Beat {
  passage = script.passage(turn.cue, turn.spot)
  match turn.progress {
    :called(call) => passage.calls[call]
    :holding(beat) => passage.holding[beat]
    :managed => passage.managed
    :covered => passage.covered
  }
}

fn both_ways(beat: Beat) -> List<Notice> { [seen(beat.seen), heard(beat.heard)] }

// The stage from left to right as the head sees it, with the horse's place in angle brackets.
pub fn view(show: Performance) -> Text { Mark.all.map(mark => place(show, mark)).join(" - ") }

fn place(show: Performance, mark: Mark) -> Text {
  var label = "{mark.name}"
  if show.spot == mark and show.cue == :key { label += " (key)" }
  if show.spot == mark and show.cue == :speech { label += " (Posy)" }
  if mark == show.horse.mark { "<{label}>" } else { label }
}
