// Everything that there is to notice of the play in one turn, from either end.
import ./horse { Mark }
import ./performance { Performance, Turn }
import ./script { Beat }
import ./senses { Notice, felt, heard, seen }

pub fn happenings(turn: Turn) -> List<Notice> {
  var notices = List<Notice>()
  if turn.progress == :called(0) and turn.cue.opens_scene() {
    // The actor knows the running order, and either end can tell that the scene has changed.
    heading = "--- Scene {turn.cue.scene.number}: {turn.cue.scene.title} ---"
    notices += [felt(:head, heading), felt(:rear, heading)]
  }

  notices + both_ways(scripted(turn))
}

fn scripted(turn: Turn) -> Beat {
  passage = script.passage(turn.cue, turn.spot)
  match turn.progress {
    :called(call) => passage.calls[call]
    :managed => passage.managed
    :covered => passage.covered
  }
}

fn both_ways(beat: Beat) -> List<Notice> { [seen(beat.seen), heard(beat.heard)] }

// The stage from left to right as the head sees it, with the horse's place in angle brackets.
pub fn view(show: Performance) -> Text {
  Mark.all
    .map(mark => {
      place = if show.spot == mark and show.cue == :key {
        "{mark.name} (key)"
      } else {
        "{mark.name}"
      }

      if mark == show.horse.mark { "<{place}>" } else { place }
    })
    .join(" - ")
}
