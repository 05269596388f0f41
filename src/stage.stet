// Everything that there is to notice of the play in one turn, from either end.
import ./horse { Horse, Mark }
import ./mishaps { Mishap, tangle }
import ./performance { Performance, Turn }
import ./play/ad_libs
import ./play/moonrise
import ./script { Beat }
import ./senses { Notice, felt, heard, seen }

// `show` is how the turn left things.
pub fn happenings(before: Horse, turn: Turn, show: Performance) -> List<Notice> {
  claim result.has(seen(scripted(turn).seen)) and result.has(heard(scripted(turn).heard))
  claim every mishap in turn.mishaps {
    beat = first_telling(mishap, turn)
    result.has(seen(beat.seen)) and result.has(heard(beat.heard))
  }

  trouble = woven_mishaps(before, turn, show.horse)
  if turn.progress == :called(0) {
    return lead_in(turn, show) + both_ways(scripted(turn)) + trouble
  }

  var notices = trouble + both_ways(scripted(turn))
  if turn.cue == :speech and turn.progress is :called(_) and turn.spot == show.horse.mark {
    notices += both_ways(moonrise.fidgeting())
  }

  notices
}

// What comes just before a cue is first given.
fn lead_in(turn: Turn, show: Performance) -> List<Notice> {
  if turn.cue == :bow {
    earlier = show.accidents.filter(accident => accident.cue != :bow)
    return both_ways(ad_libs.epilogue(earlier.map(accident => accident.mishap)))
  }

  if not turn.cue.opens_scene() { return [] }

  // The actor knows the running order, and either end can tell that the scene has changed.
  heading = "--- Scene {turn.cue.scene.number}: {turn.cue.scene.title} ---"
  [felt(:head, heading), felt(:rear, heading)]
}

fn woven_mishaps(before: Horse, turn: Turn, horse: Horse) -> List<Notice> {
  var notices = turn.mishaps.flat_map(mishap => both_ways(first_telling(mishap, turn)))

  // Scenery only breaks once, but a tangle gets its laugh each time that the horse gets into it.
  if tangle(horse.head, horse.rear) is some(mishap) and not turn.mishaps.has(mishap) {
    if tangle(before.head, before.rear) != mishap {
      notices += both_ways(woven(mishap, ad_libs.encore, turn))
    }
  }

  notices
}

pub fn first_telling(mishap: Mishap, turn: Turn) -> Beat {
  woven(mishap, ad_libs.excuse(mishap, turn.version), turn)
}

fn woven(mishap: Mishap, excuse: Str, turn: Turn) -> Beat {
  accident = ad_libs.accident(mishap, turn.version)
  line = if turn.cue == :speech { ad_libs.gentle_excuse } else { excuse }
  Beat { seen: accident.seen, heard: "{accident.heard}\n{line}" }
}

pub fn scripted(turn: Turn) -> Beat {
  passage = script.passage(turn.cue, turn.version, turn.spot)
  match turn.progress {
    :called(call) => passage.calls[call]
    :holding(beat) => passage.holding[beat]
    :managed => passage.managed
    :covered => passage.covered
  }
}

fn both_ways(beat: Beat) -> List<Notice> { [seen(beat.seen), heard(beat.heard)] }

// The stage from left to right as the head sees it, with the horse's place in angle brackets.
pub fn view(show: Performance) -> Text { Mark.all.map(mark => place(show, mark)).join(" - ") }

fn place(show: Performance, mark: Mark) -> Text {
  accident = show.accidents.first_where(earlier => earlier.mishap.wrecks == mark)
  var label = "{accident?.mishap.wreckage else mark.name}"
  if show.spot == mark and show.cue == :key { label += " (key)" }
  if show.spot == mark and show.cue == :speech { label += " (Posy)" }
  if mark == show.horse.mark { "<{label}>" } else { label }
}
