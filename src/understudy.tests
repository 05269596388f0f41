test "the understudy gets every cue in the play" {
  var show = Performance.new(each(1..=16))
  while show.cue is not none { expect manages(edit show) }
  expect show.outcomes.count(outcome => outcome.is_managed) == Cue.all.size
}

test "after any muddle, each cue that follows can be managed" (muddle: List<Command>) {
  var show = Performance.new(each(1..=16))
  for command in muddle {
    if show.cue is not none { _ = show.play(command) }
  }

  while show.is_cue_given() { _ = show.play(:wait) }
  while show.cue is not none { expect manages(edit show) }
}

test "glimpses are enough to get every cue, with a beat wasted on each" (wasted: Command) {
  var show = Performance.new(each(1..=16))
  while show.cue is not none {
    _ = show.play(wasted)
    expect manages_by_glimpses(edit show)
  }

  expect show.outcomes.count(outcome => outcome.is_managed) == Cue.all.size
}
