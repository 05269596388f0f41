fn waiting_for(cue: Cue, horse: Horse) -> Performance { Performance { cue, horse, calls: 1 } }

test "a cue isn't met until it has been given" {
  var show = Performance { cue: :witness, horse: Horse { head: :nod } }
  expect show.play(:wait).progress == :called(0)
  expect show.play(:wait).progress == :managed
  expect show.cue == :offer
}

test "the end that was left can meet a cue" {
  var show = waiting_for(:offer, Horse { occupied: :head, head: :shake })
  expect show.play(:wriggle).progress == :managed
}

test "the cast asks again until its patience runs out, and then covers" {
  var show = waiting_for(:witness, Horse {})
  for call in 1..5 { expect show.play(:wait).progress == :called(call) }
  expect show.play(:wait).progress == :covered
  expect show.cue == :offer
}

test "the last beat is still in time" {
  var show = waiting_for(:witness, Horse { occupied: :head })
  for _ in 1..5 { _ = show.play(:wait) }
  expect show.play(:tell_head(:nod)).progress == :managed
}
