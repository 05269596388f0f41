fn waiting_for(cue: Cue, horse: Horse, script_number: ScriptNumber = 1) -> Performance {
  Performance { script_number, cue, horse, calls: 1, spot: cue.spot(horse.mark) }
}

test "a cue isn't met until it has been given" {
  var show = Performance { cue: :witness, horse: Horse { head: :nod } }
  expect show.play(:wait).progress == :called(0)
  expect show.play(:wait).progress == :managed
  expect show.cue == :offer
}

test "the end that was left can meet a cue" {
  var show = waiting_for(:offer, Horse { occupied: :head, head: :shake })
  expect show.play(:wriggle).progress == :managed
}

test "the cast asks again until its patience runs out, and then covers" {
  var show = waiting_for(:witness, Horse {})
  for call in 1..6 { expect show.play(:wait).progress == :called(call) }
  expect show.play(:wait).progress == :covered
  expect show.cue == :offer
}

test "the last beat is still in time" {
  var show = waiting_for(:witness, Horse { occupied: :head })
  for _ in 1..6 { _ = show.play(:wait) }
  expect show.play(:tell_head(:nod)).progress == :managed
}

test "the hornpipe takes both ends at once" {
  var show = waiting_for(:hornpipe, Horse {})
  expect show.play(:tell_rear(:dance)).progress == :called(1)
  _ = show.play(:wriggle)
  expect show.play(:tell_head(:neigh)).progress == :managed
}

test "the key is hung away from the horse, and stays where it was hung" {
  mark = each(Mark.all)
  var show = Performance { cue: :key, horse: Horse { head: :bite, mark } }
  spot = show.play(:wait).spot
  expect spot is not none and spot != mark
  turn = show.play(:wait)
  expect turn.spot == spot and turn.progress == :called(1)
}

test "a kick opens the door only at the tower" {
  mark = each(Mark.all)
  var show = waiting_for(:door, Horse { mark })
  expect (show.play(:tell_rear(:kick)).progress == :managed) == (mark == :tower)
}

test "the rear can find the trapdoor by itself, if the head was left steering" {
  var show = waiting_for(:tunnel, Horse { head: :left, mark: :tower })
  _ = show.play(:tell_rear(:trot))
  expect show.play(:wait).progress == :called(2)
  expect show.play(:tell_rear(:sit)).progress == :managed
}

// She only ever stands at one side of the stage or the other.
fn beside_posy(horse: Horse) -> Performance {
  Performance { cue: :speech, horse: Horse { ..horse, mark: :gate }, calls: 1, spot: :gate }
}

test "Posy finds her lines after three quiet beats" {
  var show = beside_posy(Horse { head: each(:still, :nuzzle, :bow), rear: each(:still, :sit) })
  expect show.play(:wait).progress == :holding(0)
  expect show.play(:wriggle).progress == :holding(1)
  expect show.play(:wait).progress == :managed
}

test "a still head is no help while the hind legs are trotting" {
  var show = beside_posy(Horse { occupied: :head, rear: :trot })
  expect show.play(:wait).progress == :called(1)
  expect show.play(:wriggle).progress == :called(2)
  expect show.play(:tell_rear(:still)).progress == :holding(0)
}

test "a fidget doesn't take back the comfort that she has had" {
  var show = beside_posy(Horse {})
  expect show.play(:wait).progress == :holding(0)
  expect show.play(:tell_rear(:swish)).progress == :called(1)
  expect show.play(:tell_rear(:still)).progress == :holding(1)
}

test "the horse has to come to her, and if it doesn't she's helped anyway" {
  var show = Performance { cue: :speech, horse: Horse { mark: each(Mark.all) } }
  for call in 0..12 { expect show.play(:wait).progress == :called(call) }
  expect show.play(:wait).progress == :covered
}

fn mishaps_of(cue: Cue, horse: Horse, script_number: ScriptNumber = 1) -> List<Mishap> {
  var show = waiting_for(cue, horse, script_number)
  show.play(:wait).mishaps
}

expect mishaps_of(:polka, Horse { head: :left, rear: :trot, mark: :gate }) == [:gate]
expect mishaps_of(:polka, Horse { head: :left, rear: :trot, mark: :pump }) == []
expect mishaps_of(:polka, Horse { head: :right, rear: :trot, mark: :tower }) == [:tower]
expect mishaps_of(:polka, Horse { rear: :trot, mark: :tower }) == []
expect mishaps_of(:polka, Horse { rear: :kick, mark: :pump }) == [:pump]

expect mishaps_of(:polka, Horse { head: :left, rear: :sit, mark: :haystack })
  == [:haystack, :stretch]

expect mishaps_of(:polka, Horse { head: :bite, rear: :kick, mark: :trapdoor }) == [:bustle, :wig]
expect mishaps_of(:polka, Horse { head: :bow, rear: :trot }) == [:concertina]
expect mishaps_of(:bow, Horse { head: :bow, rear: :dance }) == [:curtsy]
expect mishaps_of(:door, Horse { rear: :kick, mark: :tower }) == []
expect mishaps_of(:tunnel, Horse { rear: :kick, mark: :tower }) == [:tower]
expect mishaps_of(:witness, Horse { head: :shake }) == [:denial]
expect mishaps_of(:key, Horse { head: :neigh }) == [:waking]

test "a head that's left nodding takes the job in glue, once, and can still refuse it" {
  var show = Performance { cue: :offer, horse: Horse { occupied: :head, head: :nod } }
  expect show.play(:wriggle).mishaps == []
  expect show.play(:wriggle).mishaps == [:glue]
  expect show.play(:wait).mishaps == []
  expect show.play(:tell_head(:shake)).progress == :managed
}

expect mishaps_of(:witness, Horse { head: :nod }, script_number: 2) == [:confession]
expect mishaps_of(:witness, Horse { head: :shake }, script_number: 2) == []

test "a head that's left nodding confesses, but not before it's accused" {
  var show = Performance { script_number: 2, cue: :witness, horse: Horse { head: :nod } }
  expect show.play(:wait).mishaps == []
  expect show.play(:wriggle).mishaps == [:confession]
  expect show.play(:tell_head(:shake)).progress == :managed
}

expect mishaps_of(:offer, Horse { head: :shake }, script_number: 3) == [:glue]
expect mishaps_of(:offer, Horse { head: :nod }, script_number: 3) == []

test "conducting takes a swish and a neigh together, and dancing is no mishap" {
  horse = Horse { head: each(:neigh, :still), rear: each(:swish, :dance, :still) }
  var show = waiting_for(:hornpipe, horse, script_number: 5)
  turn = show.play(:wait)
  expect (turn.progress == :managed) == (horse.head == :neigh and horse.rear == :swish)
  expect turn.mishaps == []
}

test "a bite opens the padlock only at the tower, and a kick never does" {
  mark = each(Mark.all)
  horse = Horse { head: each(:bite, :still), rear: each(:kick, :still), mark }
  var show = waiting_for(:door, horse, script_number: 9)
  expect (show.play(:wait).progress == :managed) == (horse.head == :bite and mark == :tower)
}

test "a rear that's left kicking at the padlock hits the tower, but not in the free beat" {
  var show = Performance {
    script_number: 9,
    cue: :door,
    horse: Horse { rear: :kick, mark: :tower },
  }

  expect show.play(:wriggle).mishaps == []
  expect show.play(:wait).mishaps == [:tower]
}

test "trotting into the tower is a mishap even in the padlock's free beat" {
  horse = Horse { head: :right, rear: :trot, mark: :tower }
  var show = Performance { script_number: 9, cue: :door, horse }
  expect show.play(:wait).mishaps == [:tower]
}

test "a script's number is 1 plus the worth of each second version in it" {
  (number, changed) = each(
    (1, ""),
    (2, "witness"),
    (3, "offer"),
    (5, "hornpipe"),
    (6, "witness hornpipe"),
    (9, "door"),
    (16, "witness offer hornpipe door"),
  )
  cues = Cue.all.filter(cue => cue.version_in(number) == :second)
  expect cues.map(cue => "{cue.name}").join(" ") == changed
}
