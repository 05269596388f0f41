import ./cues { Cue }
import ./mishaps { Mishap }
import ./play/ad_libs

table key_words(cue: Cue, version: Version) -> Str {
  :entrance | _       => "trapdoor"
  :witness  | :first  => "nod"
  :witness  | :second => "shake"
  :offer    | :first  => "shake"
  :offer    | :second => "nod"
  :hornpipe | :first  => "dance neigh"
  :hornpipe | :second => "swish neigh"
  :key      | _       => "bite"
  :door     | :first  => "tower kick"
  :door     | :second => "tower bite"
  :tunnel   | _       => "trapdoor sit"
  :speech   | _       => "stand quietly"
  :polka    | _       => "dance"
  :bow      | _       => "bow"
}

fn beats(passage: Passage) -> List<Beat> {
  passage.calls + passage.holding + [passage.managed, passage.covered]
}

test "the cast has something to say for every beat of a cue" {
  cue = each(Cue.all)
  version = each(Version.all)
  expect passage(cue, version, :pump).calls.size == cue.patience
  expect passage(cue, version, :pump).holding.size == cue.hold
}

test "whenever the actor wriggles back, the cue can be heard" {
  cue = each(Cue.all)
  version = each(Version.all)
  for call in passage(cue, version, :pump).calls {
    for word in key_words(cue, version).words() { expect call.heard.lower_ascii().contains(word) }
  }
}

test "a spot that has to be seen is never heard" {
  cue = each(Cue.all)
  version = each(Version.all)
  expect beats(passage(cue, version, :pump)).map(beat => beat.heard)
    == beats(passage(cue, version, each(Mark.all))).map(beat => beat.heard)
}

// Speech is always written after a name in capitals and a colon.
fn has_speech(text: Str) -> Bool {
  ["DAME", "BARON", "PIP", "POSY", "EVERYONE", "LEN", "MAUD"].any(name => text.contains(name))
}

test "nobody speaks in what's seen" {
  for beat in beats(passage(each(Cue.all), each(Version.all), :pump)) {
    expect not has_speech(beat.seen)
  }

  expect not has_speech(ad_libs.accident(each(Mishap.all), each(Version.all)).seen)
  expect not has_speech(ad_libs.epilogue(Mishap.all).seen)
}

test "a later sight hints at its own version's answer, and never at the other's" {
  (cue, first_hints, second_hints) = each(
    (Cue.witness, "up and down", "side to side"),
    (Cue.offer, "side to side,shakes your head", "up and down,nods your head"),
    (Cue.hornpipe, "feet have started,jigs", "tugging at a string,conducts"),
    (Cue.door, "a large hoof,drifts open", "teeth,padlock"),
  )
  first = beats(passage(cue, :first, none)).map(beat => beat.seen).join(" ")
  second = beats(passage(cue, :second, none)).map(beat => beat.seen).join(" ")
  for hint in first_hints.split(',') { expect first.contains(hint) and not second.contains(hint) }
  for hint in second_hints.split(',') { expect second.contains(hint) and not first.contains(hint) }
}
