import ./cues { Cue }

table key_word(cue: Cue) -> Str {
  :entrance => "trapdoor"
  :witness  => "nod"
  :offer    => "shake"
}

test "the cast has something to say for every beat of its patience" {
  cue = each(Cue.all)
  expect passage(cue).calls.size == cue.patience
}

test "whenever the actor wriggles back, the cue can be heard" {
  cue = each(Cue.all)
  for call in passage(cue).calls { expect call.heard.lower_ascii().contains(key_word(cue)) }
}
