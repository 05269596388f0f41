// What an actor who's lost is told, on calling for a prompt.
import ./cues { Cue, Version }
import ./performance { Performance }
import ./senses { Notice, felt, heard }

const muffled = "No prompt can reach you through the padding. WRIGGLE back first."
const too_soon = "Your cue is coming. WAIT for it. Ask me again once it's been given."

pub table directions(cue: Cue, version: Version) -> Str {
  :entrance | _       => "Get to the trapdoor. In the rear, TROT. In the head, steer RIGHT."
  :witness  | :first  => "In the head, NOD."
  :witness  | :second => "In the head, SHAKE."
  :offer    | :first  => "In the head, SHAKE."
  :offer    | :second => "In the head, NOD."
  :hornpipe | :first  => "In the rear, DANCE. In the head, NEIGH."
  :hornpipe | :second => "In the rear, SWISH. In the head, NEIGH."
  :key      | _       => "Get to the key. In the head, BITE."
  :door     | :first  => "Get to the tower. In the rear, KICK."
  :door     | :second => "Get to the tower. In the head, BITE."
  :tunnel   | _       => "Get to the trapdoor. In the rear, SIT."
  :speech   | _       => "Get to Posy. STOP both ends."
  :polka    | _       => "In the rear, DANCE."
  :bow      | _       => "In the rear, STOP. In the head, BOW."
}

// The prompter is a voice like any other, so only the rear hears the prompt.
pub fn prompt(show: Performance) -> List<Notice> {
  require show.cue is not none

  cue = show.cue else panic("the curtain is down")

  // Nothing may give away a cue's version before the cast has given the cue.
  is_secret = cue.has_two_versions() and not show.is_cue_given()
  words = if is_secret { too_soon } else { directions(cue, cue.version_in(show.script_number)) }
  [heard("PROMPTER: {words}"), felt(:head, muffled)]
}
