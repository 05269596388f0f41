import ./mishaps { Mishap }
import ./play/ad_libs
import ./reader { ends_a_cue, read_errand, read_glimpse }
import ./script
import ./tour { Visit }

// This joins the understudy's proof to the words. The proof takes no glimpse of a cue's last beat.
test "in every position, the whole glimpse can be read from what's printed" {
  tour.visit_every_position(visit => {
    Visit { turn, show, answer, .. } = visit
    is_last_beat = turn.progress is :managed | :covered
    expect ends_a_cue(answer) == is_last_beat
    if not is_last_beat { expect read_glimpse(answer) == glimpse(turn, show) }
  })
}

test "no ad lib can be mistaken for another cue" {
  cue = each(Cue.all)
  version = each(Version.all)
  var ad_libbed: List<Text> = ["{ad_libs.gentle_excuse}", "{ad_libs.encore}"]
  for mishap in Mishap.all {
    ad_libbed.push("{ad_libs.accident(mishap, version).heard}\n{ad_libs.excuse(mishap, version)}")
  }

  if cue == :bow { ad_libbed.push(ad_libs.epilogue(Mishap.all).heard) }
  for call in script.passage(cue, version, :pump).calls {
    expect read_errand(ad_libbed + [call.heard]) == errand_for(cue, version)
  }
}
