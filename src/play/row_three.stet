// What Maud and Len say afterward: their hello, a remark on each thing that the horse did, and
// their goodbye. Maud was the head, so she has never heard the play, and Len was the rear, so he
// has never seen it.
import /src/cues { Cue, Version }
import /src/horse { End, Horse }
import /src/mishaps { Mishap }
import /src/performance { Outcome, Performance }

pub fn greeting(show: Performance) -> Text {
  if show.cue is some(cue) {
    rescue = if cue == :speech and show.is_cue_given() {
      "Posy gets her line from Len. "
    } else {
      ""
    }

    return """
      You unbutton the horse before the end of Scene {cue.scene.number}, and leave it to finish by
        itself. {rescue}Maud and Len slip out of row three, and find you in the kitchen.
      MAUD: It's hot in there, isn't it? Sit down, love. Len, get a cup.
      """
  }

  """
    You climb out of the horse, and for the first time tonight you can see and hear at once. Maud
      and Len are waiting in the kitchen, by the urn.
    {on_wriggling(show.wriggles)}
    """
}

fn on_wriggling(wriggles: Int) -> Text {
  if wriggles == 0 {
    return "LEN: You never left the back end all night. No. Well. It's peaceful, isn't it?"
  }

  """
    MAUD: You changed ends {wriggles.with_noun("time", "times")}. I counted the lump going along.
    LEN: We never changed once.
    """
}

pub fn on_outcome(outcome: Outcome) -> Text {
  if outcome.is_managed { return on_managed(outcome) }

  was_early = outcome.earlier.any(horse => outcome.cue.is_met(outcome.version, horse, spot: none))
  if was_early and on_early(outcome.cue, outcome.version) is some(remark) { return remark }
  on_covered(outcome)
}

// For a horse that did as it was asked in the free beat, and stopped before it could count. The
// other cues need no such remark, since what's said of missing them is true even then.
table on_early(cue: Cue, version: Version) -> Str? {
  :witness  | :first  => "MAUD: You nodded before she'd finished asking, and by the time she had, you'd stopped."
  :witness  | :second => "MAUD: You shook your head before she'd accused you, and by the time she had, you'd stopped."
  :hornpipe | :first  => "LEN: We had one bar of the hornpipe, and it was over before the piano had started."
  :hornpipe | :second => "LEN: You conducted one bar, neigh and all, before the piano had started."
  :polka    | _       => "LEN: You'd finished your polka before the rest of them had found their partners."
  :bow      | _       => "MAUD: You bowed along with the company, and you were up again when it came to your turn."
  _         | _       => none
}

fn on_managed(outcome: Outcome) -> Text {
  match outcome.cue {
    :entrance => """
      LEN: When you came out to the trapdoor I thought, there's a horse. I'd no idea we looked like
        a horse.
      """
    :witness if outcome.version == :second => """
      MAUD: You shook your head when she asked if you'd done it. In our day nobody suspected the
        horse.
      """
    :witness => """
      MAUD: So that's what the nod's for. I always thought she was offering me a carrot.
      """
    :offer if outcome.version == :second => """
      MAUD: And you nodded to say you minded, quite right. Glue, Len! Forty years I've thought that
        man was being nice.
      """
    :offer => """
      MAUD: And you shook your head at him, quite right. Glue, Len! Forty years I've thought that
        man was being nice.
      """
    :hornpipe if outcome.version == :second => """
      LEN: Conducting and neighing, on your own. I never knew that tail had it in it.
      """
    :hornpipe => """
      LEN: Dancing and neighing, on your own. It took us till our second year, and we were courting.
      """
    :key => """
      MAUD: You took that key off very cleanly.
      LEN: It's gold! I'd always had it down as a Yale.
      """
    :door if outcome.version == :second =>
      "LEN: You bit that door open. And all that light comes out! Did it do that, every year?"
    :door =>
      "LEN: Lovely kick, on the door. And all that light comes out! Did I do that, every year?"
    :tunnel => "LEN: You sat on the vicar nicely. Five vicars I've sat on, and it never palls."
    :speech => """
      Neither of them says anything for a bit.
      MAUD: When that little girl stuck, you went over to her. {way_of_waiting(outcome)}
      LEN: That's not in the script.
      MAUD: It's the best thing that horse has ever done, and we weren't in it.
      {other_half(outcome.horse.occupied)}
      """
    :polka => "LEN: You got your polka in. I did it with you, under my coat."
    :bow => if outcome.horse.rear == :still {
      "MAUD: And a proper bow, with all four feet on the floor."
    } else {
      """
        MAUD: And you took your bow with the back end still {outcome.horse.rear.doing}.
        LEN: Well, nobody ever tells the back end it's over.
        """
    }
  }
}

// Whichever half of the moonrise the actor missed, the one who always missed it passes it on.
fn other_half(occupied: End) -> Str {
  match occupied {
    :head => """
      MAUD: You were up front for the end of it, so you won't have heard. It goes, "I know it's dark.
        I'm frightened too. I'll stand here quietly with you."
      """
    :rear => """
      LEN: You were at the back for the end of it, so you won't have seen. It goes up ever so
        slowly, with a dent in it, and all the light comes down on her face.
      """
  }
}

// A horse can't stop in fewer beats: one to arrive, one to stop an end, and one to wriggle.
const beats_to_pull_up = 3

fn way_of_waiting(outcome: Outcome) -> Str {
  horse = outcome.horse
  if horse.head == :nuzzle { return "And you gave her your nose, and waited." }
  if horse.head == :bow {
    return "And you put your head down where she could reach it."
  }

  if horse.rear == :sit { return "And you sat down, as if you'd got all night." }

  restless_beats =
    outcome.earlier.count(before => before.mark == horse.mark and not is_still(before))
  if restless_beats > beats_to_pull_up {
    return "And in the end you just stood there, which was all she wanted."
  }

  "And you just stood there, and didn't do anything at all."
}

fn is_still(horse: Horse) -> Bool { horse.head == :still and horse.rear == :still }

// The horse in an Outcome is as it was on the beat when the cast gave up.
fn on_covered(outcome: Outcome) -> Text {
  horse = outcome.horse
  place = "by the {horse.mark.name}"
  match outcome.cue {
    :entrance => """
      MAUD: You never got to the trapdoor for your entrance. She had to come and find you {place}.
      LEN: Stars do that.
      """
    :witness if outcome.version == :second => """
      MAUD: She wanted a shake, to clear your name, and she got a head {horse.head.doing}.
      LEN: I used to pull Maud's braces when there was a question. You'd nobody to pull yours.
      """
    :witness => """
      MAUD: She wanted a nod, and she got a head {horse.head.doing}.
      LEN: I used to pull Maud's braces for that one. You'd nobody to pull yours.
      """
    :offer if outcome.version == :second => """
      LEN: You'd have been glue, if she hadn't nodded your head for you.
      MAUD: Glue, Len! Forty years I've thought that man was being nice.
      """
    :offer => """
      LEN: You'd have been glue, if she hadn't shaken your head for you.
      MAUD: Glue, Len! Forty years I've thought that man was being nice.
      """
    :hornpipe if outcome.version == :second => """
      LEN: We never got the tail and the tune together. We got a horse {pose(horse)}.
      MAUD: We got the postman's bustle, in two-four time.
      """
    :hornpipe => """
      LEN: We didn't get the hornpipe. We got a horse {pose(horse)}.
      MAUD: We got the postman's knees.
      """
    :key => """
      MAUD: You left that key on its nail. You were {place} when the stage manager threw it.
      LEN: She's wanted a part for years.
      """
    :door if outcome.version == :second => """
      LEN: You didn't get that padlock off. I'd been looking forward to seeing that.
      MAUD: There's a key under the mat, Len. There's always been a key under the mat.
      """
    :door => """
      LEN: You didn't kick the door in. I'd been looking forward to seeing that.
      MAUD: There's a key under the mat, Len. There's always been a key under the mat.
      """
    :tunnel => """
      LEN: The Dame had to sit on the vicar for you, while you were {horse.rear.doing} {place}.
      MAUD: He'll get a sermon out of it.
      """
    :speech => """
      Neither of them says anything for a bit.
      {if outcome.held > 0 { came_but_moved } else { never_settled(horse) }}
      LEN: I hope you didn't mind me speaking up. I've had that line in my ear for forty years.
      MAUD: I didn't know you knew any poetry.
      {other_half(outcome.horse.occupied)}
      """
    :polka => "LEN: You didn't dance the polka. I always wanted a year off from it, myself."
    :bow => """
      MAUD: And you never took your bow. The curtain came across with you {pose(horse)}.
      LEN: Leave them wanting more.
      """
  }
}

const came_but_moved = """
  MAUD: You got to that little girl, and she took hold of you. I saw. It only wanted you to keep
    still a bit longer.
  """

fn never_settled(horse: Horse) -> Text {
  """
    MAUD: That little girl could have done with a quiet horse. At the end of it you were by the
      {horse.mark.name}, {pose(horse)}. It's a lot, for one.
    """
}

fn pose(horse: Horse) -> Text {
  if is_still(horse) { return "standing like a sideboard" }
  "{horse.head.doing} in front and {horse.rear.doing} behind"
}

// `scene` is the number of the scene that it happened in, in words.
pub fn on_mishap(mishap: Mishap, version: Version, scene: Str) -> Text {
  match mishap {
    :gate => """
      MAUD: You had the gate down in Scene {scene}.
      LEN: So that's what that noise is. We did it in eighty-nine.
      """
    :pump => """
      LEN: When you kicked the pump, in Scene {scene}, was it meant to do that?
      MAUD: Nobody knew there was anything in it.
      """
    :haystack => """
      MAUD: That haystack you flattened in Scene {scene} is wanted for the whist drive on Tuesday.
      """
    :tower => """
      LEN: I liked the tower better after you'd hit it, in Scene {scene}. More Italian.
      """
    :bustle => """
      MAUD: You kicked the postman in Scene {scene}.
      LEN: Is that who that is? I've only ever known him as a soft bit.
      """
    :wig => """
      MAUD: You had the Dame's wig off in Scene {scene}. I looked at that wig for forty years, and I
        never had the nerve.
      """
    :curtsy => """
      LEN: In Scene {scene} you were bowing at one end and dancing at the other.
      MAUD: That was us at our wedding.
      """
    :concertina => """
      MAUD: You trotted into your own bow in Scene {scene}.
      LEN: That's how I got this nose.
      """
    :stretch => """
      LEN: In Scene {scene} your front set off and your back stayed sitting.
      MAUD: We've had whole holidays like that.
      """
    :denial => "LEN: You told them you never saw who took the moon. That's perjury, in a horse."
    :confession => "LEN: You confessed to stealing the moon. Where did they think you'd put it?"
    :glue if version == :second => """
      LEN: You shook your head at the glue factory, and he took it that you didn't mind.
      MAUD: It's easily done, love. You get into a rhythm.
      """
    :glue => """
      LEN: You nodded at the glue factory.
      MAUD: It's easily done, love. You get into a rhythm.
      """
    :waking => "MAUD: You neighed the Baron awake. Is it always that loud? Len, you never said."
  }
}

pub fn parting(show: Performance) -> List<Text> {
  if show.cue is not none {
    return ["LEN: There's a matinee on Saturday. We'd like to see how it comes out."]
  }

  [
    """
      MAUD: All those little girls, and I never knew what they were saying.
      LEN: I never knew there was a real moon. I thought everyone just said oh.
      MAUD: You might have told me it was lovely.
      LEN: You might have told me.
      """,
    verdict(show),
    """
      You watch them across the car park. Maud goes first, looking where they're going. Len comes a
        step behind with one hand on her back, listening for cars.
      """,
    "THE END",
  ]
}

fn verdict(show: Performance) -> Text {
  managed = show.outcomes.count(outcome => outcome.is_managed)
  if managed == show.outcomes.size and show.accidents.is_empty() {
    return """
      LEN: Every cue, and nothing broken. We never did that.
      MAUD: Don't make a habit of it. (She's writing your name inside the horse's neck, under theirs.)
      """
  }

  if managed == show.outcomes.size {
    return """
      LEN: Every cue, you got, and some that weren't there.
      MAUD: That's a horse. (She's writing your name inside its neck, under theirs.)
      """
  }

  if managed == 0 {
    return """
      LEN: Not one cue, all night.
      MAUD: And the moon still came up. It does, you know. Same time tomorrow.
      """
  }

  """
    LEN: I made it {managed} out of {show.outcomes.size}, on the cues.
    MAUD: There were two of us, and we'd years like that. Hang him up by the ears, he keeps better.
    """
}
