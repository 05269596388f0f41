// The couple's talk after the show, made from the record of the performance and nothing else.
import ./cues { Cue, ScriptNumber, script_count }
import ./performance { Accident, Outcome, Performance }
import ./play/row_three

type Topic = accident(Accident) | outcome(Outcome)

spec fn is_on_record(topic: Topic, show: Performance) -> Bool {
  match topic {
    :accident(accident) => show.accidents.has(accident)
    :outcome(outcome) => show.outcomes.has(outcome)
  }
}

// They go through the play in order, but keep Posy for last.
fn topics(show: Performance) -> List<Topic> {
  claim result.size == show.accidents.size + show.outcomes.size
  claim every topic: Topic { result.has(topic) == is_on_record(topic, show) }

  all: List<Topic> = show.accidents.map(accident => Topic.accident(accident))
    + show.outcomes.map(outcome => Topic.outcome(outcome))
  all.sorted_by(topic => match topic {
    :accident(accident) => Int(accident.cue)
    :outcome(outcome) => if outcome.cue == :speech { Cue.all.size } else { Int(outcome.cue) }
  })
}

fn remark(topic: Topic) -> Text {
  match topic {
    :accident(accident) =>
      row_three.on_mishap(accident.mishap, accident.version, accident.cue.scene.number)
    :outcome(outcome) => row_three.on_outcome(outcome)
  }
}

// The actor is out of the costume now, so this is both seen and heard.
pub fn talk(show: Performance) -> List<Text> {
  // They bring up all that's on the record, and between their hello and goodbye, nothing else.
  claim every topic: Topic {
    if is_on_record(topic, show) { result.has(remark(topic)) }
  }

  claim result.size == 3 + show.accidents.size + show.outcomes.size + parting(show).size
  claim every at in 2..result.size - parting(show).size - 1 {
    any topic: Topic { is_on_record(topic, show) and result[at] == remark(topic) }
  }

  claim result.last() == sign_off(show.script_number)

  ["--- Afterward ---", greeting(show)]
    + topics(show).map(topic => remark(topic))
    + parting(show)
    + [sign_off(show.script_number)]
}

fn sign_off(script_number: ScriptNumber) -> Text {
  "That was script {script_number} of {script_count}. To be surprised, start with --script any."
}

fn greeting(show: Performance) -> Text {
  if show.cue is some(cue) {
    prompt = if cue == :speech and show.calls > 0 { "Posy gets her line from Len. " } else { "" }
    return """
      You unbutton the horse before the end of Scene {cue.scene.number}, and leave it to finish by
        itself. {prompt}Maud and Len slip out of row three, and find you in the kitchen.
      MAUD: It's hot in there, isn't it? Sit down, love. Len, get a cup.
      """
  }

  """
    You climb out of the horse, and for the first time tonight you can see and hear at once. Maud
      and Len are waiting in the kitchen, by the urn.
    {on_wriggling(show.wriggles)}
    """
}

fn on_wriggling(wriggles: Int) -> Text {
  if wriggles == 0 {
    return "LEN: You never left the back end all night. No. Well. It's peaceful, isn't it?"
  }

  """
    MAUD: You changed ends {wriggles.with_noun("time", "times")}. I counted the lump going along.
    LEN: We never changed once.
    """
}

fn parting(show: Performance) -> List<Text> {
  if show.cue is not none {
    return ["LEN: There's a matinee on Saturday. We'd like to see how it comes out."]
  }

  [
    """
      MAUD: All those little girls, and I never knew what they were saying.
      LEN: I never knew there was a real moon. I thought everyone just said oh.
      MAUD: You might have told me it was lovely.
      LEN: You might have told me.
      """,
    verdict(show),
    """
      You watch them across the car park. Maud goes first, looking where they're going. Len comes a
        step behind with one hand on her back, listening for cars.
      """,
    "THE END",
  ]
}

fn verdict(show: Performance) -> Text {
  managed = show.outcomes.count(outcome => outcome.is_managed)
  if managed == show.outcomes.size and show.accidents.is_empty() {
    return """
      LEN: Every cue, and nothing broken. We never did that.
      MAUD: Don't make a habit of it. (She's writing your name inside the horse's neck, under theirs.)
      """
  }

  if managed == show.outcomes.size {
    return """
      LEN: Every cue, you got, and some that weren't there.
      MAUD: That's a horse. (She's writing your name inside its neck, under theirs.)
      """
  }

  if managed == 0 {
    return """
      LEN: Not one cue, all night.
      MAUD: And the moon still came up. It does, you know. Same time tomorrow.
      """
  }

  """
    LEN: I made it {managed} out of {show.outcomes.size}, on the cues.
    MAUD: There were two of us, and we'd years like that. Hang him up by the ears, he keeps better.
    """
}
