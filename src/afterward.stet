// The couple's talk after the show, made from the record of the performance and nothing else.
// Their words are in play/row_three.stet.
import ./cues { Cue, ScriptNumber, script_count }
import ./performance { Accident, Outcome, Performance }
import ./play/row_three { greeting, parting }

type Topic = accident(Accident) | outcome(Outcome)

spec fn is_on_record(topic: Topic, show: Performance) -> Bool {
  match topic {
    :accident(accident) => show.accidents.has(accident)
    :outcome(outcome) => show.outcomes.has(outcome)
  }
}

// They go through the play in order, but keep Posy for last.
fn topics(show: Performance) -> List<Topic> {
  claim result.size == show.accidents.size + show.outcomes.size
  claim every topic: Topic { result.has(topic) == is_on_record(topic, show) }

  all: List<Topic> = show.accidents.map(accident => Topic.accident(accident))
    + show.outcomes.map(outcome => Topic.outcome(outcome))
  all.sorted_by(topic => match topic {
    :accident(accident) => Int(accident.cue)
    :outcome(outcome) => if outcome.cue == :speech { Cue.all.size } else { Int(outcome.cue) }
  })
}

fn remark(topic: Topic) -> Text {
  match topic {
    :accident(accident) =>
      row_three.on_mishap(accident.mishap, accident.version, accident.cue.scene.number)
    :outcome(outcome) => row_three.on_outcome(outcome)
  }
}

// The actor is out of the costume now, so this is both seen and heard.
pub fn talk(show: Performance) -> List<Text> {
  // They bring up all that's on the record, and between their hello and goodbye, nothing else.
  claim every topic: Topic {
    if is_on_record(topic, show) { result.has(remark(topic)) }
  }

  claim result.size == 3 + show.accidents.size + show.outcomes.size + parting(show).size
  claim every at in 2..result.size - parting(show).size - 1 {
    any topic: Topic { is_on_record(topic, show) and result[at] == remark(topic) }
  }

  claim result.last() == sign_off(show.script_number)

  ["--- Afterward ---", greeting(show)]
    + topics(show).map(topic => remark(topic))
    + parting(show)
    + [sign_off(show.script_number)]
}

fn sign_off(script_number: ScriptNumber) -> Text {
  "That was script {script_number} of {script_count}. To be surprised, start with --script any."
}
