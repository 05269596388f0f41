// The proofs take it on trust that each sentence is filed under the right sense. These tests read
// the sentences themselves, as the game prints them.
import ./costume
import ./cues { Cue, Version }
import ./horse { HeadAct, Horse, Mark, RearAct }
import ./mishaps { Mishap }
import ./play/ad_libs
import ./play/moonrise
import ./reader { not_letters }
import ./rehearsal { scene_one, started, type_in }
import ./script { Beat }
import ./tour { Visit }

// Every paragraph that reached an end on the tour, up to the curtain, with the answer to a prompt
// in each position, and all of the costume's.
fn told_to(end: End) -> Set<Text> {
  var told = Set<Text>()
  tour.visit_every_position(visit => {
    Visit { show, answer, .. } = visit
    if show.horse.occupied != end { return }

    told.extend(answer[..answer.find("--- Afterward ---") else answer.size])
    var game = visit.game
    if not game.is_over() { told.extend(game.answer("prompt")) }
  })

  for head in HeadAct.all {
    for rear in RearAct.all {
      horse = Horse { occupied: end, head, rear, mark: :trapdoor }
      told.extend(noticed(costume.giveaways(horse), end))
      for command in tour.commands {
        next = horse.after(command)
        if next.occupied == end {
          told.extend(noticed(costume.sensations(horse, command, next), end))
        }
      }
    }
  }

  told
}

fn written_beats() -> List<Beat> {
  var beats: List<Beat> = [moonrise.fidgeting(), ad_libs.epilogue([]), ad_libs.epilogue(Mishap.all)]
  for version in Version.all {
    beats += Mishap.all.map(mishap => ad_libs.accident(mishap, version))
  }

  for cue in Cue.all {
    for spot in Mark.all {
      for version in Version.all {
        passage = script.passage(cue, version, spot)
        beats += passage.calls + passage.holding + [passage.managed, passage.covered]
      }
    }
  }

  beats
}

test "the same beat is a sight in the head and a sound in the rear" {
  var watching = started(), listening = started()
  sight = type_in(edit watching, "{scene_one}, stop")
  sound = type_in(edit listening, "{scene_one}, wriggle")
  expect sight.contains("The lights turn green") and not sight.contains("Nod if you did")
  expect sound.contains("Nod if you did") and not sound.contains("The lights turn green")
}

test "no sight reaches the rear, and no sound the head, even inside another paragraph" {
  head = told_to(:head).keys().join("\n\n")
  rear = told_to(:rear).keys().join("\n\n")
  for beat in written_beats() {
    expect not rear.contains(beat.seen)
    expect not head.contains(beat.heard)
  }
}

test "the two ends are told nothing in common, but which scene it is" {
  common = told_to(:head).intersection(told_to(:rear)).keys()
  expect common.filter(paragraph => not paragraph.starts_with("--- Scene")) == []
}

// The sentences that nobody speaks. A speech has a colon after a name in capitals.
fn narration(paragraph: Str) -> List<Text> {
  unbroken = paragraph.replace("\n  ", " ").replace("Mrs. ", "Mrs ")
  if unbroken.starts_with("--- Scene") or unbroken.starts_with("DAME: Before we let you go") {
    return []
  }

  var sentences = List<Text>()
  for line in unbroken.lines() {
    speaker = line.cut(':').0.cut('(').0
    if speaker == speaker.upper_ascii() or verse.contains(line) { continue }
    for sentence in line.split_text(". ") { sentences.push("{sentence}") }
  }

  sentences
}

// The speeches that run over more than one line.
const verse = """
  Come out, old Moon. The door's undone. There's no one here but everyone.
  I know it's dark. I'm frightened too. I'll stand here quietly with you.
  We can't commit to both again next year.
  """

fn mentions(sentence: Str, vocabulary: Str) -> Bool {
  lower = sentence.lower_ascii()
  lower.split_in(not_letters).any(word => vocabulary.words().has(word))
}

const sight_words = """
  see sees seen look looks looking watch watches stare stares staring light lights dark shadow face
  faces eye eyes smile smiles wink winks point points pointing beckons wave waves mimes gold silver
  blue red orange black white lantern
  """

const sound_words = """
  hear hears heard sound sounds noise loud music tune chord chords bang boom crash thud roar creak
  squeak snoring gasp cheer cheering applause booing whisper whispers whispering
  """

// These can be seen as well, or have another meaning, so the head may be told of them.
const noisy_words = """
  piano crunch rings rustle groan says clack howls wheezes creaks snoring rattle snap owl shriek
  squeaks clink stamps prompter breath breathing sniff ticking crack cough thunder claps slap neighing
  scraping crawling approach tips
  """

const touch_and_floor_words = """
  wriggle reach hooves heel trotting trot dance trousers kicking sit back tail costume underfoot
  floorboards rear
  """

test "all that the rear is told of is heard, felt or underfoot" {
  var told = told_to(:rear)
  told.extend(written_beats().map(beat => beat.heard))
  sentences = Set.of(told.keys().flat_map(paragraph => narration(paragraph))).keys()
  expect sentences.filter(sentence => mentions(sentence, sight_words)).sorted() == [
    "Something heavy dances a hornpipe, neighing in a light baritone.",
    "You can hear the lights ticking.",
  ]

  // A new sentence that fails here is either a sight, or needs its word added above.
  blind_words = "{sound_words} {noisy_words} {touch_and_floor_words}"
  expect sentences.filter(sentence => not mentions(sentence, blind_words)).sorted() == [
    "A longer one.",
    "Nothing",
    "With nobody steering, it's on the spot.",
    "You go on dancing.",
    "You go on sitting.",
    "You go on standing still.",
    "You go on swishing.",
  ]
}

test "the head is told of no sound" {
  var told = told_to(:head)
  told.extend(written_beats().map(beat => beat.seen))
  expect told.keys().filter(paragraph => mentions(paragraph, sound_words)) == []
}

test "the rear finds out where the key or Posy is only by getting there" {
  close_by = moonrise.fidgeting().heard
  tour.visit_every_position(visit => {
    Visit { turn, show, answer, .. } = visit
    if turn.cue is :key | :speech and show.horse.occupied == :rear {
      if turn.spot is some(spot) and spot != show.horse.mark {
        expect not answer.has(close_by) and not mentions(answer.join(" "), spot.name)
      }
    }
  })
}
