// Reads an answer as a player would, from its words alone.
import ./cues { Cue, Version }
import ./glimpses { Errand, Glimpse, Pose }
import ./horse { HeadAct, Mark, RearAct }
import ./script

// It makes no difference where the lines were broken.
fn unwrapped(paragraph: Str) -> Text { paragraph.words().list().join(" ") }

// The last paragraph is the bearings, such as "[HEAD, nodding] gate - <pump> - trapdoor…".
pub fn read_glimpse(paragraphs: [Text]) -> Glimpse? {
  bearings = unwrapped(try paragraphs.last())
  (label, some(view)) = bearings.cut(']') else return none
  if label.strip_prefix("[HEAD, ") is some(doing) {
    places = view.split('-').list()
    mark = Mark.all[try places.find_where(place => place.contains("<"))]
    target = places.find_where(place => place.contains("(key)") or place.contains("(Posy)"))
    act = try HeadAct.all.first_where(act => act.doing == doing)
    return :from_head(act, mark, target.map(at => Mark.all[at]))
  }

  doing = try label.strip_prefix("[REAR, ")
  act = try RearAct.all.first_where(act => act.doing == doing)
  mark = try Mark.all.first_where(mark => view.contains(mark.name.upper_ascii()))
  :from_rear(act, mark, read_errand(paragraphs[..paragraphs.size - 1]))
}

pub const not_letters = ascii_set_where(c => c is not 'a'..='z')

// The first of these whose words were all spoken is the one that's meant.
const errands: List<(Text, Errand)> = [
  ("stand quietly", Errand { pose: Pose {} }),
  ("bow", Errand { pose: Pose { head: :bow } }),
  ("bite tower", Errand { pose: Pose { head: :bite }, place: :tower }),
  ("bite", Errand { pose: Pose { head: :bite } }),
  ("kick tower", Errand { pose: Pose { rear: :kick }, place: :tower }),
  ("sit trapdoor", Errand { pose: Pose { rear: :sit }, place: :trapdoor }),
  ("swish neigh", Errand { pose: Pose { head: :neigh, rear: :swish } }),
  ("dance neigh", Errand { pose: Pose { head: :neigh, rear: :dance } }),
  ("dance", Errand { pose: Pose { rear: :dance } }),
  ("shake", Errand { pose: Pose { head: :shake } }),
  ("nod", Errand { pose: Pose { head: :nod } }),
  ("trapdoor", Errand { pose: Pose {}, place: :trapdoor }),
]

// A speech comes after a name and a colon. The cast's ad libs are heard along with the cue.
pub fn read_errand(paragraphs: [Text]) -> Errand? {
  speeches = paragraphs.map(paragraph => "{paragraph.cut(':').1 else ""}").join(" ").lower_ascii()
  spoken = speeches.split_in(not_letters)
  errands.first_where(((words, _)) => words.words().all(word => spoken.has(word)))?.1
}

// How each cue ends, as it looks and as it sounds.
const closing_words: List<Text> = Cue.all.flat_map(cue => {
  Version.all
    .map(version => script.passage(cue, version, :pump))
    .flat_map(passage => [passage.managed, passage.covered])
    .flat_map(beat => [unwrapped(beat.seen), unwrapped(beat.heard)])
})

pub fn ends_a_cue(paragraphs: [Text]) -> Bool {
  paragraphs.any(paragraph => closing_words.has(unwrapped(paragraph)))
}
