// Works out what the player means by a typed line. typing/ has the splitting and the vocabulary.
import ./horse { Command, End }
import ./typing/splitting { KnownWord, Line, split }
import ./typing/vocabulary { Meaning, Negation, end_for, end_named_in_stop, meaning }

pub type Request = act(Command) | help | prompt | quit | unclear(Doubt)

pub table Doubt | reply: Str {
  unknown       | "Custard doesn't know that one. HELP lists what he does know."
  several       | "One thing at a time. There is only one of you."
  which_way     | "The head steers LEFT or RIGHT, and the rear has to TROT."
  already_here  | "You are in that end already. WRIGGLE takes you to the other."
  leaving       | "STOP stops an end. To give up for the night, type QUIT by itself."
}

// Words that mean nothing are skipped, so "please nod your head" is a nod. The rules are tried in
// order, and the first that fits gives the answer.
pub fn understand(typed: Str, occupied: End) -> Request {
  if typed.is_blank() { return :act(:wait) }

  var line = split(typed.lower_ascii())
  if is_dames_bow(line.words) { return :act(:tell_head(:bow)) }

  settle_take(edit line.known)
  negation = negation_of(line)
  if negation == :strong or has_marked_word(line.known) { return :unclear(:unknown) }
  if has_meaning(line.known, :joiner) { return :unclear(:several) }
  if calls_for_prompt(line) { return :prompt }
  if only_meaning(line.known) is some(:help | :question_mark) { return :help }

  // Leaving can't be undone, and "quit fidgeting" doesn't mean it.
  if has_meaning(line.known, :quit) or only_meaning(line.known) == :exit {
    return if line.words.size == 1 and line.known.size == 1 { :quit } else { :unclear(:leaving) }
  }

  request = read_order(line.known, line.words, occupied)
  if negation == :weak and request is :act(_) { :unclear(:unknown) } else { request }
}

// The Dame's own phrase works with any punctuation, and with or without its "take".
fn is_dames_bow(words: [Str]) -> Bool {
  words.has("bow") and words.filter(word => meaning(word) != :maybe_bite) is ["a" | "your", "bow"]
}

// "Take" is a bite only when the line names no other action. Otherwise it's skipped. The name of an
// end counts as an action, since by itself it's a wriggle.
fn settle_take(edit known: List<KnownWord>) {
  if known.any(word => word.meaning is :command(_) | :stop | :toward(_)) {
    known.retain(word => word.meaning != :maybe_bite)
    return
  }

  for edit word in known {
    if word.meaning == :maybe_bite { word.meaning = :command(:tell_head(:bite)) }
  }
}

// The strongest way in which the line says no, by any word or by how it opens.
fn negation_of(line: Line) -> Negation? {
  if line.negation == :strong { :strong } else { negation_by_opener(line.known) else line.negation }
}

// Only the line's first order can be an opener, and only if a different one comes after it.
fn negation_by_opener(known: [KnownWord]) -> Negation? {
  first = try known.first_where(word => is_order(word))
  is_opener = known.any(word => is_order(word) and word.meaning != first.meaning)
  if is_opener { first.negation_as_opener } else { none }
}

fn is_order(word: KnownWord) -> Bool { word.meaning is :command(_) | :stop }

// A word such as "kick?" isn't acted on, and the rest of the line could mean the opposite without
// it.
fn has_marked_word(known: [KnownWord]) -> Bool { known.any(word => word.is_marked) }

// "Prompt" has no `meaning`, so beside a known word it's skipped like any stray one.
fn calls_for_prompt(line: Line) -> Bool {
  line.known.all(word => word.meaning == :question_mark) and line.words.has("prompt")
}

// `all_words` also has those that aren't known, since some of them can name an end to stop.
fn read_order(known: [KnownWord], all_words: [Str], occupied: End) -> Request {
  // An order to stop never starts anything. If it names an end, it never stops the other.
  claim if all_words.has("stop") or all_words.has("halt") or all_words.has("whoa") {
    result is :act(:tell_head(:still) | :tell_rear(:still)) | :unclear(_)
  }

  claim every word in all_words {
    match end_named_in_stop(word) {
      some(:head) => result != :act(:tell_rear(:still))
      some(:rear) => result != :act(:tell_head(:still))
      none => true
    }
  }

  otherwise = pick_action(known, occupied)
  if is_stop(known, all_words, otherwise) { aim_stop(all_words, occupied) } else { otherwise }
}

// Reads the line as if it had no word for stopping.
fn pick_action(known: [KnownWord], occupied: End) -> Request {
  commands = known.filter_map(word => if word.meaning is :command(named) { named } else { none })
  ends = known.filter_map(word => if word.meaning is :toward(end) { end } else { none })

  // "Trot left" names something for each end, and the actor does the part that's within reach.
  chosen = commands.first_where(command => end_for(command) == occupied) else commands.first()
  if chosen is some(command) and command != :wriggle { return :act(command) }
  if ends.first() == occupied { return :unclear(:already_here) }
  if chosen is not none or not ends.is_empty() { return :act(:wriggle) }
  :unclear(if has_meaning(known, :somewhere) { :which_way } else { :unknown })
}

// `otherwise` is what the line means if it isn't an order to stop.
fn is_stop(known: [KnownWord], all_words: [Str], otherwise: Request) -> Bool {
  // These three words outrank any other action. "Still" doesn't, since "sit still" means sit.
  if otherwise is :act(_) and all_words.any(word => word is "stop" | "halt" | "whoa") {
    return true
  }

  // The other words for stopping outrank only a wriggle, unless they lead the line.
  if otherwise is :act(:wriggle) | :unclear(_) { return has_meaning(known, :stop) }
  known.first_where(word => word.meaning is not :toward(_))?.meaning == :stop
}

// "Stop dancing" and "rear, stop" are meant for the rear, even when they're typed in the head.
fn aim_stop(words: [Str], occupied: End) -> Request {
  named = words.filter_map(word => end_named_in_stop(word))
  if words.has("both") or (named.has(:head) and named.has(:rear)) { return :unclear(:several) }
  :act(stop_order(named.first() else occupied))
}

fn stop_order(end: End) -> Command {
  if end == :head { :tell_head(:still) } else { :tell_rear(:still) }
}

fn has_meaning(known: [KnownWord], wanted: Meaning) -> Bool {
  known.any(word => word.meaning == wanted)
}

fn only_meaning(known: [KnownWord]) -> Meaning? {
  if known is [word] { word.meaning } else { none }
}
