// Works out what the player means by a typed line.
import unicode
import ./horse { Command, End }
import ./typing/vocabulary { Meaning, end_for, end_named_in_stop, meaning }

pub type Request = act(Command) | help | prompt | quit | unclear(Doubt)

pub table Doubt | reply: Str {
  unknown       | "Custard doesn't know that one. HELP lists what he does know."
  several       | "One thing at a time. There is only one of you."
  which_way     | "The head steers LEFT or RIGHT, and the rear has to TROT."
  already_here  | "You are in that end already. WRIGGLE takes you to the other."
  leaving       | "STOP stops an end. To give up for the night, type QUIT by itself."
}

const separators = ascii_set_where(c => c is not 'a'..='z' | '?')

// Words that mean nothing are skipped, so "please nod your head" is a nod.
pub fn understand(line: Str, occupied: End) -> Request {
  if line.is_blank() { return :act(:wait) }

  lower = line.lower_ascii()
  letters = letters_only(lower)
  bare_words = letters.words().list()

  // Unicode counts this apostrophe as a letter, so it can hide a word from `bare_words`.
  unquoted = letters.replace("ʼ", " ")

  // "Prompt" has no `meaning`, so beside a known word it's skipped like any stray one.
  if bare_words.all(word => meaning(word) is none) and unquoted.words().has("prompt") {
    return :prompt
  }

  words = known_words(lower, bare_words) else return :unclear(:unknown)

  // "No", "still", "wait" and "stay" are orders, but ahead of a different one they may be only
  // English, as in "no kicking", "there is still time to sit" or "stay sitting".
  opener = first_of_differing_orders(bare_words)
  if words.has(:negation) or opener is some("no" | "still" | "wait") { return :unclear(:unknown) }
  if words.has(:joiner) { return :unclear(:several) }
  if words == [:help] { return :help }

  // Leaving can't be undone, and "quit fidgeting" doesn't mean it.
  if words == [:quit] and bare_words.size == 1 { return :quit }
  if words == [:quit] or bare_words.has("quit") { return :unclear(:leaving) }

  all_words = unquoted.words().list()
  request = read_order(words, all_words, occupied)

  // These come last, so that "I can't remember, prompt" is answered, and other refusals are kept.
  if request is :act(_) and (opener is some("stay") or has_denial(lower, all_words)) {
    return :unclear(:unknown)
  }

  request
}

// `all_words` also has those with no `meaning`, since some of them can name an end to stop.
fn read_order(words: [Meaning], all_words: [Str], occupied: End) -> Request {
  // An order to stop never starts anything. If it names an end, it never stops the other.
  claim if all_words.has("stop") or all_words.has("halt") or all_words.has("whoa") {
    result is :act(:tell_head(:still) | :tell_rear(:still)) | :unclear(_)
  }

  claim every word in all_words {
    match end_named_in_stop(word) {
      some(:head) => result != :act(:tell_rear(:still))
      some(:rear) => result != :act(:tell_head(:still))
      none => true
    }
  }

  otherwise = pick_action(words, occupied)
  if is_stop(words, all_words, otherwise) { aim_stop(all_words, occupied) } else { otherwise }
}

// `otherwise` is what the line means if it isn't an order to stop.
fn is_stop(words: [Meaning], all_words: [Str], otherwise: Request) -> Bool {
  // These three words outrank any other action. "Still" doesn't, since "sit still" means sit.
  if otherwise is :act(_) and all_words.any(word => word is "stop" | "halt" | "whoa") {
    return true
  }

  if otherwise is :act(:wriggle) | :unclear(_) { return words.has(:stop) }
  words.first_where(word => word is not :toward(_)) == :stop
}

// Reads the line as if it had no word for stopping.
fn pick_action(words: [Meaning], occupied: End) -> Request {
  commands = words.filter_map(word => if word is :command(command) { command } else { none })
  destination = words.filter_map(word => if word is :toward(end) { end } else { none }).first()

  // "Trot left" names something for each end, and the actor does the part that's within reach.
  chosen = commands.first_where(command => end_for(command) == occupied) else commands.first()
  if chosen is some(command) and command != :wriggle { return :act(command) }
  if destination == occupied { return :unclear(:already_here) }
  if chosen is not none or destination is not none { return :act(:wriggle) }
  :unclear(if words.has(:somewhere) { :which_way } else { :unknown })
}

// "Stop dancing" and "rear, stop" are meant for the rear, even when they're typed in the head.
fn aim_stop(words: [Str], occupied: End) -> Request {
  named = words.filter_map(word => end_named_in_stop(word))
  if words.has("both") or (named.has(:head) and named.has(:rear)) { return :unclear(:several) }
  :act(stop_order(named.first() else occupied))
}

// Returns none if `separators` leaves a mark on a known word, as in "kick?" or "don’t". Such a word
// isn't acted on, and the rest of the line could mean the opposite without it.
fn known_words(line: Str, bare_words: [Str]) -> List<Meaning>? {
  // The Dame's own phrase is the exception, and always works, with or without its "take".
  if bare_words.filter(word => word != "take") is ["a" | "your", "bow"] {
    return [:command(:tell_head(:bow))]
  }

  // "Take" is a bite only when the line names no other action. Otherwise it's skipped.
  has_other_action = bare_words.any(word => word != "take" and names_action(word))
  typed = line.split_in(separators).filter(word => is_heeded(word, has_other_action))
  meant = bare_words.filter(word => is_heeded(word, has_other_action))
  if typed.filter(word => word != "?") != meant { return none }
  typed.filter_map(word => meaning(word))
}

fn is_heeded(word: Str, skips_take: Bool) -> Bool {
  meaning(word) is not none and not (skips_take and word == "take")
}

// Returns the line's first order, if a different one comes after it.
fn first_of_differing_orders(bare_words: [Str]) -> Str? {
  orders = bare_words.filter(word => word != "take" and meaning(word) is some(:command(_) | :stop))
  first = try orders.first()
  if orders.any(word => meaning(word) != meaning(first)) { first } else { none }
}

fn has_denial(line: Str, words: [Str]) -> Bool {
  words.any(word => word is "cannot" | "cant" | "wont")
    or ["n't", "n’t", "n´t", "nʼt"].any(ending => has_word_ending(line, ending))
}

fn has_word_ending(line: Str, ending: Str) -> Bool {
  var rest = line
  while rest.cut_text(ending).1 is some(after) {
    (next, _) = after.decode_char(0) else return true
    if next == 'ʼ' or not unicode.is_letter(next) { return true }
    rest = after
  }

  false
}

// Puts a space in place of everything that isn't a letter.
fn letters_only(line: Str) -> Text {
  var letters = ""
  for c in line.chars {
    letters.push_char(if unicode.is_letter(c) { c } else { ' ' })
  }

  letters
}

// The name of an end counts, since by itself it's a wriggle.
fn names_action(word: Str) -> Bool { meaning(word) is some(:command(_) | :stop | :toward(_)) }

fn stop_order(end: End) -> Command {
  if end == :head { :tell_head(:still) } else { :tell_rear(:still) }
}
