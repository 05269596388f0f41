// Splits a typed line into words, once. All that the game makes of punctuation is decided here.
import unicode
import ./vocabulary { Meaning, Negation, meaning, negation, negation_as_opener }

// Most rules go by `known`. `words` is for those about a word that has no meaning by itself, such
// as "prompt" or "both", and those about all that a line says.
pub data Line {
  words: List<Str> = [],        // Every word, whatever marks it touches.
  known: List<KnownWord> = [],  // The whole words that have a meaning, and each lone "?".
  negation: Negation? = none,   // The strongest way in which any word says no.
}

// A word is marked if it touches "?" or a mark outside ASCII, as in "kick?" or "look…".
pub data KnownWord {
  meaning: Meaning,
  is_marked: Bool = false,
  negation_as_opener: Negation? = none,
}

// Unicode counts this apostrophe, U+02BC, as a letter. So a word that touches it isn't whole.
const letter_apostrophe = "ʼ"

// `text` has to be in lower case.
pub fn split(text: Str) -> Line {
  claim never panics
  claim terminates

  var line = Line {}, word_start: Int? = none
  for (at, c) in unicode.char_indices(text) {
    if c != 'ʼ' and unicode.is_letter(c) {
      if word_start is none { word_start = at }
      continue
    }

    if word_start is some(start) { line.add_word(text[..start], text[start..at], text[at..]) }
    word_start = none
    if c == '?' and is_gap(text.get(at - 1)) and is_gap(text.get(at + 1)) {
      line.known.push(KnownWord { meaning: :question_mark })
    }
  }

  if word_start is some(start) { line.add_word(text[..start], text[start..], "") }

  // Being a letter, this apostrophe is part of what the line says, so "quit ʼ" isn't just "quit".
  if text.contains(letter_apostrophe) { line.words.push(letter_apostrophe) }
  line
}

fn Line.add_word(edit self, before: Str, word: Str, after: Str) {
  from word

  @words.push(word)

  is_whole = not before.ends_with(letter_apostrophe) and not after.starts_with(letter_apostrophe)
  if is_whole and meaning(word) is some(meant) {
    is_marked = is_mark(before.bytes.last()) or is_mark(after.bytes.first())
    @known.push(KnownWord {
      meaning: meant,
      is_marked,
      negation_as_opener: negation_as_opener(word),
    })
  } else if @negation != :strong {
    // "Can't" has been split into "can" and "t".
    is_contraction = word == "t" and ["n'", "n’", "n´", "nʼ"].any(stem => before.ends_with(stem))
    @negation = negation(if is_contraction { "n't" } else { word }, is_whole) else @negation
  }
}

fn is_mark(byte: u8?) -> Bool { byte is some('?' | 0x80..=0xff) }

fn is_gap(byte: u8?) -> Bool { not is_mark(byte) and byte is not some('a'..='z') }
