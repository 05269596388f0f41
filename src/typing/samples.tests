// Words and marks for the tests to make lines of. They're written out here, and not taken from the
// vocabulary, so that a slip there can't be in the tests too.

// Every word that names an action, and three with a mark on them.
pub const action_words = """
  left l right r nod nodding yes shake shaking no refuse neigh neighing whinny sing singing bite
  biting grab eat nuzzle nuzzling comfort kiss bow bowing trot trots trotting walk gallop run dance
  dancing hornpipe polka kick kicking buck sit sitting swish swishing wag wriggle w wiggle switch swap
  wait z look listen watch stop stand still stay halt whoa head front forward forwards rear back
  backward backwards conduct conducting nod? kick? look…
  """

// One word of each kind, to stand on either side of an action.
pub const one_of_each_kind =
  "the nod bite kick wriggle wait stop head back go help quit and not bow?"

pub const non_letter_marks = "!\"#$%&'()*+,-./:;<=>?@[\\]^_`\{|}~…“”‘’—¿´"

// Unicode counts the apostrophe U+02BC as a letter. Only a prompt, a stop and a "can't" look past
// it.
pub const all_marks = "{non_letter_marks}ʼ"
