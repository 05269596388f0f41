// What each end can notice. A Notice's text is private, so `noticed` is the only way to read it.
import ./horse { End }

type Sense = sight | sound | floorboards | touch(End)

pub type Notice { sense: Sense, text: Text }

// Something on the stage or in the hall, seen through the horse's mouth.
pub fn seen(text: Str) -> Notice { Notice { sense: :sight, text } }

pub fn heard(text: Str) -> Notice { Notice { sense: :sound, text } }

// Something on the boards between the hind hooves.
pub fn underfoot(text: Str) -> Notice { Notice { sense: :floorboards, text } }

// Something that happens inside one end of the costume.
pub fn felt(end: End, text: Str) -> Notice { Notice { sense: :touch(end), text } }

fn reaches(sense: Sense, end: End) -> Bool {
  match sense {
    :sight => end == :head
    :sound | :floorboards => end == :rear
    :touch(inside) => inside == end
  }
}

// Returns what an actor in this end learns from everything that happened.
pub fn noticed(notices: [Notice], end: End) -> List<Text> {
  // The head hears nothing, and the rear sees nothing but the floor.
  claim every text in result {
    any notice in notices {
      notice.text == text and match end {
        :head => notice.sense is :sight | :touch(:head)
        :rear => notice.sense is :sound | :floorboards | :touch(:rear)
      }
    }
  }

  // The head misses no sight, and the rear misses no sound.
  claim every notice in notices {
    if (end, notice.sense) is (:head, :sight) | (:rear, :sound) { result.has(notice.text) }
  }

  notices.filter(notice => reaches(notice.sense, end)).map(notice => notice.text)
}

test "each end gets its own share, in order" {
  all = [
    heard("a cue"),
    seen("a wink"),
    underfoot("straw"),
    felt(:head, "hot"),
    felt(:rear, "bent"),
  ]
  expect noticed(all, :head) == ["a wink", "hot"]
  expect noticed(all, :rear) == ["a cue", "straw", "bent"]
}
