// The words that the game knows, each taken by itself.
import /src/horse { Command, End }

// Any command but a stop. No one word gives a stop, since its end depends on the whole line.
pub type Action = Command where it is not :tell_head(:still) | :tell_rear(:still)

pub type Meaning =
  | command(Action)
  | maybe_bite  // A bite, unless the line names another action.
  | stop
  | toward(End)
  | somewhere  // A wish to move, with no direction.
  | help
  | question_mark  // A "?" that stands alone.
  | quit
  | exit  // Unlike "quit", it's skipped beside another known word.
  | joiner

pub table meaning(word: Str) -> Meaning? {
  "left" or "l"                                => :command(:tell_head(:left))
  "right" or "r"                               => :command(:tell_head(:right))
  "nod" or "nodding" or "yes"                  => :command(:tell_head(:nod))
  "shake" or "shaking" or "no" or "refuse"     => :command(:tell_head(:shake))
  "neigh" or "neighing" or "whinny" or "sing" or "singing" => :command(:tell_head(:neigh))
  "bite" or "biting" or "grab" or "eat"        => :command(:tell_head(:bite))
  "take"                                       => :maybe_bite
  "nuzzle" or "nuzzling" or "comfort" or "kiss" => :command(:tell_head(:nuzzle))
  "bow" or "bowing"                            => :command(:tell_head(:bow))
  "trot" or "trots" or "trotting" or "walk" or "gallop" or "run" => :command(:tell_rear(:trot))
  "dance" or "dancing" or "hornpipe" or "polka" => :command(:tell_rear(:dance))
  "kick" or "kicking" or "buck"                => :command(:tell_rear(:kick))
  "sit" or "sitting"                           => :command(:tell_rear(:sit))
  "swish" or "swishing" or "wag" or "conduct" or "conducting" => :command(:tell_rear(:swish))
  "wriggle" or "w" or "wiggle" or "switch" or "swap" => :command(:wriggle)
  "wait" or "z" or "look" or "listen" or "watch" => :command(:wait)
  "stop" or "stand" or "still" or "stay" or "halt" or "whoa" => :stop
  "head" or "front" or "forward" or "forwards" => :toward(:head)
  "rear" or "back" or "backward" or "backwards" => :toward(:rear)
  "steer" or "turn" or "go" or "move"          => :somewhere
  "help"                                       => :help
  "quit"                                       => :quit
  "exit"                                       => :exit
  "and" or "then"                              => :joiner
  else                                         => none
}

// A strong negation gets any line refused, and a weak one only a line that would cost a beat.
pub type Negation = strong | weak

// These words have no `meaning`. `is_whole` is false if the word is only part of a longer one.
pub table negation(word: Str, is_whole: Bool) -> Negation? {
  "not" or "don" or "dont" or "never"   | true => :strong
  "cannot" or "cant" or "wont" or "n't" | _    => :weak
  _                                     | _    => none
}

// These are orders, but ahead of a different one they may be only English, as in "no kicking",
// "there is still time to sit" or "stay sitting". Such a line is refused as if it said no.
pub table negation_as_opener(word: Str) -> Negation? {
  "no" or "still" or "wait" => :strong
  "stay"                    => :weak
  else                      => none
}

// In an order to stop, an end can also be named by its actions, and by a few looser words.
pub fn end_named_in_stop(word: Str) -> End? {
  if word is "steer" | "steering" { return :head }
  if word is "hind" | "walking" | "galloping" | "running" { return :rear }
  match meaning(word) {
    some(:toward(end)) => end
    some(:command(command)) => end_for(command)
    else => none
  }
}

pub table end_for(command: Command) -> End? {
  :tell_head(_)     => :head
  :tell_rear(_)     => :rear
  :wriggle or :wait => none
}
