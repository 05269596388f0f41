// The costume: two ends that each keep an instruction, and one actor to go between them.

pub type End = head | rear

// The places where the horse can stand, from left to right.
pub table Mark | leftward: Mark | rightward: Mark {
  gate         | :gate          | :pump
  pump         | :gate          | :trapdoor
  trapdoor     | :pump          | :haystack
  haystack     | :trapdoor      | :tower
  tower        | :haystack      | :tower
}

pub table HeadAct | doing: Str {
  still           | "keeping still"
  left            | "steering left"
  right           | "steering right"
  nod             | "nodding"
  shake           | "shaking"
  neigh           | "neighing"
  bite            | "biting"
  nuzzle          | "nuzzling"
  bow             | "bowing"
}

pub table RearAct | doing: Str {
  still           | "standing still"
  trot            | "trotting"
  dance           | "dancing"
  kick            | "kicking"
  sit             | "sitting"
  swish           | "swishing"
}

// What the actor can do with one beat of the play.
pub type Command = tell_head(HeadAct) | tell_rear(RearAct) | wriggle | wait

pub data Horse {
  occupied: End = :rear,
  head: HeadAct = :still,
  rear: RearAct = :still,
  mark: Mark = :gate,
}

pub fn End.other(self) -> End {
  if self == :head { :rear } else { :head }
}

// Returns the horse one beat later. An order for the empty end is out of reach, and does nothing.
pub fn Horse.after(self, command: Command) -> Horse {
  // An instruction changes only when the actor is in that end and gives it another.
  claim result.head == if @occupied == :head and command is :tell_head(act) { act } else { @head }
  claim result.rear == if @occupied == :rear and command is :tell_rear(act) { act } else { @rear }
  claim (result.occupied != @occupied) == (command == :wriggle)

  // It takes both ends to get anywhere, and the horse goes one mark at a time.
  claim Int(result.mark) == match (result.head, result.rear) {
    (:left, :trot) => max(Int(@mark) - 1, Int(Mark.gate))
    (:right, :trot) => min(Int(@mark) + 1, Int(Mark.tower))
    else => Int(@mark)
  }

  var next = self
  match command {
    :tell_head(act) => if @occupied == :head { next.head = act }
    :tell_rear(act) => if @occupied == :rear { next.rear = act }
    :wriggle => next.occupied = @occupied.other()
    :wait => {}
  }

  if next.rear == :trot and next.head == :left { next.mark = @mark.leftward }
  if next.rear == :trot and next.head == :right { next.mark = @mark.rightward }
  next
}
