// What it's like inside the horse, whatever the play is doing.
import ./horse { Command, HeadAct, Horse, Mark, RearAct }
import ./senses { Notice, felt, heard, noticed, seen, underfoot }

// `horse` is how the command left things.
pub fn sensations(before: Horse, command: Command, horse: Horse) -> List<Notice> {
  var notices = List<Notice>()
  match command {
    :wriggle => {
      notices.push(felt(:head, "You wriggle forward. The padding closes over your ears."))
      notices.push(felt(:rear, "You wriggle back. The stage goes out and the sound comes on."))
    }
    :tell_head(act) if act == before.head and horse.occupied == :head => {
      notices.push(felt(:head, "You go on {act.doing}."))
    }
    :tell_rear(act) if act == before.rear and horse.occupied == :rear => {
      notices.push(felt(:rear, "You go on {act.doing}."))
    }
    :tell_head(act) => {
      notices.push(felt(:head, head_effort(act, is_pushed: horse.rear == :trot)))
      notices.push(felt(:rear, "You can't reach the head from here. WRIGGLE forward first."))
    }
    :tell_rear(act) => {
      notices.push(felt(:rear, rear_effort(act, is_steered: horse.head is :left | :right)))
      notices.push(felt(:head, "You can't reach the hind legs from here. WRIGGLE back first."))
    }
    :wait => {}
  }

  if horse.mark != before.mark {
    notices.push(seen("Custard trots to the {horse.mark.name}."))
    notices.push(underfoot("The floorboards slide by."))
  }

  if horse.head == :neigh { notices.push(heard("Up ahead, your own head is neighing.")) }
  notices
}

table head_effort(act: HeadAct, is_pushed: Bool) -> Str {
  :still  | false => "You face the front and keep still."
  :still  | true  => "You plant the front hooves. Something goes on bumping you from behind."
  :left   | false => "You lean left and paw the boards, but nothing is pushing from behind."
  :right  | false => "You lean right and paw the boards, but nothing is pushing from behind."
  :left   | true  => "You steer left."
  :right  | true  => "You steer right."
  :nod    | _     => "You start nodding. The eyelashes swing."
  :shake  | _     => "You start shaking your head. The ears follow a moment later."
  :neigh  | _     => "You work the neighing bellows. It buzzes in your teeth."
  :bite   | _     => "You pull the jaw string, and the big wooden teeth start snapping."
  :nuzzle | _     => "You put out your nose, where the velvet has been patted bald."
  :bow    | _     => "You cross the front hooves and sink into a bow, peering up through the mouth."
}

table rear_effort(act: RearAct, is_steered: Bool) -> Str {
  :still | _     => "You put both hooves down and leave them there."
  :trot  | false => "You start trotting. With nobody steering, it's on the spot."
  :trot  | true  => "You start trotting."
  :dance | _     => "You start to dance. The trousers seem to know the steps."
  :kick  | _     => "You start kicking out behind you, on trust."
  :sit   | _     => "You sit. It's the first rest your back has had."
  :swish | _     => "You find the tail string and set it swishing."
}

// The audience's view of what an end is doing, as it reaches an actor in the other one.
pub fn giveaways(horse: Horse) -> List<Notice> {
  var notices = List<Notice>()
  if sign_of_rear(horse.rear) is some(sight) { notices.push(seen(sight)) }
  if sign_of_head(horse.head) is some(sound) { notices.push(heard(sound)) }
  notices
}

table sign_of_rear(act: RearAct) -> Str? {
  :still or :trot => none
  :dance          => "A toddler in the aisle is copying a dance. It's nothing that this end is doing."
  :kick           => "The nearest villager keeps flinching at something behind you."
  :sit            => "The stage has seemed to run downhill for some time now."
  :swish          => "The hall cat has come out of the wings, and is stalking something behind you."
}

table sign_of_head(act: HeadAct) -> Str? {
  :still or :neigh => none
  :left or :right  => "Up ahead, a front hoof is scraping at the boards."
  :nod             => "A CHILD AT THE FRONT: That horse agrees with everything."
  :shake           => "A CHILD AT THE FRONT: That horse doesn't like any of it."
  :bite            => "Up ahead: clack. Clack. Clack."
  :nuzzle          => "A VILLAGER (muttering): Get off. I haven't got any sugar."
  :bow             => "A CHILD AT THE FRONT: Has he dropped something?"
}

// Len chalked the floor years ago, so that the rear would know where it was.
table boards(mark: Mark) -> Str {
  :gate     => "drips of green paint, and GATE in Len's chalk"
  :pump     => "an old damp stain, and PUMP in Len's chalk"
  :trapdoor => "two hinges and a ring, and TRAPDOOR in Len's chalk"
  :haystack => "wisps of straw, and HAYSTACK in Len's chalk"
  :tower    => "trodden-in glitter, and TOWER in Len's chalk"
}

// This ends each turn. It never says what the other end is doing, since remembering is the game.
pub fn bearings(horse: Horse, view: Str) -> List<Notice> {
  [
    seen("[HEAD, {horse.head.doing}]\n{view}"),
    underfoot("[REAR, {horse.rear.doing}]\nUnderfoot: {boards(horse.mark)}."),
  ]
}

// The rear's bearings have nothing of the view or the head in them.
pub proof fn rear_bearings_are_its_own(a: Horse, b: Horse, view_a: Str, view_b: Str) {
  require a.rear == b.rear and a.mark == b.mark

  claim noticed(bearings(a, view_a), :rear) == noticed(bearings(b, view_b), :rear)
}

// The head's bearings say nothing of what the rear is doing.
pub proof fn head_bearings_are_its_own(a: Horse, b: Horse, view: Str) {
  require a.head == b.head

  claim noticed(bearings(a, view), :head) == noticed(bearings(b, view), :head)
}
