// What the player reads before the curtain goes up. The help can also be asked for later.

// In all of the game's prose, a line that's indented by two spaces continues the one above.
pub const prologue = """
  BOTH ENDS OF THE HORSE

  For forty years Custard, the horse in the Little Marrow pantomime, has been Maud Pargeter in front
    and Len Pargeter behind. Tonight they are in row three in their good coats, about to watch it
    for the first time. The other replacement has mumps. You are the whole horse.

  MAUD: You can see everything from the head, but you won't hear a thing.
  LEN: You get every cue at the back. And a good view of the floor.
  MAUD: And it's an old costume, it's got into habits. Whichever end you leave, it'll carry on with
    what you last told it.
  LEN: Same as we did.
  """

pub const help = """
  In the head: LEFT, RIGHT, NOD, SHAKE, NEIGH, BITE, NUZZLE, BOW, STOP.
  In the rear: TROT, DANCE, KICK, SIT, SWISH, STOP.
  Anywhere: WRIGGLE (or W) to change ends, WAIT (or an empty line), HELP, QUIT.
  Custard travels while the rear trots and the head steers. From left to right he passes the gate,
    the pump, the trapdoor, the haystack and the tower. The play moves on with every command.
  If you're lost, call for a PROMPT. It costs nothing.
  """
