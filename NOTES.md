# Notes

## Open questions about the spec

- The ticket on "take" said that a line without it "is read as it is today". We take that to have
  been about that one change, since keeping it for good would break rule 7. Is that right?
- Should a line be refused when its known words might not all be orders? We guess, and a wrong guess
  costs a beat. In the rear, `stand right beside her` and `stand in front of her` are taken as meant
  for the head, `stop trotting, sit` only stops, and `won't kick` kicks. Refusing more would also
  refuse some lines that work today.
- Should the couple mention a cue that you walked out of? They don't, even after two quiet beats
  beside Posy, though they do bring up its mishaps.
- "The play moves on with each typed command." Does a typing mistake count? We say no. `help`, and a
  line that the game can't make out, cost nothing. Everything else costs a beat, even looking,
  wriggling to the other end, or giving an order that only the other end could take.
- "Every scene can be managed." We take that to mean that each of its cues can be met in time,
  whatever state the earlier scenes left the horse in. It doesn't promise that a horse which is
  already heading for the scenery can be kept out of it.

## Rules that must always hold

1. The end I leave keeps doing what I last told it, until I go back and tell it something else.
2. I only learn what my end could notice. The head hears nothing. The rear hears every cue, and sees
   only floorboards.
3. I can manage every scene, however badly the last one went.
4. Every command moves the play on, and nothing I get wrong stops it short of the curtain.
5. When the child loses her lines, what helps is a horse that comes and stands quietly beside her.
   Nothing else I do counts, and she is never left stuck.
6. The couple talk about what I really did, and never about something I didn't.
7. If I type the words in which the cast asks me for an action, the horse never does some other
   action instead. At worst the line is refused and costs no beat.
8. Putting "take" in front of a line that names an action never changes what the horse does.

## Other rules that a player would notice

- After each cue ends there's one free beat, in which the next is given. It can't be met, or answered
  wrongly, until the beat after that. A nod, hornpipe, polka or bow that's done only in the free beat
  misses its cue, and the couple say that it came too early.
- A cue waits between 5 and 12 beats. Then the cast covers for the horse, and the plot goes on as if
  it had been met. If Posy's wait runs out, Len gives her the line from row three.
- An end that was left doing the right thing meets a cue, whichever end the actor is in.
- Quiet means a head that's still, nuzzling or bowed, and a rear that's still or sitting. Steering
  isn't quiet. Posy's three quiet beats needn't be in a row, and don't use up her wait. Maud says
  that you "didn't do anything at all" only if you pulled up beside her at once, and stayed still.
- The key is hung, and Posy stands, away from wherever the horse is. Only the head is told where.
  Nothing is random.
- Each mishap counts once, and never costs a cue. Wrecked scenery stays wrecked. A last bow taken
  while dancing is both a bow and a mishap.
- The game never shows the other end's instruction. Three beats after a wriggle it may drop a hint,
  and the rear always hears the head neigh.
- `quit`, or the end of the input, goes straight to the couple, who talk about what was played.
  Nothing is saved. `quit` or `exit` has to be the line's only word. Any other line with "quit" in
  it is refused.
- "Don't" and "never" get a line refused, as "not" does. So does a first order of "no", "still" or
  "wait" with a different one after it, as in `no kicking` or `wait, stop`.
- `stop` is for the end that you're in, unless the line names the other or one of its actions, as
  `rear, stop` and `stop dancing` do. `stop the head, trot` names both, and is refused.
- Beside "take", stopping, waiting, wriggling and naming an end all count as actions, so `take a step
  back` is `back`. `help`, `exit` and a bare "go" or "turn" don't, so `go take the key` bites.
- A line is refused if a known word in it touches "?" or a mark outside ASCII, as in `nod?`, `take a
  look…` and `don’t kick`. `a bow` and `your bow` work with any punctuation, and with or without
  "take".
