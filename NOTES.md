# Notes

## Open questions about the spec

- "The play moves on with each typed command." Does a typing mistake count? We say no. `help`, and a
  line that the game can't make out, cost nothing. Everything else costs a beat, even looking,
  wriggling to the other end, or giving an order that only the other end could take.
- "Every scene can be managed." We take that to mean that each of its cues can be met in time,
  whatever state the earlier scenes left the horse in. It doesn't promise that a horse which is
  already heading for the scenery can be kept out of it.

## Rules that must always hold

1. The end I leave keeps doing what I last told it, until I go back and tell it something else.
2. I only learn what my end could notice. The head hears nothing. The rear hears every cue, and sees
   only floorboards.
3. I can manage every scene, however badly the last one went.
4. Every command moves the play on, and nothing I get wrong stops it short of the curtain.
5. When the child loses her lines, what helps is a horse that comes and stands quietly beside her.
   Nothing else I do counts, and she is never left stuck.
6. The couple talk about what I really did, and never about something I didn't.
