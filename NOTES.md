# Notes

## Rules that must always hold

Each holds in all sixteen scripts.

1. The end I leave keeps doing what I last told it, until I go back and tell it something else.
2. I only learn what my end could notice. The head hears nothing. The rear hears every cue, and sees
   only floorboards.
3. I can manage every scene, however badly the last one went: each of its cues can be met in time,
   though a horse that's already heading for the scenery may still hit it.
4. Every command moves the play on, and nothing I get wrong stops it short of the curtain.
5. When the child loses her lines, what helps is a horse that comes and stands quietly beside her.
   Nothing else I do counts, and she is never left stuck.
6. The couple talk about what I really did, and never about something I didn't.
7. If I type the words in which the cast asks me for an action, the horse never does some other
   action instead. At worst the line is refused and costs no beat.
8. Putting "take" in front of a line that names an action never changes what the horse does.
9. Nothing that I'm shown gives away a cue's version before that cue is given. For its first three
   beats, the head can find out only by going back to listen, or by what the horse's answer brings
   about.
10. Without knowing my script, I can get through the night with every cue met and no mishap.
11. Asking for a prompt never changes the night. With the answers to my prompts left out, it reads
    exactly as if I had never asked.
12. A prompt never tells me to do something that my script doesn't want for that cue.
13. An order to stop never starts anything. If it names an end, it never stops the other.
14. If I'm in the rear when the polka ends, following the bow's prompt at once meets the cue with no
    new mishap.
15. No punctuation around its words keeps a call for a prompt from being one.

## Other rules that a player would notice

### Scripts

- A script's number is 1 plus the worth of each second version in it.
  - Worth 1: the Dame asks whether Custard took the moon. A shake meets it. A nod is a mishap, the
    confession, and there's no denial.
  - Worth 2: the Baron asks whether he'd mind the glue factory. A nod meets it, and a shake is the
    glue mishap.
  - Worth 4: he conducts the hornpipe. A swish with a neigh meets it. Dancing doesn't, and is no
    mishap.
  - Worth 8: the door has a padlock. A bite at the tower meets it. A kick there is the tower mishap,
    except in the free beat.
- In either version, the rear hears what's wanted on every beat, in words that work when typed. From
  the fourth beat a sight may hint, but never at the other version's answer. The closing rhyme and the
  couple go by the version that was played.
- Only the night's last paragraph shows the script's number, however the night ends.
- The command line is `--script N`, `--script any`, `--help` or nothing. `--help` may also stand
  beside a good `--script`. All else gets exit code 2, even `-h`, `--script=3` or a second `--script`.
  Nothing is random but the draw for `--script any`.

### The play

- Looking, wriggling, and giving an order that only the other end could take each cost a beat.
- After each cue ends there's one free beat, in which the next is given. It can't be met, or answered
  wrongly, until the beat after that. What's done only in the free beat misses its cue. If it was the
  answer to the Dame's question, the hornpipe, the polka or the bow, the couple say that it came too
  early.
- A cue waits between 5 and 12 beats, whatever its version. Then the cast covers for the horse, and
  the plot goes on as if it had been met. If Posy's wait runs out, Len gives her the line from row
  three.
- An end that was left doing the right thing meets a cue, whichever end the actor is in.
- Quiet means a head that's still, nuzzling or bowed, and a rear that's still or sitting. Steering
  isn't quiet. Posy's three quiet beats needn't be in a row, and don't use up her wait. Maud says
  that you "didn't do anything at all" only if you pulled up beside her at once, and stayed still.
- The key is hung, and Posy stands, away from wherever the horse is. Only the head is told where, and
  no prompt says.
- Each mishap counts once, and never costs a cue. Wrecked scenery stays wrecked. A last bow taken
  while dancing is both a bow and a mishap.
- The game never shows the other end's instruction. Three beats after a wriggle it may drop a hint,
  and the rear always hears the head neigh.
- A prompt is one paragraph and the bearings. It's for the first cue that hasn't been met or covered
  for. In the head there's only a line that says to wriggle back.
- `quit`, or the end of the input, goes straight to the couple, who talk about what was played. Of
  a cue that you walk out of, they bring up only the mishaps. Nothing is saved.

### Reading a line

- A line is refused for the first of these reasons that fits it:
  1. "Custard doesn't know that one", if it has "not", "don't" or "never"; if a known word in it
     touches "?" or a mark outside ASCII, as in `nod?` or `take a look…`; or if its first order is
     "no", "still" or "wait" and a different one follows, as in `no kicking` or `wait, stop`.
  2. "One thing at a time", if it has "and" or "then".
  3. "Type QUIT by itself", if it has "quit" and any other word, or "exit" and only unknown ones.
  4. It gives no order that can be followed: it names no action, says to steer but not which way,
     says to go to the end that you're in, or says to stop both ends.
  5. "Custard doesn't know that one", if it would cost a beat but has "cannot", "cant", "wont" or a
     word that ends in "n't" (with ', ’, ´ or ʼ), or its first order is "stay" and a different one
     follows, as in `stay sitting`. So `I can't remember, prompt` gets its prompt.
- A line calls for a prompt if it has the word "prompt" and no other word that the game knows. Beside
  a known word it's skipped, so `take a prompt` bites, and `help prompt` is `help`. A "?" isn't a word
  here, so `prompt ?` gets the prompt.
- "Halt" and "whoa" make an order to stop anywhere in a line, as "stop" does. "Stand", "still" and
  "stay" make one if no known word but an end's name comes before them, or if the line would otherwise
  be a wriggle or no action. So `sit still` sits, and `stand right beside her` is a stop for the head.
  - In these lines only, "steer" and "steering" also name the head, "hind", "walking", "galloping" and
    "running" the rear, and "both" both ends. `stop the head, trot` names both too.
- Beside "take", stopping, waiting, wriggling and naming an end all count as actions, so `take a step
  back` is `back`. `help`, `exit` and a bare "go" or "turn" don't, so `go take the key` bites.
- `a bow` and `your bow` work with any punctuation, and with or without "take".
- "Conduct" is a swish in every script, so `conduct the hornpipe` swishes, though `hornpipe` by itself
  dances.
- The apostrophe ʼ (U+02BC) counts as a letter, so `ʼkickʼ` is an unknown word. It doesn't hide
  "prompt", a "can't", or the words that make an action into a stop and say which end.
