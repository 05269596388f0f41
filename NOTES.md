# Notes

## Open questions about the spec

- Should other prompts say what to stop first, as the bow's does? "Get to the trapdoor. In the rear,
  SIT." is a mishap if the head is still steering, and "In the rear, DANCE." is one if it was left
  bowing. Their words are the owner's, so for now they stand.

## Rules that must always hold

Each holds in all sixteen scripts.

1. The end I leave keeps doing what I last told it, until I go back and tell it something else.
2. I only learn what my end could notice. The head hears nothing. The rear hears every cue, and sees
   only floorboards.
3. I can manage every scene, however badly the last one went.
4. Every command moves the play on, and nothing I get wrong stops it short of the curtain.
5. When the child loses her lines, what helps is a horse that comes and stands quietly beside her.
   Nothing else I do counts, and she is never left stuck.
6. The couple talk about what I really did, and never about something I didn't.
7. If I type the words in which the cast asks me for an action, the horse never does some other
   action instead. At worst the line is refused and costs no beat.
8. Putting "take" in front of a line that names an action never changes what the horse does.
9. Nothing that I'm shown gives away a cue's version before that cue is given. For its first three
   beats, the head can find out only by going back to listen, or by what the horse's answer brings
   about.
10. Without knowing my script, I can get through the night with every cue met and no mishap.
11. Asking for a prompt never changes the night. With the answers to my prompts left out, it reads
    exactly as if I had never asked.
12. A prompt never tells me to do something that my script doesn't want for that cue.
13. An order to stop never starts anything. If it names an end, it never stops the other.
14. If I'm in the rear when the polka ends, following the bow's prompt at once meets the cue with no
    new mishap.
15. No punctuation around its words keeps a call for a prompt from being one.

## Other rules that a player would notice

- A script's number is 1 plus the worth of each second version in it. Only the night's last paragraph
  shows the number, however the night ends. The other six cues are the same in every script.
  - Worth 1: the Dame asks whether Custard took the moon. A shake meets it. A nod is a mishap, the
    confession, and there's no denial.
  - Worth 2: the Baron asks whether he'd mind the glue factory. A nod meets it, and a shake is the
    glue mishap.
  - Worth 4: he conducts the hornpipe. A swish with a neigh meets it. Dancing doesn't, and is no
    mishap.
  - Worth 8: the door has a padlock. A bite at the tower meets it. A kick there is the tower mishap,
    except in the free beat.
- A second version waits as long as its first. The rear hears what's wanted on every beat, in words
  that work when typed. From the fourth beat a sight may hint, but never at the other version's
  answer. The closing rhyme and the couple go by the version that was played.
- The command line is `--script N`, `--script any`, `--help` or nothing. `--help` may also stand
  beside a good `--script`. All else gets exit code 2, even `-h`, `--script=3` or a second `--script`.
- `help`, a prompt, and a line that the game can't make out, cost nothing. Everything else costs a
  beat, even looking, wriggling, or giving an order that only the other end could take.
- A line calls for a prompt if it has the word "prompt", with any punctuation, and no other word that
  the game knows. Beside a known word it's skipped, so `take a prompt` bites, and `help prompt` is
  `help`. A "?" isn't a word here, so `prompt ?` gets the prompt.
- A prompt is one paragraph and the bearings. It gives the first cue that hasn't been met or covered
  for, as the script has it, whatever the horse is already doing. It never says where the key or Posy
  is. The couple don't bring prompts up, and a night with them can be flawless.
  - In the head there's no prompt, only a line that says to wriggle back.
  - If the cue has two versions and hasn't been given yet, the prompter says only to wait, and to
    ask again once it has. The other six are prompted even then.
- A scene can be managed if each of its cues can be met in time. A horse that's already heading for
  the scenery may still hit it.
- After each cue ends there's one free beat, in which the next is given. It can't be met, or answered
  wrongly, until the beat after that. What's done only in the free beat misses its cue. If it was the
  answer to the Dame's question, the hornpipe, the polka or the bow, the couple say that it came too
  early.
- A cue waits between 5 and 12 beats. Then the cast covers for the horse, and the plot goes on as if
  it had been met. If Posy's wait runs out, Len gives her the line from row three.
- An end that was left doing the right thing meets a cue, whichever end the actor is in.
- Quiet means a head that's still, nuzzling or bowed, and a rear that's still or sitting. Steering
  isn't quiet. Posy's three quiet beats needn't be in a row, and don't use up her wait. Maud says
  that you "didn't do anything at all" only if you pulled up beside her at once, and stayed still.
- The key is hung, and Posy stands, away from wherever the horse is. Only the head is told where.
  Nothing is random but the draw for `--script any`.
- Each mishap counts once, and never costs a cue. Wrecked scenery stays wrecked. A last bow taken
  while dancing is both a bow and a mishap.
- The game never shows the other end's instruction. Three beats after a wriggle it may drop a hint,
  and the rear always hears the head neigh.
- `quit`, or the end of the input, goes straight to the couple, who talk about what was played. Of
  a cue that you walk out of, they bring up only the mishaps. Nothing is saved. `quit` or `exit` has
  to be the line's only word. Any other line with "quit" in it is refused.
- A line means the same in every script. "Conduct" is a swish, so `conduct the hornpipe` swishes,
  though `hornpipe` by itself dances.
- A line isn't refused just because a known word in it might not be an order, and a wrong guess costs
  a beat. In the rear, `stand right beside her` is taken as meant for the head, and `stop trotting, sit`
  only stops.
- "Don't" and "never" get a line refused, as "not" does. So does a first order of "no", "still", "stay"
  or "wait" with a different one after it, as in `no kicking`, `stay sitting` or `wait, stop`. With
  "stay", any other refusal comes first, so `stay and sit` gets "One thing at a time".
- A line that would cost a beat is refused if it has "cannot", "cant", "wont" or a word that ends in
  "n't", with ', ’, ´ or ʼ. So `I can't remember, prompt` gets its prompt.
- A line is an order to stop if it has "stop", "halt" or "whoa" anywhere, unless it's refused for
  another reason. "Stand", "still" and "stay" make one too, if no known word but an end's name comes
  before them, or if the line would otherwise be a wriggle or no action. So `sit still` sits.
  - It's for the end that it names, by name or by an action, as `rear, stop` and `stop dancing` do. If
    it names neither, it's for the end that you're in.
  - In these lines only, "steer" and "steering" also name the head, and "hind", "walking", "galloping"
    and "running" the rear.
  - If it names both ends, as `stop the head, trot` does, or has the word "both", it's refused.
- Beside "take", stopping, waiting, wriggling and naming an end all count as actions, so `take a step
  back` is `back`. `help`, `exit` and a bare "go" or "turn" don't, so `go take the key` bites.
- A line is refused if a known word in it touches "?" or a mark outside ASCII, as in `nod?`, `take a
  look…` and `don’t kick`. `a bow` and `your bow` work with any punctuation, and with or without
  "take".
