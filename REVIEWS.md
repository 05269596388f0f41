# Reviews

## 2027-01-06, at 4be9a7b (after prompts)

Two small bugs, both in how a typed line is read. Inputs are typed lines, with "/" between them, in
script 1.

### Bugs

1. **`stop steering` in the rear stops the hind legs.**
   - Input: `w` / `right` / `w` / `trot` / `stop steering`.
   - Right answer: "You can't reach the head from here. WRIGGLE forward first.", with the rear still
     trotting. NOTES.md says that `stop` is for the end that you're in "unless the line names the
     other or one of its actions", and "steering" is the game's own word for this action of the
     head's. `stop steering right` gets that answer, and so does `stop` with any of the head's six
     other actions, as in `stop nodding`.
   - What it did: "You put both hooves down and leave them there." and `[REAR, standing still]`. The
     wrong end was stopped, and the head went on steering. `stop steer` does the same. So do looser
     words in the head: `stop walking` stops the head, though `walk` is a trot.
2. **Some punctuation turns a call for a prompt into `help`.**
   - Input: `prompt...?` as the first line. Also `prompt!?`, `"prompt"?` and `Prompt, please...?`.
   - Right answer: "PROMPTER: Get to the trapdoor. In the rear, TROT. In the head, steer RIGHT."
     NOTES.md says that "prompt" works "with any punctuation". Its one exception is a "?" by itself,
     as in `prompt ?`, and these have none. `prompt?`, `prompt??` and `prompt?!` all get the prompt.
   - What it did: printed the help, which ends by telling the player to call for a prompt. No beat
     was lost.

### For the owner to decide

These look deliberate, but each can hurt a player.

- **The head gets no prompt,** though the ticket wants one "at any point" (the first question in
  NOTES.md). The help says that a prompt "costs nothing", but going back for one and returning costs
  two beats, and can lose the cue. After `trot` / `w` / `right` / `wait` / `stop` / `nod` / `stop` /
  `wait` / `wait` / `wait`, a `shake` meets the Baron's cue. With `prompt` / `w` / `prompt` / `w`
  first, as the game advises, the Dame has already covered for it.
- **A prompt that's held back doesn't say how to go on** (the second question in NOTES.md). After
  `w` / `right` / `w` / `trot` / `wait`, `prompt` gets "Your cue is coming. Ask me again once it's
  been given." Asking is free, so the cue never comes, however often a lost player asks. Nothing
  tells them to `wait`.
- **Doing just what the last prompt says spoils a flawless night.** The polka leaves the rear dancing,
  and the prompt is only "In the head, BOW." So `dance` / `prompt` / `w` / `bow` at the polka ends in
  the mishap of bowing while dancing. The wording is the ticket's. The Dame also asks for still feet.
- **A call for a prompt with a stray known word in it is an order,** as the ticket says. In the rear,
  `prompt right now`, `no idea, prompt` and `take a prompt` each cost a beat and get no prompt.
- **A line can do the opposite of what it says,** as NOTES.md admits. As a first line, `won't kick` or
  `can't kick` kicks the gate down, while `don't kick` is refused.

### Tried, and found nothing

- All 18 cases of the ticket match, and so do the 13 older ones, but for the help's new line.
- 3,000 random nights over the sixteen scripts. Each reached the curtain with no row over 79 columns,
  and read the same with prompts scattered through it, and with "take" in front of every line.
- The couple's remarks, read against the rules for meeting a cue, for early answers and for mishaps.
- A prompt in capitals, in curly quotes, after a byte-order mark, with CR LF, with a byte that isn't
  UTF-8, and at the end of a 100 MB line (under 3 seconds). The game's own output, typed back into it.
  A line at a time through a pipe.
- Sixteen odd command lines, and 1,600 draws of `--script any`, which came out even.

### What's called proved

README.md said it was proved that Posy is helped only by three quiet beats. In a scratch copy where
one quiet beat was enough, every claim was still proved. The program itself does take three.
