# Reviews

## 2027-01-06, at 4be9a7b (after prompts)

Two small bugs, both in how a typed line is read. Inputs are typed lines, with "/" between them, in
script 1.

### Bugs

1. **`stop steering` in the rear stops the hind legs.**
   - Input: `w` / `right` / `w` / `trot` / `stop steering`.
   - Right answer: "You can't reach the head from here. WRIGGLE forward first.", with the rear still
     trotting. NOTES.md says that `stop` is for the end that you're in "unless the line names the
     other or one of its actions", and "steering" is the game's own word for this action of the
     head's. `stop steering right` gets that answer, and so does `stop` with any of the head's six
     other actions, as in `stop nodding`.
   - What it did: "You put both hooves down and leave them there." and `[REAR, standing still]`. The
     wrong end was stopped, and the head went on steering. `stop steer` does the same. So do looser
     words in the head: `stop walking` stops the head, though `walk` is a trot.
2. **Some punctuation turns a call for a prompt into `help`.**
   - Input: `prompt...?` as the first line. Also `prompt!?`, `"prompt"?` and `Prompt, please...?`.
   - Right answer: "PROMPTER: Get to the trapdoor. In the rear, TROT. In the head, steer RIGHT."
     NOTES.md says that "prompt" works "with any punctuation". Its one exception is a "?" by itself,
     as in `prompt ?`, and these have none. `prompt?`, `prompt??` and `prompt?!` all get the prompt.
   - What it did: printed the help, which ends by telling the player to call for a prompt. No beat
     was lost.

### For the owner to decide

These look deliberate, but each can hurt a player.

- **The head gets no prompt,** though the ticket wants one "at any point" (the first question in
  NOTES.md). The help says that a prompt "costs nothing", but going back for one and returning costs
  two beats, and can lose the cue. After `trot` / `w` / `right` / `wait` / `stop` / `nod` / `stop` /
  `wait` / `wait` / `wait`, a `shake` meets the Baron's cue. With `prompt` / `w` / `prompt` / `w`
  first, as the game advises, the Dame has already covered for it.
- **A prompt that's held back doesn't say how to go on** (the second question in NOTES.md). After
  `w` / `right` / `w` / `trot` / `wait`, `prompt` gets "Your cue is coming. Ask me again once it's
  been given." Asking is free, so the cue never comes, however often a lost player asks. Nothing
  tells them to `wait`.
- **Doing just what the last prompt says spoils a flawless night.** The polka leaves the rear dancing,
  and the prompt is only "In the head, BOW." So `dance` / `prompt` / `w` / `bow` at the polka ends in
  the mishap of bowing while dancing. The wording is the ticket's. The Dame also asks for still feet.
- **A call for a prompt with a stray known word in it is an order,** as the ticket says. In the rear,
  `prompt right now`, `no idea, prompt` and `take a prompt` each cost a beat and get no prompt.
- **A line can do the opposite of what it says,** as NOTES.md admits. As a first line, `won't kick` or
  `can't kick` kicks the gate down, while `don't kick` is refused.

### Tried, and found nothing

- All 18 cases of the ticket match, and so do the 13 older ones, but for the help's new line.
- 3,000 random nights over the sixteen scripts. Each reached the curtain with no row over 79 columns,
  and read the same with prompts scattered through it, and with "take" in front of every line.
- The couple's remarks, read against the rules for meeting a cue, for early answers and for mishaps.
- A prompt in capitals, in curly quotes, after a byte-order mark, with CR LF, with a byte that isn't
  UTF-8, and at the end of a 100 MB line (under 3 seconds). The game's own output, typed back into it.
  A line at a time through a pipe.
- Sixteen odd command lines, and 1,600 draws of `--script any`, which came out even.

### What's called proved

README.md said it was proved that Posy is helped only by three quiet beats. In a scratch copy where
one quiet beat was enough, every claim was still proved. The program itself does take three.

## 2027-01-06, at b588eae (a second look at the same code)

Three more small bugs, all in how a typed line is read. The code hasn't changed since the review
above, so its two bugs still stand. Inputs are written in the same way.

### Bugs

1. **An order to stop can start the action, or stop the wrong end, if a word such as "go" or
   "wriggle" comes before it.** NOTES.md says that `stop` is for the end that you're in "unless the
   line names the other or one of its actions".
   - Input: `go stop kicking` as the first line.
     - Right answer: the rear stands still, as it does for `stop kicking`, or the line is refused.
       It has no other order in it.
     - What it did: "You start kicking out behind you", and the gate came down, so the night could no
       longer be flawless. Likewise `trot` / `help, stop trotting!` gets "You go on trotting", and
       `trot` / `dancing, stop` starts to dance.
   - Input: `dance` / `w` / `nod` / `wriggle back to stop dancing`.
     - Right answer: a wriggle, as `wriggle back to dance` gets, or "You can't reach the hind legs
       from here", as `stop dancing` gets, or a refusal. The line names both the rear and its action,
       so the head should go on nodding.
     - What it did: "You face the front and keep still." and `[HEAD, keeping still]`, with the rear
       still dancing. `go stop the rear` does the same, and in the rear,
       `wriggle forward to stop nodding` stops the hind legs.
2. **`stop the hind legs` in the head stops the head.** This is like `stop steering` above, but with
   the name of an end and not of an action.
   - Input: `dance` / `w` / `nod` / `stop the hind legs`.
   - Right answer: "You can't reach the hind legs from here. WRIGGLE back first.", with the head still
     nodding, as `stop the rear` gets. By the same rule in NOTES.md, the line names the other end.
     "The hind legs" is what SPEC.md and that very message call it.
   - What it did: "You face the front and keep still." The rear danced on, with no warning.
3. **`donʼt kick` kicks, if its apostrophe is U+02BC,** which few keyboards give.
   - Input: `donʼt kick` as the first line.
   - Right answer: a refusal. NOTES.md says that "don't" gets a line refused, and it is with `'`, `’`
     or `´`.
   - What it did: kicked the gate down.

### For the owner to decide

README.md admits that "a stray word can win". These are the cases that a newcomer seems likeliest to meet.

- **Asking for help with an action does it.** As a first line, `help kick` or `how do I kick` kicks the
  gate down, though `help` is meant to cost nothing.
- **`go back to listen` in the head only waits.** It costs a beat, and nothing says that the line was
  read as a wait. `go back and listen`, which is the advice that `--help` gives, is refused.
- **"Back" always means the rear.** In the rear, `wriggle back to the head` gets "You are in that end
  already", which is untrue of the end that was named. In the head, `back to the head` leaves it.
- **The Dame's "Feet still" stops only the head, if it's typed there.** At the bow, with the rear still
  dancing from the polka, `feet still` / `bow` in the head gets "You go on keeping still", and then
  the mishap of bowing while dancing. Rule 7 in NOTES.md forbids this if she means the hind feet.

### Tried, and found nothing

- A real terminal: Ctrl-D at the start and in the middle of a line, Ctrl-C, an arrow key, a backspace
  and a bracketed paste.
- Input that's closed, a folder or a non-blocking pipe, a NUL in a line, a last line with no ending, and
  output to a full disk. Each either plays properly, or gives a message and a failing exit code.
- 200,000 calls for help, and 20 MB lines made of one known word, of "?" or of bytes that aren't UTF-8.
  Each took under a second. The worst line needed about 700 MB of memory.
- 2,500 nights that begin well and then go astray at a random beat, so that late scenes are reached in
  good order. A search of their 2,632 different paragraphs found no stray indent, doubled word or
  unfilled blank, and the view of the stage always fitted on one row.
- All of the play's words, read for a sight in the rear, a sound in the head, a hint at the wrong
  version, and a remark or a rhyme that could be untrue, as after quitting or leaving Posy part way.
