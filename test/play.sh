#!/bin/sh
# Plays the built game, $PROGRAM, through a pipe.
set -e

expect_text() {
  tr '\n' ' ' < out | grep -qF -- "$1" || { echo "expected '$1' in:"; cat out; exit 1; }
}

# A flawless night, a scene to a line.
printf '%s\n' \
  trot wriggle right wait \
  stop nod stop shake \
  wriggle dance wriggle neigh stop wriggle trot wriggle left bite \
  right wait wait stop wriggle kick trot wriggle left wait stop wriggle sit \
  trot wriggle left wait stop wriggle stop wait wait \
  wait dance stop wriggle bow | "$PROGRAM" > out
expect_text "There's no one here but everyone."
expect_text "you just stood there"
expect_text "Every cue, and nothing broken."
expect_text "THE END"
if grep -n '.\{80\}' out; then echo "those lines are too wide"; exit 1; fi

# A horse that only ever kicks still gets to the curtain, and the game stops reading there.
yes kick | "$PROGRAM" > out
expect_text "You had the gate down in Scene One."
expect_text "Not one cue"

# A ten-megabyte line is just a line.
{ yes 'rhubarb' | head -n 1250000 | tr '\n' ' '; echo trot; } | "$PROGRAM" > out
expect_text "[REAR, trotting]"
expect_text "before the end of Scene One"

# So is one that says "take" two million times before it names its action.
{ yes 'take' | head -n 2000000 | tr '\n' ' '; echo trot; } | "$PROGRAM" > out
expect_text "[REAR, trotting]"

# And one that calls for a prompt two million times gets one.
{ yes 'prompt' | head -n 2000000 | tr '\n' ' '; echo; } | "$PROGRAM" > out
[ "$(grep -c '^PROMPTER: Get to the trapdoor' out)" -eq 1 ] || { cat out; exit 1; }

# A stop or a denial still counts at the far end of such a line.
{ yes 'kick' | head -n 2000000 | tr '\n' ' '; echo stop; } | "$PROGRAM" > out
expect_text "You go on standing still."
{ yes "n'ta" | head -n 2000000 | tr '\n' ' '; echo "can't kick"; } | "$PROGRAM" > out
expect_text "Custard doesn't know that one."

# The real draw reaches every script. By chance it would miss one less than once in 10^15 runs.
for _ in $(seq 600); do "$PROGRAM" --script any < /dev/null; done | grep '^That was script' > draws
[ "$(sort -u draws | wc -l)" -eq 16 ] || { echo "the draws were:"; sort draws | uniq -c; exit 1; }
