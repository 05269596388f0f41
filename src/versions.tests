// Nights that have the second version of a cue.
import ./rehearsal {
  expect_night, flawless_16, scene_five, scene_four, scene_one, scene_three, scene_two, started,
  type_in,
}

test "in script 2 Custard is the suspect, and a shake clears him" {
  expect_night(2, "{scene_one}, wriggle, stop, wriggle, shake, quit", [
    "in the paddock last night. Was it you that took it? Shake your head if you're innocent.",
    "DAME: I said, was it YOU that TOOK the MOON? A shake will do.",
    "The Dame taps her ear, and points firmly at your hindquarters.",
    "The Dame wheels round and points at the Baron",
    "MAUD: You shook your head when she asked if you'd done it. In our day nobody suspected the horse.",
    "That was script 2 of 16.",
  ])
}

test "in script 2 a nod is a confession" {
  expect_night(2, "{scene_one}, stop, nod, shake, quit", [
    "The Dame clutches her pearls. A villager sets off toward you with two pairs of handcuffs.",
    "The Dame asks it again, larger.",
    "The Dame wheels round and points at the Baron",
    "LEN: You confessed to stealing the moon. Where did they think you'd put it?",
    "MAUD: You shook your head when she asked if you'd done it.",
  ])
}

test "the confession has its place in the closing rhyme, from either end" {
  (last_line, mention) = each(
    ("stop", "Our horse confessed that he had pinched the moon."),
    ("wriggle", "rehearsed: two pairs of handcuffs, and a spoon."),
  )
  confession = "stop, nod, shake, stop, shake"
  rest = "{scene_three},{scene_four},{scene_five}, wait, dance"
  expect_night(2, "{scene_one},{confession},{rest},{last_line}", [mention])
}

test "in script 3 the Baron asks whether Custard would mind" {
  expect_night(3, "{scene_one}, stop, nod, wriggle, quit", [
    """
      BARON: Such a clever horse is wasted here. I have an opening at my glue factory. It's at the
      top of a large vat. Would you mind it very much? PIP: He does mind! Nod, Custard! [REAR,
      """,
    "MAUD: So that's what the nod's for.",
    "That was script 3 of 16.",
  ])
}

test "in script 3 it's a shake that takes the job in glue, and a nod that refuses it" {
  expect_night(3, "{scene_one}, stop, nod, stop, shake, nod, quit", [
    "The Baron holds out a sugar lump and asks you something, with a lovely smile.",
    "The Baron shakes your hoof warmly. The whole front row has clutched its head.",
    "Your ear catches the Baron across the moustache.",
    """
      LEN: You shook your head at the glue factory, and he took it that you didn't mind.
      MAUD: It's easily done, love. You get into a rhythm.
      MAUD: And you nodded to say you minded, quite right. Glue, Len! Forty years I've thought that
      man was being nice.
      """,
  ])
}

test "the cast doesn't say that a horse nodded at the glue, if it shook its head" {
  var game = started(3)
  answer = type_in(edit game, "{scene_one}, stop, nod, shake, wriggle")
  expect answer.contains("He doesn't mind!") and answer.contains("That was a shudder")
  expect not answer.contains("He nods") and not answer.contains("nodding")
}

test "in script 5 Custard conducts the hornpipe" {
  expect_night(5, "{scene_one},{scene_two}, wriggle, dance, swish, wriggle, neigh, quit", [
    """
      Roll up for Custard, the only horse in the county who can conduct the hornpipe with a swish of
      his tail and neigh the tune at the same time!
      """,
    "The piano plays the way in. DAME: Swish at the back, neigh at the front. And!",
    "BARON: I was promised a swish AND a neigh. I don't pay for halves.",
    "In row three, Len is tugging at a string that isn't there. Maud puts a hand on his arm.",
    """
      The whole hall sways, with its eyes on something behind you. Every hand in it is clapping in
      time. The Baron's eyelids droop, and the Dame puts a finger to her lips.
      """,
    "LEN: Conducting and neighing, on your own. I never knew that tail had it in it.",
    "That was script 5 of 16.",
  ])
}

test "in script 9 a kick only makes the tower lean, and a bite still opens the padlock" {
  to_tower = "{scene_one},{scene_two},{scene_three}, right, wait, wait, stop"
  expect_night(9, "{to_tower}, wriggle, kick, prompt, w, bite, quit", [
    "DAME: People go all the way to Italy for that.",
    "PROMPTER: Get to the tower. In the head, BITE.",
    "The Dame chalks a large set of teeth on the tower door, and an arrow to the padlock.",
    "gate - pump - trapdoor - haystack - <leaning tower>",
    "The padlock parts between your teeth",
    "LEN: I liked the tower better after you'd hit it, in Scene Four.",
    "LEN: You bit that door open.",
  ])
}

test "script 16 can be played with every second version met, and no mishap" {
  expect_night(16, flawless_16.join(", "), [
    "DAME: I said, was it YOU that TOOK the MOON? A shake will do.",
    "BARON: It's a position you would stick with. Only a nod can get you out of it.",
    "The Baron has got out a tape measure, and is taking an interest in your hooves.",
    "DAME: Swish at the back, neigh at the front. And!",
    "The Dame tries the key, tugs, and is left holding half of it.",
    "A green face rises at the tower's top window, wearing a nightcap.",
    "A shriek from the front row. DAME: He's armed! Get to the tower and bite that padlock!",
    "Posy is looking up at the hole in the sky. Her lips are moving.",
    """
      The padlock parts between your teeth, and silver light pours past you across the stage. The
      Baron drops out of sight, pointing downward and gloating.
      """,
    "MAUD: You changed ends 15 times.",
    "LEN: You bit that door open. And all that light comes out! Did it do that, every year?",
    "LEN: Every cue, and nothing broken.",
    "THE END That was script 16 of 16. To be surprised, start with --script any.",
  ])
}
