import ./cues { Cue }
import ./glimpses { Errand }
import ./mishaps { Mishap }
import ./reader { read_errand }
import ./rehearsal {
  expect_night, flawless, flawless_16, line_for, reply_to, scene_five, scene_four, scene_one,
  scene_six, scene_three, scene_two, started, to_finale, to_moonrise, type_in,
}
import ./tour

test "the same beat is a sight in the head and a sound in the rear" {
  var watching = started(), listening = started()
  sight = type_in(edit watching, "{scene_one}, stop")
  sound = type_in(edit listening, "{scene_one}, wriggle")
  expect sight.contains("The lights turn green") and not sight.contains("Nod if you did")
  expect sound.contains("Nod if you did") and not sound.contains("The lights turn green")
}

test "help and nonsense cost nothing, but an order for the wrong end costs a beat" {
  var game = started()
  _ = type_in(edit game, "help, xyzzy, steer")
  expect game.show == started().show
  expect type_in(edit game, "neigh").contains("You can't reach the head")
  expect game.show.calls == 2 and game.show.horse == started().show.horse
}

test "the head is shown where the key is" {
  var game = started()
  answer = type_in(edit game, "{scene_one}, {scene_two}, wriggle, dance, wriggle, neigh, stop")
  expect answer.ends_with("gate - pump (key) - <trapdoor> - haystack - tower")
}

test "the play can be played to its last bow, with every cue and no mishap" {
  var game = started()
  ending = type_in(edit game, flawless)
  expect ending.contains("you see the whole hall stand up")
  expect ending.contains("you gave her your nose") and ending.contains("a proper bow")
  expect ending.contains("Every cue, and nothing broken")
  expect game.is_over()
}

test "broken scenery stays broken, and ends up in the Dame's last rhyme" {
  var game = started()
  expect type_in(edit game, "kick").contains("I now declare this village open")
  expect type_in(edit game, scene_one)
    .ends_with("fallen gate - pump - <trapdoor> - haystack - tower")
  _ = type_in(edit game, "{scene_two},{scene_three},{scene_four},{scene_five}")
  rhyme = type_in(edit game, "wait, dance, stop")
  expect rhyme.contains("Our gate is down") and not rhyme.contains("The tower leans")
}

test "a tangle is played up each time that it starts" {
  var game = started()
  expect type_in(edit game, "dance, wriggle, bow").contains("the rest of your shadow is dancing")
  expect not type_in(edit game, "wriggle").contains("The house howls")
  expect type_in(edit game, "stop, dance").contains("by popular demand")
}

test "the Dame makes no joke of a mishap while Posy is stuck" {
  var game = started()
  _ = type_in(edit game, to_moonrise)
  answer = type_in(edit game, "trot, wriggle, left, wait, wriggle")
  expect answer.contains("He gets things wrong too") and not answer.contains("village open")
}

test "a forgotten end gives itself away, once" {
  var game = started()
  expect not type_in(edit game, "dance, wriggle, wait, wait").contains("toddler")
  expect type_in(edit game, "wait").contains("A toddler in the aisle is copying a dance")
  expect not type_in(edit game, "wait").contains("toddler")
  expect type_in(edit game, "bite, wriggle, wait, wait, wait").contains("Clack. Clack.")
}

test "the couple notice a bow that was taken while still dancing" {
  var game = started()
  ending = type_in(edit game, flawless.replace("dance, stop, wriggle, bow", "dance, wriggle, bow"))
  expect ending.contains("with the back end still dancing") and not ending.contains("a proper bow")
  expect ending.contains("In Scene Six you were bowing at one end")
}

test "after an early exit, the couple talk only about what was played" {
  var game = started()
  ending = type_in(edit game, "{scene_one}, stop, quit")
  expect game.is_over()
  expect ending.contains("before the end of Scene Two") and ending.contains("there's a horse")
  expect not ending.contains("nod") and not ending.contains("little girl")
}

test "Posy isn't left stuck by an actor who walks out" {
  var game = started()
  ending = type_in(edit game, "{to_moonrise}, wait, quit")
  expect ending.contains("Posy gets her line from Len")
}

test "whatever is typed, no voice reaches the head, and the night ends" (commands: List<Command>) {
  var game = started(), beats = 0
  lines = commands.map(command => line_for(command)) + ["wait"]
  while not game.is_over() {
    answer = type_in(edit game, lines[beats % lines.size])
    beats += 1
    (on_stage, afterward) = answer.cut_text("--- Afterward ---")
    expect (afterward is not none) == game.is_over()
    if game.show.horse.occupied == :head {
      for voice in [
        "DAME", "BARON", "PIP", "POSY", "CHILD", "VILLAGER", "EVERYONE", "LEN", "[REAR",
      ] {
        expect not on_stage.contains(voice)
      }
    } else {
      expect not on_stage.contains("[HEAD") and not on_stage.contains("Custard trots to")
    }
  }

  expect beats < 100
}

test "a repeated instruction carries on, and doesn't start again" {
  var game = started()
  expect type_in(edit game, "swish, swish").starts_with("You go on swishing.")
  expect type_in(edit game, "wriggle, nod, nod").starts_with("You go on nodding.")
  expect type_in(edit game, "swish").starts_with("You can't reach the hind legs")
}

// What the couple say if the actor types `lines` and then only waits.
fn talk_after(lines: Str) -> Text {
  var game = started()
  var answer = type_in(edit game, lines)
  while not game.is_over() { answer = type_in(edit game, "wait") }
  answer.replace("\n  ", " ")
}

test "the couple don't deny a bow or a polka that came in too early" {
  expect not talk_after("{to_finale}, dance, stop").contains("didn't dance the polka")
  expect not talk_after("{to_finale}, wriggle, wait, wait, wait, wait, wait, bow, stop")
    .contains("never took your bow")
}

test "Maud doesn't say that a horse did nothing, if it kicked and danced beside Posy" {
  talk = talk_after("{to_moonrise}, trot, w, left, wait, stop, w, stop, kick, dance, stop")
  expect talk.contains("you went over to her")
  expect not talk.contains("didn't do anything at all")
  expect talk.contains("in the end you just stood there")
}

test "she does say so of a horse that pulled up beside Posy and kept still" {
  talk = talk_after("{to_moonrise}, trot, w, left, wait, stop, w, stop")
  expect talk.contains("And you just stood there, and didn't do anything at all.")
}

test "the last paragraph names the script, however the night ends, and nothing else does" {
  number = each(1..=16)
  last_line = each("wait", "quit")
  var game = Game.new(number)
  var shown = game.start() + game.answer("help")
  while not game.is_over() { shown += game.answer(last_line) }
  expect shown.pop() == "That was script {number} of 16. To be surprised, start with --script any."
  expect shown.filter(paragraph => paragraph.contains("script") or paragraph.contains("16")) == []
}

test "in script 2 Custard is the suspect, and a shake clears him" {
  expect_night(2, "{scene_one}, wriggle, stop, wriggle, shake, quit", [
    "in the paddock last night. Was it you that took it? Shake your head if you're innocent.",
    "DAME: I said, was it YOU that TOOK the MOON? A shake will do.",
    "The Dame taps her ear, and points firmly at your hindquarters.",
    "The Dame wheels round and points at the Baron",
    "MAUD: You shook your head when she asked if you'd done it. In our day nobody suspected the horse.",
    "That was script 2 of 16.",
  ])
}

test "in script 2 a nod is a confession" {
  expect_night(2, "{scene_one}, stop, nod, shake, quit", [
    "The Dame clutches her pearls. A villager sets off toward you with two pairs of handcuffs.",
    "The Dame asks it again, larger.",
    "The Dame wheels round and points at the Baron",
    "LEN: You confessed to stealing the moon. Where did they think you'd put it?",
    "MAUD: You shook your head when she asked if you'd done it.",
  ])
}

test "the confession has its place in the closing rhyme, from either end" {
  (last_line, mention) = each(
    ("stop", "Our horse confessed that he had pinched the moon."),
    ("wriggle", "rehearsed: two pairs of handcuffs, and a spoon."),
  )
  confession = "stop, nod, shake, stop, shake"
  rest = "{scene_three},{scene_four},{scene_five}, wait, dance"
  expect_night(2, "{scene_one},{confession},{rest},{last_line}", [mention])
}

test "in script 3 the Baron asks whether Custard would mind" {
  expect_night(3, "{scene_one}, stop, nod, wriggle, quit", [
    """
      BARON: Such a clever horse is wasted here. I have an opening at my glue factory. It's at the
      top of a large vat. Would you mind it very much? PIP: He does mind! Nod, Custard! [REAR,
      """,
    "MAUD: So that's what the nod's for.",
    "That was script 3 of 16.",
  ])
}

test "in script 3 it's a shake that takes the job in glue, and a nod that refuses it" {
  expect_night(3, "{scene_one}, stop, nod, stop, shake, nod, quit", [
    "The Baron holds out a sugar lump and asks you something, with a lovely smile.",
    "The Baron shakes your hoof warmly. The whole front row has clutched its head.",
    "Your ear catches the Baron across the moustache.",
    """
      LEN: You shook your head at the glue factory, and he took it that you didn't mind.
      MAUD: It's easily done, love. You get into a rhythm.
      MAUD: And you nodded to say you minded, quite right. Glue, Len! Forty years I've thought that
      man was being nice.
      """,
  ])
}

test "the cast doesn't say that a horse nodded at the glue, if it shook its head" {
  var game = started(3)
  answer = type_in(edit game, "{scene_one}, stop, nod, shake, wriggle")
  expect answer.contains("He doesn't mind!") and answer.contains("That was a shudder")
  expect not answer.contains("He nods") and not answer.contains("nodding")
}

test "in script 5 Custard conducts the hornpipe" {
  expect_night(5, "{scene_one},{scene_two}, wriggle, dance, swish, wriggle, neigh, quit", [
    """
      Roll up for Custard, the only horse in the county who can conduct the hornpipe with a swish of
      his tail and neigh the tune at the same time!
      """,
    "The piano plays the way in. DAME: Swish at the back, neigh at the front. And!",
    "BARON: I was promised a swish AND a neigh. I don't pay for halves.",
    "In row three, Len is tugging at a string that isn't there. Maud puts a hand on his arm.",
    """
      The whole hall sways, with its eyes on something behind you. Every hand in it is clapping in
      time. The Baron's eyelids droop, and the Dame puts a finger to her lips.
      """,
    "LEN: Conducting and neighing, on your own. I never knew that tail had it in it.",
    "That was script 5 of 16.",
  ])
}

test "script 16 can be played with every second version met, and no mishap" {
  expect_night(16, flawless_16.join(", "), [
    "DAME: I said, was it YOU that TOOK the MOON? A shake will do.",
    "BARON: It's a position you would stick with. Only a nod can get you out of it.",
    "The Baron has got out a tape measure, and is taking an interest in your hooves.",
    "DAME: Swish at the back, neigh at the front. And!",
    "The Dame tries the key, tugs, and is left holding half of it.",
    "A green face rises at the tower's top window, wearing a nightcap.",
    "A shriek from the front row. DAME: He's armed! Get to the tower and bite that padlock!",
    "Posy is looking up at the hole in the sky. Her lips are moving.",
    """
      The padlock parts between your teeth, and silver light pours past you across the stage. The
      Baron drops out of sight, pointing downward and gloating.
      """,
    "MAUD: You changed ends 15 times.",
    "LEN: You bit that door open. And all that light comes out! Did it do that, every year?",
    "LEN: Every cue, and nothing broken.",
    "THE END That was script 16 of 16. To be surprised, start with --script any.",
  ])
}

// Wriggles back, and returns what the cast can be heard asking for.
fn Game.listen(edit self) -> Errand {
  read_errand(@answer("wriggle")) else panic("nothing was asked for")
}

// Every choice that this player makes goes by the printed words.
test "a player who goes back to listen gets every cue with no mishap, whatever the script" {
  var game = started(each(1..=16))
  _ = type_in(edit game, "{scene_one}, stop")
  for _question in 0..2 {
    reply = game.listen().pose.head
    _ = type_in(edit game, "wriggle, {reply.name}, stop")
  }

  turn = game.listen().pose.rear
  _ = type_in(edit game, "{turn.name}, wriggle, neigh, stop, wriggle, trot, wriggle, left, bite")
  _ = type_in(edit game, "right, wait, wait, stop")
  way_in = if game.listen().pose.rear == :kick { "kick, trot, wriggle" } else { "wriggle, bite" }
  ending = type_in(edit game, "{way_in}, left, wait, stop, wriggle, sit, {scene_five}, {scene_six}")
  expect ending.contains("Every cue, and nothing broken")
  expect game.show.outcomes.count(outcome => outcome.is_managed) == 10
  expect game.show.accidents == []
}

const changing_cues: List<Cue> = [:witness, :offer, :hornpipe, :door]

// Types `lines` into a script, and into its twin, which differs only in `cue`.
fn expect_no_giveaway(script_number: ScriptNumber, cue: Cue, lines: [Text]) {
  shift = if cue.version_in(script_number) == :first { cue.worth } else { -cue.worth }
  var game = Game.new(script_number), twin = Game.new(script_number + shift)
  expect game.start() == twin.start()
  for line in lines {
    is_its_beat = game.show.cue == cue
    if is_its_beat and game.show.calls == 3 { return }

    answers_match = game.answer(line) == twin.answer(line)
    if is_its_beat {
      is_met = game.show.cue != cue or twin.show.cue != cue
      mishaps_differ = Mishap.all.any(one => game.show.has_had(one) != twin.show.has_had(one))
      if is_met or mishaps_differ { return }
      if game.show.horse.occupied == :rear { continue }
    }

    expect answers_match and game.answer("help") == twin.answer("help")
    expect game.answer("prompt") == twin.answer("prompt")
  }
}

test "wherever a cue finds the horse, nothing has given its version away, and the head can't tell" {
  set_time_limit(120s)
  tour.visit_every_position(stop => {
    if changing_cues.has(stop.turn.cue) and stop.turn.progress is :called(0..=2) {
      expect_no_giveaway(stop.show.script_number, stop.turn.cue, stop.lines)
    }
  })
}

test "no version is given away in any script, whatever is typed" (commands: List<Command>) {
  lines = commands.map(command => line_for(command)) + ["wriggle"]
  night = List.filled_by(100, beat => copy lines[beat % lines.size])
  for script_number in 1..=16 {
    for cue in changing_cues { expect_no_giveaway(script_number, cue, night) }
  }
}

test "the bow's prompt stops the polka first, and so keeps a night flawless" {
  var game = started()
  _ = type_in(edit game, "{to_finale}, wait, dance")
  expect reply_to(edit game, "prompt") == "PROMPTER: In the rear, STOP. In the head, BOW."
  expect type_in(edit game, "stop, wriggle, bow").contains("Every cue, and nothing broken")
}
