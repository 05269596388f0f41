import ./rehearsal {
  expect_night, scene_five, scene_four, scene_one, scene_three, scene_two, started, to_moonrise,
  type_in,
}

test "the head is shown where the key is" {
  var game = started()
  answer = type_in(edit game, "{scene_one}, {scene_two}, wriggle, dance, wriggle, neigh, stop")
  expect answer.ends_with("gate - pump (key) - <trapdoor> - haystack - tower")
}

test "broken scenery stays broken, and ends up in the Dame's last rhyme" {
  var game = started()
  expect type_in(edit game, "kick").contains("I now declare this village open")
  expect type_in(edit game, scene_one)
    .ends_with("fallen gate - pump - <trapdoor> - haystack - tower")
  _ = type_in(edit game, "{scene_two},{scene_three},{scene_four},{scene_five}")
  rhyme = type_in(edit game, "wait, dance, stop")
  expect rhyme.contains("Our gate is down") and not rhyme.contains("The tower leans")
}

test "a tangle is played up each time that it starts" {
  var game = started()
  expect type_in(edit game, "dance, wriggle, bow").contains("the rest of your shadow is dancing")
  expect not type_in(edit game, "wriggle").contains("The house howls")
  expect type_in(edit game, "stop, dance").contains("by popular demand")
}

test "a tangle that comes back in a later scene is an encore, and counts only in the first" {
  expect_night(1, "dance, w, wait, wait, wait, bow, w, stop, dance, quit", [
    "On the backcloth, the rest of your shadow is dancing.",
    "--- Scene Two: The Only Witness ---",
    "The house howls. DAME: Once more, by popular demand!",
    """
      Len, get a cup. LEN: In Scene One you were bowing at one end and dancing at the other.
      MAUD: That was us at our wedding. MAUD: You never got to the trapdoor for your entrance.
      """,
    "LEN: Stars do that. LEN: There's a matinee on Saturday.",
  ])
}

test "the Dame makes no joke of a mishap while Posy is stuck" {
  var game = started()
  _ = type_in(edit game, to_moonrise)
  answer = type_in(edit game, "trot, wriggle, left, wait, wriggle")
  expect answer.contains("He gets things wrong too") and not answer.contains("village open")
}
