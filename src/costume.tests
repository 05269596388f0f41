import ./rehearsal { started, type_in }

test "a repeated instruction carries on, and doesn't start again" {
  var game = started()
  expect type_in(edit game, "swish, swish").starts_with("You go on swishing.")
  expect type_in(edit game, "wriggle, nod, nod").starts_with("You go on nodding.")
  expect type_in(edit game, "swish").starts_with("You can't reach the hind legs")
}

test "a forgotten end gives itself away, once" {
  var game = started()
  expect not type_in(edit game, "dance, wriggle, wait, wait").contains("toddler")
  expect type_in(edit game, "wait").contains("A toddler in the aisle is copying a dance")
  expect not type_in(edit game, "wait").contains("toddler")
  expect type_in(edit game, "bite, wriggle, wait, wait, wait").contains("Clack. Clack.")
}
