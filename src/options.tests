test "each of sixteen equally likely numbers draws a script of its own" {
  drawn = each(0..16)
  Random.below.answer_next(drawn)
  expect Choice.any_script.script_number() == drawn + 1
  expect Random.below.calls.map(call => call.args.n) == [16]
}
