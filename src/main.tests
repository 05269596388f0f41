import server/scenarios { becomes_true, run_command, start_command }

expect lay_out(["one\n  two\nthree", "four"]) == ["one two", "three", "", "four", ""]

test "each line is answered before the next is read" with scenarios {
  scenarios.run(main, autostart: false, () => {
    game = start_command("")
    expect becomes_true(1s, () => game.stdout().contains("[REAR, standing still]"))
    game.type_text("trot\n")
    expect becomes_true(1s, () => game.stdout().contains("[REAR, trotting]"))
    game.type_text("wriggle\nright\n")
    expect becomes_true(1s, () => game.stdout().contains("[HEAD, steering right]\ngate - <pump>"))
    game.type_text("quit\n")
    expect game.wait_for_exit(1s) == 0
  })
}

test "bytes that aren't text, and the end of the input, are both taken calmly" with scenarios {
  scenarios.run(main, autostart: false, () => {
    run = run_command("", input: [0xff, 0, 0xc3, '\n'])
    expect run.exit_code == 0 and run.stderr == ""
    expect run.stdout.contains("Custard doesn't know that one")
    expect run.stdout.contains("You unbutton the horse")
  })
}
