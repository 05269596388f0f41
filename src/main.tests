import server/scenarios { becomes_true, run_command, start_command }
import ./horse { Command }
import ./reader { ends_a_cue, read_glimpse }
import ./rehearsal { flawless, line_for }
import ./understudy { Understudy }

expect lay_out(["one\n  two\nthree", "four"]) == ["one two", "three", "", "four", ""]

type Gap = space | new_line | continuation | new_paragraph
type WordSize = Int where 1 <= it <= 79

test "laying out keeps every word in order, and fits the page" (prose: List<(WordSize, Gap)>) {
  var paragraphs = List<Text>(), paragraph = "Start", words: List<Text> = ["Start"]
  for at, (size, gap) in prose {
    word = "{at % 10}".pad_end(size, 'x')
    words.push(word)
    match gap {
      :space => paragraph += " {word}"
      :new_line => paragraph += "\n{word}"
      :continuation => paragraph += "\n  {word}"
      :new_paragraph => paragraphs.push(replace(edit paragraph, word))
    }
  }

  rows = lay_out(paragraphs + [paragraph])
  expect rows.join(" ").words().list().join(" ") == words.join(" ")
  expect rows.all(row => row.size < 80)
  expect rows.count(row => row.is_empty()) == paragraphs.size + 1
}

test "each line is answered before the next is read" with scenarios {
  scenarios.run(main, autostart: false, () => {
    game = start_command("")
    expect becomes_true(1s, () => game.stdout().contains("[REAR, standing still]"))
    game.type_text("trot\n")
    expect becomes_true(1s, () => game.stdout().contains("[REAR, trotting]"))
    game.type_text("wriggle\nright\n")
    expect becomes_true(1s, () => game.stdout().contains("[HEAD, steering right]\ngate - <pump>"))
    game.type_text("quit\n")
    expect game.wait_for_exit(1s) == 0
  })
}

test "bytes that aren't text, and the end of the input, are both taken calmly" with scenarios {
  scenarios.run(main, autostart: false, () => {
    run = run_command("", input: [0xff, 0, 0xc3, '\n'])
    expect run.exit_code == 0 and run.stderr == ""
    expect run.stdout.contains("Custard doesn't know that one")
    expect run.stdout.contains("You unbutton the horse")
    expect run.stdout.ends_with(
      "comes out.\n\nThat was script 1 of 16. To be surprised, start with --script any.\n\n"
    )
  })
}

// Plays commands that are separated by commas, and returns all that the program printed.
fn transcript(lines: Str) -> Text {
  run = run_command("", input: "{lines.replace(", ", "\n")}\n")
  expect run.exit_code == 0 and run.stderr == ""
  run.stdout
}

test "a night with \"take\" in it reads just as it does in plain words" with scenarios {
  night = flawless.replace("nuzzle", "stop")
  (typed, plain) = each(
    ("wriggle, take a bow, quit", "wriggle, bow, quit"),
    ("trot, wriggle, right, wait, Take your bow!, quit", "trot, wriggle, right, wait, bow, quit"),
    ("trot, wriggle, take a step right, take a look, quit", "trot, wriggle, right, wait, quit"),
    ("take a bow, wriggle, take the key, quit", "bow, wriggle, bite, quit"),
    (night.replace("bow", "take a bow"), night),
  )
  scenarios.run(main, autostart: false, () => { expect transcript(typed) == transcript(plain) })
}

// Between each cue and the next, the player types one of `slips` and forgets everything.
test "a player who only reads the screen gets every cue" (slips: [Command; 9]) with scenarios {
  number = each(1..=16)
  scenarios.run(main, autostart: false, () => {
    game = start_command("--script {number}")
    expect becomes_true(1s, () => game.stdout().contains("[REAR"))
    var player = Understudy.new(), cues_ended = 0, has_to_slip = false
    while not game.stdout().contains("THE END") {
      read_so_far = game.stdout().size
      command = if has_to_slip { slips[cues_ended - 1] } else { player.next_move() }
      game.type_text("{line_for(command)}\n")
      expect becomes_true(1s, () => game.stdout().size > read_so_far)
      answer = game.stdout()[read_so_far..].trim().split_text("\n\n").map(part => "{part}")
      if ends_a_cue(answer) {
        cues_ended += 1
        has_to_slip = true
      } else if has_to_slip {
        player = Understudy.new()
        has_to_slip = false
      } else {
        player.learn(read_glimpse(answer) else panic("there are no bearings"))
      }
    }

    expect game.stdout().contains("LEN: Every cue")
  })
}

// These lines come to a different end in each of the first four scripts.
const two_questions = "trot\nwriggle\nright\nwait\nstop\nnod\nshake\nnod\nwriggle\nwait\n"

test "--script plays the script that it names, and no option plays script 1" with scenarios {
  number = each(1..=16)
  var game = Game.new(number)
  var shown = game.start()
  for line in two_questions.lines() { shown += game.answer(line) }
  shown += game.leave()
  scenarios.run(main, autostart: false, () => {
    run = run_command("--script {number}", input: two_questions)
    expect run.exit_code == 0 and run.stderr == ""
    expect run.stdout == "{lay_out(shown).join("\n")}\n"
    expect (run_command("", input: two_questions) == run) == (number == 1)
  })
}

test "--script any plays exactly as the number that it drew would" with scenarios {
  scenarios.run(main, autostart: false, () => {
    for _ in 0..8 {
      run = run_command("--script any", input: two_questions)
      (_, some(rest)) = run.stdout.cut_text("That was script ") else panic("no script was named")
      expect run == run_command("--script {rest.cut(' ').0}", input: two_questions)
    }
  })
}

test "--help explains the option, and plays nothing" with scenarios {
  arguments = each("--help", "--help --script 3", "--script 3 --help", "--script any --help")
  scenarios.run(main, autostart: false, () => {
    run = run_command(arguments, input: "trot\n")
    expect run.exit_code == 0 and run.stderr == ""
    expect run.stdout.contains("--script N plays script N, from 1 to 16.")
    expect run.stdout.contains("--script any") and not run.stdout.contains("Scene One")
  })
}

test "any other command line is refused, with the range" with scenarios {
  arguments = each(
    "--script 17",
    "--script 0",
    "--script -1",
    "--script 99999999999999999999999",
    "--script",
    "--script ''",
    "--script six",
    "--script 1.5",
    "--script ANY",
    "--script --help",
    "--script=3",
    "--script 3 4",
    "--script 3 --script 3",
    "--script 17 --help",
    "--help me",
    "3",
    "-h",
    "--",
    "''",
  )
  scenarios.run(main, autostart: false, () => {
    run = run_command(arguments, input: "trot\n")
    expect run.exit_code == 2 and run.stdout == "" and run.stderr.contains("from 1 to 16")
  })
}
