// Proves that a script doesn't give itself away, by playing two side by side. The game itself never
// calls this. It's a part of game.stet, since it has to look inside a Game.
part of game

// Two nights that have gone alike go on alike, until they come to a cue in which their scripts
// differ.
pub fn play_alike(edit game: Game, edit twin: Game, command: Command) -> ProofOnly<Bool> {
  proved require not game.is_over() and game.is_twin_of(twin)
  proved require game.show.cue is some(cue)
    and cue.version_in(game.show.script_number) == cue.version_in(twin.show.script_number)
  claim result

  spec before = game.show.horse
  answer = game.play(command)
  twins_answer = twin.play(command)
  prove game.is_twin_of(twin)
  prove every turn: Turn {
    stage.happenings(before, turn, game.show) == stage.happenings(before, turn, twin.show)
  }

  prove stage.view(game.show) == stage.view(twin.show)
  proof_only(game.is_twin_of(twin) and (game.is_over() or answer == twins_answer))
}

// A prompt tells one script from another only in the rear, once a cue in which they differ has been
// given.
pub fn prompt_alike(edit game: Game, edit twin: Game, line: Str) -> ProofOnly<Bool> {
  proved require not game.is_over() and game.is_twin_of(twin)
  proved require typing.understand(line, game.show.horse.occupied) == :prompt
  proved require game.show.horse.occupied == :head
    or not game.show.is_cue_given()
    or (game.show.cue is some(cue)
      and cue.version_in(game.show.script_number) == cue.version_in(twin.show.script_number))
  claim result

  prove stage.view(game.show) == stage.view(twin.show)
  prove game.tell(prompter.prompt(game.show)) == twin.tell(prompter.prompt(twin.show))
  answer = game.answer(line)
  twins_answer = twin.answer(line)
  proof_only(answer == twins_answer)
}

spec fn Game.is_twin_of(self, other: Game) -> Bool {
  @show.is_twin_of(other.show)
    and @has_quit == other.has_quit
    and @beats_since_wriggle == other.beats_since_wriggle
}
