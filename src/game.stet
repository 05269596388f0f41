// Turns each typed line into the paragraphs that answer it.
import ./afterward
import ./costume
import ./cues { ScriptNumber }
import ./horse { Command, End }
import ./performance { Performance, Turn, longest_night }
import ./prompter
import ./script { Beat }
import ./senses { Notice, noticed }
import ./stage
import ./typing

part twins

import ./play/opening { help, prologue }

// An end that's been left this many beats gives itself away, once.
const beats_to_give_away = 3

pub type Game { show: Performance, beats_since_wriggle: Int = 0, has_quit: Bool = false }
  claim 0 <= @beats_since_wriggle <= longest_night - @show.beats_left()

pub fn Game.new(script_number: ScriptNumber) -> Game {
  Game { show: Performance.new(script_number) }
}

pub fn Game.is_over(self) -> Bool { @has_quit or @show.cue is none }

// The curtain goes up by itself, so the first command already has a cue to answer.
pub fn Game.start(edit self) -> List<Text> {
  require not @is_over()

  claim never panics
  claim @show == (old @show).after(:wait)
  claim every Performance.play(_, _) returned turn { tells_of(result, turn, @show.horse.occupied) }
  claim every noticed(_, end) returned _ { end == @show.horse.occupied }
  claim any noticed(_, _) returned told {
    result == ["{prologue}", "{help}"] + told + last_word(@show)
  }

  ["{prologue}", "{help}"] + @play(:wait)
}

// The rear hears the turn's beat of the script and each new mishap, and the head sees them.
spec fn tells_of(paragraphs: [Text], turn: Turn, end: End) -> Bool {
  paragraphs.has(side_of(stage.scripted(turn), end)) and every mishap in turn.mishaps {
    paragraphs.has(side_of(stage.first_telling(mishap, turn), end))
  }
}

spec fn side_of(beat: Beat, end: End) -> Text {
  if end == :rear { beat.heard } else { beat.seen }
}

// The couple have their say once the curtain is down, and not before.
spec fn last_word(show: Performance) -> [Text] {
  if show.cue is none { afterward.talk(show) } else { [] }
}

pub fn Game.answer(edit self, line: Str) -> List<Text> {
  require not @is_over()

  claim never panics

  spec request = typing.understand(line, old @show.horse.occupied)

  // A command is exactly one beat of the play, and no other line touches it.
  claim @show == if request is :act(command) { (old @show).after(command) } else { old @show }
  claim @is_over() == (request == :quit or @show.cue is none)

  // A prompt changes nothing at all. The rear is given the current cue as its script has it, unless
  // that has two versions and hasn't been given yet.
  claim if request == :prompt { self == old self }
  claim if request == :prompt and @show.horse.occupied == :rear and @show.cue is some(cue) {
    words = prompter.directions(cue, cue.version_in(@show.script_number))
    if @show.is_cue_given() or cue is not :witness | :offer | :hornpipe | :door {
      result.size == 2 and result[0] == "PROMPTER: {words}"
    }
  }

  // No cue or mishap is kept from the player.
  claim every Performance.play(_, _) returned turn { tells_of(result, turn, @show.horse.occupied) }

  // All that's told of the play is what `noticed` gave for the end that the actor is now in.
  claim every noticed(_, end) returned _ { end == @show.horse.occupied }
  claim match request {
    :act(_) => any noticed(_, _) returned told { result == told + last_word(@show) }
    :help => any noticed(_, _) returned told { result == ["{help}"] + told }
    :prompt => any noticed(_, _) returned told { result == told }
    :unclear(doubt) => result == ["{doubt.reply}"]
    :quit => result == afterward.talk(@show)
  }

  match typing.understand(line, @show.horse.occupied) {
    :act(command) => @play(command)
    :help => ["{help}"] + @tell([])
    :prompt => @tell(prompter.prompt(@show))
    :unclear(doubt) => [doubt.reply]
    :quit => @leave()
  }
}

pub fn Game.leave(edit self) -> List<Text> {
  claim never panics
  claim @is_over() and @show == old @show and result == afterward.talk(@show)

  @has_quit = true
  afterward.talk(@show)
}

fn Game.play(edit self, command: Command) -> List<Text> {
  claim every Performance.play(_, _) returned turn { tells_of(result, turn, @show.horse.occupied) }

  before = @show.horse
  turn = @show.play(command)
  @beats_since_wriggle = if command == :wriggle { 0 } else { @beats_since_wriggle + 1 }

  var notices = costume.sensations(before, command, @show.horse)
  is_lull = turn.cue != :speech and turn.mishaps.is_empty()
  if is_lull and @beats_since_wriggle == beats_to_give_away {
    notices += costume.giveaways(@show.horse)
  }

  told = @tell(notices + stage.happenings(before, turn, @show))
  if @is_over() { told + afterward.talk(@show) } else { told }
}

fn Game.tell(self, notices: [Notice]) -> List<Text> {
  horse = @show.horse
  bearings: List<Notice> = if @is_over() { [] } else { costume.bearings(horse, stage.view(@show)) }
  noticed(notices + bearings, horse.occupied)
}
