// Answers each line that the player types.
import io
import ./commands { Name }
import ./game { Game }
import ./kitchen
import ./refusals { quit_warning }
import ./reports
import ./screens
import ./season { Season, TypedMove }
import ./sheet
import ./shelf { Slot }

pub data Reply { lines: List<Text>, is_last: Bool = false }

// `slot` is where each move is written, while the season has a name.
// `was_warned` is true if the last line was a `quit` that didn't go through.
pub type Session { pub readonly season: Season, slot: Slot? = none, was_warned: Bool = false }

pub fn Session.new(seed: u32) -> Session { Session { season: Season(seed) } }

pub fn Session.welcome(self) -> Reply {
  game = @season.game
  then_status(game, reports.opening(game) + screens.orders(game))
}

pub fn Session.respond(edit self, line: Str) -> Reply {
  // A line is one action at most, and it costs nothing unless that action is accepted. Only `load`
  // can do otherwise, and it has a claim of its own.
  claim Session.play.calls.size + Session.load.calls.size <= 1
  claim identical(@season, old @season) or Session.play called or Session.load called
  claim before Session.load(_, name) {
    last commands.parse returned command and command == :load(name)
  }

  // No move is dropped unless a file has just given it back, or the last line brought a warning.
  // A move or a save can end the game too, when the season is finished.
  claim identical(@season, old @season) or Session.play called or is_safe_to_drop(old @season)
  claim if result.is_last {
    Session.play called or Session.save called or is_safe_to_drop(old @season) or old @was_warned
  }

  claim if @was_warned { result.lines.last() == quit_warning }

  // Nothing is written until the player saves.
  claim never uses files except [files.read, shelf.create, Slot.write]
  claim if old @slot is none { Slot.write never called }
  claim before shelf.create(name, _) {
    last commands.parse returned command and command == :save(name)
  }

  // Only these calls wait for another game, and none of them for more than five seconds.
  claim never uses Timer.sleep except [io.lock, io.save_new, io.update]
  claim before io.lock(_, wait, _) { wait <= 5s }
  claim before io.save_new(_, _, wait) { wait <= 5s }
  claim before io.update(_, _, wait, _) { wait <= 5s }

  was_warned = replace(edit @was_warned, false)
  command = commands.parse(line) catch mistake {
    return Reply { lines: [refusals.of_line(mistake)] }
  }

  game = @season.game
  match command {
    :play(move) => @play(move)
    :look => then_status(game, screens.look(game))
    :orders => then_status(game, screens.orders(game))
    :cutters => then_status(game, screens.cutters(game))
    :save(name) => @save(name)
    :load(name) => @load(name)
    :seasons => list_seasons(game)
    :help => Reply { lines: screens.help() }
    :quit => @quit(was_warned)
  }
}

spec fn is_safe_to_drop(mine: Season) -> Bool {
  mine.moves.is_empty() or any shelf.load(_) returned found {
    found.0.game.seed == mine.game.seed and mine.moves.is_prefix_of(found.0.moves)
  }
}

fn then_status(game: Game, lines: [Text]) -> Reply {
  Reply { lines: lines + [screens.status(game)] }
}

fn Session.play(edit self, move: TypedMove) -> Reply {
  claim Season.play_as_saved.calls.size <= 1
  claim identical(@season, old @season) or Season.play_as_saved returned _

  // By the time a move is answered, the season that it led to is written, or has lost its name.
  claim if @slot is not none {
    after Season.play_as_saved(_, _) returned _ {
      any Slot.write(_, written) returned _ { identical(written, @season) }
    }
  }

  before = copy @season.game
  holdback = @season.play_as_typed(move) catch e {
    message = match e {
      game.Refusal(refusal) => refusals.of_game(refusal)
      kitchen.Refusal(refusal) => copy refusals.of_kitchen(refusal)
      sheet.Refusal(refusal) => refusals.of_sheet(refusal)
    }

    return Reply { lines: [message] }
  }

  stall = @season.game
  lines = reports.move(move, holdback, before, stall)
  if edit @slot is some(slot) {
    slot.write(@season) catch _ {
      // The game stays open even after its last market, so that the player can save it.
      report = if stall.is_over() { lines } else { lines + [screens.status(stall)] }
      return Reply { lines: report + [@lose_name(slot.name)] }
    }
  }

  if stall.is_over() { Reply { lines, is_last: true } } else { then_status(stall, lines) }
}

fn Session.save(edit self, name: Name) -> Reply {
  if @slot is some(slot) and slot.name == name {
    if not slot.is_unchanged() { return Reply { lines: [@lose_name(name)] } }
  } else {
    @slot = shelf.create(name, @season) catch failure {
      return Reply { lines: [refusals.of_save(failure, name)] }
    }
  }

  stall = @season.game
  Reply { ..then_status(stall, [reports.saved(name, stall)]), is_last: stall.is_over() }
}

fn Session.load(edit self, name: Name) -> Reply {
  // Unsaved moves are never thrown away, and a finished season is never taken up.
  claim if old @slot is none and (old @season.moves).size > 0 { identical(self, old self) }
  claim identical(self, old self)
    or (identical(self, Session { ..old self, slot: none }) and not is_safe_to_drop(@season))
    or (shelf.load(name) returned _ and @season.game.week <= 6)

  news = @check_saved_copy()
  if @is_unsaved() { return Reply { lines: news + [refusals.load_warning] } }

  (season, slot) = shelf.load(name) catch failure {
    return Reply { lines: [refusals.of_load(failure, name)] }
  }

  if season.game.is_over() {
    return Reply { lines: [refusals.finished_season(season.game.cents)] }
  }

  (@season, @slot) = (season, slot)
  stall = @season.game
  then_status(stall, reports.loaded(name, stall))
}

fn Session.quit(edit self, was_warned: Bool) -> Reply {
  news = @check_saved_copy()
  if @is_unsaved() and not was_warned {
    @was_warned = true
    return Reply { lines: news + [quit_warning] }
  }

  Reply { lines: [reports.farewell(@season.game)], is_last: true }
}

// Takes the season's name away if its file wouldn't give back every move, and returns the line that
// says so, if there is one. It doesn't matter if another game has played on.
fn Session.check_saved_copy(edit self) -> List<Text> {
  name = copy @slot?.name else return []
  if @season.moves.is_empty() or gives_back(name, @season) { return [] }
  @slot = none
  [reports.copy_gone(name)]
}

fn gives_back(name: Name, mine: Season) -> Bool {
  (saved, _) = shelf.load(name) catch _ { return false }
  saved.game.seed == mine.game.seed and saved.moves.starts_with(mine.moves)
}

fn Session.is_unsaved(self) -> Bool { @slot is none and not @season.moves.is_empty() }

// Returns the warning for the player.
fn Session.lose_name(edit self, name: Name) -> Text {
  @slot = none
  reports.not_kept(name)
}

fn list_seasons(game: Game) -> Reply {
  names = shelf.names() catch _ { return Reply { lines: [refusals.unreadable_folder] } }

  if names.is_empty() { return then_status(game, [screens.no_saved_seasons]) }
  then_status(game, names.map(name => screens.saved_season(name, saved_game(name))))
}

fn saved_game(name: Name) -> Game? {
  (season, _) = shelf.load(name) catch _ { return none }
  season.game
}
