// Routes each line that the player types, and puts its answer together.
import io
import ./commands { Name }
import ./game { Game }
import ./keeper { FileChanged, Finished, Keeper, Unsaved, is_safe_to_drop }
import ./kitchen
import ./refusals
import ./reports
import ./screens
import ./season { TypedMove }
import ./sheet
import ./shelf { LoadFailure, SaveFailure, Slot }

pub data Reply { lines: List<Text>, is_last: Bool = false }

// `was_warned` is true if the last line was a `quit` that didn't go through.
pub type Session { pub readonly keeper: Keeper, was_warned: Bool = false }

pub fn Session.new(seed: u32) -> Session { Session { keeper: Keeper(seed) } }

pub fn Session.game(self) -> read Game { @keeper.season.game }

pub fn Session.welcome(self) -> Reply {
  @then_status(reports.opening(@game()) + screens.orders(@game()))
}

pub fn Session.respond(edit self, line: Str) -> Reply {
  // A line is one action at most, and it costs nothing unless that action is accepted. Only `load`
  // can do otherwise, and it has a claim of its own.
  spec season = old @keeper.season
  claim Keeper.play.calls.size + Keeper.load.calls.size <= 1
  claim identical(@keeper.season, season) or Keeper.play called or Keeper.load called
  claim before Keeper.load(_, name) {
    last commands.parse returned command and command == :load(name)
  }

  // No move is dropped unless a file has just given it back, or the last line brought a warning.
  // A move or a save can end the game too, when the season is finished.
  claim identical(@keeper.season, season) or Keeper.play called or is_safe_to_drop(season)
  claim if result.is_last {
    Keeper.play called or Keeper.save called or is_safe_to_drop(season) or old @was_warned
  }

  claim if @was_warned { result.lines.last() == refusals.quit_warning }

  // Nothing is written until the player saves.
  claim never uses files except [files.read, shelf.create, Slot.write]
  claim if old @keeper.slot is none { Slot.write never called }
  claim before shelf.create(name, _) {
    last commands.parse returned command and command == :save(name)
  }

  // Only these calls wait for another game, and none of them for more than five seconds.
  claim never uses Timer.sleep except [io.lock, io.save_new, io.update]
  claim before io.lock(_, wait, _) { wait <= 5s }
  claim before io.save_new(_, _, wait) { wait <= 5s }
  claim before io.update(_, _, wait, _) { wait <= 5s }

  was_warned = replace(edit @was_warned, false)
  command = commands.parse(line) catch mistake { return refuse(refusals.of_line(mistake)) }
  match command {
    :play(move) => @play(move)
    :look => @then_status(screens.look(@game()))
    :orders => @then_status(screens.orders(@game()))
    :cutters => @then_status(screens.cutters(@game()))
    :save(name) => @save(name)
    :load(name) => @load(name)
    :seasons => @list_seasons()
    :help => Reply { lines: screens.help() }
    :quit => @quit(was_warned)
  }
}

fn Session.then_status(self, lines: [Text]) -> Reply {
  Reply { lines: lines + [screens.status(@game())] }
}

fn refuse(reason: Str) -> Reply { Reply { lines: [reason] } }

fn Session.play(edit self, move: TypedMove) -> Reply {
  before = copy @game()
  played = @keeper.play(move) catch e {
    return match e {
      game.Refusal(refusal) => refuse(refusals.of_game(refusal))
      kitchen.Refusal(refusal) => refuse(refusals.of_kitchen(refusal))
      sheet.Refusal(refusal) => refuse(refusals.of_sheet(refusal))
    }
  }

  lines = reports.move(move, played.holdback, before, @game())
  reply = if @game().is_over() { Reply { lines, is_last: true } } else { @then_status(lines) }
  name = played.lost_name else return reply

  // The game stays open even after its last market, so that the player can save it.
  Reply { lines: reply.lines + [reports.not_kept(name)], is_last: false }
}

fn Session.save(edit self, name: Name) -> Reply {
  @keeper.save(name) catch e {
    return match e {
      SaveFailure(failure) => refuse(refusals.of_save(failure, name))
      FileChanged(_) => refuse(reports.not_kept(name))
    }
  }

  Reply { ..@then_status([reports.saved(name, @game())]), is_last: @game().is_over() }
}

fn Session.load(edit self, name: Name) -> Reply {
  @keeper.load(name) catch e {
    return match e {
      Unsaved(unsaved) => warn(unsaved, refusals.load_warning)
      LoadFailure(failure) => refuse(refusals.of_load(failure, name))
      Finished(finished) => refuse(refusals.finished_season(finished.cents))
    }
  }

  @then_status(reports.loaded(name, @game()))
}

fn Session.quit(edit self, was_warned: Bool) -> Reply {
  @keeper.prepare_to_leave() catch unsaved {
    if not was_warned {
      @was_warned = true
      return warn(unsaved, refusals.quit_warning)
    }
  }

  Reply { lines: [reports.farewell(@game())], is_last: true }
}

fn warn(unsaved: Unsaved, warning: Str) -> Reply {
  name = unsaved.lost_name else return refuse(warning)
  Reply { lines: [reports.copy_gone(name), warning] }
}

fn Session.list_seasons(self) -> Reply {
  names = shelf.names() catch _ { return refuse(refusals.unreadable_folder) }
  if names.is_empty() { return @then_status([screens.no_saved_seasons]) }
  @then_status(names.map(name => screens.saved_season(name, saved_game(name))))
}

fn saved_game(name: Name) -> Game? {
  (season, _) = shelf.load(name) catch _ { return none }
  season.game
}
