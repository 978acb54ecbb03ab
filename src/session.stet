// Answers each line that the player types.
import io
import ./blending { Holdback }
import ./commands { Name }
import ./drawing
import ./game { Action, Game }
import ./kitchen
import ./reports
import ./screens { money }
import ./season { Season, TypedMove }
import ./shapes { Spot }
import ./sheet
import ./shelf { Slot }

const quit_warning = "This season isn't saved. Type save NAME, or quit again."

pub data Reply { lines: List<Text>, is_last: Bool = false }

// `slot` is where each move is written, while the season has a name.
// `was_warned` is true if the last line was a `quit` that didn't go through.
pub type Session { pub readonly season: Season, slot: Slot? = none, was_warned: Bool = false }

pub fn Session.new(seed: u32) -> Session { Session { season: Season(seed) } }

pub fn Session.welcome(self) -> Reply {
  game = @season.game
  then_status(game, reports.opening(game) + screens.orders(game))
}

pub fn Session.respond(edit self, line: Str) -> Reply {
  // A line is one action at most, and it costs nothing unless that action is accepted. Only `load`
  // can do otherwise, and it has a claim of its own.
  claim Session.play.calls.size + Session.load.calls.size <= 1
  claim identical(@season, old @season) or Session.play called or Session.load called
  claim before Session.load(_, name) {
    last commands.parse returned command and command == :load(name)
  }

  // No move is dropped unless a file has just given it back, or the last line brought a warning.
  // A move or a save can end the game too, when the season is finished.
  claim identical(@season, old @season) or Session.play called or is_safe_to_drop(old @season)
  claim if result.is_last {
    Session.play called or Session.save called or is_safe_to_drop(old @season) or old @was_warned
  }

  claim if @was_warned { result.lines.last() == quit_warning }

  // Nothing is written until the player saves.
  claim never uses files except [files.read, shelf.create, Slot.write]
  claim if old @slot is none { Slot.write never called }
  claim before shelf.create(name, _) {
    last commands.parse returned command and command == :save(name)
  }

  // Only these calls wait for another game, and none of them for more than five seconds.
  claim never uses Timer.sleep except [io.lock, io.save_new, io.update]
  claim before io.lock(_, wait, _) { wait <= 5s }
  claim before io.save_new(_, _, wait) { wait <= 5s }
  claim before io.update(_, _, wait, _) { wait <= 5s }

  was_warned = replace(edit @was_warned, false)
  command = commands.parse(line) catch mistake { return Reply { lines: [mistake.message] } }
  game = @season.game
  match command {
    :play(move) => @play(move)
    :look => then_status(game, screens.look(game))
    :orders => then_status(game, screens.orders(game))
    :cutters => then_status(game, screens.cutters(game))
    :save(name) => @save(name)
    :load(name) => @load(name)
    :seasons => list_seasons(game)
    :help => Reply { lines: screens.help() }
    :quit => @quit(was_warned)
  }
}

spec fn is_safe_to_drop(mine: Season) -> Bool {
  mine.moves.is_empty() or any shelf.load(_) returned found {
    found.0.game.seed == mine.game.seed and mine.moves.is_prefix_of(found.0.moves)
  }
}

fn then_status(game: Game, lines: [Text]) -> Reply {
  Reply { lines: lines + [screens.status(game)] }
}

fn Session.play(edit self, move: TypedMove) -> Reply {
  claim Season.play_as_saved.calls.size <= 1
  claim identical(@season, old @season) or Season.play_as_saved returned _

  // By the time a move is answered, the season that it led to is written, or has lost its name.
  claim if @slot is not none {
    after Season.play_as_saved(_, _) returned _ {
      any Slot.write(_, written) returned _ { identical(written, @season) }
    }
  }

  before = copy @season.game
  holdback = @season.play_as_typed(move) catch e {
    message = match e {
      game.Refusal(refusal) => explain_refusal(refusal)
      kitchen.Refusal(refusal) => copy refusal.message
      sheet.Refusal(refusal) => explain_sheet_refusal(refusal)
    }

    return Reply { lines: [message] }
  }

  stall = @season.game
  action = @season.moves.last() else panic("the move was accepted")
  var lines = describe(action, before, stall)
  if holdback is some(fewer) { lines.insert(0, describe_holdback(fewer)) }
  if edit @slot is some(slot) {
    slot.write(@season) catch _ {
      // The game stays open even after its last market, so that the player can save it.
      report = if stall.is_over() { lines } else { lines + [screens.status(stall)] }
      return Reply { lines: report + [@lose_name(slot.name)] }
    }
  }

  if stall.is_over() { Reply { lines, is_last: true } } else { then_status(stall, lines) }
}

fn Session.save(edit self, name: Name) -> Reply {
  if @slot is some(slot) and slot.name == name {
    if not slot.is_unchanged() { return Reply { lines: [@lose_name(name)] } }
  } else {
    @slot = shelf.create(name, @season) catch failure {
      message = match failure {
        :name_taken => "There's already a season called {name}."
        :not_written => "Couldn't save {name}."
      }

      return Reply { lines: [message] }
    }
  }

  stall = @season.game
  saved = "Saved as {name} (seed {stall.seed}). Every move is kept from now on."
  Reply { ..then_status(stall, [saved]), is_last: stall.is_over() }
}

fn Session.load(edit self, name: Name) -> Reply {
  // Unsaved moves are never thrown away, and a finished season is never taken up.
  claim if old @slot is none and (old @season.moves).size > 0 { identical(self, old self) }
  claim identical(self, old self)
    or (identical(self, Session { ..old self, slot: none }) and not is_safe_to_drop(@season))
    or (shelf.load(name) returned _ and @season.game.week <= 6)

  news = @check_saved_copy()
  if @is_unsaved() {
    return Reply { lines: news + ["This season isn't saved. Type save NAME first."] }
  }

  (season, slot) = shelf.load(name) catch failure {
    message = match failure {
      :no_such_season => "There's no season called {name}."
      :unreadable => "The season called {name} can't be read."
    }

    return Reply { lines: [message] }
  }

  if season.game.is_over() {
    return Reply { lines: ["That season finished with {money(season.game.cents)}."] }
  }

  (@season, @slot) = (season, slot)
  stall = @season.game
  greeting = "Welcome back to {name} (seed {stall.seed})."
  then_status(stall, [greeting] + screens.look(stall) + screens.orders(stall))
}

fn Session.quit(edit self, was_warned: Bool) -> Reply {
  news = @check_saved_copy()
  if @is_unsaved() and not was_warned {
    @was_warned = true
    return Reply { lines: news + [quit_warning] }
  }

  Reply { lines: ["You hang up your apron with {money(@season.game.cents)}."], is_last: true }
}

// Takes the season's name away if its file wouldn't give back every move, and returns the line that
// says so, if there is one. It doesn't matter if another game has played on.
fn Session.check_saved_copy(edit self) -> List<Text> {
  name = copy @slot?.name else return []
  if @season.moves.is_empty() or gives_back(name, @season) { return [] }
  @slot = none
  ["The saved copy of {name} has gone or changed."]
}

fn gives_back(name: Name, mine: Season) -> Bool {
  (saved, _) = shelf.load(name) catch _ { return false }
  saved.game.seed == mine.game.seed and saved.moves.starts_with(mine.moves)
}

fn Session.is_unsaved(self) -> Bool { @slot is none and not @season.moves.is_empty() }

// Returns the warning for the player.
fn Session.lose_name(edit self, name: Name) -> Text {
  @slot = none
  "Couldn't save {name}. Type save and a new name to keep this season."
}

fn list_seasons(game: Game) -> Reply {
  names = shelf.names() catch _ {
    return Reply { lines: ["The seasons folder can't be read."] }
  }

  lines = names.map(name => "{name}: {describe_saved(name)}")
  then_status(game, if lines.is_empty() { ["No saved seasons."] } else { lines })
}

fn describe_saved(name: Name) -> Text {
  (season, _) = shelf.load(name) catch _ { return "can't be read" }
  stall = season.game
  if stall.is_over() { return "finished with {money(stall.cents)}" }
  "week {stall.week}, {stall.day.title}, {money(stall.cents)}"
}

fn describe(action: Action, before: Game, after: Game) -> List<Text> {
  match action {
    :buy(shape) => screens.cutter(after, shape)
    :mix => {
      credit = if after.cents < 0 { " The miller puts it on your tab." } else { "" }
      ["You mix {kitchen.batch_squares} squares of fresh dough.{credit}"]
    }
    :roll(_) | :reroll(_) | :blend(_, _) | :stamp(_, _, _) | :lift(_) => screens.board(after)
    :apprentice(_) => {
      added = after.kitchen.cookies_so_far()[before.kitchen.cookies_so_far().size..]
      shapes = screens.tally(added.map(cookie => cookie.shape))
      ["Your apprentice squeezes in {shapes}, for {money(before.cents - after.cents)}."]
        + screens.board(after)
    }
    :bake => describe_baking(before, after)
    :trash => ["You tip {before.kitchen.bowl.squares.with_noun("scrap")} into the trash."]
    :sleep => if after.kitchen.bowl.squares == 0 {
      ["You sleep, and dream of rabbits."]
    } else {
      ["You wrap up the scraps and sleep. By morning they've dried out a little."]
    }
    :market => reports.market_day(before, after)
  }
}

fn describe_holdback(holdback: Holdback) -> Text {
  scraps = holdback.held.with_noun("scrap")
  "You hold back {scraps}, so that {holdback.customer.title} will enjoy this sheet."
}

fn describe_baking(before: Game, after: Game) -> List<Text> {
  cookies = after.kitchen.rack[before.kitchen.rack.size..]
  first = cookies.first() else return ["Nothing was cut, so the whole sheet goes in the bowl."]
  scraps = after.kitchen.bowl.squares - before.kitchen.bowl.squares
  shapes = screens.tally(cookies.map(cookie => cookie.shape))
  [
    "Out of the oven, {screens.texture(first.toughness)}: {shapes}.",
    "You put {scraps.with_noun("scrap")} in the bowl.",
  ]
}

fn explain_refusal(refusal: game.Refusal) -> Text {
  match refusal {
    :no_cutter(shape) => "You don't have that cutter. To get it, type: buy {shape.name}"
    :has_cutter(shape) => "You already have the {shape.name} cutter."
    :cant_afford(shape) => "The {shape.name} cutter costs {money(shape.cutter_cents)}, in cash."
    :no_gap => "Your apprentice can't find a gap that's big enough."
    :out_of_hours(:friday) => "There's no time left today. Type sleep."
    :out_of_hours(:saturday) => "There's no time left. Type market."
    :market_is_today => "The market is today! Type market when you're ready."
    :market_is_tomorrow => "The market is tomorrow. Type sleep first."
    :season_is_over => "The season is over."
  }
}

fn explain_sheet_refusal(refusal: sheet.Refusal) -> Text {
  match refusal {
    :hangs_off(spot) => "That would hang off the sheet{at_spot(spot)}."
    :overlaps(spot) => "That would overlap another cookie{at_spot(spot)}."
    :no_such_cut => "There's no such cut to lift."
  }
}

fn at_spot(spot: Spot) -> Text { drawing.spot_name(spot).map(name => " at {name}") else "" }
