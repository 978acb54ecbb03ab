// Plays generated games beside a plain model, which is written from the rules and calls none of the
// game's code. It has no geometry or customers, so it's told what fitted and what the market paid.
import ./game { Action, Game }
import ./shapes { Cut, Shape, Spot, Turn }
import ./sheet { Letter }

data Model {
  week: Int = 1,
  is_saturday: Bool = false,
  hours: Int = 4,
  cents: Int = 2000,
  cutters: List<Shape> = [:square],
  fresh: Int = 0,
  scraps: Int = 0,
  scrap_toughness: Int = 0,
  sheet: Int = 0,
  sheet_toughness: Int = 0,
  cuts: List<Shape> = [],
  letters: List<Int> = [],
  rack: List<(Shape, Int)> = [],
  trashed: Int = 0,
}

table figures(shape: Shape) -> (Int, Int) {  // Its squares, and its cutter's price.
  :square => (4, 0)
  :moon   => (5, 400)
  :star   => (6, 500)
  :rabbit => (8, 900)
  :swan   => (8, 1500)
}

// The game in the model's terms. An empty bowl has no toughness.
fn model_of(game: Game) -> Model {
  kitchen = game.kitchen
  Model {
    week: game.week,
    is_saturday: game.day is :saturday,
    hours: game.hours,
    cents: game.cents,
    cutters: game.cutters,
    fresh: kitchen.fresh,
    scraps: kitchen.bowl.squares,
    scrap_toughness: if kitchen.bowl.squares == 0 { 0 } else { kitchen.bowl.toughness },
    sheet: kitchen.board?.outline.size else 0,
    sheet_toughness: kitchen.board?.toughness else 0,
    cuts: kitchen.board.map(sheet => sheet.cuts.map(each => each.cut.shape)) else [],
    letters: kitchen.board.map(sheet => sheet.cuts.map(each => Int(each.letter))) else [],
    rack: kitchen.rack.map(cookie => (cookie.shape, Int(cookie.toughness))),
    trashed: kitchen.trashed,
  }
}

// Returns false, and changes nothing, if the action should be refused. `fits` says whether the
// sheet had room for it, and `seen` is how the real game ended up.
fn Model.act(edit self, action: Action, fits: Bool, seen: Model) -> Bool {
  if @week > 6 { return false }
  match action {
    :buy(shape) => {
      if @cutters.has(shape) or @cents < figures(shape).1 { return false }
      @cutters.push(shape)
      @cents -= figures(shape).1
    }
    :mix => {
      if @hours == 0 { return false }
      @fresh += 48
      @cents -= 500
      @hours -= 1
    }
    :roll(fresh) => return @roll(0, fresh else min(@fresh, 64))
    :reroll(scraps) => return @roll(scraps else min(@scraps, 64), 0)
    :blend(scraps, fresh) => {
      if @scraps == 0 or @fresh == 0 { return false }
      scraps_used = scraps else min(@scraps, 64 - min(@fresh, 48))
      return @roll(scraps_used, fresh else min(@fresh, max(64 - scraps_used, 0)))
    }
    :stamp(shape, _, _) => {
      if not fits { return false }
      @add_cut(shape)
    }
    :apprentice(only) => {
      if not fits { return false }
      added = seen.cuts[@cuts.size..]
      expect not added.is_empty()
      expect added.all(shape => @cutters.has(shape) and (only else shape) == shape)
      for shape in added { @add_cut(shape) }
      @cents -= 25 * added.size
    }
    :lift(letter) => {
      at = @letters.find_last_where(each => letter is none or letter == Letter(each))
        else return false
      @cuts.remove(at)
      @letters.remove(at)
    }
    :bake => {
      if @sheet == 0 { return false }
      @bake()
    }
    :trash => {
      if @scraps == 0 { return false }
      @trashed += @scraps
      @scraps = 0
    }
    :sleep => {
      if @is_saturday or @sheet > 0 { return false }
      @is_saturday = true
      @hours = 3
      @scrap_toughness += 3
    }
    :market => {
      if not @is_saturday or @sheet > 0 { return false }
      expect (seen.cents > @cents) == (@rack.size > 0)
      trashed = @trashed + @fresh + @scraps
      self = Model { week: @week + 1, cents: seen.cents, cutters: @cutters, trashed }
    }
  }

  if @scraps == 0 { @scrap_toughness = 0 }
  true
}

fn Model.add_cut(edit self, shape: Shape) {
  free = List.filled_by(26, number => number).filter(number => not @letters.has(number))
  @cuts.push(shape)
  @letters.push(free[0])
}

fn Model.roll(edit self, scraps: Int, fresh: Int) -> Bool {
  if @hours == 0 or @sheet > 0 or scraps > @scraps or fresh > @fresh { return false }
  if not (4 <= scraps + fresh <= 64) { return false }
  @sheet = scraps + fresh
  @sheet_toughness = (scraps * (@scrap_toughness + 10)).ceil_div(@sheet)
  @scraps -= scraps
  @fresh -= fresh
  @hours -= 1
  if @scraps == 0 { @scrap_toughness = 0 }
  true
}

fn Model.bake(edit self) {
  for shape in @cuts { @rack.push((shape, @sheet_toughness)) }
  left = @sheet - @cuts.sum(shape => figures(shape).0)
  total = @scraps * @scrap_toughness + left * @sheet_toughness
  @scraps += left
  if @scraps > 0 { @scrap_toughness = total.ceil_div(@scraps) }
  @sheet = 0
  @sheet_toughness = 0
  @cuts = []
  @letters = []
}

// Whether the stall has a cutter for this action that fits on the sheet.
fn has_room(game: Game, action: Action) -> Bool {
  sheet = game.kitchen.board else return false
  match action {
    :stamp(shape, spot, turn) => game.cutters.has(shape) and sheet.fits(Cut(shape, turn, spot))
    :apprentice(only) => {
      cutters = game.cutters.filter(shape => (only else shape) == shape)
      sheet.uncut.any(spot => {
        cutters.any(shape => Turn.all.any(turn => sheet.fits(Cut(shape, turn, spot))))
      })
    }
    else => false
  }
}

type Amount = Int where 1 <= it <= 64
type Place = Int where 0 <= it <= 7

// Most of these are several actions, so that a generated game often has scraps to use.
type Move =
  | any_action(Plain)
  | buy(Shape)
  | batch(fresh: Amount?)
  | reroll(scraps: Amount?)
  | blend(scraps: Amount?, fresh: Amount?)
  | stamp(Shape, Place, Place, Turn)
  | apprentice(only: Shape?)
  | lift(Place?)
  | week_end

type Plain = mix | roll | bake | trash | sleep | market
type Moves = List<Move> where it.size <= 40

fn actions_of(move: Move) -> List<Action> {
  match move {
    :any_action(:mix) => [:mix]
    :any_action(:roll) => [:roll(none)]
    :any_action(:bake) => [:bake]
    :any_action(:trash) => [:trash]
    :any_action(:sleep) => [:sleep]
    :any_action(:market) => [:market]
    :buy(shape) => [:buy(shape)]
    :batch(fresh) => [:bake, :mix, :roll(fresh)]
    :reroll(scraps) => [:bake, :reroll(scraps)]
    :blend(scraps, fresh) => [:bake, :mix, :blend(scraps, fresh)]
    :stamp(shape, column, row, turn) => [:stamp(shape, Spot { column, row }, turn)]
    :apprentice(only) => [:apprentice(only)]
    :lift(number) => [:lift(number.map(each => Letter(each)))]
    :week_end => [:bake, :sleep, :market]
  }
}

fn check_against_model(seed: u32, moves: [Move]) {
  var game = Game(seed), model = Model {}
  for action in moves.flat_map(actions_of) {
    fits = has_room(game, action)
    var is_accepted = true
    game.act(action) catch _ { is_accepted = false }
    expect is_accepted == model.act(action, fits, model_of(game))
    expect model_of(game) == model
  }
}

test "a game agrees with a plain model" (seed: u32, moves: Moves) {
  check_against_model(seed, moves)
}

test "a busy season agrees with the model, and so does what's typed after it" {
  week: List<Move> = [
    :buy(:star),
    :batch(none),
    :apprentice(none),
    :lift(0),
    :reroll(each(none, 4, 9)),
    :apprentice(:square),
    :any_action(:bake),
    :any_action(:sleep),
    :blend(each(none, 5), each(none, 20)),
    :apprentice(none),
    :reroll(none),
    :week_end,
  ]

  check_against_model(1, List.filled(7, week).flat_map(moves => moves))
}
