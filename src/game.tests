import ./customers { Customer }
import ./dough { Dough }
import ./reports

const middle = Spot { column: 3, row: 3 }

fn after(actions: [Action]) -> Game {
  var game = Game(1)
  for action in actions { game.act(action) }
  game
}

fn Game.sheet_dough(self) -> Dough? { @kitchen.board?.scraps() }

test "a cutter has to be bought, once, with money in hand" {
  var game = after([:mix, :roll(none)])
  expect game.act(:stamp(:star, middle, :up)) fails Refusal.no_cutter(:star)
  game.act(:buy(:star))
  game.act(:stamp(:star, middle, :up))
  expect game.cents == 1000
  expect game.act(:buy(:star)) fails Refusal.has_cutter(:star)
  expect game.act(:buy(:swan)) fails Refusal.cant_afford(:swan)
}

test "the miller gives credit" { expect after([:buy(:swan), :mix, :mix]).cents == -500 }

test "mixing and rolling take an hour each, and the rest is free" {
  var game = after([:mix, :roll(none), :bake, :mix, :roll(none)])
  game.act(:stamp(:square, middle, :up))
  game.act(:bake)
  expect game.act(each(Action.mix, Action.reroll(none))) fails Refusal.out_of_hours(:friday)
  game.act(:sleep)
  expect game.hours == 3
  expect game.act(:sleep) fails Refusal.market_is_today
}

test "a sheet takes as much dough as fits" {
  expect after([:mix, :mix, :roll(none)]).sheet_dough() == Dough { squares: 64 }
  expect after([:mix, :roll(20), :bake, :reroll(none)]).sheet_dough()
    == Dough { squares: 20, toughness: 10 }
}

test "a blend fills the sheet, unless it's given amounts" {
  start: List<Action> = [:mix, :roll(none), :bake, :mix]
  expect after(start + [:blend(none, none)]).sheet_dough() == Dough { squares: 64, toughness: 3 }
  expect after(start + [:blend(32, none)]).sheet_dough() == Dough { squares: 64, toughness: 5 }
  expect after(start + [:blend(30, 10)]).sheet_dough() == Dough { squares: 40, toughness: 8 }
  expect after(start + [:blend(65, none)]) fails kitchen.Refusal.sheet_size
}

test "a sheet can't be left out overnight" {
  expect after([:mix, :roll(none), :sleep]) fails kitchen.Refusal.board_in_use
}

test "the market pays for the cookies, and sets next week's orders" {
  var game = after([:mix, :roll(none)])
  for (column, row) in [(2, 1), (4, 1), (2, 3), (4, 3)] {
    game.act(:stamp(:square, Spot { column, row }, :up))
  }

  game.act(:bake)
  expect game.act(:market) fails Refusal.market_is_tomorrow
  game.act(:sleep)
  game.act(:market)
  expect (game.week, game.day, game.cents) == (2, :friday, 2000 - 500 + 4 * 60)
  expect game.orders.size == 4
  expect game.orders[..3] == [
    Order { customer: :odile, shape: :rabbit, count: 1 },
    Order { customer: :vicar, shape: :star, count: 2 },
    Order { customer: :school, shape: :moon, count: 3 },
  ]
}

test "what the passers-by pay goes in the till" {
  game = after([:buy(:moon), :mix, :roll(none), :stamp(:moon, middle, :up), :bake, :sleep, :market])
  expect game.cents == 2000 - 400 - 500 + 55
}

test "all seven customers come back when they're delighted" {
  one_each = Customer.all.map(customer => Order { customer, shape: :square, count: 1 })
  var game = Game { ..Game(1), orders: one_each }
  for action in [Action.mix, :roll(none), :apprentice(none), :bake, :sleep, :market] {
    game.act(action)
  }

  expect game.orders == one_each.map(order => Order { ..order, count: 2 })
}

test "an idle stall always has a customer, until the season ends" (seed: u32) {
  var game = Game(seed)
  for _ in 0..6 {
    expect not game.is_over() and not game.orders.is_empty()
    expect Set.of(game.orders.map(order => order.customer)).size == game.orders.size
    game.act(:sleep)
    game.act(:market)
  }

  expect game.act(:mix) fails Refusal.season_is_over
}

test "the apprentice uses only the stall's cutters, and can be held to one" {
  var game = after([:buy(:star), :mix, :roll(none)])
  expect game.act(:apprentice(:swan)) fails Refusal.no_cutter(:swan)
  game.act(:apprentice(:square))
  expect game.kitchen.cookies_so_far().all(cookie => cookie.shape is :square)
  expect game.act(:apprentice(:square)) fails Refusal.no_gap
}

test "the apprentice cuts for the stall's orders before its best seller" {
  game = after([:buy(:moon), :mix, :roll(none), :apprentice(none)])
  expect game.kitchen.cookies_so_far().find_where(cookie => cookie.shape is :moon) == 4
}

test "the forecast counts the rack and the sheet, as the market will" {
  batch: List<Action> = [:mix, :roll(none), :stamp(:square, middle, :up)]
  var game = after(batch + [:bake] + batch)
  forecast = game.forecast()
  expect forecast.cents() == 2 * 60
  for action in [Action.bake, :sleep, :market] { game.act(action) }
  expect game.last_market == forecast
}

test "the apprentice is paid for each cut, even one that's lifted" {
  var game = after([:mix, :roll(none), :stamp(:square, middle, :up), :apprentice(none)])
  cuts = game.kitchen.cookies_so_far().size - 1
  game.act(:lift(none))
  expect cuts > 0 and game.cents == 1500 - 25 * cuts
}

test "the closing lines name the prize that the till has reached" {
  (cents, prize) = each(
    (9_999, "Another $0.01 would have won the Bronze Spoon."),
    (10_000, "The market awards you the Bronze Spoon!"),
    (14_999, "The market awards you the Bronze Spoon!"),
    (15_000, "The market awards you the Silver Sieve!"),
    (19_999, "The market awards you the Silver Sieve!"),
    (20_000, "The market awards you the Golden Rolling Pin!"),
  )

  before = Game { ..Game(1), week: 6, day: :saturday, cents }
  var game = copy before
  game.act(:market)
  expect reports.market_day(before, game).any(line => line == prize)
}
