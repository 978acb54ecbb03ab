// The stall: its money, its cutters and its hours, and what each of the player's actions costs.
import random
import ./apprentice
import ./customers { Customer, Order }
import ./kitchen { Kitchen, cuts_on }
import ./market { Market }
import ./orders { first_orders, has_one_each, leavers, next_orders }
import ./rolling { max_sheet_squares }
import ./rules
import ./shapes { Cut, Shape, Spot, Turn }
import ./sheet { Letter, only_adds }

pub const season_weeks = 6
pub const starting_cents = 2000
pub const batch_cents = 500
pub const wage_cents = 25  // The apprentice earns this for each cut.

pub table Day | title: Str | hours: Size {
  friday      | "Friday"   | 4
  saturday    | "Saturday" | 3
}

// An amount of dough that's left out means as much as there is, or as will fit on a sheet. A
// blend with no amounts is the usual blend, whatever the orders are.
pub type Action =
  | buy(Shape)
  | mix
  | roll(fresh: Size?)
  | reroll(scraps: Size?)
  | blend(scraps: Size?, fresh: Size?)
  | stamp(Shape, Spot, Turn)
  | apprentice(only: Shape?)
  | lift(Letter?)
  | bake
  | trash
  | sleep
  | market

pub type Refusal =
  | no_cutter(Shape)
  | has_cutter(Shape)
  | cant_afford(Shape)
  | no_gap
  | out_of_hours(Day)
  | market_is_today
  | market_is_tomorrow
  | season_is_over

// `cents` is below zero while the stall owes the miller or the apprentice. `lost` is the customers
// who have left.
pub type Game {
  pub readonly seed: u32,
  pub readonly week: Int = 1,
  pub readonly day: Day = :friday,
  pub readonly hours: Size = Day.friday.hours,
  pub readonly cents: Int = starting_cents,
  pub readonly cutters: List<Shape> = [:square],
  pub readonly kitchen: Kitchen,
  pub readonly orders: List<Order> = first_orders,
  pub readonly lost: List<Customer> = [],
  pub readonly last_market: Market? = none,
}
  claim has_one_each(@orders)

  // A customer who has left never orders again.
  claim every order in @orders { not @lost.has(order.customer) }

pub fn Game.new(seed: u32) -> Game { Game { seed, kitchen: Kitchen() } }

pub fn Game.is_over(self) -> Bool { @week > season_weeks }

// How the market would go with the cookies that have been cut so far.
pub fn Game.forecast(self) -> Market { market.sell(@kitchen.cookies_so_far(), @orders) }

pub fn Game.act(edit self, action: Action) {
  // What's accepted, and what it then does.
  claim if fails { rules.costs_nothing(old self, self) }
  claim rules.is_never_stuck(action, succeeds, old self)
  claim rules.stamps_what_fits(action, succeeds, old self, self)
  claim rules.lifts_what_is_named(action, succeeds, old self, self)
  claim rules.blends_as_asked(action, succeeds, old self, self)

  // What carries over from each action to the next.
  claim if succeeds { rules.keeps_cuts(action, old @kitchen, @kitchen) }
  claim if succeeds { rules.keeps_dough(action, old @kitchen, @kitchen) }
  claim if succeeds { rules.keeps_toughness(action, old @kitchen, @kitchen) }
  claim if succeeds { rules.keeps_cookies(action, old @kitchen, @kitchen) }
  claim if succeeds { rules.keeps_accounts(action, old self, self) }

  // The market and the customers.
  claim if succeeds { rules.sells_the_rack(action, old self, self) }
  claim if succeeds { rules.renews_orders(action, old self, self) }
  claim if succeeds { rules.is_fair_to_regulars(action, self) }
  claim if succeeds { rules.remembers_who_left(old self, self) }

  if @is_over() { fail Refusal.season_is_over }
  match action {
    :buy(shape) => @buy(shape)
    :mix => @mix()
    :roll(fresh) => @roll_fresh(fresh)
    :reroll(scraps) => @reroll(scraps)
    :blend(scraps, fresh) => @blend(scraps, fresh)
    :stamp(shape, spot, turn) => @stamp(shape, spot, turn)
    :apprentice(only) => @call_apprentice(only)
    :lift(letter) => @kitchen.lift(letter)
    :bake => @kitchen.bake()
    :trash => @kitchen.trash_scraps()
    :sleep => @sleep()
    :market => {
      @go_to_market()

      // Without this step, the search for that claim opens every other action, and can run out.
      prove rules.remembers_who_left(old self, self)
    }
  }
}

fn Game.buy(edit self, shape: Shape) {
  if @cutters.has(shape) { fail Refusal.has_cutter(shape) }
  if @cents < shape.cutter_cents { fail Refusal.cant_afford(shape) }
  @cents -= shape.cutter_cents
  @cutters.push(shape)
}

// The miller gives credit, so that a player with no money can still bake.
fn Game.mix(edit self) {
  if @hours == 0 { fail Refusal.out_of_hours(@day) }
  @kitchen.mix()
  @cents -= batch_cents
  @hours -= 1
}

fn Game.roll_fresh(edit self, fresh: Size?) {
  @check_ready_to_roll()
  if @kitchen.fresh == 0 { fail kitchen.Refusal.too_few_fresh }
  @roll(0, fresh else min(@kitchen.fresh, max_sheet_squares))
}

fn Game.reroll(edit self, scraps: Size?) {
  @check_ready_to_roll()
  if @kitchen.bowl.squares == 0 { fail kitchen.Refusal.too_few_scraps }
  @roll(scraps else min(@kitchen.bowl.squares, max_sheet_squares), 0)
}

// Saved seasons rely on the usual blend staying as it is. To hold scraps back,
// `Season.play_as_typed` names an amount.
fn Game.blend(edit self, scraps: Size?, fresh: Size?) {
  @check_ready_to_roll()
  if @kitchen.bowl.squares == 0 { fail kitchen.Refusal.too_few_scraps }
  if @kitchen.fresh == 0 { fail kitchen.Refusal.too_few_fresh }

  scrap_squares = scraps else @kitchen.usual_scraps()
  if scrap_squares > max_sheet_squares { fail kitchen.Refusal.sheet_size }
  @roll(scrap_squares, fresh else @kitchen.top_up(scrap_squares))
}

fn Game.check_ready_to_roll(self) {
  if @kitchen.board is not none { fail kitchen.Refusal.board_in_use }
  if @hours == 0 { fail Refusal.out_of_hours(@day) }
}

fn Game.roll(edit self, scraps: Size, fresh: Size) {
  require @hours > 0

  var luck = @luck()
  @kitchen.roll(scraps, fresh, seed: luck.below(1 << 32))
  @hours -= 1
}

fn Game.stamp(edit self, shape: Shape, spot: Spot, turn: Turn) {
  if not @cutters.has(shape) { fail Refusal.no_cutter(shape) }
  @kitchen.stamp(Cut(shape, turn, spot))
}

fn Game.call_apprentice(edit self, only: Shape?) {
  sheet = @kitchen.board else fail kitchen.Refusal.no_sheet
  if only is some(shape) and not @cutters.has(shape) { fail Refusal.no_cutter(shape) }
  cutters = @cutters.filter(shape => only is none or only == shape)
  cuts = apprentice.plan(sheet, cutters, @forecast().baskets)
  if cuts.is_empty() { fail Refusal.no_gap }
  for at, cut in cuts {
    invariant cuts_on(@kitchen.board).size == cuts_on(old @kitchen.board).size + at
    invariant only_adds(cuts_on(old @kitchen.board), cuts_on(@kitchen.board))

    @kitchen.stamp(cut) catch _ { panic("the plan was tried on a copy of this sheet") }
  }

  @cents -= wage_cents * cuts.size
}

fn Game.sleep(edit self) {
  if @day is :saturday { fail Refusal.market_is_today }
  @kitchen.rest_overnight()
  @day = :saturday
  @hours = Day.saturday.hours
}

fn Game.go_to_market(edit self) {
  if @day is :friday { fail Refusal.market_is_tomorrow }
  sales = market.sell(@kitchen.pack_for_market(), @orders)
  @cents += sales.cents()
  @week += 1
  @day = :friday
  @hours = Day.friday.hours

  var luck = @luck()
  @orders = next_orders(sales.baskets, @lost, edit luck)
  @lost.append(leavers(sales.baskets))
  @last_market = sales
}

// Each hour of the season has its own random numbers, so a seed always gives the same game.
fn Game.luck(self) -> random.Rng { random.stream(@seed, @week * 100 + Int(@day) * 10 + @hours) }
