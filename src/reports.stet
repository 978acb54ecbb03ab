// Tells the player what has just happened: the opening, a move, a market day, a save or the end.
import ./blending { Holdback }
import ./commands { Name }
import ./customers { Basket, Customer }
import ./game { Action, Game, season_weeks }
import ./kitchen
import ./market { Market, walk_up_price }
import ./orders { repeat_order, verdict }
import ./screens { money, tally }
import ./season { TypedMove }

// These run from the best. The stall needs `cents` in the till at the end of the season.
table Prize | cents: Int | title: Str {
  gold      | 20_000     | "the Golden Rolling Pin"
  silver    | 15_000     | "the Silver Sieve"
  bronze    | 10_000     | "the Bronze Spoon"
}

pub fn opening(game: Game) -> List<Text> {
  [
    "SCRAPS AND SUGAR",
    "",
    "You have a cookie stall, a square cutter and {money(game.cents)}. Awkward shapes sell best,",
    "but they leave the most scraps, and scraps get tougher each time they're rolled.",
    "You bake on Friday and Saturday morning, and then it's off to market.",
    "End the {season_weeks} weeks with {money(Prize.gold.cents)} to win {Prize.gold.title}.",
    "",
    "To begin, type these one at a time: buy star, mix, roll, star d2, fill, bake.",
    "Type help for the rest.",
    "Type save NAME to keep your season, and load NAME to come back to it.",
    "",
  ]
}

pub fn move(typed: TypedMove, holdback: Holdback?, before: Game, after: Game) -> List<Text> {
  if typed is :exact(action) { return outcome(action, before, after) }
  board = screens.board(after)
  if holdback is some(fewer) { [held_back(fewer)] + board } else { board }
}

fn held_back(holdback: Holdback) -> Text {
  scraps = holdback.held.with_noun("scrap")
  "You hold back {scraps}, so that {holdback.customer.title} will enjoy this sheet."
}

fn outcome(action: Action, before: Game, after: Game) -> List<Text> {
  match action {
    :buy(shape) => screens.cutter(after, shape)
    :mix => {
      credit = if after.cents < 0 { " The miller puts it on your tab." } else { "" }
      ["You mix {kitchen.batch_squares} squares of fresh dough.{credit}"]
    }
    :roll(_) | :reroll(_) | :blend(_, _) | :stamp(_, _, _) | :lift(_) => screens.board(after)
    :apprentice(_) => {
      added = after.kitchen.cookies_so_far()[before.kitchen.cookies_so_far().size..]
      shapes = tally(added.map(cookie => cookie.shape))
      ["Your apprentice squeezes in {shapes}, for {money(before.cents - after.cents)}."]
        + screens.board(after)
    }
    :bake => baking(before, after)
    :trash => ["You tip {before.kitchen.bowl.squares.with_noun("scrap")} into the trash."]
    :sleep => if after.kitchen.bowl.squares == 0 {
      ["You sleep, and dream of rabbits."]
    } else {
      ["You wrap up the scraps and sleep. By morning they've dried out a little."]
    }
    :market => market_day(before, after)
  }
}

fn baking(before: Game, after: Game) -> List<Text> {
  cookies = after.kitchen.rack[before.kitchen.rack.size..]
  first = cookies.first() else return ["Nothing was cut, so the whole sheet goes in the bowl."]
  scraps = after.kitchen.bowl.squares - before.kitchen.bowl.squares
  shapes = tally(cookies.map(cookie => cookie.shape))
  [
    "Out of the oven, {screens.texture(first.toughness)}: {shapes}.",
    "You put {scraps.with_noun("scrap")} in the bowl.",
  ]
}

pub fn market_day(before: Game, after: Game) -> List<Text> {
  sales = after.last_market else panic("the stall has just been to market")
  var lines: List<Text> = ["MARKET DAY"]
  for basket in sales.baskets {
    lines.append(visit(basket, has_next_week: not after.is_over()))
  }

  lines.append(leftovers(sales))
  lines.push("You take {money(sales.cents())}, and now have {money(after.cents)}.")

  wasted = after.kitchen.trashed - before.kitchen.trashed
  if wasted > 0 {
    lines.push("You throw out {wasted.with_noun("square")} of leftover dough.")
  }

  lines.append(screens.dough_ledger(after) + [""])
  if after.is_over() { return lines + closing(after) }

  for order in after.orders {
    if before.orders.all(earlier => earlier.customer != order.customer) {
      lines.push("Word gets around. You have a new regular: {order.customer.title}.")
    }
  }

  lines + screens.orders(after)
}

fn visit(basket: Basket, has_next_week: Bool) -> List<Text> {
  order = basket.order
  sold = "{basket.cookies.size} of {order.count.with_noun(order.shape.name)}"
  mood = verdict(basket).name.replace("_", " ")
  [
    sale_line(order.customer.title, sold, basket.cents())
      + "  {mood}{if has_next_week { ", and {plans(basket)}" } else { "" }}",
    "      \"{remark(basket)}\"",
  ]
}

fn sale_line(buyer: Str, sold: Str, cents: Int) -> Text {
  "  {buyer.pad_end(17)}{sold.pad_end(16)}{money(cents).pad_start(6)}"
}

fn plans(basket: Basket) -> Text {
  next = repeat_order(basket) else return "won't be back"
  match verdict(basket) {
    :delighted => "orders {next.count.with_noun(next.shape.name)}"
    :content => "orders the same"
    :let_down => "cuts back to {next.count}"
  }
}

fn remark(basket: Basket) -> Str {
  customer = basket.order.customer
  if basket.grumbles() > 0 { return complaint(customer) }
  if basket.missing() > 0 { sigh(customer) } else { praise(customer) }
}

table praise(customer: Customer) -> Str {
  :odile  => "Almost as good as Paris."
  :hotel  => "Our guests have been hiding them in their napkins."
  :vicar  => "I shall work these into Sunday's sermon."
  :nurse  => "These will get the night shift through."
  :school => "Five whole minutes of silence. Thank you."
  :twins  => "Exactly the same, so there's nothing to fight about!"
  :tam    => "Aye. That'll do."
}

table complaint(customer: Customer) -> Str {
  :odile  => "This dough has been handled. One can always tell."
  :hotel  => "A guest was heard to crunch."
  :vicar  => "I forgive you. My teeth may not."
  :nurse  => "I see enough cracked molars at work."
  :school => "The children are using them as chalk."
  :twins  => "We dropped one and it bounced!"
  :tam    => "I've caulked boats with softer."
}

table sigh(customer: Customer) -> Str {
  :odile  => "And what am I to put on the other plates?"
  :hotel  => "We shall have to tell the guests it's a diet."
  :vicar  => "Loaves and fishes it is, then."
  :nurse  => "Somebody on my ward is going without."
  :school => "Well, it's one way to teach subtraction."
  :twins  => "But we saved up!"
  :tam    => "Tea's too wet without one."
}

fn leftovers(sales: Market) -> List<Text> {
  var lines = List<Text>()
  if not sales.walk_up.is_empty() {
    sold = sales.walk_up.size.with_noun("cookie")
    lines.push(sale_line("Passers-by", sold, sales.walk_up.sum(walk_up_price)))
  }

  if not sales.unsold.is_empty() {
    lines.push("Your apprentice eats the rest: {tally(sales.unsold.map(cookie => cookie.shape))}.")
  }

  lines
}

fn closing(game: Game) -> List<Text> {
  won = Prize.all.first_where(prize => game.cents >= prize.cents)
  missed = Prize.all.last_where(prize => game.cents < prize.cents)
  var lines: List<Text> = ["THE SEASON IS OVER", "You finish with {money(game.cents)}."]
  if won is some(prize) { lines.push("The market awards you {prize.title}!") }
  if missed is some(prize) {
    lines.push("Another {money(prize.cents - game.cents)} would have won {prize.title}.")
  }

  lines + ["To play this season again, use --seed {game.seed}."]
}

pub fn saved(name: Name, game: Game) -> Text {
  "Saved as {name} (seed {game.seed}). Every move is kept from now on."
}

pub fn loaded(name: Name, game: Game) -> List<Text> {
  ["Welcome back to {name} (seed {game.seed})."] + screens.look(game) + screens.orders(game)
}

pub fn not_kept(name: Name) -> Text {
  "Couldn't save {name}. Type save and a new name to keep this season."
}

pub fn copy_gone(name: Name) -> Text { "The saved copy of {name} has gone or changed." }

pub fn farewell(game: Game) -> Text { "You hang up your apron with {money(game.cents)}." }
