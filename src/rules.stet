// The rules that every action keeps, one for each claim on `Game.act`, in the same order. None of
// this runs. It's written apart from the code that it judges, so that one slip can't change both.
import ./blend_terms { can_blend, has_blended, usual_scraps }
import ./customers { Basket, Customer, Order }
import ./dough
import ./game { Action, Game }
import ./kitchen { Kitchen, are_cut_from, cuts_on, handling_in }
import ./market { Market, walk_up_price }
import ./orders { carries_orders_over, is_perfect, worth }
import ./shapes { Cut }
import ./sheet { adds_just, lifts_just, only_adds, place_to_lift }

// An action that's refused costs no dough, no money and no time.
pub spec fn costs_nothing(before: Game, after: Game) -> Bool { identical(after, before) }

// With no money, dough or time, the player can still take the week a step nearer to its end.
pub spec fn is_never_stuck(action: Action, is_accepted: Bool, before: Game) -> Bool {
  if before.week <= 6 and moves_on(action, before) { is_accepted }
}

spec fn moves_on(action: Action, game: Game) -> Bool {
  if game.kitchen.board is not none { return action is :bake }
  if game.day is :friday { action is :sleep } else { action is :market }
}

// A cutter that the stall owns is stamped where the player says, whenever it fits there.
pub spec fn stamps_what_fits(action: Action, is_accepted: Bool, before: Game, after: Game) -> Bool {
  :stamp(shape, spot, turn) = action else return true
  cut = Cut(shape, turn, spot)
  fits = before.kitchen.board is some(sheet) and sheet.fits(cut)
  is_accepted == (not before.is_over() and before.cutters.has(shape) and fits)
    and if is_accepted {
      adds_just(cut, cuts_on(before.kitchen.board), cuts_on(after.kitchen.board))
    }
}

// `lift` takes the cut with the letter that's named, or else the latest, and is refused if there's
// none. It never takes a cut with any other letter.
pub spec fn lifts_what_is_named(
  action: Action,
  is_accepted: Bool,
  before: Game,
  after: Game,
) -> Bool {
  :lift(letter) = action else return true
  cuts = cuts_on(before.kitchen.board)
  left = cuts_on(after.kitchen.board)
  is_accepted == (before.week <= 6 and place_to_lift(letter, cuts) is not none)
    and if is_accepted {
      lifts_just(letter, cuts, left) and every each in cuts {
        is_named = each.letter == (letter else cuts[cuts.size - 1].letter)
        is_named != any kept in left { kept.letter == each.letter }
      }
    }
}

// A blend takes the scraps that it's given, or the usual number, and fresh dough tops it up.
pub spec fn blends_as_asked(action: Action, is_accepted: Bool, before: Game, after: Game) -> Bool {
  :blend(amount, none) = action else return true
  scraps = amount else usual_scraps(before.kitchen)
  is_accepted == can_blend(before, scraps)
    and if is_accepted { has_blended(scraps, before.kitchen, after.kitchen) }
}

// A cut keeps its squares and its letter until it's lifted or baked, even when the apprentice is
// called, and a new one takes the first letter that's free.
pub spec fn keeps_cuts(action: Action, before: Kitchen, after: Kitchen) -> Bool {
  action is :lift(_) | :bake or only_adds(cuts_on(before.board), cuts_on(after.board))
}

// Only mixing makes dough, and it only leaves the kitchen by the trash or the market. A Kitchen's
// own claim says that the rest is still there.
pub spec fn keeps_dough(action: Action, before: Kitchen, after: Kitchen) -> Bool {
  (sold, wasted) = match action {
    :trash => (0, before.bowl.squares)
    :market => (before.rack.sum(cookie => cookie.squares), before.fresh + before.bowl.squares)
    else => (0, 0)
  }

  after.mixed == before.mixed + (if action is :mix { 48 } else { 0 })
    and after.marketed == before.marketed + sold
    and after.trashed == before.trashed + wasted
}

// Toughness only leaves the kitchen with the dough that holds it, by the trash or the market.
pub spec fn keeps_toughness(action: Action, before: Kitchen, after: Kitchen) -> Bool {
  gained = handling_in(after) - handling_in(before)
  is_bowl_as_tough = after.bowl.toughness == before.bowl.toughness
  match action {
    :reroll(_) => {
      gained > 0 and is_bowl_as_tough and (after.board?.toughness else 0) > before.bowl.toughness
    }
    :roll(_) | :blend(_, _) => gained >= 0 and is_bowl_as_tough
    :bake => gained >= 0
    :sleep => gained >= 0 and after.bowl.toughness >= before.bowl.toughness
    :trash => gained == -dough.handling(before.bowl)
    :market => after.mixed == after.marketed + after.trashed
    else => gained == 0 and is_bowl_as_tough and after.board?.toughness == before.board?.toughness
  }
}

// A cookie is as tough as the sheet that it was cut from, and stays as it is until the market.
pub spec fn keeps_cookies(action: Action, before: Kitchen, after: Kitchen) -> Bool {
  match action {
    :bake => {
      before.board is some(sheet)
        and before.rack.is_prefix_of(after.rack)
        and are_cut_from(after.rack[before.rack.size..], sheet)
    }
    :market => after.rack.is_empty()
    else => after.rack == before.rack
  }
}

// The till gains what's sold, and only pays for cutters, batches and the apprentice's cuts.
pub spec fn keeps_accounts(action: Action, before: Game, after: Game) -> Bool {
  after.cents == before.cents + earnings(action, before, after)
}

// What an action adds to the till, in cents. It's negative for a cost.
spec fn earnings(action: Action, before: Game, after: Game) -> Int {
  match action {
    :buy(shape) => -shape.cutter_cents
    :mix => -500
    :apprentice(_) => -25 * (cuts_on(after.kitchen.board).size - cuts_on(before.kitchen.board).size)
    :market => if after.last_market is some(sales) { takings(sales) } else { 0 }
    else => 0
  }
}

// Every cookie that's sold is paid for, whether a regular or a passer-by bought it.
spec fn takings(sales: Market) -> Int {
  sales.baskets.sum(basket => basket.cookies.sum(cookie => basket.order.price(cookie)))
    + sales.walk_up.sum(walk_up_price)
}

// The market gets the whole rack and every order.
pub spec fn sells_the_rack(action: Action, before: Game, after: Game) -> Bool {
  if action is :market {
    after.last_market == market.sell(before.kitchen.rack, before.orders)
  }
}

// How each regular fared at the market sets their next order, and nothing else changes one.
pub spec fn renews_orders(action: Action, before: Game, after: Game) -> Bool {
  if action is not :market { return after.orders == before.orders }
  after.last_market is some(sales) and carries_orders_over(sales.baskets, after.orders)
}

// Pleasing a customer never costs their order, and anything less never earns a bigger one.
pub spec fn is_fair_to_regulars(action: Action, after: Game) -> Bool {
  if action is :market {
    after.last_market is some(sales)
      and every basket in sales.baskets { is_fair_to(basket, after.orders) }
  }
}

spec fn is_fair_to(basket: Basket, next_week: [Order]) -> Bool {
  if is_perfect(basket) {
    any order in next_week {
      order.customer == basket.order.customer and worth(order) > worth(basket.order)
    }
  } else {
    every order in next_week {
      if order.customer == basket.order.customer { worth(order) <= worth(basket.order) }
    }
  }
}

// The lost customers are just those who had an order once, and have none now. A Game's own claim
// says that they never get another.
pub spec fn remembers_who_left(before: Game, after: Game) -> Bool {
  every customer: Customer {
    after.lost.has(customer)
      == (before.lost.has(customer)
        or (is_regular(customer, before) and not is_regular(customer, after)))
  }
}

spec fn is_regular(customer: Customer, game: Game) -> Bool {
  any order in game.orders { order.customer == customer }
}
