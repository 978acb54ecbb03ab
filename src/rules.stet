// What each action has to keep true, for the claims on `Game.act`. None of this runs. It's written
// apart from the code that it judges, so that one slip can't change both.
import ./customers { Basket, Customer, Order }
import ./dough
import ./game { Action, Game }
import ./kitchen { Kitchen, are_cut_from, cuts_on, handling_in }
import ./market { Market, walk_up_price }
import ./orders { is_perfect, worth }

// Whether this is the action that takes the week a step nearer to its end.
pub spec fn moves_on(action: Action, game: Game) -> Bool {
  if game.kitchen.board is not none { return action is :bake }
  if game.day is :friday { action is :sleep } else { action is :market }
}

// Only mixing makes dough, and it only leaves the kitchen by the trash or the market. A Kitchen's
// own claim says that the rest is still there.
pub spec fn keeps_dough(action: Action, before: Kitchen, after: Kitchen) -> Bool {
  (sold, wasted) = match action {
    :trash => (0, before.bowl.squares)
    :market => (before.rack.sum(cookie => cookie.squares), before.fresh + before.bowl.squares)
    else => (0, 0)
  }

  after.mixed == before.mixed + (if action is :mix { 48 } else { 0 })
    and after.marketed == before.marketed + sold
    and after.trashed == before.trashed + wasted
}

// Toughness only leaves the kitchen with the dough that holds it, by the trash or the market.
pub spec fn keeps_toughness(action: Action, before: Kitchen, after: Kitchen) -> Bool {
  gained = handling_in(after) - handling_in(before)
  is_bowl_as_tough = after.bowl.toughness == before.bowl.toughness
  match action {
    :reroll(_) => {
      gained > 0 and is_bowl_as_tough and (after.board?.toughness else 0) > before.bowl.toughness
    }
    :roll(_) | :blend(_, _) => gained >= 0 and is_bowl_as_tough
    :bake => gained >= 0
    :sleep => gained >= 0 and after.bowl.toughness >= before.bowl.toughness
    :trash => gained == -dough.handling(before.bowl)
    :market => after.mixed == after.marketed + after.trashed
    else => gained == 0 and is_bowl_as_tough and after.board?.toughness == before.board?.toughness
  }
}

// A cookie is as tough as the sheet that it was cut from, and stays as it is until the market.
pub spec fn keeps_cookies(action: Action, before: Kitchen, after: Kitchen) -> Bool {
  match action {
    :bake => {
      before.board is some(sheet)
        and before.rack.is_prefix_of(after.rack)
        and are_cut_from(after.rack[before.rack.size..], sheet)
    }
    :market => after.rack.is_empty()
    else => after.rack == before.rack
  }
}

// Pleasing a customer never costs their order, and anything less never earns a bigger one.
pub spec fn is_fair_to_regulars(baskets: [Basket], next_week: [Order]) -> Bool {
  every basket in baskets {
    if is_perfect(basket) {
      any order in next_week {
        order.customer == basket.order.customer and worth(order) > worth(basket.order)
      }
    } else {
      every order in next_week {
        if order.customer == basket.order.customer { worth(order) <= worth(basket.order) }
      }
    }
  }
}

// The lost customers are just those who had an order once, and have none now. A Game's own claim
// says that they never get another.
pub spec fn remembers_who_left(before: Game, after: Game) -> Bool {
  every customer: Customer {
    after.lost.has(customer)
      == (before.lost.has(customer)
        or (is_regular(customer, before) and not is_regular(customer, after)))
  }
}

spec fn is_regular(customer: Customer, game: Game) -> Bool {
  any order in game.orders { order.customer == customer }
}

// What an action adds to the till, in cents. It's negative for a cost.
pub spec fn earnings(action: Action, before: Game, after: Game) -> Int {
  match action {
    :buy(shape) => -shape.cutter_cents
    :mix => -500
    :apprentice(_) => -25 * (cuts_on(after.kitchen.board).size - cuts_on(before.kitchen.board).size)
    :market => if after.last_market is some(sales) { takings(sales) } else { 0 }
    else => 0
  }
}

// Every cookie that's sold is paid for, whether a regular or a passer-by bought it.
spec fn takings(sales: Market) -> Int {
  sales.baskets.sum(basket => basket.cookies.sum(cookie => basket.order.price(cookie)))
    + sales.walk_up.sum(walk_up_price)
}
