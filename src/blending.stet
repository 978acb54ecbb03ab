// Does the sum for a plain `blend`: how many scraps can go in, if a regular is to enjoy the sheet.
import ./customers { Basket, Customer, opinion_by_toughness }
import ./dough { Dough }
import ./game { Game }
import ./kitchen { Kitchen }
import ./blend_terms { blend_squares, blend_toughness, usual_scraps }

// Scraps are never held back if that would leave a smaller sheet than this.
pub const worthwhile_squares = 32

// A blend of `scraps`, which is `held` fewer than usual, for the sake of `customer`.
pub data Holdback { scraps: Size, held: Size, customer: Customer }

// Whether a plain blend may take this many scraps for the customer's sake.
spec fn will_do(scraps: Int, customer: Customer, kitchen: Kitchen) -> Bool {
  1 <= scraps <= usual_scraps(kitchen)
    and (scraps == usual_scraps(kitchen) or blend_squares(kitchen, scraps) >= 32)
    and opinion_by_toughness(customer.taste, blend_toughness(kitchen, scraps)) is :enjoys
}

spec fn can_be_pleased(basket: Basket, game: Game) -> Bool {
  basket.shortfall() != 0
    and game.cutters.has(basket.order.shape)
    and any scraps in 1..=64 { will_do(scraps, basket.order.customer, game.kitchen) }
}

// Returns none if a plain `blend` should take the usual number of scraps.
pub fn holdback(game: Game) -> Holdback? {
  // The first regular who can be pleased settles it, with the most scraps that will do.
  spec usual = usual_scraps(game.kitchen)
  spec first = game.forecast().baskets.first_where(basket => can_be_pleased(basket, game))
  claim (result is not none)
    == (first is some(basket) and not will_do(usual, basket.order.customer, game.kitchen))
  claim if result is some(fewer) {
    fewer.customer == first?.order.customer
      and fewer.scraps + fewer.held == usual
      and will_do(fewer.scraps, fewer.customer, game.kitchen)
      and every more in fewer.scraps + 1..=usual { not will_do(more, fewer.customer, game.kitchen) }
  }

  for basket in game.forecast().baskets {
    if basket.shortfall() == 0 or not game.cutters.has(basket.order.shape) { continue }
    customer = basket.order.customer
    scraps = most_scraps_for(customer, game.kitchen) else continue
    held = game.kitchen.usual_scraps() - scraps
    return if held == 0 { none } else { Holdback { scraps, held, customer } }
  }

  none
}

fn most_scraps_for(customer: Customer, kitchen: Kitchen) -> Size? {
  claim if result is some(most) { will_do(most, customer, kitchen) }
  claim every scraps in 1..=64 {
    if will_do(scraps, customer, kitchen) { result is some(most) and most >= scraps }
  }

  usual = kitchen.usual_scraps()
  for scraps in reverse 1..=usual {
    piece = dough.rolled(Dough { ..kitchen.bowl, squares: scraps }, kitchen.top_up(scraps))
    is_big_enough = scraps == usual or piece.squares >= worthwhile_squares
    if is_big_enough and customer.enjoys(piece.toughness) { return scraps }
  }

  none
}
