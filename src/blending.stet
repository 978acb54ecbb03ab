// Does the sum for a plain `blend`: how many scraps can go in, if a regular is to enjoy the sheet.
import ./customers { Customer }
import ./dough { Dough }
import ./game { Game }
import ./kitchen { Kitchen }

// Scraps are never held back if that would leave a smaller sheet than this.
pub const worthwhile_squares = 32

// A blend of `scraps`, which is `held` fewer than usual, for the sake of `customer`.
pub data Holdback { scraps: Size, held: Size, customer: Customer }

// Returns none if a plain `blend` should take the usual number of scraps.
pub fn holdback(game: Game) -> Holdback? {
  for basket in game.forecast().baskets {
    if basket.shortfall() == 0 or not game.cutters.has(basket.order.shape) { continue }
    customer = basket.order.customer
    scraps = most_scraps_for(customer, game.kitchen) else continue
    held = game.kitchen.usual_scraps() - scraps
    return if held == 0 { none } else { Holdback { scraps, held, customer } }
  }

  none
}

fn most_scraps_for(customer: Customer, kitchen: Kitchen) -> Size? {
  usual = kitchen.usual_scraps()
  for scraps in reverse 1..=usual {
    piece = dough.rolled(Dough { ..kitchen.bowl, squares: scraps }, kitchen.top_up(scraps))
    is_big_enough = scraps == usual or piece.squares >= worthwhile_squares
    if is_big_enough and customer.enjoys(piece.toughness) { return scraps }
  }

  none
}
