// The terms that claims about blends are written in. None of this runs. It's written apart from the
// code that it judges, so that one slip can't change both.
import ./customers { Customer, opinion_by_toughness }
import ./game { Game }
import ./kitchen { Kitchen }

// The scraps in the usual blend, which leaves room for a batch.
pub spec fn usual_scraps(kitchen: Kitchen) -> Int {
  min(kitchen.bowl.squares, max(64 - kitchen.fresh, 16))
}

// The size and the toughness of a sheet of this many scraps, topped up with fresh dough.
pub spec fn blend_squares(kitchen: Kitchen, scraps: Int) -> Int { min(scraps + kitchen.fresh, 64) }

pub spec fn blend_toughness(kitchen: Kitchen, scraps: Int) -> Int {
  (scraps * (kitchen.bowl.toughness + 10)).ceil_div(max(blend_squares(kitchen, scraps), 1))
}

pub spec fn can_blend(game: Game, scraps: Int) -> Bool {
  game.week <= 6
    and game.hours > 0
    and game.kitchen.board is none
    and game.kitchen.fresh > 0
    and game.kitchen.bowl.squares > 0
    and scraps <= min(game.kitchen.bowl.squares, 64)
    and blend_squares(game.kitchen, scraps) >= 4
}

pub spec fn has_blended(scraps: Int, before: Kitchen, after: Kitchen) -> Bool {
  after.board is some(sheet)
    and sheet.outline.size == blend_squares(before, scraps)
    and sheet.toughness == blend_toughness(before, scraps)
    and after.bowl.squares == before.bowl.squares - scraps
}

pub proof fn fewer_scraps_are_no_tougher(kitchen: Kitchen, fewer: Int, more: Int) {
  require 1 <= fewer <= more
  claim blend_toughness(kitchen, fewer) <= blend_toughness(kitchen, more)

  // Scraps make up no more of the smaller sheet than of the larger.
  spec small = blend_squares(kitchen, fewer)
  spec large = blend_squares(kitchen, more)
  spec rerolled = kitchen.bowl.toughness + 10
  spec limit = blend_toughness(kitchen, more)
  prove fewer * large <= more * small
  prove more * rerolled <= limit * large
}

// There's a sheet on the board, and the customer enjoys any cookie that's as tough as it is.
pub spec fn pleases(customer: Customer, kitchen: Kitchen) -> Bool {
  kitchen.board is some(sheet) and opinion_by_toughness(customer.taste, sheet.toughness) is :enjoys
}
