// The apprentice only proposes cuts. They go on the real sheet by `Sheet.stamp`, as the player's
// do.
import ./customers { Basket }
import ./shapes { Cut, Shape, Turn }
import ./sheet { Sheet }

// Cuts what the customers still want, and then anything at all, until none of `cutters` fits. The
// best-selling shapes go first.
pub fn plan(sheet: Sheet, cutters: [Shape], baskets: [Basket]) -> List<Cut> {
  var trial = copy sheet
  best_first = cutters.sorted_by(shape => -shape.cents)
  for shape in best_first {
    for _ in 0..still_wanted(shape, sheet.toughness, baskets) {
      if not stamp_first_fit(edit trial, shape) { break }
    }
  }

  for shape in best_first {
    while stamp_first_fit(edit trial, shape) {}
  }

  trial.cuts[sheet.cuts.size..].map(each => each.cut)
}

// Only counts the customers who would enjoy this dough.
fn still_wanted(shape: Shape, toughness: Size, baskets: [Basket]) -> Int {
  baskets
    .filter(basket => basket.order.shape == shape)
    .filter(basket => basket.order.customer.enjoys(toughness))
    .sum(basket => basket.shortfall())
}

// Takes the first place that fits, in reading order. The apprentice never plans ahead, so that a
// careful player can do better.
fn stamp_first_fit(edit sheet: Sheet, shape: Shape) -> Bool {
  for spot in sheet.uncut.keys().sorted_by(spot => (spot.row, spot.column)) {
    for turn in Turn.all {
      sheet.stamp(Cut(shape, turn, spot)) catch _ { continue }
      return true
    }
  }

  false
}
