import ./customers { Order }
import ./kitchen { Cookie }
import ./rolling { SheetSquares, outline }
import ./shapes { Spot }

type Place = Int where 0 <= it <= 8

fn shapes_cut(toughness: Size, order: Order) -> List<Shape> {
  sheet = Sheet(outline(48, seed: 1), toughness)
  plan(sheet, [:square, :rabbit], [Basket(order)]).map(cut => cut.shape)
}

test "orders come first, if the dough is good enough for them" {
  order = Order { customer: :vicar, shape: :square, count: 2 }
  expect shapes_cut(0, order)[..3] == [Shape.square, :square, :rabbit]
  expect shapes_cut(30, order)[0] == :rabbit
}

test "a cookie that's been baked counts toward an order, unless it's too tough" {
  (toughness, squares_first) = each((0, 1), (15, 2))
  var basket = Basket(Order { customer: :vicar, shape: :square, count: 2 })
  cookie = Cookie { shape: :square, squares: 4, toughness }
  expect basket.offer(cookie, basket.order.opinion(cookie))

  cuts = plan(Sheet(outline(48, seed: 1), 0), [:square, :rabbit], [basket])
  expect cuts.find_where(cut => cut.shape is :rabbit) == squares_first
}

test "the apprentice fills every gap, around the player's cuts" (
  squares: SheetSquares,
  seed: u32,
  by_hand: List<(Shape, Turn, Place, Place)>,
  cutters: Set<Shape>,
) {
  var sheet = Sheet(outline(squares, seed), 0)
  for (shape, turn, column, row) in by_hand {
    sheet.stamp(Cut(shape, turn, Spot { column, row })) catch _ {}
  }

  for cut in plan(sheet, cutters.keys(), []) {
    expect cutters.has(cut.shape)
    sheet.stamp(cut)
  }

  for shape in cutters {
    for spot in sheet.uncut {
      expect not Turn.all.any(turn => sheet.fits(Cut(shape, turn, spot)))
    }
  }
}
