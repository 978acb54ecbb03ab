import ./kitchen { Cookie }

// The vicar enjoys a toughness of 0, and grumbles at 15.
fn served(shape: Shape, count: Count, toughnesses: [Size]) -> Basket {
  var basket = Basket(Order { customer: :vicar, shape, count })
  for toughness in toughnesses {
    cookie = Cookie { shape, squares: shape.picture.count("#"), toughness }
    expect basket.offer(cookie, basket.order.opinion(cookie))
  }

  basket
}

fn next(basket: Basket) -> (Shape, Int)? {
  order = try repeat_order(basket)
  (order.shape, order.count)
}

test "a delighted customer wants more, and then something more awkward" {
  expect next(served(:star, 3, [0, 0, 0])) == (:star, 4)
  expect next(served(:star, 4, [0, 0, 0, 0])) == (:rabbit, 3)
  expect next(served(:swan, 4, [0, 0, 0, 0])) == (:swan, 5)
}

test "a grumble or a short order gets the same order again" {
  expect next(served(:star, 2, [0, 15])) == (:star, 2)
  expect next(served(:star, 4, [0, 0])) == (:star, 4)
  expect next(served(:star, 4, [0, 0, 0])) == (:star, 4)
  expect next(served(:star, 4, [15, 15, 15, 15])) == (:star, 4)
}

test "less than half an order halves it, and then loses it" {
  expect next(served(:star, 3, [0])) == (:star, 1)
  expect next(served(:star, 1, [])) is none
}

test "a newcomer orders two to four of anything but swans" (seed: u32) {
  var rng = random.new(seed)
  expect newcomer([], [], edit rng) is some(order)
    and 2 <= order.count <= 4
    and order.shape != :swan
}

test "two regulars are too few, even if both are content" (seed: u32) {
  var rng = random.new(seed)
  content = List.filled(2, served(:star, 2, [0]))
  expect newcomer(content + [served(:star, 1, [])], [], edit rng) is not none
}

test "delight brings a stranger, and so does an empty stall" (seed: u32) {
  var rng = random.new(seed)
  pleased = List.filled(3, served(:star, 1, [0]))
  expect newcomer(pleased, [], edit rng) is some(order) and order.customer != :vicar
  expect newcomer(List.filled(3, served(:star, 2, [0])), [], edit rng) is none
  expect newcomer([served(:star, 1, [])], [], edit rng) is not none
}

test "a newcomer is never a lost customer, even if that leaves nobody" (seed: u32) {
  var rng = random.new(seed)
  expect newcomer([], Customer.all.filter(customer => customer != :tam), edit rng)?.customer == :tam
  expect newcomer([], Customer.all, edit rng) is none
}
