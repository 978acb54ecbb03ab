import ./customers { Customer }
import ./shapes { Shape }

fn baked(shape: Shape, texture: Texture) -> Cookie {
  Cookie { shape, squares: shape.picture.count("#"), toughness: texture.from }
}

fn stars_for(customer: Customer, count: Int) -> Order { Order { customer, shape: :star, count } }

test "a fussy customer pays more, pays half, or refuses" {
  stars = Texture.all.map(texture => baked(:star, texture))
  market = sell(stars + [baked(:moon, :melting)], [stars_for(:odile, 5)])
  expect market.baskets[0].cookies == [stars[0], stars[1]]
  expect market.baskets[0].cents() == 238 + 119
  expect market.walk_up.map(walk_up_price) == [68, 55, 34]
  expect market.cents() == 514
}

test "a tender cookie is kept for the customer who needs it" {
  market =
    sell([baked(:star, :tender), baked(:star, :tough)], [stars_for(:tam, 1), stars_for(:odile, 1)])

  expect market.baskets.map(basket => basket.cents()) == [119, 136]
}

test "nobody grumbles over a cookie that another customer would enjoy" {
  market = sell([baked(:star, :tender)], [stars_for(:odile, 1), stars_for(:vicar, 1)])
  expect market.baskets.map(basket => basket.cookies.size) == [0, 1]
}

test "the fussiest customer is served first, whatever order they came in" {
  cookie = baked(:star, :melting)
  market = sell([cookie], [stars_for(:tam, 1), stars_for(:hotel, 1), stars_for(:nurse, 1)])
  expect market.baskets.map(basket => (basket.order.customer, basket.cookies.size))
    == [(:hotel, 1), (:nurse, 0), (:tam, 0)]
}

test "passers-by buy the six best leftovers" {
  market = sell(List.filled(6, baked(:square, :melting)) + [baked(:swan, :chewy)], [])
  expect market.cents() == 152 + 5 * 30
  expect market.unsold == [baked(:square, :melting)]
}

expect sell([], []).cents() == 0

type Few = Int where 1 <= it <= 3
type Stars = List<Texture> where it.size <= 6
type Wants = List<(Customer, Few)> where it.size <= 3

// Tries every way to share out the stars.
fn most_enjoyed(stars: [Texture], wants: [(Customer, Int)]) -> Int {
  star = stars.first() else return 0
  var best = most_enjoyed(stars[1..], wants)
  for at, (customer, count) in wants {
    if count == 0 or star.from > customer.taste.from { continue }
    var others = copy wants
    others[at] = (customer, count - 1)
    best = max(best, 1 + most_enjoyed(stars[1..], others))
  }

  best
}

test "no other sharing has more cookies enjoyed" (stars: Stars, wants: Wants) {
  orders = wants.map(((customer, count)) => stars_for(customer, count))
  market = sell(stars.map(texture => baked(:star, texture)), orders)
  expect market.baskets.sum(basket => basket.cookies.size - basket.grumbles())
    == most_enjoyed(stars, orders.map(order => (order.customer, Int(order.count))))
}

// The claims about the till use these same prices, so here they're set beside the figures.
test "each regular pays their own price for a star, by its texture" {
  (customer, prices) = each(
    (Customer.odile, [238, 119, 0, 0]),
    (Customer.hotel, [238, 119, 0, 0]),
    (Customer.vicar, [204, 204, 102, 0]),
    (Customer.nurse, [204, 204, 102, 0]),
    (Customer.school, [170, 170, 170, 85]),
    (Customer.twins, [170, 170, 170, 85]),
    (Customer.tam, [136, 136, 136, 136]),
  )

  expect Texture.all.map(texture => stars_for(customer, 1).price(baked(:star, texture))) == prices
}

test "passers-by pay a share of each shape's price" {
  expect Texture.all.map(texture => walk_up_price(baked(:star, texture))) == [85, 85, 68, 34]
  expect Shape.all.map(shape => walk_up_price(baked(shape, :melting))) == [30, 55, 85, 140, 190]
}
