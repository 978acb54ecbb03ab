// How this week's market sets next week's orders.
import random { Rng }
import ./customers { Basket, Count, Customer, Order }
import ./shapes { Shape }

// A delighted customer who has ordered this many moves on to a more awkward shape.
const bored_at = 4

// With fewer regulars than this, somebody new always turns up, so the stall can recover.
const few_regulars = 3

pub const first_orders: List<Order> = [
  Order { customer: :odile, shape: :rabbit, count: 2 },
  Order { customer: :vicar, shape: :star, count: 4 },
  Order { customer: :school, shape: :square, count: 4 },
]

pub type Verdict = delighted | content | let_down

pub fn verdict(basket: Basket) -> Verdict {
  if basket.shortfall() == 0 { return :delighted }
  if basket.cookies.size >= basket.missing() { :content } else { :let_down }
}

pub spec fn worth(order: Order?) -> Int {
  if order is some(placed) { placed.count * placed.shape.cents } else { 0 }
}

// The whole order, and none of it too tough for the customer.
pub spec fn is_perfect(basket: Basket) -> Bool {
  basket.cookies.size == basket.order.count
    and basket.cookies.all(cookie => basket.order.opinion(cookie) is :enjoys)
}

pub spec fn is_under_half(basket: Basket) -> Bool { 2 * basket.cookies.size < basket.order.count }

// Returns none if the customer isn't coming back.
pub fn repeat_order(basket: Basket) -> Order? {
  claim if result is some(next) { next.customer == basket.order.customer }

  // A full order of cookies that the customer enjoys earns a more valuable one, and nothing else
  // does.
  claim (worth(result) > worth(basket.order)) == is_perfect(basket)

  // Delivering half keeps an order, and delivering less shrinks it.
  claim (worth(result) < worth(basket.order)) == is_under_half(basket)
  claim if not is_perfect(basket) and not is_under_half(basket) { result == basket.order }
  claim if is_under_half(basket) {
    (result?.count else 0) == basket.order.count / 2
      and (result is none or result?.shape == basket.order.shape)
  }

  order = basket.order
  match verdict(basket) {
    :delighted => if order.count >= bored_at
        and Shape.all.get(Int(order.shape) + 1) is some(shape) {
      Order { ..order, shape, count: order.count - 1 }
    } else {
      Order { ..order, count: order.count + 1 }
    }
    :content => order
    :let_down => Order { ..order, count: try Count.of(order.count / 2) }
  }
}

// The customers who aren't coming back.
pub fn leavers(baskets: [Basket]) -> List<Customer> {
  claim every customer: Customer {
    result.has(customer) == any basket in baskets {
      basket.order.customer == customer and repeat_order(basket) is none
    }
  }

  baskets.filter(basket => repeat_order(basket) is none).map(basket => basket.order.customer)
}

// Word of mouth brings one new customer, if anyone was delighted. It's never one who has left.
fn newcomer(baskets: [Basket], lost: [Customer], edit rng: Rng) -> Order? {
  claim if result is some(order) {
    not lost.has(order.customer)
      and every basket in baskets { basket.order.customer != order.customer }
  }

  regulars = baskets.count(basket => repeat_order(basket) is not none)
  is_recommended = baskets.any(basket => verdict(basket) is :delighted)
  if not is_recommended and regulars >= few_regulars { return none }

  strangers = Customer.all.filter(customer => {
    not lost.has(customer) and baskets.all(basket => basket.order.customer != customer)
  })

  customer = try rng.choice(strangers)
  shapes = Shape.all.filter(shape => shape is not :swan)
  Order { customer, shape: shapes[rng.below(shapes.size)], count: rng.between(2, 4) }
}

// No customer has two orders.
pub spec fn has_one_each(orders: [Order]) -> Bool { orders.all_distinct(order => order.customer) }

// Each repeat order is on next week's list, and no regular has any other.
pub spec fn carries_orders_over(baskets: [Basket], next_week: [Order]) -> Bool {
  every basket in baskets {
    (if repeat_order(basket) is some(repeat) { next_week.has(repeat) })
      and every order in next_week {
        if order.customer == basket.order.customer { repeat_order(basket) == order }
      }
  }
}

// The repeat orders, and any newcomer's.
pub fn next_orders(baskets: [Basket], lost: [Customer], edit rng: Rng) -> List<Order> {
  proved require has_one_each(baskets.map(basket => basket.order))
  claim has_one_each(result)
  claim carries_orders_over(baskets, result)
  claim every order in result {
    not lost.has(order.customer)
      or any basket in baskets { basket.order.customer == order.customer }
  }

  var orders = baskets.filter_map(repeat_order)
  prove has_one_each(orders)

  // Only this week's customers have repeat orders, so a newcomer can't have one already.
  prove every order in orders {
    any basket in baskets { basket.order.customer == order.customer }
  }

  if newcomer(baskets, lost, edit rng) is some(order) { orders.push(order) }
  orders
}
