// Decides who buys each cookie.
import ./customers { Basket, Opinion, Order }
import ./dough { Texture, texture_of }
import ./kitchen { Cookie }
import ./orders { is_perfect }

pub const passers_by = 6

pub data Market { baskets: List<Basket>, walk_up: List<Cookie>, unsold: List<Cookie> }

// The share of a shape's price that a passer-by pays.
table walk_up_percent(texture: Texture) -> Int {
  :melting => 50
  :tender  => 50
  :chewy   => 40
  :tough   => 20
}

pub fn walk_up_price(cookie: Cookie) -> Int {
  cookie.shape.cents * walk_up_percent(texture_of(cookie.toughness)) / 100
}

pub fn Market.cents(self) -> Int {
  @baskets.sum(basket => basket.cents()) + @walk_up.sum(walk_up_price)
}

pub spec fn copies(cookies: [Cookie], cookie: Cookie) -> Int {
  cookies.count(each => each == cookie)
}

pub spec fn copies_in(baskets: [Basket], cookie: Cookie) -> Int {
  baskets.sum(basket => copies(basket.cookies, cookie))
}

pub spec fn would_take_none(basket: Basket, cookies: [Cookie]) -> Bool {
  basket.cookies.size == basket.order.count
    or every cookie in cookies { basket.order.opinion(cookie) is :refuses }
}

pub spec fn would_enjoy_none(basket: Basket, cookies: [Cookie]) -> Bool {
  every cookie in cookies { basket.order.opinion(cookie) is not :enjoys }
}

pub fn sell(cookies: [Cookie], orders: [Order]) -> Market {
  // Each cookie goes to exactly one place.
  claim every cookie: Cookie {
    copies_in(result.baskets, cookie)
        + copies(result.walk_up, cookie)
        + copies(result.unsold, cookie)
      == copies(cookies, cookie)
  }

  // There's one basket for each order.
  claim is_permutation(result.baskets.map(basket => basket.order), orders)

  // No regular goes without a cookie that they'd have bought, while it's left over.
  claim every basket in result.baskets {
    would_take_none(basket, result.walk_up) and would_take_none(basket, result.unsold)
  }

  // Nor does one make do with a tough cookie, while one that they'd have enjoyed is left over.
  claim every basket in result.baskets {
    is_perfect(basket)
      or (would_enjoy_none(basket, result.walk_up) and would_enjoy_none(basket, result.unsold))
  }

  // Passers-by buy six of the leftovers, or all of them, and pass over none that's worth more.
  claim result.walk_up.size == min(6, result.walk_up.size + result.unsold.size)
  claim every bought in result.walk_up {
    every left in result.unsold { walk_up_price(bought) >= walk_up_price(left) }
  }

  var baskets = orders.sorted_by(order => Int(order.customer)).map(order => Basket(order))

  // The toughest go first, so that a tender cookie isn't wasted on someone who wouldn't notice.
  toughest_first = cookies.sorted_by(cookie => -cookie.toughness)
  not_enjoyed = hand_out(edit baskets, toughest_first, :enjoys)
  var rest = hand_out(edit baskets, not_enjoyed, :grumbles)

  rest.sort_by(cookie => -walk_up_price(cookie))
  unsold = rest.split_off(min(rest.size, passers_by))
  Market { baskets, walk_up: rest, unsold }
}

// Whether every customer with this opinion of the cookie already has a full basket.
spec fn has_no_taker(baskets: [Basket], cookie: Cookie, opinion: Opinion) -> Bool {
  every basket in baskets {
    basket.cookies.size == basket.order.count or basket.order.opinion(cookie) != opinion
  }
}

// The same customers keep what they had, and have this opinion of anything that they've been given.
spec fn has_only_filled(before: [Basket], after: [Basket], opinion: Opinion) -> Bool {
  after.size == before.size and every at, basket in after {
    basket.order == before[at].order
      and before[at].cookies.is_prefix_of(basket.cookies)
      and every added in before[at].cookies.size..basket.cookies.size {
        basket.order.opinion(basket.cookies[added]) == opinion
      }
  }
}

// Returns the cookies that nobody took.
fn hand_out(edit baskets: List<Basket>, cookies: [Cookie], opinion: Opinion) -> List<Cookie> {
  claim every each: Cookie {
    copies_in(baskets, each) + copies(result, each)
      == copies_in(old baskets, each) + copies(cookies, each)
  }

  claim has_only_filled(old baskets, baskets, opinion)
  claim every cookie in result { cookies.has(cookie) }
  claim opinion is :refuses or every cookie in result { has_no_taker(baskets, cookie, opinion) }

  var rest = List<Cookie>()
  for cookie in cookies {
    if not offer_in_turn(edit baskets, cookie, opinion) { rest.push(cookie) }
  }

  rest
}

fn offer_in_turn(edit baskets: List<Basket>, cookie: Cookie, opinion: Opinion) -> Bool {
  claim every each: Cookie {
    copies_in(baskets, each) == copies_in(old baskets, each) + Int(result and each == cookie)
  }

  claim has_only_filled(old baskets, baskets, opinion)
  claim result or opinion is :refuses or has_no_taker(baskets, cookie, opinion)

  for edit basket in baskets {
    if basket.offer(cookie, opinion) { return true }
  }

  false
}
