// Decides who buys each cookie.
import ./customers { Basket, Opinion, Order }
import ./dough { Texture, texture_of }
import ./kitchen { Cookie }

pub const passers_by = 6

pub data Market { baskets: List<Basket>, walk_up: List<Cookie>, unsold: List<Cookie> }

// The share of a shape's price that a passer-by pays.
table walk_up_percent(texture: Texture) -> Int {
  :melting => 50
  :tender  => 50
  :chewy   => 40
  :tough   => 20
}

pub fn walk_up_price(cookie: Cookie) -> Int {
  cookie.shape.cents * walk_up_percent(texture_of(cookie.toughness)) / 100
}

pub fn Market.cents(self) -> Int {
  @baskets.sum(basket => basket.cents()) + @walk_up.sum(walk_up_price)
}

pub spec fn copies(cookies: [Cookie], cookie: Cookie) -> Int {
  cookies.count(each => each == cookie)
}

pub spec fn copies_in(baskets: [Basket], cookie: Cookie) -> Int {
  baskets.sum(basket => copies(basket.cookies, cookie))
}

pub fn sell(cookies: [Cookie], orders: [Order]) -> Market {
  // Each cookie goes to exactly one place.
  claim every cookie: Cookie {
    copies_in(result.baskets, cookie)
        + copies(result.walk_up, cookie)
        + copies(result.unsold, cookie)
      == copies(cookies, cookie)
  }

  // There's one basket for each order.
  claim is_permutation(result.baskets.map(basket => basket.order), orders)

  var baskets = orders.sorted_by(order => Int(order.customer)).map(order => Basket(order))

  // The toughest go first, so that a tender cookie isn't wasted on someone who wouldn't notice.
  toughest_first = cookies.sorted_by(cookie => -cookie.toughness)
  not_enjoyed = hand_out(edit baskets, toughest_first, :enjoys)
  var rest = hand_out(edit baskets, not_enjoyed, :grumbles)

  rest.sort_by(cookie => -walk_up_price(cookie))
  unsold = rest.split_off(min(rest.size, passers_by))
  Market { baskets, walk_up: rest, unsold }
}

// Returns the cookies that nobody took.
fn hand_out(edit baskets: List<Basket>, cookies: [Cookie], opinion: Opinion) -> List<Cookie> {
  claim every each: Cookie {
    copies_in(baskets, each) + copies(result, each)
      == copies_in(old baskets, each) + copies(cookies, each)
  }

  var rest = List<Cookie>()
  for cookie in cookies {
    if not offer_in_turn(edit baskets, cookie, opinion) { rest.push(cookie) }
  }

  rest
}

fn offer_in_turn(edit baskets: List<Basket>, cookie: Cookie, opinion: Opinion) -> Bool {
  claim every each: Cookie {
    copies_in(baskets, each) == copies_in(old baskets, each) + Int(result and each == cookie)
  }

  for edit basket in baskets {
    if basket.offer(cookie, opinion) { return true }
  }

  false
}
