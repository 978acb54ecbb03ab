// The regulars, and how they judge a cookie.
import ./dough { Texture, texture_of }
import ./kitchen { Cookie }
import ./shapes { Shape }

// `taste` is the toughest texture that a customer enjoys. These run from the fussiest, who are
// served first and pay the highest `percent` of a shape's price.
pub table Customer | title: Str        | taste: Texture | percent: Int {
  odile            | "Madame Odile"    | :melting       | 140
  hotel            | "The Grand Hotel" | :melting       | 140
  vicar            | "Reverend Pike"   | :tender        | 120
  nurse            | "Nurse Adeyemi"   | :tender        | 120
  school           | "The school"      | :chewy         | 100
  twins            | "Wren and Robin"  | :chewy         | 100
  tam              | "Old Tam"         | :tough         | 80
}

pub fn Customer.enjoys(self, toughness: Size) -> Bool {
  claim result == (opinion_by_toughness(@taste, toughness) is :enjoys)

  texture_of(toughness).from <= @taste.from
}

pub type Count = Int where it >= 1

pub data Order { customer: Customer, shape: Shape, count: Count }

pub type Opinion = enjoys | grumbles | refuses

// The same rule as `Order.opinion`, written out in the numbers that the player is given.
pub spec fn opinion_by_toughness(taste: Texture, toughness: Int) -> Opinion {
  match taste {
    :melting => if toughness < 3 { :enjoys } else if toughness < 10 { :grumbles } else { :refuses }
    :tender => if toughness < 10 { :enjoys } else if toughness < 20 { :grumbles } else { :refuses }
    :chewy => if toughness < 20 { :enjoys } else { :grumbles }
    :tough => :enjoys
  }
}

// A customer puts up with a cookie that's one texture too tough, but never with the wrong shape.
pub fn Order.opinion(self, cookie: Cookie) -> Opinion {
  claim if cookie.shape != @shape { result is :refuses }
  claim if cookie.shape == @shape {
    result == opinion_by_toughness(@customer.taste, cookie.toughness)
  }

  if cookie.shape != @shape { return :refuses }
  too_tough_by = Int(texture_of(cookie.toughness)) - Int(@customer.taste)
  if too_tough_by <= 0 { :enjoys } else if too_tough_by == 1 { :grumbles } else { :refuses }
}

pub fn Order.full_price(self) -> Int { @shape.cents * @customer.percent / 100 }

pub fn Order.price(self, cookie: Cookie) -> Int {
  match @opinion(cookie) {
    :enjoys => @full_price()
    :grumbles => @full_price() / 2
    :refuses => 0
  }
}

pub proof fn tougher_never_pays_more(order: Order, tender: Cookie, tough: Cookie) {
  require tender.shape == tough.shape, tender.toughness <= tough.toughness
  claim order.price(tough) <= order.price(tender)
}

// What one customer takes home.
pub type Basket { pub readonly order: Order, pub readonly cookies: List<Cookie> }
  claim @cookies.size <= @order.count
  claim every cookie in @cookies { cookie.shape == @order.shape }
  claim every cookie in @cookies { @order.opinion(cookie) is not :refuses }

pub fn Basket.new(order: Order) -> Basket { Basket { order, cookies: [] } }

// Returns whether the customer took the cookie. They only do if that's their opinion of it.
pub fn Basket.offer(edit self, cookie: Cookie, opinion: Opinion) -> Bool {
  claim @order == old @order
  claim result
    == (opinion is not :refuses
      and @order.opinion(cookie) == opinion
      and (old @cookies).size < @order.count)
  claim @cookies == if result { old @cookies + [cookie] } else { old @cookies }

  if opinion is :refuses or @order.opinion(cookie) != opinion or @missing() == 0 { return false }
  @cookies.push(cookie)
  true
}

pub fn Basket.missing(self) -> Int { @order.count - @cookies.size }

pub fn Basket.grumbles(self) -> Int {
  @cookies.count(cookie => @order.opinion(cookie) is :grumbles)
}

// How many more good cookies it would take to delight the customer.
pub fn Basket.shortfall(self) -> Int { @missing() + @grumbles() }

pub fn Basket.cents(self) -> Int { @cookies.sum(cookie => @order.price(cookie)) }
