// Dough, and the toughness that handling leaves in it. Fresh dough has a toughness of 0.

pub const reroll_toughness = 10
pub const overnight_toughness = 3

// These run from the tenderest to the toughest. Each one starts at the toughness `from`. They're
// spaced so that a blend is usually tender, a reroll is chewy and a second reroll is tough.
pub table Texture | from: Int {
  melting         | 0
  tender          | 3
  chewy           | 10
  tough           | 20
}

pub fn texture_of(toughness: Size) -> Texture {
  claim result.from <= toughness
  claim every other: Texture { other.from <= result.from or other.from > toughness }

  if toughness < Texture.tender.from { return :melting }
  if toughness < Texture.chewy.from { return :tender }
  if toughness < Texture.tough.from { :chewy } else { :tough }
}

pub data Dough { squares: Size = 0, toughness: Size = 0 }

// All the toughness in a piece of dough, added up over its squares.
pub spec fn handling(dough: Dough) -> Int { dough.squares * dough.toughness }

// Shares out the toughness of two pieces. It rounds up, so that no amount of blending can wash any
// of it away.
pub fn Dough.blended(self, other: Dough) -> Dough {
  claim result.squares == @squares + other.squares
  claim handling(result) >= handling(self) + handling(other)
  claim if result.squares > 0 {
    handling(result) < handling(self) + handling(other) + result.squares
  }

  squares = @squares + other.squares
  if squares == 0 { return Dough {} }
  total = @squares * @toughness + other.squares * other.toughness
  Dough { squares, toughness: total.ceil_div(squares) }
}

// The dough that comes of rolling out some scraps together with some fresh dough. Either may be
// empty.
pub fn rolled(scraps: Dough, fresh_squares: Size) -> Dough {
  claim result.squares == scraps.squares + fresh_squares
  claim if scraps.squares == 0 { result.toughness == 0 }
  claim if scraps.squares > 0 and fresh_squares == 0 {
    result.toughness == scraps.toughness + reroll_toughness
  }

  // However much fresh dough hides them, rerolled scraps carry more toughness than they did.
  claim if scraps.squares > 0 { handling(result) > handling(scraps) }

  rerolled = Dough { ..scraps, toughness: scraps.toughness + reroll_toughness }
  rerolled.blended(Dough { squares: fresh_squares })
}

pub fn Dough.after_a_night(self) -> Dough {
  claim result.squares == @squares
  claim result.toughness >= @toughness

  Dough { ..self, toughness: @toughness + overnight_toughness }
}
