// Everywhere that dough can be, and the only ways that it moves from one place to another.
import ./dough { Dough, handling }
import ./rolling { SheetSquares, max_sheet_squares }
import ./shapes { Cut, Shape }
import ./sheet { Letter, LetteredCut, Sheet, adds_just, lifts_just, place_to_lift }

pub const batch_squares = 48

pub data Cookie { shape: Shape, squares: Size, toughness: Size }

// The numbers all count squares of dough. `marketed` counts those in cookies that went to market.
pub type Kitchen {
  pub readonly mixed: Size = 0,
  pub readonly fresh: Size = 0,
  pub readonly board: Sheet? = none,
  pub readonly bowl: Dough = Dough {},
  pub readonly rack: List<Cookie> = [],
  pub readonly marketed: Size = 0,
  pub readonly trashed: Size = 0,
}
  // Every square that was ever mixed is somewhere.
  claim @mixed
    == @fresh
      + squares_on(@board)
      + @bowl.squares
      + @rack.sum(cookie => cookie.squares)
      + @marketed
      + @trashed

pub type Refusal = board_in_use | no_sheet | too_few_scraps | too_few_fresh | sheet_size

pub fn squares_on(board: Sheet?) -> Size { board?.outline.size else 0 }

pub spec fn cuts_on(board: Sheet?) -> [LetteredCut] {
  if board is some(sheet) { sheet.cuts } else { [] }
}

// All the toughness in the kitchen, added up over its squares. Fresh dough has none.
pub spec fn handling_in(kitchen: Kitchen) -> Int {
  squares_on(kitchen.board) * (kitchen.board?.toughness else 0)
    + handling(kitchen.bowl)
    + kitchen.rack.sum(cookie => cookie.squares * cookie.toughness)
}

// One cookie for each cut, with that cut's shape and size and the sheet's toughness.
pub spec fn are_cut_from(cookies: [Cookie], sheet: Sheet) -> Bool {
  cookies.size == sheet.cuts.size and every at, each in sheet.cuts {
    cookies[at].shape == each.cut.shape
      and cookies[at].squares == each.cut.spots.size
      and cookies[at].toughness == sheet.toughness
  }
}

pub fn Kitchen.new() -> Kitchen { Kitchen {} }

pub fn Kitchen.mix(edit self) {
  claim @mixed == old @mixed + batch_squares and @fresh == old @fresh + batch_squares
  claim @board?.toughness == (old @board)?.toughness and @bowl == old @bowl

  @mixed += batch_squares
  @fresh += batch_squares
}

// The scraps that a blend usually takes, which leaves room for a whole batch of fresh dough.
pub fn Kitchen.usual_scraps(self) -> Size {
  min(@bowl.squares, max_sheet_squares - min(@fresh, batch_squares))
}

// The fresh dough that fits on a sheet beside these scraps.
pub fn Kitchen.top_up(self, scraps: Size) -> Size {
  require scraps <= max_sheet_squares

  min(@fresh, max_sheet_squares - scraps)
}

pub fn Kitchen.roll(edit self, scraps: Size, fresh: Size, seed: Int) {
  claim succeeds
    == (old @board is none
      and scraps <= old @bowl.squares
      and fresh <= old @fresh
      and 4 <= scraps + fresh <= 64)
  claim if fails { identical(self, old self) }
  claim if succeeds {
    squares_on(@board) == scraps + fresh and @fresh == old @fresh - fresh
  }

  // The scraps toughen by 10, and share that with the whole sheet.
  claim if succeeds and @board is some(sheet) {
    sheet.toughness == (scraps * (old @bowl.toughness + 10)).ceil_div(scraps + fresh)
  }

  claim @bowl.toughness == old @bowl.toughness

  if @board is not none { fail Refusal.board_in_use }
  if scraps > @bowl.squares { fail Refusal.too_few_scraps }
  if fresh > @fresh { fail Refusal.too_few_fresh }
  squares = SheetSquares.of(scraps + fresh) else fail Refusal.sheet_size

  piece = dough.rolled(Dough { squares: scraps, toughness: @bowl.toughness }, fresh)
  @board = Sheet(rolling.outline(squares, seed), piece.toughness)
  @bowl.squares -= scraps
  @fresh -= fresh
}

pub fn Kitchen.stamp(edit self, cut: Cut) {
  claim succeeds == (old @board is some(sheet) and sheet.fits(cut))
  claim if fails { identical(self, old self) }
  claim if succeeds { adds_just(cut, cuts_on(old @board), cuts_on(@board)) }
  claim @board?.toughness == (old @board)?.toughness and @bowl == old @bowl

  edit sheet = @board else fail Refusal.no_sheet
  sheet.stamp(cut)
}

pub fn Kitchen.lift(edit self, letter: Letter?) {
  claim succeeds == (place_to_lift(letter, cuts_on(old @board)) is not none)
  claim if fails { identical(self, old self) }
  claim if succeeds { lifts_just(letter, cuts_on(old @board), cuts_on(@board)) }
  claim @board?.toughness == (old @board)?.toughness and @bowl == old @bowl

  edit sheet = @board else fail Refusal.no_sheet
  sheet.lift(letter)
}

// Bakes each cut, and puts what's left of the sheet in the scrap bowl.
pub fn Kitchen.bake(edit self) {
  claim succeeds == (old @board is not none)
  claim if fails { identical(self, old self) }
  claim @board is none and @trashed == old @trashed
  claim if old @board is some(sheet) {
    @rack == old @rack + cookies_from(sheet)
      and @bowl.squares == old @bowl.squares + sheet.uncut.size
      and handling(@bowl) >= handling(old @bowl) + sheet.uncut.size * sheet.toughness
  }

  claim handling_in(self) >= handling_in(old self)

  sheet = @board else fail Refusal.no_sheet
  @rack.append(cookies_from(sheet))
  @bowl = @bowl.blended(sheet.scraps())
  @board = none
}

// The cookies on the rack, and those that the sheet would add if it were baked now.
pub fn Kitchen.cookies_so_far(self) -> List<Cookie> {
  if @board is some(sheet) { @rack + cookies_from(sheet) } else { @rack }
}

fn cookies_from(sheet: Sheet) -> List<Cookie> {
  claim are_cut_from(result, sheet)

  sheet.cuts.map(each => Cookie {
    shape: each.cut.shape,
    squares: each.cut.spots.size,
    toughness: sheet.toughness,
  })
}

pub fn Kitchen.trash_scraps(edit self) {
  claim if fails { identical(self, old self) }
  claim @bowl.squares == 0 and @trashed == old @trashed + old @bowl.squares

  if @bowl.squares == 0 { fail Refusal.too_few_scraps }
  @trashed += @bowl.squares
  @bowl = Dough {}
}

pub fn Kitchen.rest_overnight(edit self) {
  claim succeeds == (old @board is none)
  claim if fails { identical(self, old self) }
  claim @bowl.squares == old @bowl.squares and @bowl.toughness >= old @bowl.toughness
  claim identical(self, Kitchen { ..old self, bowl: @bowl })

  if @board is not none { fail Refusal.board_in_use }
  @bowl = @bowl.after_a_night()
}

// Returns the week's cookies. Raw dough won't keep until next week, so it goes in the trash.
pub fn Kitchen.pack_for_market(edit self) -> List<Cookie> {
  claim succeeds == (old @board is none)
  claim if fails { identical(self, old self) }
  claim if succeeds { result == old @rack and @rack.is_empty() }
  claim if succeeds { @mixed == @marketed + @trashed }
  claim if succeeds {
    @marketed == old @marketed + result.sum(cookie => cookie.squares)
  }

  if @board is not none { fail Refusal.board_in_use }
  @trashed += @fresh + @bowl.squares
  @fresh = 0
  @bowl = Dough {}
  @marketed += @rack.sum(cookie => cookie.squares)
  replace(edit @rack, [])
}
