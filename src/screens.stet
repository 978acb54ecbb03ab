// What the player sees of the stall.
import ./blending
import ./commands { Name }
import ./customers { Basket }
import ./dough { Texture, texture_of }
import ./drawing
import ./game { Game, batch_cents, season_weeks, wage_cents }
import ./kitchen { Cookie, batch_squares, squares_on }
import ./market
import ./shapes { Shape }

// Where the notes beside a sheet start, clear of the widest one.
const notes_column = 36

pub const no_saved_seasons = "No saved seasons."

pub fn money(cents: Int) -> Text {
  sign = if cents < 0 { "-" } else { "" }
  "{sign}${cents.abs() / 100}.{(cents.abs() % 100).zero_pad(2)}"
}

pub fn texture(toughness: Size) -> Text { "{texture_of(toughness).name} (toughness {toughness})" }

// Counts shapes in words, as in "2 squares, 1 star".
pub fn tally(shapes: [Shape]) -> Text {
  Shape.all
    .filter(shape => shapes.has(shape))
    .map(shape => shapes.count(each => each == shape).with_noun(shape.name))
    .join(", ")
}

pub fn status(game: Game) -> Text {
  if game.is_over() { return "[finished with {money(game.cents)}]" }
  bowl = game.kitchen.bowl
  scraps = if bowl.squares == 0 { "0" } else { "{bowl.squares} at toughness {bowl.toughness}" }
  "[week {game.week}, {game.day.title}, {game.hours}h left | {money(game.cents)} | fresh {game.kitchen.fresh}"
    + " | scraps {scraps}]"
}

pub fn board(game: Game) -> List<Text> {
  sheet = game.kitchen.board else return ["The board is empty."]
  var notes: List<Text> = ["This sheet is {texture(sheet.toughness)}."]
  notes.push("{sheet.uncut.size} of {sheet.outline.size} squares are uncut.")
  if not sheet.cuts.is_empty() {
    notes.push("Cut: {tally(sheet.cuts.map(each => each.cut.shape))}")
  }

  short = game.forecast().baskets.filter(basket => basket.shortfall() > 0)
  notes.push(if short.is_empty() { "Every order is covered." } else { "Still wanted:" })
  for basket in short { notes.push("  {wanted(basket.shortfall(), basket)}") }
  drawing.beside(drawing.sheet_lines(sheet), notes, notes_column)
}

pub fn look(game: Game) -> List<Text> { board(game) + dough_ledger(game) }

fn wanted(count: Int, basket: Basket) -> Text {
  taste = match basket.order.customer.taste {
    :melting => "melting"
    :tender => "tender or better"
    :chewy => "chewy or better"
    :tough => "however tough"
  }

  "{count.with_noun(basket.order.shape.name)}, {taste}"
}

pub fn orders(game: Game) -> List<Text> {
  if game.is_over() { return ["The season is over."] }
  forecast = game.forecast()
  var lines: List<Text> = ["Orders for week {game.week} of {season_weeks}:"]
  for basket in forecast.baskets {
    order = basket.order
    lines.push(
      "  {order.customer.title.pad_end(17)}{wanted(order.count, basket).pad_end(29)}"
        + "{money(order.full_price())} each  {progress(game, basket)}"
    )
  }

  spare = (forecast.walk_up + forecast.unsold).map(cookie => cookie.shape)
  if not spare.is_empty() { lines.push("Spare: {tally(spare)}") }
  lines
}

fn progress(game: Game, basket: Basket) -> Text {
  if not game.cutters.has(basket.order.shape) { return "needs a cutter" }
  ready = "{basket.cookies.size} ready"
  if basket.grumbles() == 0 { ready } else { "{ready}, {basket.grumbles()} too tough" }
}

pub fn cutter(game: Game, shape: Shape) -> List<Text> {
  cost = if game.cutters.has(shape) { "yours" } else { "{money(shape.cutter_cents)} to buy" }
  squares = shape.picture.count("#")
  heading = "{shape.name}: {squares} squares, sells for {money(shape.cents)}. The cutter is {cost}."
  [heading] + drawing.cutter_lines(shape)
}

pub fn cutters(game: Game) -> List<Text> {
  Shape.all.flat_map(shape => cutter(game, shape) + [""])
    + ["The handle () goes on the square that you name, as in: stamp star d2 left"]
}

pub fn dough_ledger(game: Game) -> List<Text> {
  kitchen = game.kitchen
  in_cookies = kitchen.marketed + kitchen.rack.sum(cookie => cookie.squares)
  unused = kitchen.fresh + squares_on(kitchen.board)
  [
    "Of {kitchen.mixed} squares mixed: {in_cookies} in cookies, {kitchen.bowl.squares} in the bowl, "
      + "{kitchen.trashed} in the trash"
      + if unused > 0 { ", {unused} still to use." } else { "." },
  ]
}

// A line in the list of seasons. `game` is none if the file can't be read.
pub fn saved_season(name: Name, game: Game?) -> Text {
  "{name}: {game.map(standing) else "can't be read"}"
}

fn standing(game: Game) -> Text {
  if game.is_over() { return "finished with {money(game.cents)}" }
  "week {game.week}, {game.day.title}, {money(game.cents)}"
}

pub fn help() -> List<Text> {
  """
    mix                 mix {batch_squares} squares of fresh dough, for {money(batch_cents)} (1 hour)
    roll [N]            roll out fresh dough, up to 64 squares (1 hour)
    reroll [N]          roll out scraps, which adds {dough.reroll_toughness} to their toughness (1 hour)
    blend N [M]         reroll N scraps with M fresh, sharing the toughness (1 hour)
    blend               the same, but hold scraps back if a regular would then enjoy the sheet
    stamp star d2 left  cut a shape, pointing up, right, down or left. Or: star d2 l
    apprentice [star]   have the gaps filled, for {money(wage_cents)} a cookie. Or just: fill
    lift [B]            smooth over cut B, or the latest one
    bake                bake the cuts, and put the rest in the scrap bowl
    trash               empty the scrap bowl
    sleep               end Friday. Scraps are saved overnight, and toughen by {dough.overnight_toughness}
    market              end Saturday: sell the cookies, and trash any raw dough
    orders              show this week's orders
    cutters             show the cutters and their prices
    buy star            buy a cutter
    save ann            name this season, and keep every move from now on
    load ann            come back to a saved season
    seasons             list the saved seasons
    look, help, quit

    Cookies are melting below toughness {Texture.tender.from}, tender below {Texture.chewy.from}, chewy below {Texture.tough.from}, then tough.
    A regular pays half for a cookie that's one step too tough, and refuses worse. Fill an
    order well and it grows. Deliver less than half and it shrinks. Passers-by take up to
    {market.passers_by} spare cookies, at half price or less.

    A plain blend tries the regulars in turn, as orders lists them, if they're short of cookies
    they'd enjoy and you have their cutter. It takes the most scraps that will please the first
    who can be pleased, but only holds any back if the sheet still has {blending.worthwhile_squares} squares.
    """.lines()
    .map(line => copy line)
}
