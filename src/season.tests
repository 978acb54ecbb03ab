test "a season remembers the moves that were accepted, and no others" {
  var season = Season(1)
  season.act(:mix)
  expect season.act(:market) fails game.Refusal.market_is_tomorrow
  season.act(:sleep)
  expect season.moves == [:mix, :sleep]
  expect (season.game.day, season.game.kitchen.fresh) == (:saturday, 48)
}
