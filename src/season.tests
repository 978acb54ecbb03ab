test "a season remembers the moves that were accepted, and no others" {
  var season = Season(1)
  season.play_as_saved(:mix)
  expect season.play_as_saved(:market) fails game.Refusal.market_is_tomorrow
  season.play_as_saved(:sleep)
  expect season.moves == [:mix, :sleep]
  expect (season.game.day, season.game.kitchen.fresh) == (:saturday, 48)
}
