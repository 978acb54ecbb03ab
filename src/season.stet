// A game together with the moves that led to it. A seed always gives the same game, so the seed and
// the moves are all that it takes to come back to one.
import ./game { Action, Game }

pub type Season { pub readonly game: Game, pub readonly moves: List<Action> }
  // However a season was come by, it's the game that its moves give, and each was accepted.
  claim identical(played(@game.seed, @moves), some(@game))

spec fn played(seed: u32, moves: [Action]) -> Game? {
  last = moves.last() else return Game(seed)
  after(try played(seed, moves[..moves.size - 1]), last)
}

// Returns none if the action is refused.
fn after(before: Game, action: Action) -> Game? {
  var stall = copy before
  stall.act(action) catch _ { return none }
  stall
}

pub fn Season.new(seed: u32) -> Season { Season { game: Game(seed), moves: [] } }

pub fn Season.act(edit self, action: Action) {
  claim Game.act.calls.size <= 1
  claim if succeeds { @moves == old @moves + [action] } else { identical(self, old self) }

  @game.act(action)
  @moves.push(action)
}

test "a season remembers the moves that were accepted, and no others" {
  var season = Season(1)
  season.act(:mix)
  expect season.act(:market) fails game.Refusal.market_is_tomorrow
  season.act(:sleep)
  expect season.moves == [:mix, :sleep]
  expect (season.game.day, season.game.kitchen.fresh) == (:saturday, 48)
}
