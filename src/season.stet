// A game together with the moves that led to it. A seed always gives the same game, so the seed and
// the moves are all that it takes to come back to one.
import ./blend_terms { blend_toughness, can_blend, has_blended, pleases, usual_scraps }
import ./blending { Holdback }
import ./game { Action, Game }
import ./kitchen { squares_on }

// A plain blend isn't an action yet, since how many scraps it takes depends on the week's orders.
pub type TypedMove = plain_blend | exact(Action)

pub type Season { pub readonly game: Game, pub readonly moves: List<Action> }
  // However a season was come by, it's the game that its moves give, and each was accepted.
  claim identical(played(@game.seed, @moves), some(@game))

spec fn played(seed: u32, moves: [Action]) -> Game? {
  last = moves.last() else return Game(seed)
  after(try played(seed, moves[..moves.size - 1]), last)
}

// Returns none if the action is refused.
fn after(before: Game, action: Action) -> Game? {
  var game = copy before
  game.act(action) catch _ { return none }
  game
}

pub fn Season.new(seed: u32) -> Season { Season { game: Game(seed), moves: [] } }

// Plays an action just as it stands, which is how it's kept in `moves` and in the season's file.
pub fn Season.play_as_saved(edit self, action: Action) {
  claim Game.act.calls.size <= 1
  claim if succeeds { @moves == old @moves + [action] } else { identical(self, old self) }

  @game.act(action)
  @moves.push(action)
}

// Plays a move that the player has just typed. A plain blend is saved as the blend that it came to,
// so that loading a season never does the sum again.
pub fn Season.play_as_typed(edit self, move: TypedMove) -> Holdback? {
  // A plain blend is accepted just when the usual blend would be, and is never tougher.
  spec kitchen = old @game.kitchen
  spec usual = usual_scraps(kitchen)
  claim if move is :plain_blend { succeeds == can_blend(old @game, usual) }
  claim if succeeds and move is :plain_blend {
    @game.kitchen.board is some(sheet) and sheet.toughness <= blend_toughness(kitchen, usual)
  }

  // Only a plain blend holds anything back, and what the player is told about it is true.
  claim if succeeds {
    result == if move is :plain_blend { blending.holdback(old @game) } else { none }
  }

  claim if succeeds and result is some(told) {
    told.held > 0
      and has_blended(usual - told.held, kitchen, @game.kitchen)
      and pleases(told.customer, @game.kitchen)
      and squares_on(@game.kitchen.board) >= 32
  }

  // Otherwise a plain blend is the usual blend, and every other move goes just as it was typed.
  claim if succeeds and result is none {
    @moves == old @moves + [if move is :exact(action) { action } else { Action.blend(none, none) }]
  }

  if move is :exact(action) {
    @play_as_saved(action)
    return none
  }

  holdback = blending.holdback(@game)
  if holdback is some(fewer) {
    proof blend_terms.fewer_scraps_are_no_tougher(
      @game.kitchen,
      fewer.scraps,
      fewer.scraps + fewer.held,
    )
  }

  @play_as_saved(:blend(holdback?.scraps, none))
  holdback
}
