// Keeps the season in play safe. While it has a name, each move is written to its file, and it
// loses that name as soon as the file is found to be no good.
import ./blending { Holdback }
import ./commands { Name }
import ./season { Season, TypedMove }
import ./shelf { Slot }

// `slot` is where each move is written, while the season has a name.
pub type Keeper { pub readonly season: Season, pub readonly slot: Slot? = none }

// `lost_name` is the name that the season had, if the move couldn't be written.
pub data Played { holdback: Holdback?, lost_name: Name? }

// The season has moves that are saved nowhere. If that has only just come to light, `lost_name` is
// the name that it had.
pub data Unsaved { lost_name: Name? }

// The season that was to be loaded is over, and ended with this much in the till.
pub data Finished { cents: Int }

// The season's own file isn't as this game left it, so the season has lost its name.
pub data FileChanged {}

// There are no moves to lose, or a file has just given them all back.
pub spec fn is_safe_to_drop(mine: Season) -> Bool {
  mine.moves.is_empty() or any shelf.load(_) returned found {
    found.0.game.seed == mine.game.seed and mine.moves.is_prefix_of(found.0.moves)
  }
}

pub fn Keeper.new(seed: u32) -> Keeper { Keeper { season: Season(seed) } }

// Fails only if the move is refused. One that can't be written still stands.
pub fn Keeper.play(edit self, move: TypedMove) -> Played {
  claim Season.play_as_saved.calls.size <= 1
  claim identical(@season, old @season) or Season.play_as_saved returned _

  // By the time a move is answered, the season that it led to is written, or has lost its name.
  claim if @slot is not none {
    after Season.play_as_saved(_, _) returned _ {
      any Slot.write(_, written) returned _ { identical(written, @season) }
    }
  }

  holdback = @season.play_as_typed(move)
  if edit @slot is some(slot) {
    slot.write(@season) catch _ { return Played { holdback, lost_name: @drop_name() } }
  }

  Played { holdback, lost_name: none }
}

// A save promises that later moves will be kept, and `Slot.write` only replaces a file that's just
// as this game left it. So under the season's own name, it's not enough that the file has every
// move.
pub fn Keeper.save(edit self, name: Name) {
  if @slot is some(slot) and slot.name == name {
    if slot.is_unchanged() { return }
    _ = @drop_name()
    fail FileChanged {}
  }

  @slot = shelf.create(name, @season)
}

pub fn Keeper.load(edit self, name: Name) {
  // Unsaved moves are never thrown away, and a finished season is never taken up.
  claim if old @slot is none and (old @season.moves).size > 0 { identical(self, old self) }
  claim identical(self, old self)
    or (identical(self, Keeper { ..old self, slot: none }) and not is_safe_to_drop(@season))
    or (shelf.load(name) returned _ and @season.game.week <= 6)

  @prepare_to_leave()
  (season, slot) = shelf.load(name)
  if season.game.is_over() { fail Finished { cents: season.game.cents } }
  (@season, @slot) = (season, slot)
}

// Fails if leaving the season would lose a move, and then takes away any name that it had. Nothing
// more will be written, so unlike `save`, this doesn't mind if another game has played on.
pub fn Keeper.prepare_to_leave(edit self) {
  if @season.moves.is_empty() { return }
  if @slot is some(slot) and gives_back(slot.name, @season) { return }
  fail Unsaved { lost_name: @drop_name() }
}

fn gives_back(name: Name, mine: Season) -> Bool {
  (saved, _) = shelf.load(name) catch _ { return false }
  saved.game.seed == mine.game.seed and saved.moves.starts_with(mine.moves)
}

// This is the only way that a season loses its name, which it returns. The file is left alone.
fn Keeper.drop_name(edit self) -> Name? { copy @slot.take()?.name }
