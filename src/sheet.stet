// A rolled sheet of dough, and the cuts in it. Nothing outside this module can change a sheet, so
// its claims hold whoever places a cutter.
import ./dough { Dough }
import ./shapes { Cut, Spot }

// What a cut is called, counting from 0 for A. It says nothing about the cut's place in `cuts`.
pub type Letter = distinct Int where 0 <= Int(it)

// The cuts are oldest first, and `letters` has the letter of each.
pub type Sheet {
  pub readonly outline: Set<Spot>,
  pub readonly uncut: Set<Spot>,
  pub readonly cuts: List<Cut>,
  pub readonly letters: List<Letter>,
  pub readonly toughness: Size,
}
  // No cut hangs off the sheet.
  claim every cut in @cuts {
    every spot in cut.spots { @outline.has(spot) and not @uncut.has(spot) }
  }

  // No two cuts overlap.
  claim every i in 0..@cuts.size {
    every j in 0..i {
      every spot in @cuts[i].spots { not @cuts[j].spots.has(spot) }
    }
  }

  // Every square is either in a cut or left over.
  claim every spot in @uncut { @outline.has(spot) }
  claim @uncut.size + @cuts.sum(cut => cut.spots.size) == @outline.size

  // Each cut has a letter of its own.
  claim @letters.size == @cuts.size
  claim every i in 0..@letters.size {
    every j in 0..i { @letters[i] != @letters[j] }
  }

// The letters that were there are as they were, and each new one was the first that was free.
pub spec fn adds_letters(before: [Letter], after: [Letter]) -> Bool {
  before.is_prefix_of(after)
    and every at in before.size..after.size { is_first_free(after[at], after[..at]) }
}

spec fn is_first_free(letter: Letter, taken: [Letter]) -> Bool {
  not taken.has(letter) and every earlier: Letter {
    if Int(earlier) < Int(letter) { taken.has(earlier) }
  }
}

pub type Misfit = hangs_off(Spot) | overlaps(Spot)

pub fn Sheet.new(take outline: Set<Spot>, toughness: Size) -> Sheet {
  claim result.outline.size == (old outline).size and result.toughness == toughness
  claim result.cuts.is_empty()

  Sheet { outline, uncut: outline, cuts: [], letters: [], toughness }
}

pub fn Sheet.fits(self, cut: Cut) -> Bool { @uncut.has_all(cut.spots) }

pub fn Sheet.stamp(edit self, cut: Cut) {
  claim succeeds == (old self).fits(cut)
  claim if succeeds { identical(@cuts, old @cuts + [cut]) } else { identical(self, old self) }
  claim if succeeds { adds_letters(old @letters, @letters) }
  claim identical(@outline, old @outline) and @toughness == old @toughness

  for spot in cut.spots {
    if not @outline.has(spot) { fail Misfit.hangs_off(spot) }
    if not @uncut.has(spot) { fail Misfit.overlaps(spot) }
  }

  remove_spots(edit @uncut, cut.spots)
  @cuts.push(cut)
  @letters.push(first_free(@letters))
}

fn first_free(taken: [Letter]) -> Letter {
  claim is_first_free(result, taken)

  var number = 0
  while taken.has(Letter(number)) { number += 1 }
  Letter(number)
}

// This is `remove_all`, with a claim that says how many spots are left.
fn remove_spots(edit spots: Set<Spot>, removed: Set<Spot>) {
  proved require spots.has_all(removed)
  claim spots.size == (old spots).size - removed.size
  claim every spot: Spot {
    spots.has(spot) == ((old spots).has(spot) and not removed.has(spot))
  }

  keys = removed.keys()
  for at, key in keys {
    invariant spots.size == (old spots).size - at
    invariant every spot: Spot {
      spots.has(spot) == ((old spots).has(spot) and not keys[..at].has(spot))
    }

    spots.swap_remove(key)
  }
}

// Smooths a cut over, so that its squares can be cut again.
pub fn Sheet.lift(edit self, index: Size) {
  require index < @cuts.size
  claim identical(@cuts, (old @cuts).without(index)) and @letters == (old @letters).without(index)
  claim identical(@outline, old @outline) and @toughness == old @toughness

  cut = @cuts.remove(index)
  @letters.remove(index)
  @uncut.add_all(cut.spots)
}

pub fn Sheet.scraps(self) -> Dough { Dough { squares: @uncut.size, toughness: @toughness } }
