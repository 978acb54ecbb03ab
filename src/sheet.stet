// A rolled sheet of dough, and the cuts in it. Nothing outside this module can change a sheet, so
// its claims hold whoever places a cutter.
import ./dough { Dough }
import ./shapes { Cut, Spot }

// What a cut is called, counting from 0 for A. It says nothing about the cut's place in `cuts`.
pub type Letter = distinct Int where 0 <= Int(it)

pub data LetteredCut { letter: Letter, cut: Cut }

// The cuts are oldest first.
pub type Sheet {
  pub readonly outline: Set<Spot>,
  pub readonly uncut: Set<Spot>,
  pub readonly cuts: List<LetteredCut>,
  pub readonly toughness: Size,
}
  // No cut hangs off the sheet.
  claim every each in @cuts {
    every spot in each.cut.spots { @outline.has(spot) and not @uncut.has(spot) }
  }

  // No two cuts overlap.
  claim every i in 0..@cuts.size {
    every j in 0..i {
      every spot in @cuts[i].cut.spots { not @cuts[j].cut.spots.has(spot) }
    }
  }

  // Every square is either in a cut or left over.
  claim every spot in @uncut { @outline.has(spot) }
  claim @uncut.size + @cuts.sum(each => each.cut.spots.size) == @outline.size

  // Each cut has a letter of its own.
  claim every i in 0..@cuts.size {
    every j in 0..i { @cuts[i].letter != @cuts[j].letter }
  }

// The cuts that were there are as they were, and each new one took the first letter that was free.
pub spec fn only_adds(before: [LetteredCut], after: [LetteredCut]) -> Bool {
  before.is_prefix_of(after)
    and every at in before.size..after.size { is_first_free(after[at].letter, after[..at]) }
}

pub spec fn adds_just(cut: Cut, before: [LetteredCut], after: [LetteredCut]) -> Bool {
  only_adds(before, after)
    and after.size == before.size + 1
    and identical(after[before.size].cut, cut)
}

spec fn is_first_free(letter: Letter, cuts: [LetteredCut]) -> Bool {
  not is_taken(letter, cuts) and every earlier: Letter {
    if Int(earlier) < Int(letter) { is_taken(earlier, cuts) }
  }
}

spec fn is_taken(letter: Letter, cuts: [LetteredCut]) -> Bool {
  any each in cuts { each.letter == letter }
}

// Where the cut with that letter comes among the cuts, or else where the latest does.
pub spec fn place_to_lift(letter: Letter?, cuts: [LetteredCut]) -> Int? {
  if letter is some(named) { return cuts.find_where(each => each.letter == named) }
  if cuts.is_empty() { none } else { cuts.size - 1 }
}

// That cut has gone, and the others are as they were, letters and all.
pub spec fn lifts_just(letter: Letter?, before: [LetteredCut], after: [LetteredCut]) -> Bool {
  place_to_lift(letter, before) is some(at) and identical(after, before.without(at))
}

pub type Refusal = hangs_off(Spot) | overlaps(Spot) | no_such_cut

pub fn Sheet.new(take outline: Set<Spot>, toughness: Size) -> Sheet {
  claim result.outline.size == (old outline).size and result.toughness == toughness
  claim result.cuts.is_empty()

  Sheet { outline, uncut: outline, cuts: [], toughness }
}

pub fn Sheet.fits(self, cut: Cut) -> Bool { @uncut.has_all(cut.spots) }

pub fn Sheet.stamp(edit self, cut: Cut) {
  claim succeeds == (old self).fits(cut)
  claim if succeeds { adds_just(cut, old @cuts, @cuts) } else { identical(self, old self) }
  claim identical(@outline, old @outline) and @toughness == old @toughness

  for spot in cut.spots {
    if not @outline.has(spot) { fail Refusal.hangs_off(spot) }
    if not @uncut.has(spot) { fail Refusal.overlaps(spot) }
  }

  remove_spots(edit @uncut, cut.spots)
  @cuts.push(LetteredCut { letter: first_free(@cuts), cut })
}

fn first_free(cuts: [LetteredCut]) -> Letter {
  claim is_first_free(result, cuts)

  var number = 0
  while cuts.any(each => each.letter == Letter(number)) { number += 1 }
  Letter(number)
}

// This is `remove_all`, with a claim that says how many spots are left.
fn remove_spots(edit spots: Set<Spot>, removed: Set<Spot>) {
  proved require spots.has_all(removed)
  claim spots.size == (old spots).size - removed.size
  claim every spot: Spot {
    spots.has(spot) == ((old spots).has(spot) and not removed.has(spot))
  }

  keys = removed.keys()
  for at, key in keys {
    invariant spots.size == (old spots).size - at
    invariant every spot: Spot {
      spots.has(spot) == ((old spots).has(spot) and not keys[..at].has(spot))
    }

    spots.swap_remove(key)
  }
}

// Smooths over the cut with that letter, or else the latest, so that its squares can be cut again.
pub fn Sheet.lift(edit self, letter: Letter?) {
  claim succeeds == (place_to_lift(letter, old @cuts) is not none)
  claim if succeeds { lifts_just(letter, old @cuts, @cuts) } else { identical(self, old self) }
  claim identical(@outline, old @outline) and @toughness == old @toughness

  place = @cuts.find_last_where(each => letter is none or each.letter == letter)
    else fail Refusal.no_such_cut
  lifted = @cuts.remove(place)
  @uncut.add_all(lifted.cut.spots)
}

pub fn Sheet.scraps(self) -> Dough { Dough { squares: @uncut.size, toughness: @toughness } }
