// The sea, with the way back that Undo offers and the years that a skip has still to pass.
import ./sea { Sea, Tide, ticks_a_year }
import ./space { Across }
import ./species { Species }

const undo_ticks = 2 * ticks_a_year

pub type Timeline {
  pub readonly sea: Sea,
  // The sea just before the latest larva or cut, for as long as Undo may go back to it.
  way_back: Sea? = none,
  // The tick at which the latest skip ends, or ended.
  skip_end: Size = 0,
}
  // Undo never takes back a stone's move, a change of current, or as much as two years of growth.
  claim @way_back is not some(before) or only_grew_briefly(before, @sea)
  // Only a larva or a cut makes an offer, so one that has been withdrawn never comes back.
  claim every method except [settle, cut] {
    @way_back is none or identical(@way_back, old @way_back)
  }
  // A skip ends where it was meant to unless it's stopped, so Undo never takes one back.
  claim every method except [skip_decade, stop_skip] { @skip_end == old @skip_end }

spec fn no_stone_moved(before: Sea, after: Sea) -> Bool {
  (were, are) = (before.reef.seabed.stones, after.reef.seabed.stones)
  were.size == are.size and every i, was in were { are[i].center == was.center }
}

spec fn only_grew_briefly(before: Sea, after: Sea) -> Bool {
  no_stone_moved(before, after)
    and after.tide == before.tide
    and 0 <= after.reef.ticks - before.reef.ticks < 2 * ticks_a_year
}

pub fn Timeline.new(take sea: Sea) -> Timeline {
  claim identical(result.sea, sea) and not result.can_undo() and not result.is_skipping()

  Timeline { sea }
}

pub fn Timeline.can_undo(self) -> Bool { @way_back is not none }
pub fn Timeline.is_skipping(self) -> Bool { @sea.reef.ticks < @skip_end }

pub fn Timeline.settle(edit self, species: Species, x: Across) {
  claim if fails { identical(self, old self) } else { identical(@way_back, some(old @sea)) }

  before = copy @sea
  @sea.settle(species, x)
  @way_back = before
}

pub fn Timeline.cut(edit self, root: Size) {
  claim identical(@way_back, some(old @sea))

  before = copy @sea
  @sea.cut(root)
  @way_back = before
}

pub fn Timeline.shift_stone(edit self, stone: Size, x: Across) {
  claim if fails { identical(self, old self) }
  claim @can_undo() == (old @can_undo() and no_stone_moved(old @sea, @sea))

  // A move that's allowed may still leave every stone just where it was.
  were = copy @sea.reef.seabed.stones
  @sea.shift_stone(stone, x)
  if any i in 0..were.size { @sea.reef.seabed.stones[i].center != were[i].center } {
    @way_back = none
  }
}

pub fn Timeline.set_tide(edit self, tide: Tide) {
  claim @sea.tide == tide
  claim @can_undo() == (old @can_undo() and tide == old @sea.tide)

  if tide != @sea.tide { @way_back = none }
  @sea.tide = tide
}

// Passes `ticks`, or what's left of a skip if that's less.
pub fn Timeline.advance(edit self, ticks: Size) {
  spec due = old @sea.reef.ticks + ticks
  claim @sea.reef.ticks == if old @is_skipping() { min(due, @skip_end) } else { due }
  claim if old @way_back is some(before) {
    @can_undo() == (@sea.reef.ticks - before.reef.ticks < 2 * ticks_a_year)
  }

  @sea.advance(if @is_skipping() { min(ticks, @skip_end - @sea.reef.ticks) } else { ticks })
  if @way_back is some(before) and @sea.reef.ticks - before.reef.ticks >= undo_ticks {
    @way_back = none
  }
}

// Returns false if a skip is already under way.
pub fn Timeline.skip_decade(edit self) -> Bool {
  claim result == not old @is_skipping() and identical(@sea, old @sea)
  claim if old @is_skipping() {
    identical(self, old self)
  } else {
    @skip_end == @sea.reef.ticks + 10 * ticks_a_year and @is_skipping() and not @can_undo()
  }

  if @is_skipping() { return false }
  @skip_end = @sea.reef.ticks + 10 * ticks_a_year
  @way_back = none
  true
}

pub fn Timeline.stop_skip(edit self) {
  claim identical(self, Timeline { ..old self, skip_end: min(old @skip_end, @sea.reef.ticks) })

  @skip_end = min(@skip_end, @sea.reef.ticks)
}

// If that goes back into a skip, the skip carries on from there, as far as it was going to.
pub fn Timeline.undo(edit self) {
  claim identical(@sea, (old @way_back) else old @sea) and not @can_undo()

  @sea = @way_back.take() else return
}
