// The sea, with the way back that Undo offers and the years that a skip has still to pass.
import ./sea { Sea, Tide, ticks_a_year }
import ./space { Across }
import ./species { Species }

const undo_ticks = 2 * ticks_a_year

pub type Timeline {
  pub readonly sea: Sea,
  // The sea just before the latest larva settled, for as long as Undo may go back to it.
  before_larva: Sea? = none,
  // The tick at which the latest skip ends, or ended.
  skip_end: Size = 0,
}
  // Undo never takes back a stone's move, a change of current, or as much as two years of growth.
  claim @before_larva is not some(before) or only_grew_briefly(before, @sea)
  // Only a larva makes an offer, so one that has been withdrawn never comes back.
  claim every method except [settle] {
    @before_larva is none or identical(@before_larva, old @before_larva)
  }
  // A skip ends where it was meant to unless it's stopped, so Undo never takes one back.
  claim every method except [skip_decade, stop_skip] { @skip_end == old @skip_end }

spec fn no_stone_moved(before: Sea, after: Sea) -> Bool {
  (were, are) = (before.reef.seabed.stones, after.reef.seabed.stones)
  were.size == are.size and every i, was in were { are[i].center == was.center }
}

spec fn only_grew_briefly(before: Sea, after: Sea) -> Bool {
  no_stone_moved(before, after)
    and after.tide == before.tide
    and 0 <= after.reef.ticks - before.reef.ticks < 2 * ticks_a_year
}

pub fn Timeline.new(take sea: Sea) -> Timeline {
  claim identical(result.sea, sea) and not result.can_undo() and not result.is_skipping()

  Timeline { sea }
}

pub fn Timeline.can_undo(self) -> Bool { @before_larva is not none }
pub fn Timeline.is_skipping(self) -> Bool { @sea.reef.ticks < @skip_end }

pub fn Timeline.settle(edit self, species: Species, x: Across) {
  claim if fails { identical(self, old self) } else { identical(@before_larva, some(old @sea)) }

  before = copy @sea
  @sea.settle(species, x)
  @before_larva = before
}

pub fn Timeline.shift_stone(edit self, stone: Size, x: Across) {
  claim if fails { identical(self, old self) }
  claim @can_undo() == (old @can_undo() and no_stone_moved(old @sea, @sea))

  // A move that's allowed may still leave every stone just where it was.
  were = copy @sea.reef.seabed.stones
  @sea.shift_stone(stone, x)
  if any i in 0..were.size { @sea.reef.seabed.stones[i].center != were[i].center } {
    @before_larva = none
  }
}

pub fn Timeline.set_tide(edit self, tide: Tide) {
  claim @sea.tide == tide
  claim @can_undo() == (old @can_undo() and tide == old @sea.tide)

  if tide != @sea.tide { @before_larva = none }
  @sea.tide = tide
}

// Passes `ticks`, or what's left of a skip if that's less.
pub fn Timeline.advance(edit self, ticks: Size) {
  spec due = old @sea.reef.ticks + ticks
  claim @sea.reef.ticks == if old @is_skipping() { min(due, @skip_end) } else { due }
  claim if old @before_larva is some(before) {
    @can_undo() == (@sea.reef.ticks - before.reef.ticks < 2 * ticks_a_year)
  }

  @sea.advance(if @is_skipping() { min(ticks, @skip_end - @sea.reef.ticks) } else { ticks })
  if @before_larva is some(before) and @sea.reef.ticks - before.reef.ticks >= undo_ticks {
    @before_larva = none
  }
}

// Returns false if a skip is already under way.
pub fn Timeline.skip_decade(edit self) -> Bool {
  claim result == not old @is_skipping() and identical(@sea, old @sea)
  claim if old @is_skipping() {
    identical(self, old self)
  } else {
    @skip_end == @sea.reef.ticks + 10 * ticks_a_year and @is_skipping() and not @can_undo()
  }

  if @is_skipping() { return false }
  @skip_end = @sea.reef.ticks + 10 * ticks_a_year
  @before_larva = none
  true
}

pub fn Timeline.stop_skip(edit self) {
  claim identical(self, Timeline { ..old self, skip_end: min(old @skip_end, @sea.reef.ticks) })

  @skip_end = min(@skip_end, @sea.reef.ticks)
}

// If the larva settled during a skip, the skip carries on from there, as far as it was going to.
pub fn Timeline.undo(edit self) {
  claim identical(@sea, (old @before_larva) else old @sea) and not @can_undo()

  @sea = @before_larva.take() else return
}
