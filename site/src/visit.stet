// The sea that's on show, and the passing of time in it.
import ./census
import ./keeping
import ./lens { Lens }
import ./opening
import ./sea { Sea, Tide, ticks_a_year }
import ./space { Across }
import ./species { Species }
import ./timeline { Timeline }

pub table Pace | ticks_a_second: F64 {
  paused       | 0.0
  gentle       | 15.0
  swift        | 60.0
}

const skipped_ticks_a_second = 200.0

var timeline = Timeline(keeping.opening_sea())
pub live sea = @timeline.sea
pub live colonies = census.colonies_of(@sea.reef)
pub live can_undo = @timeline.can_undo()
pub live year = @sea.reef.ticks / ticks_a_year

// How many times another sea has taken the place of the one on show, by Undo, "New seabed" or
// another window's save. A polyp's place in the list means nothing once this has gone up.
pub var replacements = 0

// How many times anything has changed, which includes time passing.
pub var all_changes = 0

// How many of those were made by hand, such as a cut, a new pace or another window's save. That
// leaves out only the passing of time.
pub var hand_made_changes = 0

pub var pace = if Window.matches_media("(prefers-reduced-motion: reduce)") {
  Pace.paused
} else {
  Pace.gentle
}

pub var lens = Lens.natural

// A piece that has been cut, and the sea that it was part of.
pub data FreshCut { before: Sea, root: Size }

// These are only kept until the next frame, which starts to show them sinking.
var fresh_cuts: List<FreshCut> = []

// The part of a tick that has passed since the last one, by which the picture runs ahead.
pub var tick_part = 0.0

// A skipped decade is played out quickly.
pub live is_skipping = @timeline.is_skipping()

pub fn pass_time(seconds: F64) {
  rate = if @is_skipping { skipped_ticks_a_second } else { @pace.ticks_a_second }
  due = @tick_part + seconds * rate
  @tick_part = due - due.floor()
  ticks = due.floor().to_int_clamped()
  if ticks > 0 {
    @timeline.advance(ticks)
    @all_changes += 1
  }
}

pub fn set_pace(chosen: Pace) {
  @pace = chosen
  change(it => it.stop_skip())
}

pub fn skip_decade() {
  if @timeline.skip_decade() { count_hand_made_change() }
}

pub fn undo() {
  change(it => it.undo())
  @replacements += 1
}

pub fn clear_seabed() { show(opening.bare_sea(Random.below(1_000_000))) }

pub fn show(take other: Sea) {
  @timeline = Timeline(other)
  @replacements += 1
  count_hand_made_change()
}

pub fn settle(species: Species, x: Across) { change(it => it.settle(species, x)) }
pub fn shift_stone(stone: Size, x: Across) { change(it => it.shift_stone(stone, x)) }
pub fn set_tide(tide: Tide) { change(it => it.set_tide(tide)) }
pub fn set_lens(chosen: Lens) { @lens = chosen }

pub fn cut(root: Size) {
  @fresh_cuts.push(FreshCut { before: @sea, root })
  change(it => it.cut(root))
}

pub fn take_fresh_cuts() -> List<FreshCut> { replace(edit @fresh_cuts, []) }

fn change<E>(make_change: fn(edit Timeline) fails E) fails E {
  make_change(edit @timeline)
  count_hand_made_change()
}

fn count_hand_made_change() {
  @hand_made_changes += 1
  @all_changes += 1
}
