// The sea that's on show, and the passing of time in it.
import ./census
import ./keeping
import ./lens { Lens }
import ./opening
import ./sea { Sea, Tide, ticks_a_year }
import ./space { Across }
import ./species { Species }
import ./timeline { Timeline }

pub table Pace | ticks_a_second: F64 {
  paused       | 0.0
  gentle       | 15.0
  swift        | 60.0
}

const skipped_ticks_a_second = 200.0

var timeline = Timeline(keeping.opening_sea())
pub live sea = @timeline.sea
pub live colonies = census.colonies_of(@sea.reef)
pub live can_undo = @timeline.can_undo()
pub live year = @sea.reef.ticks / ticks_a_year

// This goes up whenever another sea takes the place of the one on show.
pub var edition = 0

// This goes up with every change to the sea.
pub var revision = 0

// This goes up with everything that's done to the sea, but not as time passes in it.
pub var deeds = 0

pub var pace = if Window.matches_media("(prefers-reduced-motion: reduce)") {
  Pace.paused
} else {
  Pace.gentle
}

pub var lens = Lens.natural

// A piece that has been cut, and the sea that it was part of.
pub data Offcut { before: Sea, root: Size }

// These are only kept until the next frame, which starts to show them sinking.
var offcuts: List<Offcut> = []

// The part of a tick that has passed since the last one, by which the picture runs ahead.
pub var tick_part = 0.0

// A skipped decade is played out quickly.
pub live is_skipping = @timeline.is_skipping()

pub fn pass_time(seconds: F64) {
  rate = if @is_skipping { skipped_ticks_a_second } else { @pace.ticks_a_second }
  due = @tick_part + seconds * rate
  @tick_part = due - due.floor()
  ticks = due.floor().to_int_clamped()
  if ticks > 0 {
    @timeline.advance(ticks)
    @revision += 1
  }
}

pub fn set_pace(chosen: Pace) {
  @pace = chosen
  change(it => it.stop_skip())
}

pub fn skip_decade() {
  if @timeline.skip_decade() { note_deed() }
}

pub fn undo() {
  change(it => it.undo())
  @edition += 1
}

pub fn clear_seabed() { show(opening.bare_sea(Random.below(1_000_000))) }

pub fn show(take other: Sea) {
  @timeline = Timeline(other)
  @edition += 1
  note_deed()
}

pub fn settle(species: Species, x: Across) { change(it => it.settle(species, x)) }
pub fn shift_stone(stone: Size, x: Across) { change(it => it.shift_stone(stone, x)) }
pub fn set_tide(tide: Tide) { change(it => it.set_tide(tide)) }
pub fn set_lens(chosen: Lens) { @lens = chosen }

pub fn cut(root: Size) {
  @offcuts.push(Offcut { before: @sea, root })
  change(it => it.cut(root))
}

pub fn take_offcuts() -> List<Offcut> { replace(edit @offcuts, []) }

fn change<E>(make_change: fn(edit Timeline) fails E) fails E {
  make_change(edit @timeline)
  note_deed()
}

fn note_deed() {
  @deeds += 1
  @revision += 1
}
