// The sea that's on show, and the passing of time in it.
import ./census
import ./opening

const ticks_a_second = 15.0

pub var sea = opening.first_sea()
pub live colonies = census.colonies_of(@sea.reef)

// The part of a tick that has passed since the last one, by which the picture runs ahead.
pub var tick_part = 0.0

pub fn pass_time(seconds: F64) {
  due = @tick_part + seconds * ticks_a_second
  @sea.advance(due.floor().to_int_clamped())
  @tick_part = due - due.floor()
}
