// What the visitor is pointing at, and what they do with it.
import widgets/toasts
import ./space { Spot, Vector }
import ./species { Species }
import ./sway
import ./visit

const pointing_reach = 26.0
const keyboard_start = Vector { x: 1200.0, y: 900.0 }

pub var species = Species.fan

// Where the pointer is in the scene. The arrow keys move it too.
pub var pointer: Vector? = none

// Whether the pointer is still where it was when its larva settled.
pub var has_just_settled = false

// The branch that the pointer is on. Pointing at coral is for looking, and settles no larva.
pub live branch: Size? = branch_at(try @pointer)

// Where a larva would settle if it were let go now.
pub live landing: Spot? = if @branch is none { landing_below(try @pointer) } else { none }

fn branch_at(position: Vector) -> Size? {
  polyp = try sway.polyp_drawn_at(visit.sea, position, pointing_reach, visit.tick_part)
  visit.sea.reef.coral.polyps[polyp].branch
}

fn landing_below(position: Vector) -> Spot? {
  spot = visit.sea.reef.seabed.surface_at(position.spot().x)
  if visit.sea.reef.why_not_settle(spot) is none { spot } else { none }
}

pub fn choose(chosen: Species) { @species = chosen }

pub fn point_at(position: Vector?) {
  if position != @pointer { @has_just_settled = false }
  @pointer = position
}

pub fn move_pointer(step: Vector) {
  point_at(((@pointer else keyboard_start) + step).spot().vector())
}

pub fn release_larva() {
  position = @pointer else return move_pointer(Vector {})
  if @branch is not none { return }
  _ = visit.settle(@species, position.spot().x) catch refusal { return toasts.show(refusal.reason) }
  @has_just_settled = true
  offer_undo()
}

// Undoing goes back to the very moment before, so the offer is brief.
action offer_undo() {
  restart if running

  name = visit.colonies.last()?.name() else panic("no larva has settled")
  if await toasts.show_with_button("{name} has settled.", "Undo", duration: 6s) { visit.undo() }
}

task withdraw_undo {
  run while not visit.can_undo

  offer_undo.stop()
}
