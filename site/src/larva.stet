// The tool that settles a larva.
import widgets/toasts
import ./hand
import ./space { Spot, Vector }
import ./undo
import ./visit

// Whether the aim is still where it was when its larva settled.
pub var has_just_settled = false

// Where a larva would settle if it were let go now.
pub live landing: Spot? = if hand.branch is none and not hand.is_pruning {
  landing_below(try hand.aim)
} else {
  none
}

fn landing_below(position: Vector) -> Spot? {
  spot = visit.sea.reef.seabed.surface_at(position.spot().x)
  if visit.sea.reef.why_not_settle(spot) is none { spot } else { none }
}

pub fn note_new_aim() { @has_just_settled = false }

// Lets a larva go at the aim.
pub fn release() {
  position = hand.aim else return
  if hand.branch is not none { return }
  _ = visit.settle(hand.species, position.spot().x) catch refusal {
    return toasts.show(refusal.reason)
  }

  @has_just_settled = true
  name = visit.colonies.last()?.name() else panic("no larva has settled")
  undo.offer("{name} has settled.")
}
