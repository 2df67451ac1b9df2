// Where a polyp would like to put its next bud. This is all that makes a fan look like a fan, and
// the reef still has the last word.
import random { Rng }
import ./coral { Polyp, seed_of }
import ./neighborhood { Neighborhood }
import ./space { Spot, Vector, scene_width }
import ./species { Species }

const stride = 16.5

// A growing tip leans away from whatever polyps are this near.
const sensing_range = 52.0

// Above this level is open water, which a wide window may not show.
const ceiling = 340

data Habit {
  // The chances that a polyp with enough saved tries to bud in a given month.
  tip_chance: F64,
  fork_chance: F64,
  // Only a whip keeps its forks to the bottom of its main stem.
  forks_anywhere: Bool = true,
  fork_angle: F64,
  // How much a tip turns upward, away from its foot, away from its neighbors, and at random.
  rise: F64,
  spread: F64,
  shyness: F64,
  wander: F64,
  // How far a bud stays from all but its closest kin.
  spacing: F64,
}

fn habit_of(species: Species) -> Habit {
  match species {
    :fan => Habit {
      tip_chance: 0.25,
      fork_chance: 0.22,
      fork_angle: 0.8,
      rise: 0.1,
      spread: 0.3,
      shyness: 0.2,
      wander: 0.12,
      spacing: 18.5,
    }
    :whip => Habit {
      tip_chance: 0.3,
      fork_chance: 0.15,
      forks_anywhere: false,
      fork_angle: 0.95,
      rise: 0.13,
      spread: 0.0,
      shyness: 0.12,
      wander: 0.05,
      spacing: 18.0,
    }
    :thicket => Habit {
      tip_chance: 0.25,
      fork_chance: 0.2,
      fork_angle: 1.1,
      rise: 0.06,
      spread: 0.35,
      shyness: 0.3,
      wander: 0.42,
      spacing: 22.0,
    }
  }
}

// Returns none if the polyp won't try this month, or doesn't like the place that it picked.
pub fn propose_bud(
  polyps: [Polyp],
  parent: Size,
  neighborhood: Neighborhood,
  edit rng: Rng,
) -> Spot? {
  polyp = polyps[parent]
  habit = habit_of(polyp.species)
  var angle = heading_of(polyps, polyp).angle()
  if neighborhood.is_tip(parent) {
    if not rng.chance(habit.tip_chance) { return none }
    angle = steer(polyps, parent, habit, neighborhood).angle()
  } else {
    if not (may_fork(polyp, habit) and rng.chance(habit.fork_chance)) { return none }
    angle += if rng.chance(0.5) { habit.fork_angle } else { -habit.fork_angle }
  }

  position = polyp.spot.vector() + Vector.at_angle(angle + rng.normal() * habit.wander) * stride
  is_crowded = neighborhood.within(habit.spacing, position)
    .any(neighbor => { not is_close_kin(polyps, parent, neighbor.polyp) })

  spot = position.spot()
  if not is_crowded and is_in_view(spot, seed_of(polyps, polyp.branch), polyps[polyp.foot].spot) {
    spot
  } else {
    none
  }
}

fn may_fork(polyp: Polyp, habit: Habit) -> Bool {
  polyp.depth >= 2 and (habit.forks_anywhere or (polyp.branch == polyp.foot and polyp.depth <= 9))
}

// Each branch stops a different way short of the scene's edges, so old coral doesn't look clipped.
// A colony that settled nearer a side than that may still grow straight up.
fn is_in_view(spot: Spot, seed: Size, foot: Spot) -> Bool {
  margin = 20 + seed * 37 % 130
  spot.y >= ceiling + margin and from_side(spot) >= min(margin, from_side(foot) - 10)
}

fn from_side(spot: Spot) -> Int { min(spot.x, scene_width - spot.x) }

fn heading_of(polyps: [Polyp], polyp: Polyp) -> Vector {
  parent = polyp.parent else return Vector.at_angle(0.0)
  (polyp.spot.vector() - polyps[parent].spot.vector()).unit()
}

fn steer(polyps: [Polyp], tip: Size, habit: Habit, neighborhood: Neighborhood) -> Vector {
  polyp = polyps[tip]
  position = polyp.spot.vector()
  var away = Vector {}
  for neighbor in neighborhood.within(sensing_range, position) {
    offset = position - neighbor.position
    away += offset.unit() * (2.0 - 2.0 * offset.length() / sensing_range)
  }

  heading_of(polyps, polyp)
    + Vector.at_angle(0.0) * habit.rise
    + (position - polyps[polyp.foot].spot.vector()).unit() * habit.spread
    + away * habit.shyness
}

fn is_close_kin(polyps: [Polyp], polyp: Size, other: Size) -> Bool {
  other == polyp or polyps[other].parent == polyp
}
