// Coral leans a little with the water. That's only for show, and the rules know nothing of it.
import ./coral { Polyp, seed_of }
import ./sea { Sea }
import ./space { Vector }
import ./stars { Star }

const furthest_sway = 55.0

// Returns how far a colony is pushed sideways for each millimeter above its foot.
pub fn lean_of(sea: Sea, foot: Size, tick_part: F64) -> F64 {
  give = match sea.reef.coral.polyps[foot].species {
    :fan => 1.0
    :whip => 2.0
    :thicket => 0.2
  }

  time = F64(sea.reef.ticks) + tick_part
  phase = F64(seed_of(sea.reef.coral.polyps, foot))
  give * (sea.flow * 0.0025 + 0.007 * (time * 0.08 + phase).sin())
}

// Returns where a polyp is drawn.
pub fn position_of(sea: Sea, polyp: Polyp, tick_part: F64) -> Vector {
  height = F64(sea.reef.coral.polyps[polyp.foot].spot.y - polyp.spot.y)
  polyp.spot.vector() + Vector { x: height * lean_of(sea, polyp.foot, tick_part) }
}

pub fn star_position(sea: Sea, star: Star, tick_part: F64) -> Vector {
  match star.place {
    :on_seabed(_, _) => star.spot(sea.reef.coral, sea.reef.seabed).vector()
    :on_polyp(polyp) => position_of(sea, sea.reef.coral.polyps[polyp], tick_part)
  }
}

// Returns the polyp that's drawn nearest to `position`, unless none is drawn within `radius`.
pub fn polyp_drawn_at(sea: Sea, position: Vector, radius: F64, tick_part: F64) -> Size? {
  var nearest: Size? = none, least = radius
  for neighbor in sea.neighborhood.within(radius + furthest_sway, position) {
    distance =
      (position_of(sea, sea.reef.coral.polyps[neighbor.polyp], tick_part) - position).length()
    if distance <= least { (nearest, least) = (neighbor.polyp, distance) }
  }

  nearest
}
