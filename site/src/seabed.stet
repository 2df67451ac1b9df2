// The sea floor, and the stones that are piled on it.
import math { tau }
import random
import ./space { Across, Down, Spot, scene_height, scene_width }

const floor_step = 40
const floor_points = scene_width / floor_step + 2

// A stone rolls for as long as each step sideways takes it down by more than `steepest_rest`.
const roll_step = 10
const steepest_rest = 3

// Coral is held by rock that's no further below it than this.
const foothold_depth = 10

pub type Radius = Int where 40 <= it <= 140

// A stone is an ellipse. Its radius is half its height, and it's half as wide again as it's tall.
// `turn` is how many stones were laid before it, and it can only rest on those.
pub data Stone { center: Spot, radius: Radius, turn: Int }

pub fn Stone.half_width(self) -> Int { @radius * 3 / 2 }

pub fn Stone.covers(self, spot: Spot) -> Bool {
  (across, down) = (spot.x - @center.x, spot.y - @center.y)
  4 * across * across + 9 * down * down < 9 * @radius * @radius
}

pub fn Stone.holds(self, spot: Spot) -> Bool { @covers(just_below(spot)) }

fn just_below(spot: Spot) -> Spot {
  Spot { x: spot.x, y: min(spot.y + foothold_depth, scene_height) }
}

// Returns the top at `x` of an ellipse of a stone's shape, or none if it doesn't stretch that far.
fn top_of(center: Spot, radius: Int, x: Int) -> Int? {
  across = F64(x - center.x) / 1.5
  if across.abs() >= F64(radius) { return none }
  center.y - (F64(radius * radius) - across * across).sqrt().ceil().to_int_clamped(0, scene_height)
}

pub type Floor = List<Down> where it.size == floor_points

pub data Seabed { floor: Floor, stones: List<Stone> = [] }

pub fn Seabed.flat(level: Down) -> Seabed { Seabed { floor: List.filled(floor_points, level) } }

// Makes a gently rolling floor with no stones on it.
pub fn Seabed.rolling(seed: Int) -> Seabed {
  var rng = random.new(seed)
  (swell, ripple) = (rng.float() * tau, rng.float() * tau)
  floor = List.filled_by(floor_points, i => {
    level = 1440.0 + 38.0 * (F64(i) * 0.1 + swell).sin() + 11.0 * (F64(i) * 0.29 + ripple).sin()
    Down(level.to_int_clamped(0, scene_height))
  })

  Seabed { floor }
}

pub fn Seabed.floor_at(self, x: Across) -> Int {
  (left, right) = (@floor[x / floor_step], @floor[x / floor_step + 1])
  left + (right - left) * (x % floor_step) / floor_step
}

pub fn Seabed.is_solid(self, spot: Spot) -> Bool {
  spot.y >= @floor_at(spot.x) or @stones.any(stone => stone.covers(spot))
}

pub fn Seabed.holds(self, spot: Spot) -> Bool { @is_solid(just_below(spot)) }

// Returns where something small that sinks straight down at `x` comes to rest.
pub fn Seabed.surface_at(self, x: Across) -> Spot {
  var level = @floor_at(x)
  for stone in @stones {
    level = min(level, top_of(stone.center, stone.radius, x) else level)
  }

  Spot { x, y: (level - 1).clamp(0, scene_height) }
}

// Whether `to` is straight below `from` through open water, and on the first stone or mud there.
pub spec fn Seabed.is_fall(self, from: Spot, to: Spot) -> Bool {
  to.x == from.x
    and to.y >= from.y
    and (every y: Down { y < from.y or y > to.y or not @is_solid(Spot { x: to.x, y }) })
    and (to.y == scene_height or @is_solid(Spot { x: to.x, y: to.y + 1 }))
}

// Returns where something small that's let go at `start` comes to rest. If that's inside stone or
// mud, it climbs straight up and out.
pub fn Seabed.rest_from(self, start: Spot) -> Spot {
  claim if not @is_solid(start) { @is_fall(start, result) }

  var y = start.y
  while y > 0 and @is_solid(Spot { ..start, y }) { y -= 1 }

  while y < scene_height and not @is_solid(Spot { ..start, y: y + 1 }) { y += 1 }

  Spot { ..start, y }
}

pub fn Seabed.overhangs(self, spot: Spot) -> Bool {
  @stones.any(stone => stone.center.y < spot.y and stone.covers(Spot { ..spot, y: stone.center.y }))
}

// Whether there's open water below the rock that holds `spot`.
pub fn Seabed.is_hollow_under(self, spot: Spot) -> Bool {
  any y in just_below(spot).y..=scene_height { not @is_solid(Spot { ..spot, y }) }
}

// Returns the level of a stone's center once it's been lowered at `x`. It sinks some way into the
// mud, and nestles a little into other stones.
fn Seabed.level_for(self, radius: Radius, x: Across) -> Int {
  var level = @floor_at(x) - radius / 2
  for stone in @stones {
    level = min(level, top_of(stone.center, (stone.radius + radius) * 7 / 8, x) else level)
  }

  level
}

// Lowers a stone at `x`, and lets it roll off anything too steep to rest on.
pub fn Seabed.drop_stone(edit self, radius: Radius, x: Across) {
  var at = x
  while @downhill(radius, at) is some(next) { at = next }

  center = Spot { x: at, y: @level_for(radius, at).clamp(0, scene_height) }
  @stones.push(Stone { center, radius, turn: @stones.size })
}

fn Seabed.downhill(self, radius: Radius, x: Across) -> Across? {
  for step in [-roll_step, roll_step] {
    next = Across.of(x + step) else continue
    if @level_for(radius, next) > @level_for(radius, x) + steepest_rest { return next }
  }

  none
}

// Returns the seabed as it would be if one stone were pulled out and lowered at `x`. Those that
// rested on it tumble first. Every stone keeps its place in the list.
pub fn Seabed.with_stone_at(self, moved: Int, x: Across) -> Seabed {
  require 0 <= moved < @stones.size
  claim result.floor == @floor and result.stones.size == @stones.size
  claim every i, stone in @stones { result.stones[i].radius == stone.radius }

  var order = List.filled_by(@stones.size, i => i)
  order.sort_by(i => (i == moved, @stones[i].turn))
  var pile = Seabed { floor: @floor }, stones = @stones
  for turn, i in order {
    pile.drop_stone(@stones[i].radius, if i == moved { x } else { @stones[i].center.x })
    stones[i] = pile.stones[turn]
  }

  Seabed { floor: @floor, stones }
}
