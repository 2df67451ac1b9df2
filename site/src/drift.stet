// Where the snow comes from, and how it travels. Speeds are in millimeters a tick.
import random { Rng }
import ./coral { tentacle_reach }
import ./current { Current }
import ./neighborhood { Neighborhood }
import ./reef { Reef }
import ./snow { Fate, Flake }
import ./space { Vector, scene_width }

const flakes_a_tick = 6.0
const usual_sinking = 5.0
const eddy_speed = 2.2

// A polyp has this chance each tick of holding a flake that's within its reach.
const catch_chance = 0.16

// From 0 for the finest flake to 1 for the heaviest. The golden ratio spreads them out evenly.
pub fn weight_of(flake: Flake) -> F64 {
  turns = F64(flake.number) * 0.6180339887
  turns - turns.floor()
}

// Returns where this tick's new flakes appear. Besides those from above, the current brings some in
// at the side, so that the snow is as thick there as anywhere else.
pub fn new_flakes(reef: Reef, flow: F64, edit rng: Rng) -> List<Vector> {
  width = F64(scene_width)
  side = if flow > 0.0 { 0 } else { scene_width }
  depth = F64(reef.seabed.floor_at(side))
  from_side = flakes_a_tick * flow.abs() * depth / (usual_sinking * width)

  var found = List<Vector>()
  for _ in 0..whole_number_near(flakes_a_tick, edit rng) {
    found.push(Vector { x: rng.float() * width })
  }

  for _ in 0..whole_number_near(from_side, edit rng) {
    found.push(Vector { x: F64(side), y: rng.float() * depth })
  }

  found
}

fn whole_number_near(average: F64, edit rng: Rng) -> Int {
  (average + rng.float()).floor().to_int_clamped(0, 1000)
}

pub fn fate_of(
  flake: Flake,
  reef: Reef,
  current: Current,
  flow: F64,
  neighborhood: Neighborhood,
  edit rng: Rng,
) -> Fate {
  claim reef.is_lawful(flake.position, result)

  position = flake.position
  if not (0.0 <= position.x <= F64(scene_width)) { return :leaves }
  if reef.seabed.is_solid(position.spot()) { return :settles }
  if neighborhood.nearest(tentacle_reach, position) is some(polyp)
      and rng.chance(catch_chance)
      and reef.can_catch(polyp, position) {
    return :caught(polyp)
  }

  sinking = Vector { y: usual_sinking * (0.7 + 0.6 * weight_of(flake)) }
  :drifts(current.velocity_at(position) * flow + eddy_at(position, reef.ticks) + sinking)
}

// Slow swirls keep the snow from falling in straight lines. Each part of the motion is the same all
// along its own direction, so the swirls never gather the flakes into clumps.
fn eddy_at(position: Vector, ticks: Size) -> Vector {
  time = F64(ticks)
  Vector {
    x: eddy_speed * wave(position.y * 0.002 + time * 0.005),
    y: eddy_speed * 0.5 * wave(position.x * 0.0014 - time * 0.0037),
  }
}

// This swings between -1 and 1 once a turn, much as a sine does, and takes far less time.
fn wave(turns: F64) -> F64 {
  phase = (turns - turns.floor()) * 2.0 - 1.0
  4.0 * phase * (1.0 - phase.abs())
}
