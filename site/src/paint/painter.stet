// Puts each frame together, and keeps the layers that it's made from.
import browser
import ../census { Colony }
import ../sea { Sea }
import ../space { Vector }
import ../sway
import ./colony { colony_layer }
import ./flow { paint_flow }
import ./ground
import ./layer { Layer, Pen }
import ./marks
import ./star { paint_star }
import ./tint { tint_of }
import ./water { SnowBrush }

// A colony's picture, and how many polyps it had then.
data Portrait { layer: Layer, polyps: Int, frame: Int }

pub type Painter {
  pub readonly scale: F64,
  backdrop: Layer,
  mud: Layer,
  stones: List<Layer>,
  snow: SnowBrush,
  portraits: Map<Size, Portrait> = Map(),
  // Stones and stars move in jumps, and are drawn gliding after where they really are.
  stone_positions: List<Vector> = [],
  star_positions: List<Vector> = [],
  flow_opacity: F64 = 0.0,
  frame: Int = 0,
}

// A painter suits one seabed at one size. `scale` is in pixels to the millimeter.
pub fn Painter.new(sea: Sea, scale: F64) -> Painter {
  seabed = sea.reef.seabed
  Painter {
    scale,
    backdrop: ground.backdrop(scale),
    mud: ground.mud(seabed, scale),
    stones: seabed.stones.map(stone => ground.stone_layer(stone, scale)),
    snow: SnowBrush(scale),
  }
}

// Moves what's drawn on by `seconds`.
pub fn Painter.glide(edit self, sea: Sea, tick_part: F64, seconds: F64, shows_flow: Bool) {
  @flow_opacity = (@flow_opacity + seconds * if shows_flow { 5.0 } else { -1.5 }).clamp(0.0, 1.0)
  stones = sea.reef.seabed.stones.map(stone => stone.center.vector())
  stars = sea.reef.stars.map(star => sway.star_position(sea, star, tick_part))
  @stone_positions = glided(@stone_positions, stones, seconds * 22.0)
  @star_positions = glided(@star_positions, stars, seconds * 7.0)
}

fn glided(positions: [Vector], goals: [Vector], pull: F64) -> List<Vector> {
  List.filled_by(
    goals.size,
    i => (positions.get(i) else goals[i]).toward(goals[i], 1.0 - (-pull).exp()),
  )
}

pub fn Painter.paint(edit self, pen: Pen, sea: Sea, colonies: [Colony], tick_part: F64) {
  @frame += 1
  @refresh_portraits(sea, colonies)
  pen.set_transform(@scale, 0, 0, @scale, 0, 0)
  @backdrop.copy_to(pen)
  if @flow_opacity > 0.0 { paint_flow(pen, sea, tick_part, @flow_opacity) }
  @snow.paint(pen, sea.reef.snow.drifting, tick_part)
  marks.paint_seedlings(pen, colonies)
  @paint_coral(pen, sea, tick_part)
  for i, position in @stone_positions { @stones[i].copy_to(pen, offset: position) }

  @mud.copy_to(pen)
  @snow.paint_endings(pen, sea, tick_part)
  for i, position in @star_positions {
    paint_star(pen, position, i, F64(sea.reef.ticks) + tick_part)
  }
}

fn Painter.paint_coral(self, pen: Pen, sea: Sea, tick_part: F64) {
  for foot, portrait in @portraits {
    lean = sway.lean_of(sea, foot, tick_part)
    pen.save()
    pen.transform(1, 0, -lean, 1, lean * F64(sea.reef.coral.polyps[foot].spot.y), 0)
    portrait.layer.copy_to(pen)
    pen.restore()
  }
}

// A large colony is slow to paint, so of those that have grown, just the one that has waited
// longest is painted again in a frame.
fn Painter.refresh_portraits(edit self, sea: Sea, colonies: [Colony]) {
  for colony in colonies {
    if not @portraits.has(colony.foot) { @paint_portrait(sea, colony) }
  }

  outdated = colonies.filter(colony => @portraits.get(colony.foot)?.polyps != colony.polyps)
  if outdated.min_by(colony => @portraits.get(colony.foot)?.frame else 0) is some(colony) {
    @paint_portrait(sea, colony)
  }
}

fn Painter.paint_portrait(edit self, sea: Sea, colony: Colony) {
  tint = tint_of(colony.species, colony.number)
  layer = colony_layer(sea.reef.coral.polyps, colony.foot, tint, @scale)
  @portraits[colony.foot] = Portrait { layer, polyps: colony.polyps, frame: @frame }
}
