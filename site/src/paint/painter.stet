// Puts each frame together, and keeps the layers that it's made from.
import browser
import ../census { Colony }
import ../sea { Sea }
import ../sway
import ./colony { colony_layer }
import ./ground
import ./layer { Layer, Pen }
import ./tint { tint_of }
import ./water { SnowBrush }

// A colony's picture, and how many polyps it had then.
data Portrait { layer: Layer, polyps: Int, frame: Int }

pub type Painter {
  pub readonly scale: F64,
  backdrop: Layer,
  mud: Layer,
  stones: List<Layer>,
  snow: SnowBrush,
  portraits: Map<Size, Portrait> = Map(),
  frame: Int = 0,
}

// A painter suits one seabed at one size. `scale` is in pixels to the millimeter.
pub fn Painter.new(sea: Sea, scale: F64) -> Painter {
  seabed = sea.reef.seabed
  Painter {
    scale,
    backdrop: ground.backdrop(scale),
    mud: ground.mud(seabed, scale),
    stones: seabed.stones.map(stone => ground.stone_layer(stone, scale)),
    snow: SnowBrush(scale),
  }
}

pub fn Painter.paint(edit self, pen: Pen, sea: Sea, colonies: [Colony], tick_part: F64) {
  @frame += 1
  @refresh_portraits(sea, colonies)
  pen.set_transform(@scale, 0, 0, @scale, 0, 0)
  @backdrop.copy_to(pen)
  @snow.paint(pen, sea.reef.snow.drifting, tick_part)
  @paint_coral(pen, sea, tick_part)
  @paint_stones(pen, sea)
  @mud.copy_to(pen)
}

fn Painter.paint_coral(self, pen: Pen, sea: Sea, tick_part: F64) {
  for foot, portrait in @portraits {
    lean = sway.lean_of(sea, foot, tick_part)
    pen.save()
    pen.transform(1, 0, -lean, 1, lean * F64(sea.reef.coral.polyps[foot].spot.y), 0)
    portrait.layer.copy_to(pen)
    pen.restore()
  }
}

fn Painter.paint_stones(self, pen: Pen, sea: Sea) {
  for i, stone in sea.reef.seabed.stones { @stones[i].copy_to(pen, offset: stone.center.vector()) }
}

// A large colony is slow to paint, so of those that have grown, just the one that has waited
// longest is painted again in a frame.
fn Painter.refresh_portraits(edit self, sea: Sea, colonies: [Colony]) {
  for colony in colonies {
    if not @portraits.has(colony.foot) { @paint_portrait(sea, colony) }
  }

  outdated = colonies.filter(colony => @portraits.get(colony.foot)?.polyps != colony.polyps)
  if outdated.min_by(colony => @portraits.get(colony.foot)?.frame else 0) is some(colony) {
    @paint_portrait(sea, colony)
  }
}

fn Painter.paint_portrait(edit self, sea: Sea, colony: Colony) {
  tint = tint_of(colony.species, colony.number)
  layer = colony_layer(sea.reef.coral.polyps, colony.foot, tint, @scale)
  @portraits[colony.foot] = Portrait { layer, polyps: colony.polyps, frame: @frame }
}
