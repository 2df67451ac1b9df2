// Puts each frame together, and keeps the layers that it's made from.
import browser
import ../census { Colony }
import ../coral { number_of }
import ../lens { Lens }
import ../sea { Sea }
import ../space { Vector }
import ../sway
import ./colony { colony_layer, shaded_layer }
import ./flow { paint_flow }
import ./ground
import ./layer { Layer, Pen }
import ./marks
import ./star { paint_star }
import ./tint { tint_of }
import ./water { SnowBrush }

// A colony's picture is out of date once any of these has changed.
data Likeness { polyps: Int, lens: Lens, shading_month: Size? }

data Portrait { layer: Layer, likeness: Likeness, frame: Int }

// A piece that has been cut sinks this many millimeters as it fades, even in a pause.
const sinking_depth = 170.0
const sinking_seconds = 2.0

// It keeps the lean that it had as it was cut. `progress` runs from 0 to 1.
data Sinking { layer: Layer, lean: F64, foot_y: F64, progress: F64 = 0.0 }

pub type Painter {
  pub readonly scale: F64,
  backdrop: Layer,
  mud: Layer,
  stones: List<Layer>,
  snow: SnowBrush,
  portraits: Map<Size, Portrait> = Map(),
  // How many polyps had been cut away when the portraits were painted.
  polyps_cut: Size = 0,
  sinking: List<Sinking> = [],
  // Stones and stars move in jumps, and are drawn gliding after where they really are.
  stone_positions: List<Vector> = [],
  star_positions: List<Vector> = [],
  flow_opacity: F64 = 0.0,
  frame: Int = 0,
}

// A painter suits one seabed at one size. `scale` is in pixels to the millimeter.
pub fn Painter.new(sea: Sea, scale: F64) -> Painter {
  seabed = sea.reef.seabed
  Painter {
    scale,
    backdrop: ground.backdrop(scale),
    mud: ground.mud(seabed, scale),
    stones: seabed.stones.map(stone => ground.stone_layer(stone, scale)),
    snow: SnowBrush(scale),
  }
}

// `before` is the sea just before the piece at `root` was cut.
pub fn Painter.let_sink(edit self, before: Sea, root: Size, lens: Lens, tick_part: F64) {
  foot = before.reef.coral.polyps[root].foot
  @sinking.push(Sinking {
    layer: picture_of(before, root, lens, @scale),
    lean: sway.lean_of(before, foot, tick_part),
    foot_y: F64(before.reef.coral.polyps[foot].spot.y),
  })
}

// Moves what's drawn on by `seconds`.
pub fn Painter.glide(edit self, sea: Sea, tick_part: F64, seconds: F64, shows_flow: Bool) {
  @flow_opacity = (@flow_opacity + seconds * if shows_flow { 5.0 } else { -1.5 }).clamp(0.0, 1.0)
  stones = sea.reef.seabed.stones.map(stone => stone.center.vector())
  stars = sea.reef.stars.map(star => sway.star_position(sea, star, tick_part))
  @stone_positions = glided(@stone_positions, stones, seconds * 22.0)
  @star_positions = glided(@star_positions, stars, seconds * 7.0)
  for edit piece in @sinking { piece.progress += seconds / sinking_seconds }

  @sinking.retain(piece => piece.progress < 1.0)
}

fn glided(positions: [Vector], goals: [Vector], pull: F64) -> List<Vector> {
  List.filled_by(
    goals.size,
    i => (positions.get(i) else goals[i]).toward(goals[i], 1.0 - (-pull).exp()),
  )
}

pub fn Painter.paint(
  edit self,
  pen: Pen,
  sea: Sea,
  colonies: [Colony],
  lens: Lens,
  tick_part: F64,
) {
  @frame += 1
  @refresh_portraits(sea, colonies, lens)
  pen.set_transform(@scale, 0, 0, @scale, 0, 0)
  @backdrop.copy_to(pen)
  if @flow_opacity > 0.0 { paint_flow(pen, sea, tick_part, @flow_opacity) }
  @snow.paint(pen, sea.reef.snow.drifting, tick_part)
  marks.paint_seedlings(pen, colonies)
  @paint_coral(pen, sea, tick_part)
  for i, position in @stone_positions { @stones[i].copy_to(pen, offset: position) }

  @mud.copy_to(pen)
  @snow.paint_endings(pen, sea, tick_part)
  for i, position in @star_positions {
    paint_star(pen, position, i, F64(sea.reef.ticks) + tick_part)
  }
}

fn Painter.paint_coral(self, pen: Pen, sea: Sea, tick_part: F64) {
  for foot, portrait in @portraits {
    lean = sway.lean_of(sea, foot, tick_part)
    paint_leaning(pen, portrait.layer, lean, F64(sea.reef.coral.polyps[foot].spot.y))
  }

  for piece in @sinking {
    pen.save()
    pen.global_alpha = 1.0 - piece.progress
    pen.translate(0, sinking_depth * piece.progress * (0.5 + 0.5 * piece.progress))
    paint_leaning(pen, piece.layer, piece.lean, piece.foot_y)
    pen.restore()
  }
}

fn paint_leaning(pen: Pen, layer: Layer, lean: F64, foot_y: F64) {
  pen.save()
  pen.transform(1, 0, -lean, 1, lean * foot_y, 0)
  layer.copy_to(pen)
  pen.restore()
}

// A large colony is slow to paint. So of those that have only grown or fed, just the one that has
// waited longest is painted again in a frame.
fn Painter.refresh_portraits(edit self, sea: Sea, colonies: [Colony], lens: Lens) {
  // A cut has to show at once, and may have moved any colony's foot in the list.
  polyps_cut = sea.reef.coral.cut_away.polyps
  if polyps_cut != @polyps_cut { (@portraits, @polyps_cut) = (Map(), polyps_cut) }

  for colony in colonies {
    if @portraits.get(colony.foot)?.likeness.lens != lens { @paint_portrait(sea, colony, lens) }
  }

  outdated = colonies.filter(it => @portraits.get(it.foot)?.likeness != likeness_of(sea, it, lens))
  if outdated.min_by(it => @portraits.get(it.foot)?.frame else 0) is some(colony) {
    @paint_portrait(sea, colony, lens)
  }
}

fn likeness_of(sea: Sea, colony: Colony, lens: Lens) -> Likeness {
  shading_month = if lens is :feeding | :age { some(sea.reef.month()) } else { none }
  Likeness { polyps: colony.polyps, lens, shading_month }
}

fn Painter.paint_portrait(edit self, sea: Sea, colony: Colony, lens: Lens) {
  @portraits[colony.foot] = Portrait {
    layer: picture_of(sea, colony.foot, lens, @scale),
    likeness: likeness_of(sea, colony, lens),
    frame: @frame,
  }
}

fn picture_of(sea: Sea, root: Size, lens: Lens, scale: F64) -> Layer {
  polyps = sea.reef.coral.polyps
  tint = tint_of(polyps[root].species, number_of(polyps, polyps[root].foot))
  match lens.shades(sea.reef) {
    some(shades) => shaded_layer(polyps, root, shades, scale)
    none => colony_layer(polyps, root, tint, scale)
  }
}
