// The picture of one colony, or of a piece of one.
import browser
import ../coral { Polyp }
import ../lens { shade_colors }
import ../piece { Piece }
import ../space { Vector }
import ../species { Species }
import ./layer { Layer, Pen, add_dot, add_line, fill, stroke }
import ./tint { Tint }

// The picture stretches this far past the outermost polyps.
const margin = 40.0

// Polyps are drawn in batches, by how many others each one holds up.
const girths = 12

// Sizes are in millimeters.
data Build { twig: F64, trunk: F64, tentacle: F64, cup: F64 }

fn build_of(species: Species) -> Build {
  match species {
    :fan => Build { twig: 4.0, trunk: 24.0, tentacle: 7.5, cup: 2.3 }
    :whip => Build { twig: 3.5, trunk: 15.0, tentacle: 13.0, cup: 2.4 }
    :thicket => Build { twig: 7.0, trunk: 26.0, tentacle: 11.0, cup: 4.6 }
  }
}

// A polyp, with the stretch of skeleton that runs through it.
data Joint { polyp: Size, start: Vector, bend: Vector, center: Vector, end: Vector, girth: Int }

// Paints the polyp at `root`, and all that grew from it.
pub fn colony_layer(polyps: [Polyp], root: Size, tint: Tint, scale: F64) -> Layer {
  joints = joints_of(polyps, root)
  build = build_of(polyps[root].species)
  layer = layer_around(joints, scale)
  batches = List.filled_by(girths, girth => joints.filter(joint => joint.girth == girth))
  paint_skeleton(layer.pen, joints, tint.css(opacity: 0.07), 34.0)
  for girth, batch in batches {
    age = F64(girth) / F64(girths - 1)
    paint_tentacles(layer.pen, batch, build, tint.paler().css(opacity: 0.6 - age * 0.55))
  }

  for girth, batch in batches {
    age = F64(girth) / F64(girths - 1)
    width = build.twig + (build.trunk - build.twig) * age * age
    paint_skeleton(layer.pen, batch, tint.aged(age).css(), width)
    paint_cups(layer.pen, batch, build, tint.aged(age).paler().css(opacity: 0.9 - age * 0.7))
  }

  layer
}

// Paints the same plainly, with each polyp in the shade that's at its place in `shades`.
pub fn shaded_layer(polyps: [Polyp], root: Size, shades: [Int], scale: F64) -> Layer {
  joints = joints_of(polyps, root)
  layer = layer_around(joints, scale)
  for shade, color in shade_colors {
    paint_skeleton(layer.pen, joints.filter(joint => shades[joint.polyp] == shade), color, 9.0)
  }

  layer
}

fn joints_of(polyps: [Polyp], root: Size) -> List<Joint> {
  piece = Piece(polyps, root)
  var loads = List.filled(polyps.size, 1), joints = List<Joint>()
  for i, polyp in reverse polyps {
    if not piece.takes[i] { continue }
    center = polyp.spot.vector()
    girth = (F64(loads[i]).log2() * 1.15).to_int_clamped(0, girths - 1)
    parent = polyp.parent else {
      base = center + Vector { y: 10.0 }
      joints.push(Joint { polyp: i, start: base, bend: base, center, end: center, girth })
      continue
    }

    loads[parent] += loads[i]
    bend = polyps[parent].spot.vector()
    start = bend.toward(polyps[polyps[parent].parent else parent].spot.vector(), 0.5)
    end = if loads[i] == 1 { center } else { center.toward(bend, 0.5) }
    joints.push(Joint { polyp: i, start, bend, center, end, girth })
  }

  joints
}

fn layer_around(joints: [Joint], scale: F64) -> Layer {
  var low = joints[0].center, high = joints[0].center
  for joint in joints {
    low = Vector { x: min(low.x, joint.center.x), y: min(low.y, joint.center.y) }
    high = Vector { x: max(high.x, joint.center.x), y: max(high.y, joint.center.y) }
  }

  border = Vector { x: margin, y: margin }
  Layer(low - border, high - low + border * 2.0, scale)
}

fn paint_skeleton(pen: Pen, joints: [Joint], color: Str, width: F64) {
  pen.begin_path()
  for joint in joints {
    pen.move_to(joint.start.x, joint.start.y)
    pen.quadratic_curve_to(joint.bend.x, joint.bend.y, joint.end.x, joint.end.y)
  }

  stroke(pen, color, width)
}

fn paint_tentacles(pen: Pen, joints: [Joint], build: Build, color: Str) {
  pen.begin_path()
  for joint in joints {
    heading = (joint.center - joint.bend).angle()
    for turn in [-1.6, -0.8, 0.0, 0.8, 1.6] {
      add_line(pen, joint.center, joint.center + Vector.at_angle(heading + turn) * build.tentacle)
    }
  }

  stroke(pen, color, 1.6)
}

fn paint_cups(pen: Pen, joints: [Joint], build: Build, color: Str) {
  pen.begin_path()
  for joint in joints { add_dot(pen, joint.center, build.cup) }

  fill(pen, color)
}
