// The water's far background, the mud and the stones.
import browser
import math { tau }
import random
import ../seabed { Seabed, Stone }
import ../space { Vector, scene_height, scene_width }
import ./layer { Layer, Pen, add_dot, fill, stroke }

const width = F64(scene_width)
const height = F64(scene_height)

pub fn backdrop(scale: F64) -> Layer {
  layer = Layer(Vector {}, Vector { x: width, y: height }, scale)
  pen = layer.pen
  lamplight = pen.create_radial_gradient(width / 2.0, 1250, 0, width / 2.0, 1150, 1750)
  lamplight.add_color_stop(0, "#10405a")
  lamplight.add_color_stop(0.45, "#0a253d")
  lamplight.add_color_stop(1, "#030914")
  pen.fill_style = lamplight
  pen.fill_rect(0, 0, width + 10.0, height + 10.0)
  for i in 0..3 { paint_ridge(pen, F64(i)) }

  layer
}

fn paint_ridge(pen: Pen, nearness: F64) {
  pen.begin_path()
  pen.move_to(0, height)
  for step in 0..=140 {
    x = F64(step) * width / 140.0
    swell = (x * 0.0017 + nearness * 2.3 + 1.0).sin() + 0.35 * (x * 0.0053 + nearness * 4.0).sin()
    crags = 6.0 * (x * 0.021 + nearness).sin() * (x * 0.0081).sin()
    pen.line_to(x, 1130.0 + nearness * 105.0 + swell * (95.0 - nearness * 25.0) + crags)
  }

  pen.line_to(width, height)
  fill(pen, "rgb(3 14 27 / {0.14 + nearness * 0.07})")
}

pub fn mud(seabed: Seabed, scale: F64) -> Layer {
  top = F64(seabed.floor.min() else 0) - 10.0
  layer = Layer(Vector { y: top }, Vector { x: width, y: height - top }, scale)
  pen = layer.pen
  shade = pen.create_linear_gradient(0, top, 0, height)
  shade.add_color_stop(0, "#3d5866")
  shade.add_color_stop(0.45, "#1a2d3b")
  shade.add_color_stop(1, "#050c16")
  pen.begin_path()
  for x in 0..=scene_width by 40 { pen.line_to(x, seabed.floor_at(x)) }

  stroke(pen, "rgb(160 200 210 / 0.35)", 5.0)
  pen.line_to(width, height + 10.0)
  pen.line_to(0, height + 10.0)
  pen.fill_style = shade
  pen.fill()
  scatter_grit(pen, seabed)
  layer
}

fn scatter_grit(pen: Pen, seabed: Seabed) {
  var rng = random.new(1)
  for _ in 0..1500 {
    x = rng.below(scene_width)
    depth = rng.float().powi(2)
    center = Vector { x: F64(x), y: F64(seabed.floor_at(x)) + 4.0 + depth * 130.0 }
    pen.begin_path()
    add_dot(pen, center, 0.8 + rng.float().powi(6) * 4.0)
    fill(pen, "rgb(190 215 220 / {0.3 * (1.0 - depth) * rng.float()})")
  }
}

// The stone is painted with its center at the origin.
pub fn stone_layer(stone: Stone, scale: F64) -> Layer {
  reach = Vector { x: F64(stone.half_width()), y: F64(stone.radius) }
  layer = Layer(reach * -1.1, reach * 2.2, scale)
  pen = layer.pen
  pen.begin_path()
  for step in 0..=48 {
    angle = F64(step) * tau / 48.0
    bulge = 1.01 + 0.022 * (angle * 3.0 + reach.x).sin() + 0.012 * (angle * 5.0 + reach.y).sin()
    pen.line_to(angle.cos() * reach.x * bulge, angle.sin() * reach.y * bulge)
  }

  shade =
    pen.create_radial_gradient(-reach.x * 0.2, -reach.y * 1.1, 0, 0, -reach.y * 0.6, reach.x * 1.2)
  shade.add_color_stop(0, "#7f98a3")
  shade.add_color_stop(0.45, "#3c5263")
  shade.add_color_stop(1, "#111d2b")
  pen.fill_style = shade
  pen.fill()
  pen.clip()
  stroke(pen, "rgb(170 205 220 / 0.16)", 5.0)
  speckle(pen, reach, stone.radius)
  layer
}

fn speckle(pen: Pen, reach: Vector, seed: Int) {
  var rng = random.new(seed)
  for i in 0..seed * 3 {
    center = Vector {
      x: (rng.float() * 2.0 - 1.0) * reach.x,
      y: (rng.float() * 2.0 - 1.0) * reach.y,
    }

    pen.begin_path()
    add_dot(pen, center, 1.0 + rng.float().powi(5) * 7.0)
    fill(pen, if i % 3 == 0 { "rgb(200 225 230 / 0.09)" } else { "rgb(4 12 22 / 0.16)" })
  }
}
