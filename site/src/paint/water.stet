// What moves in the water.
import browser
import random { Rng }
import ../drift { weight_of }
import ../sea { Sea, ending_ticks }
import ../sway
import ../snow { Flake }
import ../space { Vector }
import ./layer { Layer, Pen }

const flake_shapes = 16

// The pictures of flakes, from the finest to the heaviest.
pub type SnowBrush { shapes: List<Layer>, glint: Layer }

pub fn SnowBrush.new(scale: F64) -> SnowBrush {
  var rng = random.new(5), shapes = List<Layer>()
  for i in 0..flake_shapes {
    shapes.push(flake_layer((F64(i) / F64(flake_shapes - 1)).powi(3), scale, edit rng))
  }

  SnowBrush { shapes, glint: glint_layer(scale) }
}

fn glint_layer(scale: F64) -> Layer {
  layer = Layer(Vector { x: -18.0, y: -18.0 }, Vector { x: 36.0, y: 36.0 }, scale)
  glow = layer.pen.create_radial_gradient(0, 0, 0, 0, 0, 18)
  glow.add_color_stop(0, "rgb(255 255 245)")
  glow.add_color_stop(0.25, "rgb(255 240 200 / 0.55)")
  glow.add_color_stop(1, "rgb(255 220 170 / 0)")
  layer.pen.fill_style = glow
  layer.pen.fill_rect(-18, -18, 36, 36)
  layer
}

// A flake is a ragged clump of soft specks.
fn flake_layer(heft: F64, scale: F64, edit rng: Rng) -> Layer {
  reach = 4.5 + heft * 6.0
  layer = Layer(Vector { x: -reach, y: -reach }, Vector { x: reach, y: reach } * 2.0, scale * 2.0)
  for _ in 0..4 {
    speck = Vector { x: rng.float() - 0.5, y: rng.float() - 0.5 } * reach * 0.7
    glow = layer.pen.create_radial_gradient(speck.x, speck.y, 0, speck.x, speck.y, reach * 0.52)
    glow.add_color_stop(0, "rgb(228 240 235 / {0.26 + heft * 0.26})")
    glow.add_color_stop(1, "rgb(190 225 235 / 0)")
    layer.pen.fill_style = glow
    layer.pen.fill_rect(-reach, -reach, reach * 2.0, reach * 2.0)
  }

  layer
}

// Each flake is drawn partway along its last step, so that it glides from one tick to the next.
pub fn SnowBrush.paint(self, pen: Pen, flakes: [Flake], tick_part: F64) {
  for flake in flakes {
    @shape_of(flake).copy_to(pen, offset: flake.position + flake.velocity * (tick_part - 1.0))
  }
}

// A polyp glints as it catches a flake, and a flake that settles fades where it lies.
pub fn SnowBrush.paint_endings(self, pen: Pen, sea: Sea, tick_part: F64) {
  for ending in sea.endings {
    age = (F64(sea.reef.ticks - ending.tick - 1) + tick_part) / F64(ending_ticks)
    match ending.fate {
      :caught(polyp) if age < 0.4 => {
        pen.global_alpha = 1.0 - age / 0.4
        @glint.copy_to(pen, offset: sway.position_of(sea, sea.reef.coral.polyps[polyp], tick_part))
      }
      :settles if age < 1.0 => {
        pen.global_alpha = 1.0 - age
        @shape_of(ending.flake).copy_to(pen, offset: ending.flake.position)
      }
      else => {}
    }
  }

  pen.global_alpha = 1.0
}

fn SnowBrush.shape_of(self, flake: Flake) -> read Layer {
  @shapes[(weight_of(flake) * F64(flake_shapes)).to_int_clamped(0, flake_shapes - 1)]
}
