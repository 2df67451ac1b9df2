// Marks that are drawn over the scene to guide the visitor.
import browser
import math { tau }
import ../census { Colony }
import ../piece { Piece }
import ../sea { Sea }
import ../seabed { Stone }
import ../sway
import ../space { Vector }
import ./layer { Pen, add_curve, add_dot, add_line, fill, stroke }
import ./tint { Tint, tint_of }

// A colony of fewer polyps than this is easy to miss.
const seedling_size = 14

pub fn paint_pointer(pen: Pen, pointer: Vector) {
  pen.begin_path()
  add_dot(pen, pointer, 16.0)
  stroke(pen, "rgb(255 255 255 / 0.6)", 2.5)
}

// Shows the way that a larva would sink from the pointer.
pub fn paint_landing(pen: Pen, pointer: Vector, landing: Vector, tint: Tint) {
  pen.begin_path()
  add_line(pen, landing, pointer)
  pen.set_line_dash([1.0, 18.0])
  stroke(pen, tint.paler().css(opacity: 0.8), 4.5)
  pen.set_line_dash(List<F64>())
  paint_glow(pen, landing, 55.0, tint)
  pen.begin_path()
  add_dot(pen, landing - Vector { y: 6.0 }, 8.0)
  fill(pen, tint.css())
}

pub fn paint_seedlings(pen: Pen, colonies: [Colony]) {
  for colony in colonies {
    if colony.polyps >= seedling_size { continue }
    pen.global_alpha = 1.0 - F64(colony.polyps) / F64(seedling_size)
    paint_glow(pen, colony.spot.vector(), 90.0, tint_of(colony.species, colony.number))
  }

  pen.global_alpha = 1.0
}

fn paint_glow(pen: Pen, center: Vector, radius: F64, tint: Tint) {
  glow = pen.create_radial_gradient(center.x, center.y, 0, center.x, center.y, radius)
  glow.add_color_stop(0, tint.css(opacity: 0.55))
  glow.add_color_stop(1, tint.css(opacity: 0.0))
  pen.fill_style = glow
  pen.fill_rect(center.x - radius, center.y - radius, radius * 2.0, radius * 2.0)
}

// Outlines where a stone would have gone, had the coral allowed it.
pub fn paint_snag(pen: Pen, stone: Stone) {
  pen.begin_path()
  pen.ellipse(stone.center.x, stone.center.y, stone.half_width(), stone.radius, 0, 0, tau)
  fill(pen, "rgb(255 120 110 / 0.14)")
  pen.set_line_dash([14.0, 14.0])
  stroke(pen, "rgb(255 170 160 / 0.9)", 4.0)
  pen.set_line_dash(List<F64>())
}

pub fn paint_branch(pen: Pen, sea: Sea, branch: Size, tick_part: F64) {
  polyps = sea.reef.coral.polyps
  fork = polyps[polyps[branch].parent else branch]
  path = [fork] + polyps.filter(polyp => polyp.branch == branch)
  pen.begin_path()
  add_curve(pen, path.map(polyp => sway.position_of(sea, polyp, tick_part)))
  stroke(pen, "rgb(255 255 255 / 0.25)", 22.0)
  stroke(pen, "white", 7.0)
}

// No coral is this bright a green in any view, so the piece stands out in all of them.
pub fn paint_piece(pen: Pen, sea: Sea, piece: Piece, tick_part: F64) {
  polyps = sea.reef.coral.polyps
  pen.begin_path()
  for i, polyp in polyps {
    if not piece.takes[i] { continue }
    here = sway.position_of(sea, polyp, tick_part)
    inner = sway.position_of(sea, polyps[polyp.parent else i], tick_part)
    add_line(pen, if i == piece.root { here.toward(inner, 0.3) } else { inner }, here)
  }

  stroke(pen, "rgb(70 255 150 / 0.5)", 22.0)
  stroke(pen, "white", 7.0)
}
