// Pictures that are painted once out of sight, and then copied to the screen for each frame.
import browser
import math { tau }
import ../space { Vector }

pub type Pen = CanvasRenderingContext2D

// Its pen draws in the scene's own millimeters.
pub type Layer { canvas: HTMLCanvasElement, pub readonly pen: Pen, corner: Vector, size: Vector }

// `scale` is in pixels to the millimeter.
pub fn Layer.new(corner: Vector, size: Vector, scale: F64) -> Layer {
  canvas = document.create_element("canvas")
  canvas.width = (size.x * scale).ceil()
  canvas.height = (size.y * scale).ceil()
  pen = pen_of(canvas)
  pen.set_transform(scale, 0, 0, scale, -corner.x * scale, -corner.y * scale)
  Layer {
    canvas,
    pen,
    corner,
    size: Vector { x: F64(canvas.width), y: F64(canvas.height) } / scale,
  }
}

pub fn Layer.copy_to(self, pen: Pen, offset: Vector = Vector {}) {
  pen.draw_image(@canvas, @corner.x + offset.x, @corner.y + offset.y, @size.x, @size.y)
}

pub fn pen_of(canvas: HTMLCanvasElement) -> Pen {
  pen = canvas.get_context("2d") else panic("this browser can't draw on a canvas")
  pen.line_cap = :round
  pen.line_join = :round
  pen
}

pub fn add_line(pen: Pen, from: Vector, to: Vector) {
  pen.move_to(from.x, from.y)
  pen.line_to(to.x, to.y)
}

pub fn add_dot(pen: Pen, center: Vector, radius: F64) {
  pen.move_to(center.x + radius, center.y)
  pen.arc(center.x, center.y, radius, 0, tau)
}

// Adds a smooth curve that starts and ends on the given points, and passes near those between.
pub fn add_curve(pen: Pen, points: [Vector]) {
  first = points.first() else return
  pen.move_to(first.x, first.y)
  for i in 1..points.size {
    end = points[i].toward(points[min(i + 1, points.size - 1)], 0.5)
    pen.quadratic_curve_to(points[i].x, points[i].y, end.x, end.y)
  }
}

pub fn stroke(pen: Pen, color: Str, width: F64) {
  pen.stroke_style = color
  pen.line_width = width
  pen.stroke()
}

pub fn fill(pen: Pen, color: Str) {
  pen.fill_style = color
  pen.fill()
}
