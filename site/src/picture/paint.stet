// The few shapes that everything is drawn with.
import browser
import math { tau }
import ../rules/geometry { Vector }
import ./light { color }

pub type Pen = CanvasRenderingContext2D

pub fn follow(pen: Pen, points: [Vector]) {
  for i, point in points {
    if i == 0 { pen.move_to(point.x, point.y) } else { pen.line_to(point.x, point.y) }
  }
}

pub fn fill(pen: Pen, style: Str) {
  pen.fill_style = style
  pen.fill()
}

pub fn stroke(pen: Pen, style: Str, width: F64, dashes: List<F64> = []) {
  pen.stroke_style = style
  pen.line_width = width
  pen.set_line_dash(dashes)
  pen.stroke()
}

pub fn polygon(pen: Pen, points: [Vector], style: Str) {
  pen.begin_path()
  follow(pen, points)
  fill(pen, style)
}

pub fn line(pen: Pen, points: [Vector], style: Str, width: F64, dashes: List<F64> = []) {
  pen.begin_path()
  follow(pen, points)
  stroke(pen, style, width, dashes: dashes)
}

pub fn disc(pen: Pen, center: Vector, radius: F64, style: Str) {
  pen.begin_path()
  pen.arc(center.x, center.y, radius, 0, tau)
  fill(pen, style)
}

pub fn ring(pen: Pen, center: Vector, radius: F64, style: Str, width: F64, dashes: List<F64> = []) {
  pen.begin_path()
  pen.arc(center.x, center.y, radius, 0, tau)
  stroke(pen, style, width, dashes: dashes)
}

// A rectangle that stands on `foot`, which is the middle of its lower edge.
pub fn block(pen: Pen, foot: Vector, width: F64, height: F64, style: Str) {
  pen.fill_style = style
  pen.fill_rect(foot.x - width / 2.0, foot.y - height, width, height)
}

pub fn glow(pen: Pen, center: Vector, radius: F64, hex: Int, strength: F64) {
  halo = pen.create_radial_gradient(center.x, center.y, 0, center.x, center.y, radius)
  halo.add_color_stop(0, color(hex).css(alpha: strength))
  halo.add_color_stop(0.35, color(hex).css(alpha: strength * 0.35))
  halo.add_color_stop(1, color(hex).css(alpha: 0.0))
  pen.fill_style = halo
  pen.fill_rect(center.x - radius, center.y - radius, 2.0 * radius, 2.0 * radius)
}

// Words with an outline, so that they can be read over anything.
pub fn label(
  pen: Pen,
  text: Str,
  center: Vector,
  style: Str,
  font: Str = "600 17px system-ui, sans-serif",
  outline: Str = "rgb(12 20 44 / 0.7)",
) {
  pen.font = font
  pen.text_align = :center
  pen.text_baseline = :middle
  pen.stroke_style = outline
  pen.line_width = 4
  pen.set_line_dash(List<F64>())
  pen.stroke_text(text, center.x, center.y)
  pen.fill_style = style
  pen.fill_text(text, center.x, center.y)
}
