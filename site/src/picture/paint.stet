// A pen, and the few shapes that everything is drawn with.
import browser
import math { tau }
import ../rules/geometry { Vector, at }
import ./camera { Camera }
import ./light { color }

pub type Pen = CanvasRenderingContext2D

pub fn size_of(canvas: HTMLCanvasElement) -> Vector {
  at(F64(max(1, canvas.client_width)), F64(max(1, canvas.client_height)))
}

pub fn sharpness() -> F64 { min(window.device_pixel_ratio, 2.0) }

// Gives a pen that draws in the bay's own units.
pub fn pen_for(canvas: HTMLCanvasElement, camera: Camera, dots_per_pixel: F64) -> Pen? {
  scale = camera.pixels_per_unit * dots_per_pixel
  dots = camera.span * scale
  (width, height) = (dots.x.round().to_int_clamped(1, 8000), dots.y.round().to_int_clamped(1, 8000))
  if canvas.width != width { canvas.width = width }
  if canvas.height != height { canvas.height = height }

  pen = try canvas.get_context("2d")
  pen.set_transform(scale, 0, 0, scale, -camera.corner.x * scale, -camera.corner.y * scale)
  pen.line_cap = :round
  pen.line_join = :round
  pen
}

pub fn follow(pen: Pen, points: [Vector]) {
  for i, point in points {
    if i == 0 { pen.move_to(point.x, point.y) } else { pen.line_to(point.x, point.y) }
  }
}

pub fn fill(pen: Pen, style: Str) {
  pen.fill_style = style
  pen.fill()
}

pub fn stroke(pen: Pen, style: Str, width: F64, dashes: List<F64> = []) {
  pen.stroke_style = style
  pen.line_width = width
  pen.set_line_dash(dashes)
  pen.stroke()
}

pub fn polygon(pen: Pen, points: [Vector], style: Str) {
  pen.begin_path()
  follow(pen, points)
  fill(pen, style)
}

pub fn line(pen: Pen, points: [Vector], style: Str, width: F64, dashes: List<F64> = []) {
  pen.begin_path()
  follow(pen, points)
  stroke(pen, style, width, dashes: dashes)
}

pub fn disc(pen: Pen, center: Vector, radius: F64, style: Str) {
  pen.begin_path()
  pen.arc(center.x, center.y, radius, 0, tau)
  fill(pen, style)
}

pub fn ring(pen: Pen, center: Vector, radius: F64, style: Str, width: F64, dashes: List<F64> = []) {
  pen.begin_path()
  pen.arc(center.x, center.y, radius, 0, tau)
  stroke(pen, style, width, dashes: dashes)
}

// A rectangle that stands on `foot`, which is the middle of its lower edge.
pub fn block(pen: Pen, foot: Vector, width: F64, height: F64, style: Str) {
  pen.fill_style = style
  pen.fill_rect(foot.x - width / 2.0, foot.y - height, width, height)
}

pub fn glow(pen: Pen, center: Vector, radius: F64, hex: Int, strength: F64) {
  halo = pen.create_radial_gradient(center.x, center.y, 0, center.x, center.y, radius)
  halo.add_color_stop(0, color(hex).css(alpha: strength))
  halo.add_color_stop(0.35, color(hex).css(alpha: strength * 0.35))
  halo.add_color_stop(1, color(hex).css(alpha: 0.0))
  pen.fill_style = halo
  pen.fill_rect(center.x - radius, center.y - radius, 2.0 * radius, 2.0 * radius)
}

// Words with an outline, so that they can be read over anything.
pub fn label(
  pen: Pen,
  text: Str,
  center: Vector,
  style: Str,
  font: Str = "600 17px system-ui, sans-serif",
  outline: Str = "rgb(12 20 44 / 0.7)",
) {
  pen.font = font
  pen.text_align = :center
  pen.text_baseline = :middle
  pen.stroke_style = outline
  pen.line_width = 4
  pen.set_line_dash(List<F64>())
  pen.stroke_text(text, center.x, center.y)
  pen.fill_style = style
  pen.fill_text(text, center.x, center.y)
}
