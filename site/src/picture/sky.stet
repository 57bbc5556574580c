// The eastern sky. The sun is setting behind the viewer, and the full moon rises over the town.
import browser
import math { tau }
import ../rules/geometry { at, blend, ramp }
import ./camera { Camera }
import ./contours { horizon }
import ./light { Light, color, scatter }
import ./paint { Pen }

pub fn draw(pen: Pen, camera: Camera, light: Light) {
  top = min(camera.corner.y, 0.0)
  air = pen.create_linear_gradient(0, top, 0, horizon)
  air.add_color_stop(0, light.between(0x4c93c4, 0x363a7c, 0x080d2a).css())
  air.add_color_stop(0.6, light.between(0x9cbccb, 0xa85f8c, 0x1a1f50).css())
  air.add_color_stop(1, light.between(0xf7cf98, 0xf99a6c, 0x48386c).css())
  pen.fill_style = air
  pen.fill_rect(camera.corner.x, top, camera.span.x, horizon - top + 1.0)

  draw_stars(pen, top, light)
  moon = at(1235.0, blend(300.0, 70.0, light.dusk.sqrt()))
  if moon.y < horizon { draw_moon(pen, moon, ramp(horizon - moon.y, 20.0, 60.0)) }
  draw_clouds(pen, light)
}

fn draw_stars(pen: Pen, top: F64, light: Light) {
  for i in 0..90 {
    shine = ramp(light.dusk, 0.45 + 0.35 * scatter(i, 4), 1.0) * blend(0.4, 1.0, scatter(i, 17))
    place = at(blend(-300.0, 1800.0, scatter(i, 5)), blend(top, 150.0, scatter(i, 6)))
    if shine > 0.0 {
      paint.block(pen, place, 2.0, 2.0, color(0xffffff).css(alpha: shine))
    }
  }
}

fn draw_moon(pen: Pen, center: geometry.Vector, shine: F64) {
  paint.glow(pen, center, 95.0, 0xffeccb, 0.5 * shine)
  paint.disc(pen, center, 21.0, color(0xfff3d9).css(alpha: shine))
  for (x, y, radius) in [(-6.0, -6.0, 5.5), (7.0, 1.0, 4.0), (-2.0, 9.0, 3.0)] {
    paint.disc(pen, center + at(x, y), radius, color(0xeedcbf).css(alpha: shine))
  }
}

fn draw_clouds(pen: Pen, light: Light) {
  tint = light.between(0xfff4dc, 0xffa98f, 0x3d3f78).css(alpha: 0.3)
  for i in 0..9 {
    (x, y) = (-250.0 + 240.0 * F64(i), blend(25.0, 140.0, scatter(i, 7)))
    for layer in 0..3 {
      pen.begin_path()
      pen.ellipse(
        x + 70.0 * scatter(i, layer),
        y + 6.0 * F64(layer),
        45.0 + 30.0 * F64(layer),
        5,
        0,
        0,
        tau,
      )
      paint.fill(pen, tint)
    }
  }
}
