// The water, and the ground that shows through it or stands out of it.
import browser
import math { tau }
import ../rules/bay
import ../rules/geometry { Vector, at, blend }
import ./camera { Camera }
import ./contours { horizon, trace_ground, trace_shoals }
import ./light { Light, scatter }
import ./paint { Pen }

pub fn draw(pen: Pen, camera: Camera, light: Light, tide: F64, draft: F64) {
  draw_deep_water(pen, camera, light)
  draw_shallows(pen, camera, light, tide, draft)
  draw_dry_ground(pen, camera, light, tide)
  draw_coral_heads(pen, light, tide, draft)
  draw_nets(pen, light)
}

fn draw_deep_water(pen: Pen, camera: Camera, light: Light) {
  water = pen.create_linear_gradient(0, horizon, 0, bay.height)
  water.add_color_stop(0, light.between(0x3fa9ae, 0xa06e8e, 0x2a3466).css())
  water.add_color_stop(0.4, light.between(0x157f96, 0x35548a, 0x142450).css())
  water.add_color_stop(1, light.between(0x0b527a, 0x17305f, 0x0a1436).css())
  pen.fill_style = water
  pen.fill_rect(camera.corner.x, horizon, camera.span.x, bay.height)
}

const ripples: List<Vector> = List
  .filled_by(
    420,
    i => at(
      blend(-250.0, bay.width + 250.0, scatter(i, 2)),
      blend(300.0, bay.height, scatter(i, 3)),
    ),
  )
  .filter(place => bay.bed_height(place) == 0.0)

// Ripples come and go in place, so that they give away nothing about the wind.
pub fn draw_ripples(pen: Pen, light: Light) {
  pen.begin_path()
  for i, place in ripples {
    swell = (light.seconds * (0.5 + scatter(i, 1)) + F64(i)).sin()
    if swell < 0.1 { continue }

    reach = swell * 14.0 * place.y / bay.height
    pen.move_to(place.x - reach, place.y)
    pen.quadratic_curve_to(place.x, place.y + swell * 3.0, place.x + reach, place.y)
  }

  paint.stroke(pen, light.between(0xfff0c0, 0xffb497, 0x7f95d8).css(alpha: 0.26), 1.4)
}

// Water pales as it shoals. The line of surf is exactly where the player's keel would touch.
fn draw_shallows(pen: Pen, camera: Camera, light: Light, tide: F64, draft: F64) {
  for level in [0.0, 0.45, 0.9, 1.4, 1.9] {
    if level >= tide - draft { break }

    trace_ground(pen, camera, level)
    paint.fill(pen, light.between(0x5fdcc8, 0x55b4b4, 0x2f7290).css(alpha: 0.17))
  }

  trace_ground(pen, camera, tide - draft)
  surf = light.between(0xffffff, 0xffeee4, 0xbfd2f2)
  paint.stroke(pen, surf.css(alpha: 0.16), 11.0)
  paint.stroke(pen, surf.css(alpha: 0.9), 3.5)
  paint.fill(pen, light.between(0x93e2cb, 0x7fb9b2, 0x35668a).css())
}

fn draw_dry_ground(pen: Pen, camera: Camera, light: Light, tide: F64) {
  trace_ground(pen, camera, tide)
  paint.fill(pen, light.falling_on(0xdcc79a))
  trace_ground(pen, camera, tide + 0.45)
  paint.fill(pen, light.falling_on(0xf8e8c0))
  trace_ground(pen, camera, 4.5)
  paint.fill(pen, light.falling_on(0x5d8a4e))
  trace_ground(pen, camera, 6.6)
  paint.fill(pen, light.falling_on(0x4a7646))
  trace_shoals(pen, tide + 0.3, shoal => shoal.ground == :coral)
  paint.fill(pen, light.falling_on(0xb08d74))
}

fn draw_coral_heads(pen: Pen, light: Light, tide: F64, draft: F64) {
  dry = [light.falling_on(0x7d5c52), light.falling_on(0xd98f7a), light.falling_on(0x94745c)]
  wet = light.falling_on(0x2f7f80, alpha: 0.4)
  for n, shoal in bay.shoals {
    if shoal.ground != :coral { continue }

    for i in 0..30 {
      share = scatter(i, n).sqrt() * 0.85
      if share + 0.08 > shoal.share_above(tide - draft) { continue }

      place = shoal.center + shoal.foot(tau * scatter(i, n + 20)) * share
      style = if share < shoal.share_above(tide) { dry[i % 3] } else { wet }
      paint.disc(pen, place, 1.6 + 2.8 * scatter(i, n + 40), style)
    }
  }
}

// A wide window shows more sea than a boat may sail on, so lines of net floats mark the limits.
fn draw_nets(pen: Pen, light: Light) {
  for x in [-6.0, bay.width + 6.0] {
    net = [at(x, bay.beach_y(x, 2.0)), at(x, bay.height)]
    paint.line(pen, net, light.falling_on(0xffffff, alpha: 0.35), 1.2)
    paint.line(pen, net, light.falling_on(0xffa060), 6.0, dashes: [0.1, 22.0])
  }
}
