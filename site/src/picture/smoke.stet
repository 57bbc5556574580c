// The grills and their plumes. A plume lies along the wind at its grill, and is longer the harder
// that blows.
import browser
import page { Rect }
import ../rules/clock
import ../rules/geometry { Vector, at, ramp, toward }
import ../rules/grills { Grill }
import ../rules/signs { Sign }
import ./light { Light, color, scatter }
import ./paint { Pen }

const puffs_per_plume = 44

fn reach(plume: Sign) -> Vector {
  toward(plume.wind.downwind()) * (30.0 + 12.0 * plume.wind.knots)
}

// A chain of boxes over the body of a plume, from its grill to where it fades out. Its length is
// the wind's strength, so it can't be read unless they all show.
pub fn outline(plume: Sign) -> List<Rect> {
  link = reach(plume) * (0.95 / 6.0)
  List.filled_by(6, i => {
    (from, to) = (plume.place + link * F64(i), plume.place + link * F64(i + 1))
    Rect {
      x: min(from.x, to.x) - 6.0,
      y: min(from.y, to.y) - 6.0,
      width: link.x.abs() + 12.0,
      height: link.y.abs() + 12.0,
    }
  })
}

pub fn draw_plume(pen: Pen, light: Light, plume: Sign) {
  along = reach(plume)
  across = toward(plume.wind.from + 90.0)

  // A shadow under the smoke lets it be seen against the white houses too.
  paint.polygon(
    pen,
    [
      plume.place,
      plume.place + along * 0.7 + across * 11.0,
      plume.place + along * 0.9,
      plume.place + along * 0.7 - across * 11.0,
    ],
    "rgb(30 25 50 / 0.12)",
  )
  gray = light.between(0xf2f0f4, 0xf6e4e6, 0xc9cdea)
  for i in 0..puffs_per_plume {
    age = (F64(i) / F64(puffs_per_plume) + light.seconds * 0.3).floor_mod(1.0)
    curl =
      3.5 * (age * 9.0 - light.seconds * 2.0 + plume.place.x).sin() + 14.0 * (scatter(i, 15) - 0.5)
    tint = color(0xffb060).mixed(gray, ramp(age, 0.0, 0.35))
    radius = 2.5 + age * (7.0 + 8.0 * scatter(i, 16))
    paint.disc(
      pen,
      plume.place + along * age + across * (curl * age),
      radius,
      tint.css(alpha: 0.55 * (1.0 - age).pow(1.4)),
    )
  }
}

pub fn draw_grill(pen: Pen, light: Light, grill: Grill, tick: Int) {
  paint.block(pen, grill.place + at(0.0, 7.0), 13.0, 6.0, light.falling_on(0x33282a))
  if tick < grill.lit_at { return }

  flicker = (light.seconds * 11.0 + grill.place.x).sin()
  paint.glow(pen, grill.place, 30.0 + 26.0 * light.dusk + 2.0 * flicker, 0xff8c32, 0.75)
  draw_flame(pen, grill.place, 6.0, flicker, "#ff7a2e")
  draw_flame(pen, grill.place, 3.2, -flicker, "#fff0a8")
}

fn draw_flame(pen: Pen, base: Vector, size: F64, flicker: F64, style: Str) {
  paint.polygon(
    pen,
    [
      base + at(-size, 2.0),
      base + at(flicker, -size * (1.7 + 0.25 * flicker)),
      base + at(size, 2.0),
    ],
    style,
  )
}

// A ring and a name draw the eye to a grill that has just been lit.
pub fn announce(pen: Pen, grill: Grill, tick: Int) {
  minutes_lit = clock.minutes(tick - grill.lit_at)
  if grill.lit_at == 0 or minutes_lit > 3.5 { return }

  pen.global_alpha = 1.0 - ramp(minutes_lit, 0.0, 1.5)
  paint.ring(pen, grill.place, 10.0 + 45.0 * minutes_lit, "#ffd9a0", 3.0)
  pen.global_alpha = 1.0 - ramp(minutes_lit, 2.5, 3.5)
  paint.label(pen, "{grill.cook}'s grill", grill.place + at(0.0, 28.0), "#ffe2b0")
  pen.global_alpha = 1
}
