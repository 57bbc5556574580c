// Stone Town's waterfront: its houses, its landmarks and its palms.
import browser
import math { pi }
import ../rules/bay
import ../rules/geometry { Vector, at, blend, ramp, toward }
import ./light { Light, color, scatter }
import ./paint { Pen }

pub fn draw(pen: Pen, light: Light) {
  for i in 0..60 {
    draw_palm(pen, light, at(-440.0 + 40.0 * F64(i) + 25.0 * scatter(i, 8), 218.0), i)
  }

  draw_spire(pen, light, at(1012.0, 222.0), 84.0)
  draw_spire(pen, light, at(1040.0, 222.0), 84.0)
  draw_minaret(pen, light, at(452.0, 222.0))
  for i in 0..25 {
    draw_house(pen, light, at(245.0 + 42.0 * F64(i), 222.0), i, 40.0, 0xb9a48e)
  }

  for i in 0..9 {
    draw_house(pen, light, at(260.0 + 45.0 * F64(i), 236.0), i + 30, 22.0, 0xfff4e0)
  }

  for i in 0..6 {
    draw_house(pen, light, at(1010.0 + 46.0 * F64(i), 236.0), i + 50, 22.0, 0xfff4e0)
  }

  draw_house_of_wonders(pen, light, at(720.0, 236.0))
  draw_fort(pen, light, at(895.0, 236.0))
  draw_stalls(pen, light)
  draw_jetty(pen, light)
  draw_groves(pen, light)
}

fn window_color(light: Light, index: Int) -> Text {
  lit_at = 0.25 + scatter(index, 9)
  light.between(0x6a5548, 0x4a3440, 0x1c1c38)
    .mixed(color(0xffcf70), ramp(light.dusk, lit_at, lit_at + 0.02))
    .css()
}

fn draw_house(pen: Pen, light: Light, foot: Vector, index: Int, least_height: F64, wall: Int) {
  (width, height) = (32.0 + 12.0 * scatter(index, 10), least_height + 26.0 * scatter(index, 11))
  paint.block(pen, foot, width, height, light.falling_on([wall, wall, 0xe3bd94][index % 3]))
  paint.block(pen, foot + at(width / 2.0 - 2.0, 0.0), 4.0, height, "rgb(40 20 40 / 0.16)")

  (eaves, half) = (foot - at(0.0, height), width / 2.0)
  roof = [at(-half - 3.0, 0.0), at(-half + 7.0, -8.0), at(half - 7.0, -8.0), at(half + 3.0, 0.0)]
  if index % 4 != 1 {
    paint.polygon(
      pen,
      roof.map(corner => eaves + corner),
      light.falling_on([0xa8583c, 0x86655a][index % 2]),
    )
  }

  for floor in 0..(height / 14.0).to_int_clamped(1, 4) {
    for column in 0..3 {
      sill = eaves + at(10.0 * F64(column) - 11.0, 11.0 + 13.0 * F64(floor))
      paint.block(pen, sill, 4.0, 7.0, window_color(light, index * 12 + floor * 3 + column))
    }
  }
}

// The sultan's palace has three storeys of verandas under a clock tower.
fn draw_house_of_wonders(pen: Pen, light: Light, foot: Vector) {
  (white, roof) = (light.falling_on(0xffffff), light.falling_on(0x8c5a4a))
  veranda = light.between(0x9c8a7c, 0xb87858, 0xe8a858).css()
  paint.block(pen, foot, 22.0, 122.0, white)
  paint.block(pen, foot - at(0.0, 96.0), 30.0, 3.0, roof)
  paint.polygon(
    pen,
    [at(-15.0, -122.0), at(0.0, -142.0), at(15.0, -122.0)].map(corner => foot + corner),
    roof,
  )
  paint.polygon(
    pen,
    [at(-72.0, -69.0), at(-48.0, -82.0), at(48.0, -82.0), at(72.0, -69.0)].map(
      corner => foot + corner
    ),
    roof,
  )
  paint.disc(pen, foot - at(0.0, 110.0), 6.0, veranda)
  paint.block(pen, foot, 130.0, 69.0, veranda)
  for floor in 0..4 {
    paint.block(pen, foot - at(0.0, 22.0 * F64(floor)), 138.0, 5.0, white)
  }

  for pillar in 0..11 {
    paint.block(pen, foot + at(13.0 * F64(pillar) - 65.0, 0.0), 3.0, 69.0, white)
  }
}

fn draw_fort(pen: Pen, light: Light, foot: Vector) {
  draw_battlements(pen, foot, 12, 28.0, light.falling_on(0xb08862))
  for x in [-66.0, 66.0] {
    draw_battlements(pen, foot + at(x, 0.0), 4, 44.0, light.falling_on(0xc79c70))
  }

  pen.begin_path()
  pen.ellipse(foot.x, foot.y, 8, 19, 0, pi, 0)
  paint.fill(pen, window_color(light, 3))
}

fn draw_battlements(pen: Pen, foot: Vector, merlons: Int, height: F64, stone: Str) {
  width = 9.0 * F64(merlons) - 4.0
  paint.block(pen, foot, width, height, stone)
  for i in 0..merlons {
    paint.block(pen, foot + at(9.0 * F64(i) + 2.5 - width / 2.0, 0.0), 5.0, height + 5.0, stone)
  }
}

fn draw_spire(pen: Pen, light: Light, foot: Vector, height: F64) {
  top = foot - at(0.0, height)
  paint.block(pen, foot, 15.0, height, light.falling_on(0xf0d9ac))
  paint.polygon(
    pen,
    [top - at(9.0, 0.0), top - at(0.0, 30.0), top + at(9.0, 0.0)],
    light.falling_on(0xb5714e),
  )
  paint.block(pen, top + at(0.0, 17.0), 4.0, 11.0, light.falling_on(0x6a5548))
}

fn draw_minaret(pen: Pen, light: Light, foot: Vector) {
  white = light.falling_on(0xfff8ea)
  paint.disc(pen, foot - at(0.0, 104.0), 7.5, light.falling_on(0x58a08c))
  paint.block(pen, foot, 1.5, 120.0, light.falling_on(0x58a08c))
  paint.block(pen, foot, 13.0, 101.0, white)
  paint.block(pen, foot - at(0.0, 80.0), 21.0, 5.0, white)
}

// Awnings line the promenade, each with a lamp that's lit as the light goes.
fn draw_stalls(pen: Pen, light: Light) {
  paint.block(pen, at(bay.landing.x, 259.0), 620.0, 23.0, light.falling_on(0xe2c9a0))
  paint.block(pen, at(bay.landing.x, 264.0), 620.0, 6.0, light.falling_on(0x9a8068))
  for i in 0..14 {
    foot = at(464.0 + 44.0 * F64(i), 254.0)
    awning = [at(-15.0, -13.0), at(-10.0, -21.0), at(10.0, -21.0), at(15.0, -13.0)]
    paint.block(pen, foot, 23.0, 13.0, light.between(0x7a5a40, 0xe09850, 0xffc468).css())
    paint.block(pen, foot, 25.0, 5.0, light.falling_on(0x5c3d28))
    paint.polygon(
      pen,
      awning.map(corner => foot + corner),
      light.falling_on([0xe8523f, 0xffc23d, 0x35b0a2][i % 3]),
    )
    paint.glow(pen, foot - at(0.0, 8.0), 42.0, 0xffb347, 0.55 * light.dusk)
    draw_stroller(
      pen,
      light,
      foot + at(22.0 + 16.0 * (light.seconds / 3.0 + F64(i * i)).sin(), 4.0),
    )
  }
}

fn draw_stroller(pen: Pen, light: Light, foot: Vector) {
  paint.block(pen, foot, 3.5, 8.0, light.falling_on(0x3d2c3c))
  paint.disc(pen, foot - at(0.0, 10.0), 1.9, light.falling_on(0x3d2c3c))
}

fn draw_jetty(pen: Pen, light: Light) {
  end = bay.landing - at(0.0, 10.0)
  paint.block(pen, end + at(0.0, 3.0), 56.0, 14.0, light.falling_on(0x4d3524))
  paint.block(pen, end, 56.0, 12.0, light.falling_on(0xb98a58))
  paint.block(pen, end, 24.0, 54.0, light.falling_on(0xb98a58))
  for plank in 2..9 {
    paint.block(pen, end - at(0.0, 6.0 * F64(plank)), 24.0, 1.0, "rgb(50 30 20 / 0.35)")
  }
}

fn draw_groves(pen: Pen, light: Light) {
  for i in 0..76 {
    x = bay.landing.x + blend(480.0, 1150.0, scatter(i, 12)) * [1.0, -1.0][i % 2]
    draw_palm(pen, light, at(x, blend(245.0, bay.shore_y(x) - 22.0, F64(i) / 76.0)), i)
  }

  for island in bay.shoals.filter(shoal => shoal.ground == :island) {
    for i, offset in [at(4.0, -13.0), at(-20.0, -5.0), at(25.0, -3.0)] {
      draw_palm(pen, light, island.center + offset, i)
    }
  }
}

fn draw_palm(pen: Pen, light: Light, foot: Vector, index: Int) {
  crown = foot + at(14.0 * scatter(index, 13) - 7.0, -20.0 - 14.0 * scatter(index, 14))
  pen.begin_path()
  pen.move_to(foot.x, foot.y)
  pen.quadratic_curve_to(foot.x, crown.y + 10.0, crown.x, crown.y)
  paint.stroke(pen, light.falling_on(0x5e4630), 2.0)

  pen.begin_path()
  for degrees in [-125.0, -90.0, -45.0, 40.0, 85.0, 125.0] {
    frond = toward(degrees) * 13.0
    pen.move_to(crown.x, crown.y)
    pen.quadratic_curve_to(
      crown.x + frond.x * 0.6,
      crown.y + frond.y * 0.5 - 6.0,
      crown.x + frond.x,
      crown.y + frond.y,
    )
  }

  paint.stroke(pen, light.falling_on([0x24502f, 0x2f6238][index % 2]), 2.8)
}
