// Colors, and what the failing light does to them.
import ../rules/geometry { blend, ramp }

pub data Color { red: F64, green: F64, blue: F64 }

pub fn color(hex: Int) -> Color {
  Color { red: F64(hex >> 16), green: F64((hex >> 8) & 0xff), blue: F64(hex & 0xff) }
}

pub fn Color.mixed(self, other: Color, share: F64) -> Color {
  Color {
    red: blend(@red, other.red, share),
    green: blend(@green, other.green, share),
    blue: blend(@blue, other.blue, share),
  }
}

pub fn Color.css(self, alpha: F64 = 1.0) -> Text {
  "rgb({@red.round()} {@green.round()} {@blue.round()} / {alpha.round_to(2)})"
}

// `dusk` goes from 0 in the late sun to 1 at night. `seconds` drives ripples, flames and flags,
// which keep moving while the race stands still.
pub data Light { dusk: F64, seconds: F64 }

pub fn Light.new(minute: F64, seconds: F64) -> Light {
  Light { dusk: ramp(minute, -10.0, 105.0), seconds }
}

// The color of something that's given for the afternoon, for sunset and for night.
pub fn Light.between(self, day: Int, sunset: Int, night: Int) -> Color {
  if @dusk < 0.5 { return color(day).mixed(color(sunset), @dusk * 2.0) }

  color(sunset).mixed(color(night), @dusk * 2.0 - 1.0)
}

// How a surface of this color looks now.
pub fn Light.falling_on(self, hex: Int, alpha: F64 = 1.0) -> Text {
  (surface, sky) = (color(hex), @between(0xfff2d8, 0xe0a69c, 0x58609c))
  Color {
    red: surface.red * sky.red / 255.0,
    green: surface.green * sky.green / 255.0,
    blue: surface.blue * sky.blue / 255.0,
  }.css(alpha: alpha)
}

// A number from 0 to 1 that looks random, but is the same in every frame.
pub fn scatter(index: Int, salt: Int) -> F64 {
  ((F64(index) * 12.9898 + F64(salt) * 78.233).sin() * 43758.5453).floor_mod(1.0)
}
