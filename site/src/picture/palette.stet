// Each lake's light.
import ../outlook { Outlook }
import ../rules/lake { Lake }

// Each part is from 0 to 255.
pub data Color { red: F64, green: F64, blue: F64 }
pub Color is vector

pub fn Color.new(hex: Int) -> Color {
  Color { red: F64(hex >> 16), green: F64((hex >> 8) & 255), blue: F64(hex & 255) }
}

// Reads a color that's written like "#ff8000".
pub fn Color.from_css(color: Str) -> Color {
  Color(color[1..].parse_digits(16) else panic("a color is written in hex"))
}

pub fn Color.mix(self, other: Color, share: F64) -> Color { self + (other - self) * share }

pub fn Color.css(self, opacity: F64 = 1.0) -> Text {
  "rgb({@red.round()} {@green.round()} {@blue.round()} / {opacity.to_fixed(3)})"
}

// In every light, gold means a wake's lift.
pub const gold = Color.from_css(Outlook.lift.color)

pub data Palette {
  // The sky's colors, from the horizon up.
  haze: Color,
  low_sky: Color,
  high_sky: Color,
  zenith: Color,
  // The sun or the moon, and where it stands, in degrees.
  light: Color,
  light_heading: F64,
  light_elevation: F64,
  cloud: Color,
  hills: Color,
  trees: Color,
  beach: Color,
  depths: Color,
  foam: Color,
  has_stars: Bool = false,
  // How much lighter the depths are in the last view.
  afterglow: Color = Color(0),
}

// From above, water mirrors little of the sky, which would leave a night's last view black.
pub fn Palette.in_hindsight(self, share: F64) -> Palette {
  Palette { ..self, depths: @depths + @afterglow * share }
}

// Hills are paler the further off they are. `nearness` is from 0 to 1.
pub fn Palette.hills_at(self, nearness: F64) -> Color {
  @low_sky.mix(@haze, 0.3).mix(@hills, 0.3 + 0.55 * nearness)
}

pub table palette_of(lake: Lake) -> Palette {
  :heron => sunset
  :ferry => morning
  :long  => moonrise
}

const sunset = Palette {
  haze: Color(0xffc98a),
  low_sky: Color(0xf08f78),
  high_sky: Color(0x7f6a9f),
  zenith: Color(0x27406e),
  light: Color(0xfff0c4),
  light_heading: 14.0,
  light_elevation: 8.0,
  cloud: Color(0xffc2a0),
  hills: Color(0x4a3d68),
  trees: Color(0x1d2338),
  beach: Color(0x9a7466),
  depths: Color(0x0c2f45),
  foam: Color(0xe6dcef),
}

const morning = Palette {
  haze: Color(0xf6f0d8),
  low_sky: Color(0xbfe0e2),
  high_sky: Color(0x6cb0d6),
  zenith: Color(0x2d6fae),
  light: Color(0xfffdf0),
  light_heading: 24.0,
  light_elevation: 13.0,
  cloud: Color(0xffffff),
  hills: Color(0x3f7482),
  trees: Color(0x17423f),
  beach: Color(0xc9b88f),
  depths: Color(0x07474f),
  foam: Color(0xffffff),
}

const moonrise = Palette {
  haze: Color(0x6f86b8),
  low_sky: Color(0x394e8c),
  high_sky: Color(0x1b2858),
  zenith: Color(0x0b1230),
  light: Color(0xf2f4ff),
  light_heading: 9.0,
  light_elevation: 11.0,
  cloud: Color(0x7d8fc0),
  hills: Color(0x161f45),
  trees: Color(0x070c1e),
  beach: Color(0x414c72),
  depths: Color(0x04101f),
  foam: Color(0xb4c4ea),
  has_stars: true,
  afterglow: Color(0x1a2e48),
}

expect Color(0xff8000).mix(Color(0x0080ff), 0.2).css(opacity: 0.5) == "rgb(204 128 51 / 0.500)"
