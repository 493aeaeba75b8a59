// Colors that can be mixed and lit.
import ../space { mix }

pub data Color { red: F64, green: F64, blue: F64 }

pub fn Color.new(hex: Int) -> Color {
  Color { red: F64(hex >> 16), green: F64((hex >> 8) & 0xff), blue: F64(hex & 0xff) }
}

pub fn Color.toward(self, other: Color, share: F64) -> Color {
  Color {
    red: mix(@red, other.red, share),
    green: mix(@green, other.green, share),
    blue: mix(@blue, other.blue, share),
  }
}

pub fn Color.times(self, brightness: F64) -> Color { Color(0).toward(self, brightness) }

pub fn Color.lit_by(self, light: Color) -> Color {
  Color {
    red: @red * light.red / 255.0,
    green: @green * light.green / 255.0,
    blue: @blue * light.blue / 255.0,
  }
}

pub fn Color.css(self, alpha: F64 = 1.0) -> Text {
  "rgb({@red.round()} {@green.round()} {@blue.round()} / {alpha.round_to(3)})"
}
