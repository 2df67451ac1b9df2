// The colors of the coral.
import ../species { Species }

pub data Tint { hue: F64, saturation: F64, lightness: F64 }

// Colonies of one species take turns through its colors. `number` counts them from 1.
pub fn tint_of(species: Species, number: Size) -> Tint {
  choices = match species {
    :fan => [(354.0, 88.0, 68.0), (18.0, 95.0, 66.0), (312.0, 66.0, 70.0)]
    :whip => [(42.0, 88.0, 66.0), (168.0, 55.0, 66.0), (58.0, 60.0, 78.0)]
    :thicket => [(28.0, 55.0, 88.0), (258.0, 70.0, 82.0), (196.0, 65.0, 80.0)]
  }

  (hue, saturation, lightness) = choices[(number + 2) % 3]
  Tint { hue, saturation, lightness }
}

// Old wood is deeper in color. `age` runs from 0 to 1.
pub fn Tint.aged(self, age: F64) -> Tint {
  Tint {
    hue: @hue - age * 10.0,
    saturation: @saturation * (1.0 - age * 0.35),
    lightness: @lightness - age * 30.0,
  }
}

pub fn Tint.paler(self) -> Tint {
  Tint { ..self, hue: @hue + 10.0, lightness: @lightness + (100.0 - @lightness) * 0.45 }
}

pub fn Tint.css(self, opacity: F64 = 1.0) -> Text {
  "hsl({@hue} {@saturation}% {@lightness}% / {opacity})"
}
