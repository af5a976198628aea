// The yarn's colors. They change nothing but how a piece looks.
import json { Json }

// A colorway shades from one hue at the heart of a piece to another at its edge, and has a third
// for the edging. Hues are degrees around the OKLCH color wheel.
pub table Colorway | title: Str | heart_hue: F64 | edge_hue: F64 | edging_hue: F64 {
  coral            | "Coral"    | -10.0          | 45.0          | 95.0
  lagoon           | "Lagoon"   | 255.0          | 175.0         | 110.0
  anemone          | "Anemone"  | 290.0          | 350.0         | 190.0
  sunfish          | "Sunfish"  | 35.0           | 95.0          | 350.0
  kelp             | "Kelp"     | 175.0          | 125.0         | 20.0
  urchin           | "Urchin"   | 310.0          | 265.0         | 70.0
}

pub Colorway is Json

pub fn Colorway.next(self) -> Colorway { Colorway.all[(Int(self) + 1) % Colorway.all.size] }
