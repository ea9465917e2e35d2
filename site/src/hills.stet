// Some slopes to start from.
import shading { noise, smoothstep, vec2 }
import ./rules/grid { columns }
import ./rules/slope { Slope }

pub table Hill | label: Str {
  headland     | "Headland"
  cliffs       | "Cliffs"
  saddle       | "Saddle"
}

pub fn Hill.slope(self) -> Slope {
  var slope = Slope.level()
  for column in 0..columns {
    x = F32(column)
    roughness = (noise(vec2(x * 0.3, 4.5)) - 0.5) * 3 * smoothstep(8, 16, x)
    slope.set_height(column, (1.5 + @rise(x) + roughness).to_int_clamped())
  }

  slope
}

// Any slope that isn't one of these is the viewer's own drawing.
pub fn is_drawn(slope: Slope) -> Bool { Hill.all.all(hill => hill.slope() != slope) }

fn Hill.rise(self, x: F32) -> F32 {
  match self {
    :headland => smoothstep(4, 28, x) * 9 + smoothstep(20, 50, x) * 12
    :cliffs => smoothstep(10, 15, x) * 7 + smoothstep(22, 27, x) * 7 + smoothstep(35, 40, x) * 8
    :saddle => smoothstep(5, 20, x) * 11 - smoothstep(20, 30, x) * 6 + smoothstep(31, 47, x) * 15
  }
}
