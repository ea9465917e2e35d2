// Some slopes to start from.
import shading { noise, smoothstep, vec2 }
import ./rules/grid { columns }
import ./rules/slope { Slope }

pub table Hill | label: Str {
  headland     | "Headland"
  cliffs       | "Cliffs"
  saddle       | "Saddle"
}

pub fn Hill.slope(self) -> Slope {
  var slope = Slope.level()
  for column in 0..columns {
    x = F32(column)
    roughness = (noise(vec2(x * 0.3, 4.5)) - 0.5) * 3 * smoothstep(8, 16, x)
    slope.set_height(column, (1.5 + @rise(x) + roughness).to_int_clamped())
  }

  slope
}

fn Hill.rise(self, x: F32) -> F32 {
  match self {
    :headland => smoothstep(4, 34, x) * 12 + smoothstep(26, 58, x) * 12
    :cliffs => smoothstep(11, 17, x) * 8 + smoothstep(25, 31, x) * 9 + smoothstep(40, 46, x) * 9
    :saddle => smoothstep(5, 23, x) * 15 - smoothstep(23, 35, x) * 8 + smoothstep(35, 54, x) * 16
  }
}
