// Ground to try things on.
import random { Rng }
import ../../hills { Hill }
import ../../rules/grid { columns }
import ../../rules/slope { Slope, max_height }

// Each column past the shore comes as near to its height as the limits allow.
pub fn slope_of(height: fn(Int) -> Int) -> Slope {
  var slope = Slope.level()
  for x in 0..columns { slope.set_height(x, height(x)) }
  slope
}

// Level ground, and then a sheer step up to a level top.
pub fn cliff(edge: Int, top: Int = max_height) -> Slope {
  slope_of(x => if x < edge { 1 } else { top })
}

// Level ground, but for a wall of rock in one column.
pub fn ridge(column: Int, top: Int) -> Slope {
  slope_of(x => if x == column { top } else { 1 })
}

// Each column is higher than the last by at least `least`, and by at most `most`.
pub fn jagged(edit rng: Rng, least: Int = -5, most: Int = 6) -> Slope {
  var slope = Slope.level()
  for x in 0..columns {
    slope.set_height(x, slope.height(x - 1) + rng.between(least, most))
  }

  slope
}

pub fn any_hill(edit rng: Rng) -> Slope { Hill.all[rng.below(Hill.all.size)].slope() }

// Half are jagged, and half are one of the hills.
pub fn any_slope(edit rng: Rng) -> Slope {
  if rng.chance(0.5) { jagged(edit rng) } else { any_hill(edit rng) }
}
