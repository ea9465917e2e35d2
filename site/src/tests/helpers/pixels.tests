// Looks at what the GPU has drawn on the page that tabs.tests opens.

import test_tabs { BrowserTab, css, wait }
import ../../rules/grid { Spot }

pub data Color { r: Int, g: Int, b: Int }

pub fn Color.is_blue(self) -> Bool { @b > @r + 40 }
pub fn Color.is_yellow(self) -> Bool { @r > 220 and @g > 170 and @b < 110 }
pub fn Color.is_golden(self) -> Bool { @r > 160 and @r > @g > @b + 30 }
pub fn Color.is_cyan(self) -> Bool { @g > 215 and @g > @r + 50 }
pub fn Color.is_mint(self) -> Bool { @g > 220 and @g > @r + 10 and @g > @b + 10 }
pub fn Color.is_red(self) -> Bool { @r > 150 and @r > @g + 60 and @r > @b + 60 }
pub fn Color.is_pale(self) -> Bool { @r > 190 and @g > 175 and @b > 150 }
pub fn Color.is_lamplit(self) -> Bool { @r > 230 and @g > 170 }
pub fn Color.brightness(self) -> Int { @r + @g + @b }

// Drawing in software is slow, so it's only done just before a test looks.
pub fn look(tab: BrowserTab) {
  tab.set_gpu_drawing(true)
  wait(400ms)
  tab.set_gpu_drawing(false)
}

pub fn color_at(tab: BrowserTab, x: F64, y: F64, scale: F64 = 10) -> Color {
  seen = tab.color_at(css("canvas"), (7 + x) * scale, (33 - y) * scale)
  Color { r: seen.r, g: seen.g, b: seen.b }
}

// The color at a place within a square, in a window of twice the usual size.
pub fn detail(tab: BrowserTab, spot: Spot, x: F64, y: F64) -> Color {
  color_at(tab, F64(spot.x) + x, F64(spot.y) + y, scale: 20)
}

// Looks at each pixel of a short run to the right of a place.
pub fn any_along(tab: BrowserTab, x: F64, y: F64, pixels: Int, matches: fn(Color) -> Bool) -> Bool {
  for k in 0..pixels {
    if matches(color_at(tab, x + F64(k) / 10, y)) { return true }
  }

  false
}

// Every route runs along the quay, so its dots are looked for there.
pub fn shows_route(tab: BrowserTab) -> Bool { any_along(tab, 5, 1.24, 5, color => color.is_cyan()) }

pub fn shows_route_in_red(tab: BrowserTab) -> Bool {
  any_along(tab, 5, 1.24, 5, color => color.is_red())
}
