import ./hills { Hill }
import ./rules/town { stone_supply }

test "a town of 45 families has 45 names, and the last five are double" {
  set_time_limit(120s)
  slope = Hill.headland.slope()
  var growth = Growth(slope, 7)
  for k in 0..41 * 12 {
    x = 47 - k / 12
    if growth.promised.routes.size < 45 {
      _ = growth.invite(Spot { x, y: slope.height(x) + k % 12 })
    }
  }

  while growth.has_open_requests { _ = growth.advance() }
  said = growth.town.routes.keys().map(home => explain(:shades(home), growth.town))
  expect said.size == 45 and Set.of(said).size == 45
  expect said[0] == "That would take the Rossi family's daylight."
  expect said[39] == "That would take the Zito family's daylight."
  expect said[40] == "That would take the Rossi-Amato family's daylight."
  for family, words in said { expect words.contains("-") == (family >= 40) }
}

// Families are numbered from 0 as they come, and each takes some stone, so this covers any town.
test "no two families share a name, even if there's one for each block of stone" {
  names = List.filled_by(stone_supply, family => name_of(family))
  expect Set.of(names).size == names.size
  expect names[..40] == surnames.map(surname => "the {surname} family")
  for name in names[40..] {
    (first, second) = name["the ".size..name.size - " family".size].cut('-')
    expect surnames.has(first) and second is some(other) and surnames.has(other) and other != first
  }
}
