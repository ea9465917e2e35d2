// Ordering piazzas and bell towers.
import random
import test_tabs { wait }
import ../hills { Hill }
import ../planning/growth { Growth, heart_of, with_stone_left }
import ../planning/orders { PublicWork }
import ../planning/plans { Placement }
import ../rules/grid { at, columns }
import ../rules/town { Objection, Town }
import ../world { Choice }
import ./helpers/models { expect_nobody_shut_in, expect_works_are_whole }
import ./helpers/pixels { color_at, detail, look }
import ./helpers/slopes { any_slope }
import ./helpers/tabs { chosen, ledger, open_with_orders, pause_at_stone, point_at, tap }
import ./helpers/towns { build_queue, founded, grow, grow_to_end, growth_with_orders }
import ./helpers/worlds { build_until, refusal_at, world_with_orders }

// ## What's built

test "orders are built in their turn, bring no family, and don't move the town's heart" {
  var growth = growth_with_orders()
  last = growth.queue[growth.queue.size - 7..].map(placement => placement.spot)
  expect last == [at(24, 9), at(20, 9), at(14, 4), at(14, 5), at(14, 6), at(14, 7), at(14, 8)]
  build_queue(edit growth)
  expect growth.town.quarry == 1206 and growth.families() == 1 and heart_of(growth) == at(24, 9)
}

test "a second tower has six storeys, to look over the first" {
  var growth = growth_with_orders()
  expect growth.order(:tower, at(15, 4)) is none and growth.promised.quarry == 1206 - 24
  expect growth.queue.last() == Placement { spot: at(15, 9), piece: :belfry }
}

test "the town grows around its works, on both sides, and leaves their skies empty" {
  set_time_limit(120s)
  var growth = growth_with_orders()
  grow_to_end(edit growth)
  for spot, piece in growth.town.layout.pieces {
    expect piece == :piazza or not (19 <= spot.x <= 21 and spot.y >= 9)
    expect not (spot.x < 14 and spot.y == 8) and not (spot.x == 14 and spot.y > 8)
  }

  homes = growth.town.layout.pieces.filter((_, piece) => piece.door() is not none).keys()
  expect homes.size >= 18 and homes.size == growth.families()
  expect homes.any(home => home.x < 14) and homes.any(home => home.x > 24)
}

// The newest tower has five storeys, or else there's something seaward of each lower belfry.
fn expect_no_lower_tower_would_do(town: Town) {
  (slope, pieces) = (town.layout.slope, town.layout.pieces)
  belfry = pieces.keys().last() else panic("it was just ordered")
  gateway = town.routes.keys().last() else panic("it has a route")
  for y in gateway.y + 4..belfry.y {
    expect slope.heights[..belfry.x].any(height => height > y)
      or pieces.any((spot, piece) => spot.x < belfry.x and spot.y == y and piece != :piazza)
  }
}

test "after any orders, taps and rewinds, each work is whole, in the open and can be walked to" (
  seed: u16,
) {
  set_time_limit(120s)
  var rng = random.new(seed)
  slope = any_slope(edit rng)
  var growth = founded(slope, seed: seed)
  for _ in 0..30 {
    x = rng.between(4, columns - 1)
    wish = at(x, slope.height(x) + rng.below(6))
    if not growth.is_founded() or rng.chance(0.25) {
      _ = growth.invite(wish)
    } else {
      kind = if rng.chance(0.5) { PublicWork.piazza } else { :tower }
      if growth.order(kind, wish) is none {
        expect growth.promised.routes.keys().last() is some(site) and site.distance_to(wish) <= 2
        if kind == :tower { expect_no_lower_tower_would_do(growth.promised) }
      }
    }

    grow(edit growth, rng.below(12))
    for _ in 0..[0, 0, 0, 0, 1, 2][rng.below(6)] { growth.rewind() }
    expect_works_are_whole(growth.promised)
    expect_nobody_shut_in(growth.town)
  }
}

// ## Refusals

test "a claim refuses only the orders that would harm it, whether its work waits or stands" {
  var growth = growth_with_orders()
  is_built = each(false, true)
  if is_built { build_queue(edit growth) }
  before: Growth = copy growth
  for kind in [PublicWork.piazza, :tower] {
    for spot in [at(20, 9), at(19, 9), at(21, 31)] {
      expect growth.order(kind, spot) == some(:covers(at(20, 9)))
    }

    expect growth.order(kind, at(14, 6)) == (if is_built { Objection.taken } else { :spoken_for })
    expect growth.order(kind, each(at(3, 1), at(48, 30))) == some(:out_of_town)
  }

  expect growth.order(:tower, at(10, 8)) == some(:covers(at(14, 8)))
  expect growth.order(:tower, at(23, 10)) == some(:shades(at(24, 9)))
  expect growth.queue == before.queue and growth.promised == before.promised

  // These are in a tower's sky, in a wedge and on a route. The wedge leaves no room for floors.
  expect growth.order(:piazza, at(10, 8)) is none
  expect growth.order(:piazza, at(23, 10)) == some(:no_site)
  expect growth.order(:tower, at(5, 1)) is none
}

test "an order is refused for want of stone, if there's too little for it or for its stairs" {
  kind = each(PublicWork.piazza, PublicWork.tower)
  var poor = with_stone_left(Hill.headland.slope(), if kind == :piazza { 6 } else { 18 })
  expect poor.order(kind, at(5, 20)) == some(:no_stone)

  var growth = with_stone_left(Hill.headland.slope(), 24)
  expect growth.order(kind, at(5, 20)) == some(:no_site)
  expect growth.order(kind, at(21, 9)) == some(:no_stone)
  expect growth.order(kind, at(5, 1)) is none
}

test "a work's claims refuse a tap in its words, and change neither the town nor the choice" {
  var world = world_with_orders()
  if each("waiting", "built") == "built" { build_until(edit world, at(14, 8)) }
  before = copy world.growth.promised
  for (choice, spot, words) in [
    (Choice.family, at(20, 15), "That would cover the piazza."),
    (Choice.family, at(20, 9), "That would cover the piazza."),
    (Choice.family, at(10, 8), "That would hide the bell tower from the sea."),
    (Choice.family, at(14, 12), "That would hide the bell tower from the sea."),
    (Choice.family, at(12, 3), "That would block the Rossi family's way to the harbor."),
    (Choice.tower, at(23, 10), "That would take the Rossi family's daylight."),
    (Choice.piazza, at(21, 30), "That would cover the piazza."),
  ] {
    expect refusal_at(edit world, choice, spot) == words
    expect world.choice == choice and world.growth.promised == before
  }
}

// ## On the page

test "a piazza and a tower are built after the Rossi family's room, and are drawn" with test_tabs {
  set_time_limit(300s)
  tab = open_with_orders()
  pause_at_stone(tab, "34")
  expect ledger(tab) == ["1", "1", "34", "1,226"]
  tab.press("b")
  pause_at_stone(tab, "54")
  expect ledger(tab) == ["1", "1", "54", "1,206"]

  point_at(tab, 40, 5)
  wait(6s)
  tab.resize(1120, 760)
  look(tab)
  (shaft, spire) = (at(14, 6), detail(tab, at(14, 9), 0.5, 0.2))
  expect detail(tab, shaft, 0.3, 0.5).is_pale() and detail(tab, shaft, 0.3, 0.25).brightness() < 300
  expect spire.g > spire.r + 60 and spire.g > spire.b
  expect detail(tab, at(20, 9), 0.5, 0.58).is_pale()
}

test "a tap in a work's sky is refused in its words, and turns that sky red" with test_tabs {
  set_time_limit(300s)
  tab = open_with_orders()
  if each("waiting", "built") == "built" { pause_at_stone(tab, "54") } else { tab.press("p") }
  before = ledger(tab)
  for (key, x, y, words) in [
    ("1", 20.5, 15.5, "That would cover the piazza."),
    ("1", 10.5, 8.5, "That would hide the bell tower from the sea."),
    ("1", 14.5, 12.5, "That would hide the bell tower from the sea."),
    ("1", 12.5, 3.5, "That would block the Rossi family's way to the harbor."),
    ("3", 23.5, 10.5, "That would take the Rossi family's daylight."),
  ] {
    tab.press(key)
    choice = chosen(tab)
    tap(tab, x, y)
    expect tab.is_visible(words) and chosen(tab) == choice and ledger(tab) == before
    if x == 20.5 {
      look(tab)
      expect color_at(tab, 20.5, 20.5).r > color_at(tab, 20.5, 20.5).b
    }

    wait(10s)
  }
}
