// No project cuts off the way to column 44.
import random { Rng }
import ../hills { Hill }
import ../planning/growth { Growth }
import ../planning/orders { PublicWork }
import ../planning/requests { Request }
import ../rules/grid { at, columns }
import ../rules/slope { Slope }
import ./helpers/models { can_bring_people_to }
import ./helpers/slopes { any_hill, cliff, jagged, slope_of }
import ./helpers/towns { build_queue, grow, grow_to_end, settled_on, storeys_of }

test "a work at the foot of the last rise goes where it leaves a way to the summit" {
  set_time_limit(120s)
  (hill, kind, wish, above) = each(
    (Hill.cliffs, PublicWork.piazza, at(37, 20), at(41, 23)),
    (Hill.headland, PublicWork.piazza, at(40, 19), at(45, 21)),
    (Hill.headland, PublicWork.tower, at(40, 19), at(45, 21)),
    (Hill.saddle, PublicWork.piazza, at(40, 16), at(45, 21)),
    (Hill.saddle, PublicWork.tower, at(40, 16), at(45, 21)),
  )

  var growth = settled_on(hill)
  expect growth.order(kind, wish) is none
  expect growth.promised.routes.keys().last() is some(site) and site.distance_to(wish) <= 2
  expect growth.invite(above) is none
  grow_to_end(edit growth)
  expect growth.town.layout.pieces.any((spot, piece) => spot.x >= 44 and piece is :room(_))
}

test "a first home on the edge of a cliff leaves a way past it for a second" {
  var growth = Growth(cliff(37), 7)
  for x in [37, 45] { expect growth.invite(at(x, 25)) is none }
  build_queue(edit growth)
  expect growth.families() == 2
}

test "a raise is refused if the search would then find no way to column 44" {
  set_time_limit(120s)
  var growth = settled_on(:headland)
  expect growth.order(:tower, at(21, 9)) is none and growth.invite(at(43, 21)) is none
  grow(edit growth, 81)
  expect growth.raise(at(21, 9)) == some(:loses_summit) and can_bring_people_to(growth.promised, 44)
  expect Request.raise(at(21, 9)).plan(growth.promised) is none
}

// Each of the town's own projects is promised whole, before its first piece is built.
fn grow_with_way_open(edit growth: Growth, pieces: Int) {
  for _ in 0..pieces {
    begins_project = growth.queue.is_empty()
    if growth.advance() is none { return }
    if begins_project { expect can_bring_people_to(growth.promised, 44) }
  }
}

test "a town that gathers by the top of the Cliffs leaves a way to column 44 after each project" {
  set_time_limit(120s)
  var growth = settled_on(:cliffs)
  expect growth.invite(at(40, 23)) is none and can_bring_people_to(growth.promised, 44)
  grow_with_way_open(edit growth, 1000)
  expect growth.is_finished
}

// A plain or a gentle rise, with a sheer step somewhere near the inland end.
fn stepped(edit rng: Rng) -> Slope {
  (edge, run, top) = (rng.between(34, 45), rng.between(3, 40), rng.between(8, 26))
  slope_of(x => if x < edge { 1 + x / run } else { top })
}

test "after any home, work or raise, and whatever the town adds, there's a way to column 44" (
  seed: u16,
) {
  set_time_limit(120s)
  var rng = random.new(seed)
  slope = match rng.below(3) {
    0 => jagged(edit rng)
    1 => stepped(edit rng)
    else => any_hill(edit rng)
  }

  var growth = Growth(slope, seed)
  for _ in 0..16 {
    x = rng.between(if rng.chance(0.7) { 34 } else { 7 }, columns - 1)
    wish = at(x, slope.height(x) + rng.below(3))
    storeys = storeys_of(growth.promised)
    if not growth.is_founded() or rng.chance(0.4) {
      _ = growth.invite(wish)
    } else if storeys.is_empty() or rng.chance(0.6) {
      _ = growth.order(if rng.chance(0.5) { :piazza } else { :tower }, wish)
    } else {
      _ = growth.raise(storeys[rng.below(storeys.size)])
    }

    expect can_bring_people_to(growth.promised, 44)
    grow_with_way_open(edit growth, [0, 0, growth.queue.size + 12][rng.below(3)])
  }
}
