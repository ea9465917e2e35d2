import ../rules/grid { at }
import ../rules/pieces { Outlook, Room }
import ../rules/slope { Slope }
import ../tests/helpers/models { steps_from_harbor }
import ../tests/helpers/slopes { cliff, ridge, slope_of }
import ../tests/helpers/towns { young_town }
import ./planner { Planner }
import ./plans { stone_for }
import ./trial { town_after }

fn nearest(town: Town, kind: PublicWork, wish: Spot, within: Int = 2) -> List<Placement>? {
  Planner(town).work_near(kind, wish, within)
}

fn storeys_in(plan: [Placement]) -> Int { plan.count(placement => placement.piece.is_storey()) }

// A house in column 20 of level ground, whose lowest storey is an arch that the street runs
// through.
fn with_house(storeys: Int) -> Town {
  var town = Town(Slope.level())
  town.build(at(20, 1), :arch)
  for y in 2..=storeys { town.build(at(20, y), :room(Room { family: 0 })) }
  town
}

test "a tower has the fewest storeys, from 5 to 12, that look over the house seaward of it" {
  house = each(1..=12)
  plan = nearest(with_house(house), :tower, at(30, 1), within: 0)
  expect plan.map(it => storeys_in(it)) == if house == 12 { none } else { some(max(house + 1, 5)) }
  if house == 7 { expect plan.map(it => stone_for(it)) == 32 }

  // A house that's inland is no matter.
  expect nearest(with_house(house), :tower, at(10, 1)).map(it => stone_for(it)) == 20
}

test "a tower looks over the rock and the stairs that are on its own way" {
  plan = nearest(Town(ridge(10, 8)), :tower, at(20, 1)) else panic("no plan")
  expect storeys_in(plan) == 8 and stone_for(plan) == 32 + 14 * 2
}

test "a belfry has to be inside the town" {
  town = Town(slope_of(x => x))
  expect nearest(town, :tower, at(40, 27), within: 0)?.last()?.spot == at(40, 31)
  expect nearest(town, :tower, at(40, 28), within: 0) is none
}

test "a piazza at the edge of a ledge gets an arch under its third square" {
  slope = slope_of(x => if x is 20 | 21 { 2 } else { 1 })
  plan = nearest(Town(slope), :piazza, at(21, 2)) else panic("no plan")
  expect plan.map(placement => placement.spot) == [at(19, 1), at(22, 1), at(21, 2)]
}

test "a work takes the nearest site, and then the one that takes the least stone" {
  town = Town(Slope.level())
  expect nearest(town, :piazza, at(20, 2))?.last()?.spot == at(20, 2)
  expect nearest(town, :piazza, at(4, 1)) == some([Placement { spot: at(5, 1), piece: :piazza }])

  // The column that's asked for has a window's wedge in it, higher up.
  var lit = with_house(2)
  lit.build(at(20, 3), :room(Room { family: 0, window: Outlook { side: :right } }))
  plan = nearest(lit, :tower, at(21, 1)) else panic("no plan")
  expect plan[0] == Placement { spot: at(22, 1), piece: :gateway } and stone_for(plan) == 20
}

test "no work may wall off the hill, though the law would allow it" {
  town = Town(cliff(12, top: 9))
  expect town_after(town, [Placement { spot: at(10, 1), piece: :piazza }]) is not none
  expect nearest(town, :piazza, at(10, 1), within: 0) is none
  expect nearest(town, :piazza, at(10, 1))?.last()?.spot == at(9, 1)
  expect nearest(town, :tower, at(11, 1), within: 0) is none
  expect nearest(town, :tower, at(11, 1))?.first()?.spot == at(10, 1)
}

test "the air that a tower keeps clear isn't walled off, however far inland the tower is" {
  house = each(1, 7)
  for x in 21..48 {
    plan = nearest(with_house(house), :tower, at(x, 1), within: 0) else panic("no plan at {x}")
    expect stone_for(plan) == (if house == 7 { 32 } else { 20 })
  }
}

// The work alone, with no stairs or arches, if the law would take it. Each height is tried in turn.
fn plain_plan(town: Town, kind: PublicWork, site: Spot) -> List<Placement>? {
  var tries: List<List<Placement>> = [[Placement { spot: site, piece: :piazza }]]
  if kind == :tower {
    tries = List.filled_by(8, extra => {
      pieces = [Piece.gateway] + List.filled(3 + extra, Piece.shaft) + [Piece.belfry]
      List.filled_by(pieces.size, k => Placement { spot: at(site.x, site.y + k), piece: pieces[k] })
    })
  }

  tries.first_where(plan => town_after(town, plan) is not none)
}

test "wherever people can walk today, a work is offered just if the law would take it" (seed: u16) {
  set_time_limit(120s)
  town = young_town(seed)
  survey = Survey(town)
  ways = Ways(survey)
  for site, _ in steps_from_harbor(town) {
    if (site.x + Int(seed)) % 4 != 0 or town.quarry < 48 { continue }
    for kind in [PublicWork.piazza, :tower] {
      offered = plan_at(kind, site, town.layout, survey, ways, ways.onward())
      if plain_plan(town, kind, site) is some(plain) {
        expect offered == plain
      } else if offered is some(plan) {
        expect plan.any(placement => placement.piece is :arch | :half_arch(_) | :stair)
      }
    }
  }
}
