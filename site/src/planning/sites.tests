import ../rules/grid { at }
import ../rules/slope { Slope }
import ../rules/town { Town }
import ../tests/helpers/models { steps_from_harbor }
import ../tests/helpers/towns { young_town }

fn homes_in(town: Town) -> Map<(Spot, Room), Int> {
  survey = Survey(town)
  Map.of(for_home(survey, Ways(survey), 0), site => ((site.spot, site.room), site.cost))
}

test "a home's cost is its walk, its stone, its height and its new sky, less its party walls" {
  var town = Town(Slope.level())
  town.build(at(30, 1), :room(Room { family: 1, window: Outlook { side: :left } }))
  homes = homes_in(town)
  (spot, side, is_wide, cost) = each(
    // Nine steps to the door, and three squares of sky.
    (at(10, 1), Side.left, false, 9 + 3 * 14),
    // Five squares of sky, less a balcony's worth.
    (at(10, 1), Side.left, true, 9 + 5 * 14 - 10),
    // Ten steps, a stair of two blocks, an arch of three, and one storey.
    (at(10, 2), Side.right, false, 10 + 20 + 30 + 1 + 3 * 14),
    // The neighbor has claimed this sky already.
    (at(28, 1), Side.right, false, 27),
  )

  room = Room { family: 0, window: Outlook { side, is_wide }, door: :left }
  expect homes.get((spot, room)) == cost
}

// It's worked out from the town itself, with no survey, for a room that needs nothing built for it.
fn plain_cost(town: Town, spot: Spot, window: Outlook, walk: Int) -> Int {
  ground = [-1, 0, 1].map(k => Int(town.layout.slope.height(spot.x + k))).max() else 0
  storey = max(spot.y - ground, 0)
  sky = wedge(spot, window).count(lit => {
    town.window_claiming(lit, :arch) is none and town.sky_claiming(lit, :arch) is none
  })

  walls = [-1, 1].count(k => town.layout.bears_weight(at(spot.x + k, spot.y)))
  walk + storey * storey + sky * 14 - walls * 14 - (if window.is_wide { 10 } else { 0 })
}

test "each low home that the law would take today is offered, at its plain cost" (seed: u16) {
  set_time_limit(120s)
  town = young_town(seed)
  (homes, survey) = (homes_in(town), Survey(town))
  ways = Ways(survey)
  for doorstep, steps in steps_from_harbor(town) {
    walk = ways.cost_to(doorstep) else panic("it can be walked to")
    expect walk <= steps
    for door in Side.all {
      spot = doorstep.beside(door.opposite())
      if spot.y - town.layout.slope.height(spot.x) > 2 { continue }
      for k in 0..4 {
        window = Outlook { side: Side.all[k % 2], is_wide: k >= 2 }
        if town.objection(spot, :room(Room { family: 0, window }), []) is not none { continue }
        cost = homes.get((spot, Room { family: 0, window, door }))
        expect cost == plain_cost(town, spot, window, walk)
      }
    }
  }
}
