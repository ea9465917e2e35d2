import ../rules/grid { at }
import ../rules/pieces { Outlook, Room }
import ../rules/slope { Slope }
import ../tests/helpers/slopes { slope_of }

// The ground rises by one square in every two, from column 10.
fn hillside() -> Town {
  Town(slope_of(x => if x < 10 { 1 } else { 2 + (x - 10) / 2 }))
}

fn build_all(edit town: Town, found: List<Placement>?) -> Placement {
  plan = found else panic("there's no plan")
  town = town_after(town, plan) else panic("the law refused it")
  plan.last() else panic("the plan is empty")
}

test "a family settles where it's asked to, with a stair for each step of the hill" {
  var town = hillside()
  plan = Planner(town).home_near(0, at(15, 4), within: 0)
  expect build_all(edit town, plan).spot == at(15, 4)
  expect town.layout.pieces.keys() == [at(9, 1), at(11, 2), at(13, 3), at(15, 4)]
  expect town.routes.get(at(15, 4))?.size == 18
}

test "a newcomer settles near the heart of the town, and low down" (seed: u8) {
  var town = Town(Slope.level()), rng = random.new(seed)
  heart = at(each(10, 40), 1)
  plan = Planner(town).home(0, heart, edit rng)
  home = build_all(edit town, plan)
  expect home.spot.distance_to(heart) <= 6 and home.spot.y <= 2
}

test "a window is cheaper where its sky is claimed already" {
  var town = Town(Slope.level())
  town.build(at(10, 1), :room(Room { family: 0, window: Outlook { side: :right } }))
  town.build(at(13, 1), :room(Room { family: 1 }))
  best = sites.for_extension(Survey(town), 1).min_by(site => site.cost) else panic("no site")
  expect best.spot == at(12, 1) and best.room.window == Outlook { side: :left }
}

test "nobody may wall off the hill, though the law would allow it" {
  town = Town(Slope.level())
  expect town.objection(at(4, 1), :room(Room { family: 0 }), []) is none
  expect Planner(town).home_near(0, at(4, 1), within: 0) is none
}

test "a family's next room joins its first" (seed: u8) {
  var town = hillside(), rng = random.new(seed)
  home_plan = Planner(town).home_near(0, at(15, 6), within: 0)
  home = build_all(edit town, home_plan)
  room_plan = Planner(town).extension(0, edit rng)
  expect build_all(edit town, room_plan).spot.distance_to(home.spot) == 1
}

test "a terrace goes on a family's own roof, once that's five storeys up" {
  var town = Town(Slope.level())
  for y in 1..=5 {
    expect Planner(town).terrace(0) is none
    town.build(at(20, y), :room(Room { family: 0 }))
  }

  expect Planner(town).terrace(0) == some([Placement { spot: at(20, 6), piece: :terrace }])
  expect Planner(town).terrace(1) is none
}

test "a lone house rises no more than three storeys" {
  var town = Town(Slope.level())
  for y in 1..=3 {
    town.build(at(20, y), :room(Room { family: 0 }))
    expect sites.for_extension(Survey(town), 0).any(site => site.spot == at(20, y + 1)) == (y < 3)
  }
}
