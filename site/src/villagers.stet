// People go down to the quay and home again, by the routes that their doors have claimed. The time
// alone says where each one is.
import shading { Vec2, modulo, random }
import ./rules/grid { Spot }
import ./rules/town { Town }
import ./walks

const people_per_family = 3
const resting_seconds: F32 = 8

// `length` is how much of the line this person walks, so that each stops at their own place on the
// quay.
pub data Villager { number: Int, line: List<Vec2>, length: F32, speed: F32, first_out: F32 }

pub fn of(town: Town, built_at: Map<Spot, F32>) -> List<Villager> {
  var people = List<Villager>()
  for room, _ in town.routes {
    if town.layout.pieces.get(room) is not some(:room(_)) { continue }
    line = walks.from_door(town, room) else continue
    for k in 0..people_per_family {
      number = people.size
      people.push(Villager {
        number,
        line,
        length: walks.length_of(line) - 0.3 - random(number) * 2.8,
        speed: 0.7 + random(number + 1000) * 0.5,
        first_out: (built_at.get(room) else 0) + 1 + F32(k) * 17,
      })
    }
  }

  people
}

// It's none while they're indoors.
pub fn Villager.place_at(self, time: F32) -> Vec2? {
  one_way = @length / @speed
  elapsed = modulo(time - @first_out, 2 * (one_way + resting_seconds))
  until_home = 2 * one_way + resting_seconds - elapsed
  if time < @first_out or until_home < 0 { return none }
  walks.point_along(@line, min(min(elapsed, one_way), until_home) * @speed)
}
