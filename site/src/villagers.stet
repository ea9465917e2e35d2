// People go down to the quay and home again, by the routes that their doors have claimed, and some
// stroll to each piazza. The time alone says where each one is.
import shading { Vec2, modulo, random, vec2 }
import ./rules/grid { Spot }
import ./rules/town { Town }
import ./walks

const people_per_family = 3
const strollers_per_piazza = 8
const seconds_indoors: F32 = 8

// `length` is how much of the line this person walks, so that each stops at their own place on the
// quay. They stay there for `lingering` seconds.
pub data Villager {
  number: Int,
  line: List<Vec2>,
  length: F32,
  speed: F32,
  first_out: F32,
  lingering: F32 = 8,
}

pub fn of(town: Town, built_at: Map<Spot, F32>) -> List<Villager> {
  var people = List<Villager>()
  homes = town.routes.keys().filter(spot => town.layout.pieces.get(spot) is some(:room(_)))
  for room in homes {
    line = walks.to_harbor(town, room) else continue
    for k in 0..people_per_family {
      number = people.size
      people.push(Villager {
        number,
        line,
        length: walks.length_of(line) - 0.3 - random(number) * 2.8,
        speed: 0.7 + random(number + 1000) * 0.5,
        first_out: (built_at.get(room) else 0) + 1 + F32(k) * 17,
      })
    }
  }

  for spot, piece in town.layout.pieces {
    if piece == :piazza { people += strollers(town, homes, spot, built_at) }
  }

  people
}

// One comes from each of the oldest families, and has a favorite place by the fountain.
fn strollers(town: Town, homes: [Spot], piazza: Spot, built_at: Map<Spot, F32>) -> List<Villager> {
  var people = List<Villager>()
  for family, home in homes[..min(homes.size, strollers_per_piazza)] {
    luck = random(family * 100 + piazza.x)
    place = vec2(F32(piazza.x) - 0.7 + luck * 2.4, F32(piazza.y))
    line = (walks.from_door_to(town, home, piazza) else continue) + [place]
    people.push(Villager {
      number: family * people_per_family + piazza.x % people_per_family,
      line,
      length: walks.length_of(line) - 0.01,
      speed: 0.6 + luck * 0.3,
      first_out: max(built_at.get(home) else 0, built_at.get(piazza) else 0) + 2 + luck * 4,
      lingering: 30 + luck * 20,
    })
  }

  people
}

// It's none while they're indoors.
pub fn Villager.place_at(self, time: F32) -> Vec2? {
  one_way = @length / @speed
  elapsed = modulo(time - @first_out, 2 * one_way + @lingering + seconds_indoors)
  until_home = 2 * one_way + @lingering - elapsed
  if time < @first_out or until_home < 0 { return none }
  walks.point_along(@line, min(min(elapsed, one_way), until_home) * @speed)
}
