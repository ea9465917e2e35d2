// Who has a claim on a square, and how to tell the viewer.
import ./planning/growth { Growth }
import ./rules/grid { Spot }
import ./rules/pieces { Piece, Room }
import ./rules/town { Objection, Town }

// Each case names the room that holds the claim.
pub type Claim = house(Spot) | sky(Spot) | path(Spot)

const any_room = Piece.room(Room { family: 0 })

// A family has its sky and its path from when it's promised them, but no house until that's built.
pub fn on(growth: Growth, spot: Spot) -> Claim? {
  if growth.town.layout.pieces.get(spot) is some(:room(_)) { return :house(spot) }

  // Where a street bridges a well, it's the street that's pointed at.
  if growth.promised.layout.is_air(spot) {
    if growth.promised.window_claiming(spot, any_room) is some(room) { return :sky(room) }
  }

  :path(try growth.promised.route_claiming(spot))
}

pub fn behind(objection: Objection) -> Claim? {
  match objection {
    :shades(room) => :sky(room)
    :blocks(room) => :path(room)
    else => none
  }
}

const surnames: List<Text> = [
  "Rossi", "Amato", "Basso", "Costa", "Doria", "Ferro", "Gallo", "Haddad", "Ilić", "Kallis",
  "Leone", "Marín", "Neri", "Oliva", "Pappas", "Riva", "Serra", "Toma", "Vella", "Zammit",
  "Aydın", "Bruno", "Conti", "Duarte", "Fabre", "Greco", "Jurić", "Khoury", "Longo", "Moretti",
  "Nardi", "Orsini", "Parodi", "Quiles", "Russo", "Sanna", "Testa", "Usai", "Viale", "Zito",
]

// Once the surnames run out, each is joined to the next, and then to the next but one, and so on.
// That makes more names than there are blocks of stone.
pub fn name_of(family: Int) -> Text {
  (round, first) = (family / surnames.size, surnames[family % surnames.size])
  if round == 0 { return "the {first} family" }
  "the {first}-{surnames[(family + round) % surnames.size]} family"
}

fn family_in(town: Town, room: Spot) -> Int {
  town.layout.pieces.get(room)?.family() else panic("only a room holds a claim")
}

// A house includes the claims of all of its family's rooms.
pub fn Claim.includes(self, other: Claim, town: Town) -> Bool {
  :house(room) = self else return self == other
  match other {
    :house(holder) | :sky(holder) | :path(holder) =>
      family_in(town, holder) == family_in(town, room)
  }
}

pub fn Claim.describe(self, growth: Growth) -> Text {
  town = growth.promised
  match self {
    :house(room) => {
      family = family_in(town, room)
      rooms = growth.town.layout.pieces.count((_, piece) => piece.family() == family)
      "Home of {name_of(family)}, with {rooms.with_noun("room", "rooms")}."
    }
    :sky(room) => "This sky belongs to {name_of(family_in(town, room))}'s window."
    :path(room) => "This is {name_of(family_in(town, room))}'s way to the harbor."
  }
}

pub fn explain(objection: Objection, town: Town) -> Text {
  match objection {
    :shades(room) => "That would take {name_of(family_in(town, room))}'s daylight."
    :blocks(room) => "That would block {name_of(family_in(town, room))}'s way to the harbor."
    :covers(_) => "That would cover the piazza."
    :out_of_town => "That's outside the town."
    :taken => "There's stone there already."
    :spoken_for => "That plot is spoken for."
    :no_stone => "The quarry hasn't enough stone left."
    :unsupported | :dark | :cramped | :cut_off => "Nobody can find a good site there."
  }
}
