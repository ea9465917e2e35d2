// Who has a claim on a square, and how to tell the viewer.
import ./planning/growth { Growth }
import ./rules/grid { Spot }
import ./rules/pieces { Piece, Room }
import ./rules/town { Objection, Town }

// Each case names the piece that holds the claim. A `work` is a whole piazza or tower.
pub type Claim = house(Spot) | work(Spot) | sky(Spot) | path(Spot)

const any_room = Piece.room(Room { family: 0 })

// A family has its sky and its path from when it's promised them, but no house until that's built.
// Where claims overlap, it's the one that would object `against` that piece, or else to a room.
pub fn on(growth: Growth, spot: Spot, against: Piece = any_room) -> Claim? {
  promised = growth.promised
  if growth.town.layout.pieces.get(spot) is some(:room(_)) { return :house(spot) }
  if promised.layout.pieces.get(spot)?.is_storey() == true { return :work(spot) }
  if promised.layout.piazza_at(spot) is some(middle) { return :work(middle) }
  if promised.sky_claiming(spot, against) is some(work) { return :sky(work) }
  if promised.sky_claiming(spot, any_room) is some(work) { return :sky(work) }

  // Where a street bridges a well, it's the street that's pointed at.
  if promised.layout.is_air(spot) {
    if promised.window_claiming(spot, any_room) is some(room) { return :sky(room) }
  }

  :path(try promised.route_claiming(spot))
}

pub fn behind(objection: Objection) -> Claim? {
  match objection {
    :covers(holder) | :shades(holder) => :sky(holder)
    :blocks(holder) => :path(holder)
    else => none
  }
}

const surnames: List<Text> = [
  "Rossi", "Amato", "Basso", "Costa", "Doria", "Ferro", "Gallo", "Haddad", "Ilić", "Kallis",
  "Leone", "Marín", "Neri", "Oliva", "Pappas", "Riva", "Serra", "Toma", "Vella", "Zammit",
  "Aydın", "Bruno", "Conti", "Duarte", "Fabre", "Greco", "Jurić", "Khoury", "Longo", "Moretti",
  "Nardi", "Orsini", "Parodi", "Quiles", "Russo", "Sanna", "Testa", "Usai", "Viale", "Zito",
]

// Once the surnames run out, each is joined to the next, and then to the next but one, and so on.
// That makes more names than there are blocks of stone.
pub fn name_of(family: Int) -> Text {
  (round, first) = (family / surnames.size, surnames[family % surnames.size])
  if round == 0 { return "the {first} family" }
  "the {first}-{surnames[(family + round) % surnames.size]} family"
}

// No two works share a column, so that tells them apart.
type Owner = family(Int) | piazza(column: Int) | tower(column: Int)

fn owner_of(holder: Spot, town: Town) -> Owner {
  match town.layout.pieces.get(holder) {
    some(:room(room)) => :family(room.family)
    some(:piazza) => :piazza(holder.x)
    some(:gateway | :shaft | :belfry) => :tower(holder.x)
    else => panic("only a room or a work holds a claim")
  }
}

fn Owner.title(self) -> Text {
  match self {
    :family(family) => name_of(family)
    :piazza(_) => "the piazza"
    :tower(_) => "the bell tower"
  }
}

fn Claim.owner(self, town: Town) -> Owner {
  match self {
    :house(holder) | :work(holder) | :sky(holder) | :path(holder) => owner_of(holder, town)
  }
}

// A house includes the claims of all of its family's rooms, and a work includes both of its own.
pub fn Claim.includes(self, other: Claim, town: Town) -> Bool {
  if self is :house(_) | :work(_) { @owner(town) == other.owner(town) } else { self == other }
}

pub fn Claim.describe(self, growth: Growth) -> Text {
  owner = @owner(growth.promised)
  match (self, owner) {
    (:sky(_), :family(_)) => "This sky belongs to {owner.title()}'s window."
    (:sky(_), _) => "This sky belongs to {owner.title()}."
    (:path(_), _) => "This is {owner.title()}'s way to the harbor."
    (_, :family(family)) => {
      rooms = growth.town.layout.pieces.count((_, piece) => piece.family() == family)
      "Home of {owner.title()}, with {rooms.with_noun("room", "rooms")}."
    }
    (_, :piazza(_)) => "A piazza, with a fountain."
    (_, :tower(x)) => {
      storeys = growth.promised.layout.pieces.count((spot, it) => spot.x == x and it.is_storey())
      "A bell tower, with {storeys} storeys."
    }
  }
}

pub fn explain(objection: Objection, town: Town) -> Text {
  match objection {
    :covers(work) if owner_of(work, town) is :piazza(_) => "That would cover the piazza."
    :covers(_) => "That would hide the bell tower from the sea."
    :shades(room) => "That would take {owner_of(room, town).title()}'s daylight."
    :blocks(holder) => "That would block {owner_of(holder, town).title()}'s way to the harbor."
    :out_of_town => "That's outside the town."
    :taken => "There's stone there already."
    :spoken_for => "That plot is spoken for."
    :too_tall => "That tower is as tall as it can be."
    :no_stone => "The quarry hasn't enough stone left."
    :no_site | :loses_summit | :unsupported | :dark | :cramped | :broken_route =>
      "Nobody can find a good site there."
  }
}
