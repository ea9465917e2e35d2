// What's to be seen of the town. That lags behind it, since each piece's stone has to fly in from
// the quarry.
import ./draw/tiles { Tile }
import ./planning/growth { Growth }
import ./rules/grid { Spot }
import ./villagers { Villager }

pub const delivery_seconds: F32 = 1.4

// `built_at` is when each piece's stone lands. `pieces_shown` is none if the picture is out of
// date.
pub type Picture {
  pub readonly tiles: List<Tile> = [],
  pub readonly villagers: List<Villager> = [],
  built_at: Map<Spot, F32> = Map(),
  pieces_shown: Int? = 0,
}

pub fn Picture.new() -> Picture { Picture {} }

pub fn Picture.send_stone(edit self, spot: Spot, now: F32) {
  @built_at[spot] = now + delivery_seconds
}

pub fn Picture.age_of(self, spot: Spot, now: F32) -> F32 { now - (@built_at.get(spot) else 0) }

// Even a room that hadn't landed may have its villagers and its route's railings in the picture.
pub fn Picture.note_rewind(edit self) { @pieces_shown = none }

// It only has to be worked out again when a piece has landed or gone.
pub fn Picture.catch_up(edit self, growth: Growth, now: F32) {
  landed = growth.town.layout.pieces.count((spot, _) => @age_of(spot, now) >= 0)
  if landed == @pieces_shown { return }
  @pieces_shown = landed
  @tiles = tiles.of(growth, @built_at, now)
  @villagers = villagers.of(growth.town, @built_at)
}
