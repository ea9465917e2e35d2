// Turns the town into tiles, each of which is one square's picture.
import shading { Rgb, Vec2, random, vec2 }
import ../planning/growth { Growth }
import ../rules/grid { Side, Spot, columns }
import ../rules/layout { Layout, sky }
import ../rules/pieces { Piece, Room }
import ../walks
import ./colors

pub type Look =
  | room
  | arch
  | half_arch
  | open_stair
  | vaulted_stair
  | terrace
  | piazza_end
  | fountain
  | gateway
  | shaft
  | belfry
  | spire
  | roof
  | railing
  | alley
  | washing

pub type Glazing = blind | shuttered | balcony

// Each look is painted facing right, and mirrored if `facing` is -1. A room faces its window, and
// `door` is 1 if that's on the same side, -1 if it's on the other, and 0 if there's none. `luck` is
// a random number for the details.
pub data Tile {
  look: Look,
  corner: Vec2,
  built_at: F32,
  luck: F32,
  plaster: Rgb,
  woodwork: Rgb,
  has_eaves: Bool,
  facing: F32 = 1,
  glazing: Glazing = :blind,
  door: F32 = 0,
}

// Pieces whose stone is still on its way are left out.
pub fn of(growth: Growth, built_at: Map<Spot, F32>, now: F32) -> List<Tile> {
  town = growth.town
  var layout: Layout = copy town.layout
  layout.pieces.retain((spot, _) => (built_at.get(spot) else 0) <= now)

  // A belfry stays where it was until the stone for its raise has landed.
  for spot, piece in town.layout.pieces {
    is_top = piece == :shaft and layout.pieces.has(spot) and not layout.pieces.has(spot.above())
    if is_top and growth.had_belfry_at(spot) { layout.pieces[spot] = :belfry }
  }

  walked = Set.of(town.routes.values().flat_map(route => route))
  var tiles = alleys(layout, built_at)
  for spot, piece in layout.pieces {
    plain = plain_tile(layout, spot, built_at.get(spot) else 0)
    tiles.push(dress(plain, layout, spot, piece))
    if piece == :piazza {
      tiles += Side.all.map(side => {
        facing = F32(side.step)
        Tile { ..plain, look: :piazza_end, corner: plain.corner + vec2(facing, 0), facing }
      })
    }

    // A top that's left bare is tiled, unless people walk on it.
    if not is_bare(layout, spot) { continue }
    top = Tile { ..plain, corner: plain.corner + vec2(0, 1) }
    if walked.has(spot.above()) {
      if piece != :stair or is_vaulted(layout, spot) { tiles.push(Tile { ..top, look: :railing }) }
    } else if piece is :room(_) {
      tiles.push(Tile { ..top, look: :roof })
    } else if piece == :belfry {
      tiles.push(Tile { ..top, look: :spire })
    }
  }

  tiles
}

fn is_bare(layout: Layout, spot: Spot) -> Bool {
  layout.is_air(spot.above()) and layout.piazza_at(spot.above()) is none
}

// Between two near walls, one sees the shaded back of the alley, unless that's a work's sky.
fn alleys(layout: Layout, built_at: Map<Spot, F32>) -> List<Tile> {
  skies = Set.of(layout.pieces.map((spot, piece) => sky(spot, piece)).flat_map(squares => squares))
  var tiles = List<Tile>()
  for wall, _ in layout.pieces {
    if not layout.is_abutment(wall) { continue }
    beyond = List.filled_by(3, k => Spot { x: wall.x + 1 + k, y: wall.y })
    width = beyond.find_where(spot => layout.is_abutment(spot)) else continue
    if width > 1 and layout.slope.is_rock(beyond[width]) { continue }
    closed_at = max(built_at.get(wall) else 0, built_at.get(beyond[width]) else 0)
    for gap in beyond[..width] {
      if skies.has(gap) { continue }
      tile = plain_tile(layout, gap, closed_at)
      has_washing =
        width == 1 and layout.is_air(gap) and not layout.can_stand(gap) and tile.luck < 0.3
      tiles.push(Tile { ..tile, look: if has_washing { :washing } else { :alley } })
    }
  }

  tiles
}

fn plain_tile(layout: Layout, spot: Spot, built_at: F32) -> Tile {
  owner = owner_of(layout, spot)
  Tile {
    look: :room,
    corner: vec2(F32(spot.x), F32(spot.y)),
    built_at,
    luck: random(spot.y * columns + spot.x),
    plaster: owner.map(family => colors.plaster_of(family + coat_of(family, spot.y) * 4))
      else colors.stone,
    has_eaves: owner is some(family) and coat_of(family, spot.y) != coat_of(family, spot.y + 1),
    woodwork: colors.woodwork_of(owner else spot.x),
  }
}

// A tall house changes color every few storeys.
fn coat_of(family: Int, y: Int) -> Int { (y + family) / 3 }

// A family plasters its rooms, and whatever touches them.
fn owner_of(layout: Layout, spot: Spot) -> Int? {
  near = [spot, spot.above(), spot.beside(:right), spot.beside(:left)]
  near.filter_map(other => layout.pieces.get(other)?.family()).first()
}

fn dress(plain: Tile, layout: Layout, spot: Spot, piece: Piece) -> Tile {
  match piece {
    :room(room) => dress_room(plain, room)
    :arch => Tile { ..plain, look: :arch }
    :half_arch(side) => Tile { ..plain, look: :half_arch, facing: F32(side.step) }
    :stair => Tile {
      ..plain,
      look: if is_vaulted(layout, spot) { :vaulted_stair } else { :open_stair },
      facing: F32(walks.rises_toward(layout, spot).step),
    }
    :terrace => Tile { ..plain, look: :terrace }
    :piazza => Tile { ..plain, look: :fountain }
    :gateway => Tile { ..plain, look: :gateway }
    :shaft => Tile { ..plain, look: :shaft }
    :belfry => Tile { ..plain, look: :belfry }
  }
}

fn dress_room(plain: Tile, room: Room) -> Tile {
  facing = F32((room.window?.side else Side.right).step)
  glazing: Glazing = match room.window {
    some(window) if window.is_wide => :balcony
    some(_) => :shuttered
    none => :blind
  }

  Tile { ..plain, facing, glazing, door: F32(room.door?.step else 0) * facing }
}

// A stair needs a vault if it carries something, or if a floor joins it above its foot.
fn is_vaulted(layout: Layout, stair: Spot) -> Bool {
  foot = walks.rises_toward(layout, stair).opposite()
  not is_bare(layout, stair) or layout.bears_weight(stair.beside(foot))
}
