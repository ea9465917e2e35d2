// Raising a tower by one storey.
import ../rules/grid { Spot }
import ../rules/meaning
import ../rules/town { Objection, Town, a_raise_sees_the_sea, is_fair, is_lawful }
import ./courtesy
import ./plans { Placement }
import ./survey { Survey }
import ./ways { Ways }

pub fn is_storey(town: Town, spot: Spot) -> Bool {
  town.layout.pieces.get(spot)?.is_storey() == true
}

// The new belfry for the tower that this storey is part of.
pub fn raise_from(town: Town, storey: Spot) -> Placement {
  claim result.piece == :belfry and result.spot.x == storey.x
  claim if is_storey(town, storey) and meaning.has_whole_towers(town.layout) {
    meaning.is_raise(town.layout, result.spot, :belfry)
  }

  var spot = storey
  while is_storey(town, spot) {
    invariant spot == storey
      or meaning.piece_at(town.layout, spot.x, spot.y - 1) is some(:gateway | :shaft | :belfry)

    spot = spot.above()
  }

  Placement { spot, piece: :belfry }
}

// A tower that's as tall as it can be says so. Otherwise its new belfry is only refused by a sky or
// a window that it would harm, or for want of stone.
pub spec fn answers_raise(answer: Objection?, town: Town, top: Spot) -> Bool {
  if top.y >= 32 or meaning.is_too_high(town.layout, top, :belfry) {
    return answer == some(:too_tall)
  }

  objection = answer else return is_lawful(town, top, :belfry, [])
  objection is :covers(_) | :shades(_) | :no_stone and is_fair(objection, town, top, :belfry, [])
}

// This is quick enough for every frame, since it makes no search.
pub fn objection_by_law(town: Town, storey: Spot) -> Objection? {
  spec top = raise_from(town, storey).spot
  claim if meaning.is_raise(town.layout, top, :belfry) { answers_raise(result, town, top) }

  raise = raise_from(town, storey)
  proof a_raise_sees_the_sea(town, raise.spot)
  objection = try town.objection(raise.spot, raise.piece, [])
  if objection == :out_of_town { :too_tall } else { objection }
}

// The answer to a tap. A raise only frees squares, but that can change which way to each one the
// search keeps, so even a lawful one may lose the way to the summit.
pub fn objection_to_tap(town: Town, storey: Spot) -> Objection? {
  if objection_by_law(town, storey) is some(objection) { return objection }
  verdict = courtesy.judge(town, Ways(Survey(town)), [raise_from(town, storey)])
  if verdict == :loses_summit { :loses_summit } else { none }
}
