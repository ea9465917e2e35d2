// The law only cares that a stair goes up. Those who draw one or climb one also need its direction.
import ./rules/grid { Side, Spot }
import ./rules/layout { Layout }

// The side at which a flight's top is. The lowest leans on the hill, and those above it zigzag.
pub fn rises_toward(layout: Layout, stair: Spot) -> Side {
  if layout.pieces.get(stair.below()) is some(:stair) {
    return rises_toward(layout, stair.below()).opposite()
  }

  if layout.slope.is_rock(stair.beside(:left)) { :left } else { :right }
}
