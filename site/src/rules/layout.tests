import ./grid { Side, at }
import ./pieces { Room }

const storeroom = Piece.room(Room { family: 0 })

// What may be in a square, and what README.md says of it.
table Filling | piece: Piece?           | can_be_entered: Bool | is_floor: Bool | is_wall: Bool {
  air         | none                    | true                 | false          | false
  rock        | none                    | false                | true           | true
  room        | storeroom               | false                | true           | true
  arch        | Piece.arch              | true                 | true           | true
  half_arch   | Piece.half_arch(:right) | true                 | true           | false
  stair       | Piece.stair             | true                 | true           | true
  terrace     | Piece.terrace           | true                 | false          | false
  gateway     | Piece.gateway           | true                 | false          | false
  paving      | Piece.piazza            | true                 | false          | false
}

// Level ground with these squares filled, whether or not the law would allow that.
fn filled(squares: [(Spot, Filling)]) -> Layout {
  var layout = Layout { slope: Slope.level() }
  for (spot, filling) in squares {
    if filling == :rock { layout.slope.set_height(spot.x, spot.y + 1) }
    if filling.piece is some(piece) { layout.pieces[spot] = piece }
  }

  layout
}

test "standing takes a floor, and a square that's neither rock nor a room" {
  for under in Filling.all {
    for here in Filling.all {
      layout = filled([(at(10, 4), under), (at(10, 5), here)])
      expect layout.can_stand(at(10, 5)) == (under.is_floor and here.can_be_entered)
    }
  }
}

test "a step goes to the next square on the level, or straight up or down by a stair" {
  filling = Filling.all[each(0..9)]
  (foot, head) = (at(10, 4), at(10, 5))
  layout = filled([(foot, filling)])
  around = List.filled_by(25, k => at(8 + k % 5, 2 + k / 5))
  for from in around {
    for to in around {
      is_level = to == at(from.x - 1, from.y) or to == at(from.x + 1, from.y)
      is_climb = (from, to) == (foot, head) or (from, to) == (head, foot)
      expect layout.can_step(from, to) == (is_level or (is_climb and filling == :stair))
    }
  }
}

test "a half arch needs a wall on its own side, an upper storey needs the one below, and the rest need a floor" {
  for filling in Filling.all {
    (under, left) = (filled([(at(10, 4), filling)]), filled([(at(9, 5), filling)]))
    right = filled([(at(11, 5), filling)])
    for piece in [storeroom, :arch, :stair, :terrace, :gateway] {
      expect under.supports(at(10, 5), piece) == filling.is_floor
      expect not left.supports(at(10, 5), piece) and not right.supports(at(10, 5), piece)
    }

    for piece in [Piece.shaft, :belfry] {
      expect under.supports(at(10, 5), piece) == (filling == :gateway)
    }

    for side in Side.all {
      expect left.supports(at(10, 5), :half_arch(side)) == (filling.is_wall and side == :left)
      expect right.supports(at(10, 5), :half_arch(side)) == (filling.is_wall and side == :right)
      expect not under.supports(at(10, 5), :half_arch(side))
    }
  }
}

test "each kind of wedge covers the squares in its picture" {
  window = Outlook { side: each(Side.left, Side.right), is_wide: each(false, true) }
  squares = wedge(at(10, 5), window)
  picture = [8, 7, 6, 5, 4].map(y => {
    [7, 8, 9, 10, 11, 12, 13].map(x => if squares.has(at(x, y)) { "#" } else { "." }).join("")
  })

  expect picture.join(" ") == match (window.side, window.is_wide) {
    (:left, false) => "....... ..#.... ..#.... ..#.... ......."
    (:right, false) => "....... ....#.. ....#.. ....#.. ......."
    (:left, true) => "....... .##.... .##.... ..#.... ......."
    (:right, true) => "....... ....##. ....##. ....#.. ......."
  }
}

test "anything but paving in a wedge takes its daylight" {
  window = Outlook { side: each(Side.left, Side.right), is_wide: each(false, true) }
  for spot in wedge(at(10, 5), window) {
    for filling in Filling.all {
      expect filled([(spot, filling)]).has_daylight(at(10, 5), window)
        == (filling is :air | :paving)
    }
  }
}
