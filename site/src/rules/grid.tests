pub fn at(x: Int, y: Int) -> Spot { Spot { x, y } }
