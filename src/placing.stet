// Where each cell of a drawing ends up when its piece is laid on the cloth.
import ./drawing { Cell, Drawing }
import ./mix { Hand, Turn }
import ./order { Cut }

// A piece is mirrored if it's a right one, and then turned. (x, y) is the corner of its bounding
// box that's nearest to the cloth's origin.
pub data Spot { x: Int, y: Int, turn: Turn }

pub fn Spot.corner(self) -> Cell { Cell { x: @x, y: @y } }

// How many cells the drawing takes up along the roll, once it's turned.
pub fn length_of(drawing: Drawing, turn: Turn) -> Int {
  if turn is 0 | 180 { drawing.length } else { drawing.width }
}

// How many cells the drawing takes up across the roll, once it's turned.
pub fn width_of(drawing: Drawing, turn: Turn) -> Int {
  if turn is 0 | 180 { drawing.width } else { drawing.length }
}

// Says where on the cloth a cell of the drawing is, one motion at a time. The rules are stated in
// terms of this.
pub spec fn place(cut: Cut, spot: Spot, cell: Cell) -> (Int, Int) {
  (length, width) = (cut.drawing.length, cut.drawing.width)
  at_0 = (cell.x, if cut.label.hand is :right { width - 1 - cell.y } else { cell.y })
  at_90 = quarter_turn(at_0, width)
  at_180 = quarter_turn(at_90, length)
  at_270 = quarter_turn(at_180, width)
  (x, y) = match spot.turn {
    0 => at_0
    90 => at_90
    180 => at_180
    else => at_270
  }

  (spot.x + x, spot.y + y)
}

// Turns a box of this many rows clockwise, so that its top row becomes its last column.
spec fn quarter_turn(cell: (Int, Int), rows: Int) -> (Int, Int) { (rows - 1 - cell.1, cell.0) }

// Returns the cell of the cloth that this cell of the drawing lands on.
pub fn on_cloth(cut: Cut, spot: Spot, cell: Cell) -> Cell {
  claim (result.x, result.y) == place(cut, spot, cell)

  (last_x, last_y) = (cut.drawing.length - 1, cut.drawing.width - 1)
  y = if cut.label.hand is :right { last_y - cell.y } else { cell.y }
  match spot.turn {
    0 => Cell { x: spot.x + cell.x, y: spot.y + y }
    90 => Cell { x: spot.x + last_y - y, y: spot.y + cell.x }
    180 => Cell { x: spot.x + last_x - cell.x, y: spot.y + last_y - y }
    else => Cell { x: spot.x + y, y: spot.y + last_x - cell.x }
  }
}

// Whether the piece covers this cell of the cloth.
pub fn covers(cut: Cut, spot: Spot, cell: Cell) -> Bool {
  claim result == lies_on(cut, spot, cell.x, cell.y)

  (last_x, last_y) = (cut.drawing.length - 1, cut.drawing.width - 1)
  (along, across) = (cell.x - spot.x, cell.y - spot.y)
  (x, y) = match spot.turn {
    0 => (along, across)
    90 => (across, last_y - along)
    180 => (last_x - along, last_y - across)
    else => (last_x - across, along)
  }

  drawn = Cell { x, y: if cut.label.hand is :right { last_y - y } else { y } }

  // That's the one cell of the drawing that can land here.
  prove place(cut, spot, drawn) == (cell.x, cell.y)
  cut.drawing.has(drawn)
}

pub spec fn lies_on(cut: Cut, spot: Spot, x: Int, y: Int) -> Bool {
  any drawn: Cell { cut.drawing.has(drawn) and place(cut, spot, drawn) == (x, y) }
}

pub fn share_a_cell(cut: Cut, spot: Spot, other: Cut, other_spot: Spot) -> Bool {
  claim if result {
    any x: Int, y: Int {
      lies_on(cut, spot, x, y) and lies_on(other, other_spot, x, y)
    }
  }

  for y in spot.y..spot.y + width_of(cut.drawing, spot.turn) {
    for x in spot.x..spot.x + length_of(cut.drawing, spot.turn) {
      if covers(cut, spot, Cell { x, y }) and covers(other, other_spot, Cell { x, y }) {
        return true
      }
    }
  }

  false
}

// However a piece is laid, it's never stretched, a right one is always flipped over, and no other
// is. So nobody gets two left fronts.
pub proof fn keeps_its_shape_and_hand(cut: Cut, spot: Spot, a: Cell, b: Cell, c: Cell) {
  spec on_a = place(cut, spot, a)
  spec on_b = place(cut, spot, b)
  spec on_c = place(cut, spot, c)
  claim squared_distance(on_a, on_b) == squared_distance((a.x, a.y), (b.x, b.y))
  claim winding(on_a, on_b, on_c)
    == winding((a.x, a.y), (b.x, b.y), (c.x, c.y)) * if cut.label.hand is :right { -1 } else { 1 }

  // Unturned, the grain runs up the roll for both hands, so a cloth's nap lies the same way.
  claim if spot.turn == 0 { on_b.0 - on_a.0 == b.x - a.x }
}

spec fn squared_distance(a: (Int, Int), b: (Int, Int)) -> Int {
  (b.0 - a.0) * (b.0 - a.0) + (b.1 - a.1) * (b.1 - a.1)
}

// Its sign says whether a, b and c go clockwise.
spec fn winding(a: (Int, Int), b: (Int, Int), c: (Int, Int)) -> Int {
  (b.0 - a.0) * (c.1 - a.1) - (b.1 - a.1) * (c.0 - a.0)
}
