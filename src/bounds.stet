// What every layout has to take, however it was found. These follow from the rules in layout.stet.
import ./drawing { Cell }
import ./layout { Layout }
import ./mix { Turn }
import ./order { Cut, Order }
import ./placing { Spot, length_of, lies_on, place, width_of }

// In every layout, the piece has one of these turns.
pub spec fn has_every_turn(order: Order, piece: Int, turns: [Turn]) -> Bool {
  every layout: Layout {
    if layout.order.value == order {
      layout.spots.get(piece) is some(spot) and turns.has(spot.turn)
    }
  }
}

pub spec fn has_no_layout(order: Order) -> Bool {
  every layout: Layout { layout.order.value != order }
}

pub spec fn keeps_pins(spots: [Spot], pins: [Spot?]) -> Bool {
  every piece, pin in pins { pin is none or spots.get(piece) == pin }
}

// Of all the layouts that follow the rules and keep the pins, none is shorter than this.
pub spec fn none_is_shorter(order: Order, pins: [Spot?], length: Int) -> Bool {
  every layout: Layout {
    if layout.order.value == order and keeps_pins(layout.spots, pins) { layout.length >= length }
  }
}

pub spec fn is_boxed_in(layout: Layout, piece: Int) -> Bool {
  cut = layout.order.cuts.get(piece) else return false
  spot = layout.spots[piece]
  0 <= spot.x <= layout.length - length_of(cut.drawing, spot.turn)
    and 0 <= spot.y <= layout.order.cloth.width - width_of(cut.drawing, spot.turn)
}

pub proof fn boxes_are_on_cloth(order: Order) {
  claim every layout: Layout {
    every piece in 0..order.cuts.size {
      if layout.order.value == order { is_boxed_in(layout, piece) }
    }
  } by {
    if layout.order.value == order { box_is_on_cloth(layout, piece) }
  }
}

// The whole of a piece's bounding box is on the cloth.
pub proof fn box_is_on_cloth(layout: Layout, piece: Int) {
  require 0 <= piece < layout.spots.size

  spec cut = layout.order.cuts[piece]
  spec spot = layout.spots[piece]
  claim 0 <= spot.x <= layout.length - length_of(cut.drawing, spot.turn)
  claim 0 <= spot.y <= layout.order.cloth.width - width_of(cut.drawing, spot.turn)

  prove every cell: Cell {
    if cut.drawing.has(cell) { is_inside(layout, place(cut, spot, cell)) }
  } by {
    lands_inside(layout, piece, cell)
  }
}

spec fn is_inside(layout: Layout, at: (Int, Int)) -> Bool {
  0 <= at.0 < layout.length and 0 <= at.1 < layout.order.cloth.width
}

proof fn lands_inside(layout: Layout, piece: Int, cell: Cell) {
  require 0 <= piece < layout.spots.size, layout.order.cuts[piece].drawing.has(cell)

  spec at = place(layout.order.cuts[piece], layout.spots[piece], cell)
  claim is_inside(layout, at)
  claim lies_on(layout.order.cuts[piece], layout.spots[piece], at.0, at.1)
}

// The cloth has at least as many cells as the pieces, since each of theirs lies on one of its own.
pub proof fn cloth_holds_the_area(layout: Layout) {
  spec cuts = layout.order.cuts
  claim cuts.sum(cut => cut.drawing.cells().size) <= layout.length * layout.order.cloth.width

  spec cells = cells_of(cuts, cuts.size)
  prove every a in cells {
    every b in cells { a == b or number_of(layout, a) != number_of(layout, b) }
  } by {
    numbers_differ(layout, a, b)
  }

  // Each number is that of a cell of the cloth.
  prove every a in cells {
    0 <= number_of(layout, a) < layout.length * layout.order.cloth.width
  }

  pigeonhole_in_range(
    cells,
    cell => number_of(layout, cell),
    0,
    layout.length * layout.order.cloth.width,
  )
}

spec data PieceCell { piece: Int, cell: Cell }

spec fn is_cell_of(cuts: [Cut], each: PieceCell) -> Bool {
  0 <= each.piece < cuts.size and cuts[each.piece].drawing.has(each.cell)
}

// Lists each cell of the first `count` pieces, once.
spec fn cells_of(cuts: [Cut], count: Int) -> [PieceCell] {
  require 0 <= count <= cuts.size
  claim result.size == cuts[..count].sum(cut => cut.drawing.cells().size)
  claim result.all_distinct(each => each)
  claim every each in result { is_cell_of(cuts, each) and each.piece < count }

  if count == 0 { return [] }
  piece = count - 1
  cells_of(cuts, piece) + cuts[piece].drawing.cells().map(cell => PieceCell { piece, cell })
}

// Numbers the cloth's cells column by column, and returns that of the one under this cell.
spec fn number_of(layout: Layout, each: PieceCell) -> Int {
  if not is_cell_of(layout.order.cuts, each) { return 0 }
  (x, y) = place(layout.order.cuts[each.piece], layout.spots[each.piece], each.cell)
  x * layout.order.cloth.width + y
}

proof fn numbers_differ(layout: Layout, a: PieceCell, b: PieceCell) {
  require is_cell_of(layout.order.cuts, a), is_cell_of(layout.order.cuts, b)
  claim a == b or number_of(layout, a) != number_of(layout, b)

  // Both are on the cloth, where no two pieces overlap.
  lands_inside(layout, a.piece, a.cell)

  // With both in range, equal numbers would mean the same cell.
  lands_inside(layout, b.piece, b.cell)
}
