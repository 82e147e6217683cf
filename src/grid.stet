// Where a piece may lie with one turn. Seams and stripes both say so in this form, and a piece only
// ever has to keep to one grid:
// - If seams hold it to a piece that's already laid, it's the one from `Groups.grid`. That keeps
//   its stripes too, since the piece that holds it was laid with the whole group's stripes in mind.
// - Otherwise it's the one from `Plan.grid`, which has every spot unless stripes rule some out.
import ./drawing { Cell }
import ./mix { Turn }
import ./placing { Spot }
import ./stops { Stops }

pub data Grid { turn: Turn, along: Stops, across: Stops }

pub fn Grid.anywhere(turn: Turn) -> Grid {
  Grid { turn, along: Stops.evenly(1, 0), across: Stops.evenly(1, 0) }
}

// The grid of a piece that lies this far from this grid's.
pub fn Grid.moved(self, offset: Cell) -> Grid {
  Grid { turn: @turn, along: @along.moved(offset.x), across: @across.moved(offset.y) }
}

// The grid's stops are evenly spaced, as seams leave them, and the spot is on them.
pub spec fn Grid.includes(self, spot: Spot) -> Bool {
  spot.turn == @turn and @along.includes(spot.x) and @across.includes(spot.y)
}

pub fn Grid.has(self, spot: Spot) -> Bool {
  claim if @includes(spot) { result }

  spot.turn == @turn and @along.has(spot.x) and @across.has(spot.y)
}

// The spot that's nearest to `wanted`, of those that aren't past `last`. If they all are in one
// direction, it's the first in that direction.
pub fn Grid.nearest(self, wanted: Cell, last: Cell) -> Spot {
  Spot { x: @along.nearest(wanted.x, last.x), y: @across.nearest(wanted.y, last.y), turn: @turn }
}

// Where a step of at least this many cells leads. Each part of `direction` is -1, 0 or 1.
pub inline fn Grid.step(self, from: Spot, direction: (Int, Int), cells: Int) -> Cell {
  Cell { x: @along.step(from.x, direction.0, cells), y: @across.step(from.y, direction.1, cells) }
}

// Asking for a shorter step than this makes no difference.
pub fn Grid.least_step(self) -> Int { min(@along.least_step(), @across.least_step()) }
