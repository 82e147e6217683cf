// Works out where pieces may lie so that their seams match. Seams tie pieces into groups. Once one
// piece of a group is laid, each of the others has its turn, and may only move by whole repeats.
import ./drawing { Cell }
import ./order { Join, Order, Plaid, Turn }
import ./placing { Spot, on_cloth }

// The spots that are a whole number of steps from `first`, which is the nearest to the origin.
pub data Lattice { first: Spot, step: Cell }

// Every spot with this turn.
pub fn Lattice.free(turn: Turn) -> Lattice {
  Lattice { first: Spot { x: 0, y: 0, turn }, step: Cell { x: 1, y: 1 } }
}

pub fn Lattice.has(self, spot: Spot) -> Bool {
  Spot { ..spot, x: spot.x.floor_mod(@step.x), y: spot.y.floor_mod(@step.y) } == @first
}

// The first of the lattice's xs that's at least `x`, which isn't negative.
pub fn Lattice.x_from(self, x: Int) -> Int { x + (@first.x - x).floor_mod(@step.x) }

// The spot that's nearest to `wanted`, of those that aren't past `last`. If they all are in one
// direction, it's the first in that direction.
pub fn Lattice.nearest(self, wanted: Cell, last: Cell) -> Spot {
  Spot {
    x: nearest_step(@first.x, @step.x, wanted.x, last.x),
    y: nearest_step(@first.y, @step.y, wanted.y, last.y),
    turn: @first.turn,
  }
}

fn nearest_step(first: Int, step: Int, wanted: Int, last: Int) -> Int {
  first + max(min(wanted + step / 2, last) - first, 0) / step * step
}

pub type Groups { repeat: Plaid, groups: List<Group>, ties: List<Tie> }

// `turns` are those in which all of the group's seams can match at once.
data Group { members: List<Int>, turns: List<Turn> }

// A piece's group, and where the piece may lie when the group's first member is at the origin.
// `offsets` has an entry for each turn, at `turn / 90`.
data Tie { group: Int, offsets: List<Cell> }

const all_turns: List<Turn> = [0, 90, 180, 270]

pub fn Groups.new(order: Order) -> Groups {
  // On plain cloth, seams tie nothing.
  repeat = order.cloth.plaid else Plaid { along: 1, across: 1 }
  var joins_at = List.filled(order.cuts.size, List<Join>())
  for join in order.joins {
    if order.cloth.plaid is none { break }
    joins_at[join.a.cut].push(join)
    joins_at[join.b.cut].push(Join { a: join.b, b: join.a })
  }

  var groups = List<Group>(), ties = List<Tie?>.filled(order.cuts.size, none)
  for first in 0..ties.size {
    if ties[first] is not none { continue }
    ties[first] = Tie { group: groups.size, offsets: List.filled(4, Cell { x: 0, y: 0 }) }
    groups.push(follow_seams(order, repeat, joins_at, first, edit ties))
  }

  Groups { repeat, groups, ties: ties.map(tie => tie else panic("every piece is in a group")) }
}

// Ties every piece that seams lead to from `first`.
fn follow_seams(
  order: Order,
  repeat: Plaid,
  joins_at: [List<Join>],
  first: Int,
  edit ties: [Tie?],
) -> Group {
  var group = Group { members: [first], turns: all_turns }, unvisited: List<Int> = [first]
  while unvisited.pop() is some(piece) {
    tie = ties[piece] else panic("a piece is tied before it's visited")
    for join in joins_at[piece] {
      offsets =
        all_turns.map(turn => offset_across(order, repeat, join, tie.offsets[turn / 90], turn))
      if ties[join.b.cut] is some(earlier) {
        // The seams form a ring, which has to close.
        group.turns.retain(turn => earlier.offsets[turn / 90] == offsets[turn / 90])
      } else {
        ties[join.b.cut] = Tie { group: tie.group, offsets }
        group.members.push(join.b.cut)
        unvisited.push(join.b.cut)
      }
    }
  }

  group
}

// Where the join's second piece may lie, if its first is at `corner`.
fn offset_across(order: Order, repeat: Plaid, join: Join, corner: Cell, turn: Turn) -> Cell {
  a = on_cloth(order.cuts[join.a.cut], Spot { x: corner.x, y: corner.y, turn }, join.a.cell)
  b = on_cloth(order.cuts[join.b.cut], Spot { x: 0, y: 0, turn }, join.b.cell)
  Cell { x: (a.x - b.x).floor_mod(repeat.along), y: (a.y - b.y).floor_mod(repeat.across) }
}

// The pieces in this one's group, including itself.
pub fn Groups.members(self, piece: Int) -> [Int] { @groups[@ties[piece].group].members }

pub fn Groups.can_match(self, piece: Int, turn: Turn) -> Bool {
  @groups[@ties[piece].group].turns.has(turn)
}

// Where `member` may lie, once `leader`, which is in its group, is at the spot.
pub fn Groups.lattice(self, member: Int, leader: Int, spot: Spot) -> Lattice {
  if @members(member).size == 1 { return Lattice.free(spot.turn) }

  (mine, leaders) = (@ties[member].offsets[spot.turn / 90], @ties[leader].offsets[spot.turn / 90])
  x = (spot.x - leaders.x + mine.x).floor_mod(@repeat.along)
  y = (spot.y - leaders.y + mine.y).floor_mod(@repeat.across)
  Lattice {
    first: Spot { x, y, turn: spot.turn },
    step: Cell { x: @repeat.along, y: @repeat.across },
  }
}
