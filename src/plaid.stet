// Works out where pieces may lie so that their seams match. Seams tie pieces into groups. Once one
// piece of a group is laid, each of the others has its turn, and may only move by whole repeats.
part proofs/plaid

import ./bounds { has_every_turn }
import ./drawing { Cell }
import ./grid { Grid }
import ./layout { Layout, is_matched }
import ./mix { Plaid, Turn }
import ./order { Join, Order }
import ./placing { Spot, on_cloth, place }
import ./stops { Stops }

pub type Groups {
  pub readonly order: Frozen<Order>,
  repeat: Plaid,
  groups: List<Group>,
  ties: List<Tie>,
}
  claim if @order.cloth.plaid is some(plaid) { @repeat == plaid }
  claim @ties.size == @order.cuts.size
  claim every tie in @ties { 0 <= tie.group < @groups.size }

  // A group rules out no turn and no spot that some layout has.
  claim every group in @groups { has_every_turn(@order, group.first, group.turns) }
  claim every piece, tie in @ties {
    is_offset(@order, @repeat, @groups[tie.group].first, piece, tie.offsets)
  }

  claim every number, group in @groups {
    every member in group.members { @ties.get(member)?.group == number }
  }

// `turns` are those in which all of the group's seams can match at once.
data Group { first: Int, members: List<Int>, turns: List<Turn> }

// A piece's group, and where the piece may lie when the group's first member is at the origin.
// `offsets` has an entry for each turn, at `turn / 90`.
data Tie { group: Int, offsets: List<Cell> }

const all_turns: List<Turn> = [0, 90, 180, 270]

pub fn Groups.new(order: Frozen<Order>) -> Groups {
  claim result.order == order

  // On plain cloth, seams tie nothing.
  repeat = order.cloth.plaid else Plaid { along: 1, across: 1 }
  var joins_at = List.filled(order.cuts.size, List<Join>())
  for join in order.joins {
    if order.cloth.plaid is none { break }
    joins_at[join.a.cut].push(join)
    joins_at[join.b.cut].push(Join { a: join.b, b: join.a })
  }

  var groups = List<Group>(), ties = List<Tie?>.filled(order.cuts.size, none)
  for first in 0..ties.size {
    invariant every piece, entry in ties {
      if entry is some(tie) {
        0 <= tie.group < groups.size
          and is_offset(order, repeat, groups[tie.group].first, piece, tie.offsets)
      }
    }

    invariant every number, group in groups {
      every member in group.members { is_in_group(ties, member, number) }
    }

    if ties[first] is not none { continue }
    groups.push(follow_seams(order, repeat, joins_at, first, groups.size, edit ties))
  }

  Groups {
    order,
    repeat,
    groups,
    ties: ties.map(tie => tie else panic("every piece is in a group")),
  }
}

// Makes the group with this number, of `first` and every piece that seams lead to from it.
fn follow_seams(
  order: Order,
  repeat: Plaid,
  joins_at: [List<Join>],
  first: Int,
  number: Int,
  edit ties: [Tie?],
) -> Group {
  proved require lists_joins(order, repeat, joins_at) and ties.size == order.cuts.size
  proved require 0 <= first < ties.size and ties[first] is none
  proved require every tie in ties { tie?.group != number }
  claim result.first == first and has_every_turn(order, first, result.turns)
  claim has_tied(order, repeat, old ties, ties, first, number)
  claim every member in result.members { is_in_group(ties, member, number) }

  ties[first] = Tie { group: number, offsets: List.filled(4, Cell { x: 0, y: 0 }) }
  var group = Group { first, members: [first], turns: all_turns }, unvisited: List<Int> = [first]
  while unvisited.pop() is some(piece) {
    invariant group.first == first and has_every_turn(order, first, group.turns)
    invariant has_tied(order, repeat, old ties, ties, first, number)
    invariant every member in group.members { is_in_group(ties, member, number) }
    invariant every member in unvisited { is_in_group(ties, member, number) }

    tie = ties[piece] else panic("a piece is tied before it's visited")
    for join in joins_at[piece] {
      invariant group.first == first and has_every_turn(order, first, group.turns)
      invariant has_tied(order, repeat, old ties, ties, first, number)
      invariant every member in group.members { is_in_group(ties, member, number) }
      invariant every member in unvisited { is_in_group(ties, member, number) }

      offsets =
        all_turns.map(turn => offset_across(order, repeat, join, tie.offsets[turn / 90], turn))
      proof offsets_cross_a_seam(order, repeat, first, join, tie.offsets, offsets)
      if ties[join.b.cut] is some(earlier) {
        if earlier.group != number { panic("an earlier group has followed all of its seams") }

        // The seams form a ring, which has to close.
        group.turns.retain(turn => earlier.offsets[turn / 90] == offsets[turn / 90])
      } else {
        ties[join.b.cut] = Tie { group: number, offsets }
        group.members.push(join.b.cut)
        unvisited.push(join.b.cut)
      }
    }
  }

  group
}

// Where the join's second piece may lie, if its first is at `corner`.
fn offset_across(order: Order, repeat: Plaid, join: Join, corner: Cell, turn: Turn) -> Cell {
  claim is_across(order, repeat, join, corner, turn, result)

  a = on_cloth(order.cuts[join.a.cut], Spot { x: corner.x, y: corner.y, turn }, join.a.cell)
  b = on_cloth(order.cuts[join.b.cut], Spot { x: 0, y: 0, turn }, join.b.cell)
  Cell { x: (a.x - b.x).floor_mod(repeat.along), y: (a.y - b.y).floor_mod(repeat.across) }
}

// The pieces in this one's group, including itself.
pub fn Groups.members(self, piece: Int) -> [Int] {
  claim every member in result { @are_grouped(piece, member) }

  // In any layout, they're all turned the same way.
  claim every layout: Layout {
    every member in result {
      if layout.order == @order { layout.spots[member].turn == layout.spots[piece].turn }
    }
  }

  @groups[@ties[piece].group].members
}

// The piece that leads this one's group, unless there's a reason for another to.
pub fn Groups.first_member(self, piece: Int) -> Int { @members(piece)[0] }

pub fn Groups.can_match(self, piece: Int, turn: Turn) -> Bool {
  claim every layout: Layout {
    if layout.order == @order and layout.spots.get(piece)?.turn == turn { result }
  }

  @groups[@ties[piece].group].turns.has(turn)
}

pub spec fn Groups.are_grouped(self, piece: Int, other: Int) -> Bool {
  0 <= piece < @ties.size and 0 <= other < @ties.size and @ties[piece].group == @ties[other].group
}

// How far `member` lies from `leader`, which is in its group, give or take whole repeats.
pub fn Groups.offset(self, member: Int, leader: Int, turn: Turn) -> Cell {
  claim every layout: Layout {
    if layout.order == @order
        and @are_grouped(leader, member)
        and @order.cloth.plaid is some(plaid) {
      (led, found) = (layout.spots[leader], layout.spots[member])
      if led.turn == turn {
        found.turn == turn
          and found.x.floor_mod(plaid.along) == (led.x + result.x).floor_mod(plaid.along)
          and found.y.floor_mod(plaid.across) == (led.y + result.y).floor_mod(plaid.across)
      }
    }
  } by {
    follows_the_leader(self, layout, leader, member)
  }

  (mine, leaders) = (@ties[member].offsets[turn / 90], @ties[leader].offsets[turn / 90])
  Cell { x: mine.x - leaders.x, y: mine.y - leaders.y }
}

// Where seams let `member` lie, once `leader`, which is in its group, is at the spot.
pub fn Groups.grid(self, member: Int, leader: Int, spot: Spot) -> Grid {
  // No layout that has the leader there has the member anywhere else. Nor is the member in any
  // other row, wherever the leader is along the roll.
  claim every layout: Layout {
    if layout.order == @order and @are_grouped(leader, member) {
      (led, found) = (layout.spots[leader], layout.spots[member])
      found.turn == led.turn
        and (if led == spot { result.includes(found) })
        and (if (led.y, led.turn) == (spot.y, spot.turn) { result.across.includes(found.y) })
    }
  } by {
    follows_the_leader(self, layout, leader, member)
  }

  if @members(member).size == 1 { return Grid.anywhere(spot.turn) }

  offset = @offset(member, leader, spot.turn)
  Grid {
    turn: spot.turn,
    along: Stops.evenly(@repeat.along, spot.x + offset.x),
    across: Stops.evenly(@repeat.across, spot.y + offset.y),
  }
}
