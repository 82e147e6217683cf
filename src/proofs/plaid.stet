// Why the groups rule out nothing that a layout could do.
part of plaid

// In every layout, the piece is turned as `first` is, and lies at that turn's offset from it.
spec fn is_offset(order: Order, repeat: Plaid, first: Int, piece: Int, offsets: [Cell]) -> Bool {
  offsets.size == 4 and every layout: Layout {
    if layout.order.value == order { is_offset_in(layout, repeat, first, piece, offsets) }
  }
}

spec fn is_offset_in(
  layout: Layout,
  repeat: Plaid,
  first: Int,
  piece: Int,
  offsets: [Cell],
) -> Bool {
  from = layout.spots.get(first) else return false
  to = layout.spots.get(piece) else return false
  offset = offsets.get(from.turn / 90) else return false
  to.turn == from.turn
    and offset.x == (to.x - from.x).floor_mod(repeat.along)
    and offset.y == (to.y - from.y).floor_mod(repeat.across)
}

// The join is one of the order's, perhaps the other way around, and it has to match this plaid.
spec fn is_binding(order: Order, repeat: Plaid, join: Join) -> Bool {
  order.cloth.plaid == repeat
    and (order.joins.has(join) or order.joins.has(Join { a: join.b, b: join.a }))
}

spec fn lists_joins(order: Order, repeat: Plaid, joins_at: [List<Join>]) -> Bool {
  every piece, joins in joins_at {
    every join in joins { join.a.cut == piece and is_binding(order, repeat, join) }
  }
}

spec fn is_in_group(ties: [Tie?], piece: Int, number: Int) -> Bool {
  ties.get(piece) is some(some(tie)) and tie.group == number
}

// The only ties that have changed are new ones, to the group of `first`.
spec fn has_tied(
  order: Order,
  repeat: Plaid,
  before: [Tie?],
  after: [Tie?],
  first: Int,
  number: Int,
) -> Bool {
  after.size == before.size and every piece, entry in after {
    if entry is some(tie) and tie.group == number {
      before[piece] is none and is_offset(order, repeat, first, piece, tie.offsets)
    } else {
      entry == before[piece]
    }
  }
}

// With the join's first piece at `corner`, its marks match if its second piece is at `offset`.
spec fn is_across(
  order: Order,
  repeat: Plaid,
  join: Join,
  corner: Cell,
  turn: Turn,
  offset: Cell,
) -> Bool {
  if max(join.a.cut, join.b.cut) >= order.cuts.size { return false }
  a = place(order.cuts[join.a.cut], Spot { x: corner.x, y: corner.y, turn }, join.a.cell)
  b = place(order.cuts[join.b.cut], Spot { x: 0, y: 0, turn }, join.b.cell)
  offset.x == (a.0 - b.0).floor_mod(repeat.along)
    and offset.y == (a.1 - b.1).floor_mod(repeat.across)
}

proof fn offsets_cross_a_seam(
  order: Order,
  repeat: Plaid,
  first: Int,
  join: Join,
  from: [Cell],
  to: [Cell],
) {
  require is_binding(order, repeat, join), is_offset(order, repeat, first, join.a.cut, from)
  require to.size == 4
  require every i in 0..4 { is_across(order, repeat, join, from[i], all_turns[i], to[i]) }
  claim is_offset(order, repeat, first, join.b.cut, to)

  prove every layout: Layout {
    if layout.order.value == order { is_offset_in(layout, repeat, first, join.b.cut, to) }
  } by {
    offset_crosses_a_seam(layout, repeat, first, join, from, to)
  }
}

proof fn offset_crosses_a_seam(
  layout: Layout,
  repeat: Plaid,
  first: Int,
  join: Join,
  from: [Cell],
  to: [Cell],
) {
  require is_binding(layout.order, repeat, join),
    is_offset_in(layout, repeat, first, join.a.cut, from)
  require from.size == 4, to.size == 4
  require every i in 0..4 {
    is_across(layout.order, repeat, join, from[i], all_turns[i], to[i])
  }

  claim is_offset_in(layout, repeat, first, join.b.cut, to)

  spec cuts = layout.order.cuts
  prove is_matched(repeat, cuts, layout.spots, join)
  spec origin = layout.spots[first]
  spec a = layout.spots[join.a.cut]
  spec b = layout.spots[join.b.cut]
  spec i = origin.turn / 90
  prove is_across(layout.order, repeat, join, from[i], origin.turn, to[i])
  spec mark_a = place(cuts[join.a.cut], Spot { x: 0, y: 0, turn: origin.turn }, join.a.cell)
  spec mark_b = place(cuts[join.b.cut], Spot { x: 0, y: 0, turn: origin.turn }, join.b.cell)
  remainder_crosses(a.x - origin.x, b.x - origin.x, mark_a.0 - mark_b.0, repeat.along)
  remainder_crosses(a.y - origin.y, b.y - origin.y, mark_a.1 - mark_b.1, repeat.across)
}

proof fn remainder_crosses(a: Int, b: Int, gap: Int, repeat: Int) {
  require repeat > 0, (a + gap - b) % repeat == 0
  claim b.floor_mod(repeat) == (a.floor_mod(repeat) + gap).floor_mod(repeat)
}

proof fn follows_the_leader(groups: Groups, layout: Layout, leader: Int, member: Int) {
  require layout.order == groups.order, groups.are_grouped(leader, member)

  spec led = layout.spots[leader]
  spec found = layout.spots[member]
  spec leaders = groups.ties[leader].offsets[led.turn / 90]
  spec mine = groups.ties[member].offsets[led.turn / 90]
  claim found.turn == led.turn and found.y >= 0
  claim found.x.floor_mod(groups.repeat.along)
    == (led.x - leaders.x + mine.x).floor_mod(groups.repeat.along)
  claim found.y.floor_mod(groups.repeat.across)
    == (led.y - leaders.y + mine.y).floor_mod(groups.repeat.across)

  bounds.box_is_on_cloth(layout, member)
  spec first = groups.groups[groups.ties[leader].group].first
  prove is_offset_in(layout, groups.repeat, first, leader, groups.ties[leader].offsets)
  prove is_offset_in(layout, groups.repeat, first, member, groups.ties[member].offsets)
}
