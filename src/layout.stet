// The rules of a layout. The search only proposes spots, and the check here decides.
import ./drawing { Cell, Extent }
import ./mix { Plaid, Stripe }
import ./order { Cut, CutMark, Join, Order, Target }
import ./placing { Spot, covers, length_of, lies_on, on_cloth, place, width_of }

// A spot for each of an order's cuts, in the same order, and the length of cloth that they take.
pub type Layout {
  pub readonly order: Frozen<Order>,
  pub readonly spots: List<Spot>,
  pub readonly length: Size,
}
  claim @spots.size == @order.cuts.size
  claim every i, cut in @order.cuts { cut.turns.has(@spots[i].turn) }
  claim every i, cut in @order.cuts { stays_within(cut, @spots[i], @length, @order.cloth.width) }
  claim every x: Int, y: Int { is_cut_once(@order.cuts, @spots, x, y) }
  claim if @order.cloth.plaid is some(plaid) {
    every join in @order.joins { is_matched(plaid, @order.cuts, @spots, join) }
  }

  claim if @order.cloth.plaid is some(plaid) {
    every target in @order.targets { is_met(plaid, @order.cuts, @spots, target) }
  }

  // The length has no cloth to spare at its end.
  claim @length == 0 or any i, cut in @order.cuts { reaches(cut, @spots[i], @length - 1) }

// Some cell of the piece is this far along the roll.
spec fn reaches(cut: Cut, spot: Spot, x: Int) -> Bool {
  any cell: Cell { cut.drawing.has(cell) and place(cut, spot, cell).0 == x }
}

spec fn stays_within(cut: Cut, spot: Spot, length: Int, width: Int) -> Bool {
  every cell: Cell {
    (x, y) = place(cut, spot, cell)
    if cut.drawing.has(cell) { 0 <= x < length and 0 <= y < width }
  }
}

// No two pieces lie on this cell of the cloth.
spec fn is_cut_once(cuts: [Cut], spots: [Spot], x: Int, y: Int) -> Bool {
  every i in 0..min(cuts.size, spots.size) {
    every j in 0..i {
      not (lies_on(cuts[i], spots[i], x, y) and lies_on(cuts[j], spots[j], x, y))
    }
  }
}

// The marks are a whole number of repeats apart, and the plaid runs the same way on both pieces.
pub spec fn is_matched(plaid: Plaid, cuts: [Cut], spots: [Spot], join: Join) -> Bool {
  if max(join.a.cut, join.b.cut) >= min(cuts.size, spots.size) { return false }
  a = place(cuts[join.a.cut], spots[join.a.cut], join.a.cell)
  b = place(cuts[join.b.cut], spots[join.b.cut], join.b.cell)
  (a.0 - b.0) % plaid.along == 0
    and (a.1 - b.1) % plaid.across == 0
    and spots[join.a.cut].turn == spots[join.b.cut].turn
}

// In each direction, the mark is on a stripe that was listed for it.
pub spec fn is_met(plaid: Plaid, cuts: [Cut], spots: [Spot], target: Target) -> Bool {
  if target.mark.cut >= min(cuts.size, spots.size) { return false }
  (x, y) = place(cuts[target.mark.cut], spots[target.mark.cut], target.mark.cell)
  is_listed(target.stripe.along, x - plaid.origin.x, plaid.along)
    and is_listed(target.stripe.across, y - plaid.origin.y, plaid.across)
}

// So many cells past the origin is one of the numbers, give or take whole repeats.
pub spec fn is_listed(listed: List<Int>?, cells: Int, repeat: Int) -> Bool {
  numbers = listed else return true
  repeat > 0 and any number in numbers { (cells - number) % repeat == 0 }
}

pub type Fault = wrong_count | wrong_turn | off_cloth | overlap | plaid_mismatch | off_stripe

pub fn Layout.check(order: Frozen<Order>, spots: [Spot]) -> Layout fails Fault {
  claim if succeeds { result.order == order and result.spots == spots }

  if spots.size != order.cuts.size { fail Fault.wrong_count }

  var length: Size = 0
  for i, cut in order.cuts {
    spot = spots[i]
    if not cut.turns.has(spot.turn) { fail Fault.wrong_turn }
    if not is_on_cloth(cut, spot, order.cloth.width) { fail Fault.off_cloth }
    length = max(length, spot.x + length_of(cut.drawing, spot.turn))
  }

  for y in 0..order.cloth.width {
    if has_overlap(order.cuts, spots, length, y) { fail Fault.overlap }
  }

  if order.cloth.plaid is some(plaid) {
    if not order.joins.all(join => matches(plaid, order.cuts, spots, join)) {
      fail Fault.plaid_mismatch
    }
  }

  if cut_off_stripes(order, spots) is not none { fail Fault.off_stripe }
  Layout { order, spots: copy spots, length }
}

// Each mark would still be on a stripe that was listed for it, this much further along the roll.
pub spec fn Layout.keeps_stripes_from(self, start: Int) -> Bool {
  plaid = @order.cloth.plaid else return true
  every target in @order.targets {
    (x, _) = place(@order.cuts[target.mark.cut], @spots[target.mark.cut], target.mark.cell)
    is_listed(target.stripe.along, x + start - plaid.origin.x, plaid.along)
  }
}

pub spec fn Layout.is_moved(self, before: Layout, start: Int) -> Bool {
  @order == before.order and @length == before.length + start and every i, spot in before.spots {
    (@spots[i].x, @spots[i].y, @spots[i].turn) == (spot.x + start, spot.y, spot.turn)
  }
}

// The piece at this position in the order's cuts would have a mark off its stripes.
pub data OffStripes { cut: Size }

// The same layout, `start` cells further along the roll. Its pieces keep their distances, so only
// its stripes have to be checked again.
pub fn Layout.moved(self, start: Size) -> Layout fails OffStripes {
  require @length > 0
  claim succeeds == @keeps_stripes_from(start)
  claim if succeeds { result.is_moved(self, start) }

  spots = @spots.map(spot => Spot { ..spot, x: spot.x + start })
  if cut_off_stripes(@order, spots) is some(cut) { fail OffStripes { cut } }

  // A piece only lies on a cell if it lay `start` cells before it, so no two have come to overlap.
  prove every i, cut in @order.cuts {
    every x: Int, y: Int {
      if lies_on(cut, spots[i], x, y) { lies_on(cut, @spots[i], x - start, y) }
    }
  }

  prove every x: Int, y: Int { is_cut_once(@order.cuts, spots, x, y) } by {
    prove is_cut_once(@order.cuts, @spots, x - start, y)
  }

  Layout { order: @order, spots, length: @length + start }
}

// The first piece that has a mark off its stripes.
fn cut_off_stripes(order: Order, spots: [Spot]) -> Size? {
  plaid = try order.cloth.plaid
  for target in order.targets {
    CutMark { cut, cell } = target.mark
    if not is_on_stripe(plaid, target.stripe, on_cloth(order.cuts[cut], spots[cut], cell)) {
      return cut
    }
  }

  none
}

pub fn is_on_cloth(cut: Cut, spot: Spot, cloth_width: Int) -> Bool {
  spot.x >= 0 and 0 <= spot.y <= cloth_width - width_of(cut.drawing, spot.turn)
}

fn matches(plaid: Plaid, cuts: [Cut], spots: [Spot], join: Join) -> Bool {
  claim result == is_matched(plaid, cuts, spots, join)

  (spot_a, spot_b) = (spots[join.a.cut], spots[join.b.cut])
  a = on_cloth(cuts[join.a.cut], spot_a, join.a.cell)
  b = on_cloth(cuts[join.b.cut], spot_b, join.b.cell)
  spot_a.turn == spot_b.turn and (a.x - b.x) % plaid.along == 0 and (a.y - b.y) % plaid.across == 0
}

// Whether the stripe's mark may land on this cell of the cloth.
pub fn is_on_stripe(plaid: Plaid, stripe: Stripe, cell: Cell) -> Bool {
  claim result
    == (is_listed(stripe.along, cell.x - plaid.origin.x, plaid.along)
      and is_listed(stripe.across, cell.y - plaid.origin.y, plaid.across))

  allows(stripe.along, cell.x - plaid.origin.x, plaid.along)
    and allows(stripe.across, cell.y - plaid.origin.y, plaid.across)
}

fn allows(listed: List<Int>?, cells: Int, repeat: Extent) -> Bool {
  numbers = listed else return true
  numbers.any(number => (cells - number) % repeat == 0)
}

// Looks at one row of the cloth, so that a long layout needs little memory.
fn has_overlap(cuts: [Cut], spots: [Spot], length: Size, y: Int) -> Bool {
  require spots.size == cuts.size
  claim if not result {
    every x: Int { is_cut_once(cuts, spots, x, y) }
  }

  var is_taken = List.filled(length, false)
  for i, cut in cuts {
    invariant every j in 0..i {
      every x: Int {
        if lies_on(cuts[j], spots[j], x, y) { is_taken.get(x) == true }
      }
    }

    if not take_cells(edit is_taken, cut, spots[i], y) { return true }
  }

  false
}

// Marks the cells that the piece covers in row y. Returns false if one was already taken.
fn take_cells(edit is_taken: [Bool], cut: Cut, spot: Spot, y: Int) -> Bool {
  claim every x in 0..is_taken.size {
    if (old is_taken)[x] { is_taken[x] }
  }

  claim if result {
    every x: Int {
      if lies_on(cut, spot, x, y) { (old is_taken).get(x) == false and is_taken.get(x) == true }
    }
  }

  if not spot.y <= y < spot.y + width_of(cut.drawing, spot.turn) { return true }
  for x in spot.x..spot.x + length_of(cut.drawing, spot.turn) {
    if covers(cut, spot, Cell { x, y }) {
      if is_taken[x] { return false }
      is_taken[x] = true
    }
  }

  true
}
