import ./mix { Cloth, Origin, Seam, Turn }
import ./samples { mark, order_of, piece, plaid_cloth, plain_cloth, stripe }

fn at(x: Int, y: Int, turn: Turn = 0) -> Spot { Spot { x, y, turn } }

fn hooks() -> Frozen<Order> {
  order_of(plain_cloth(2), [piece("hook", "###/#..", [0, 180])], count: 2)
}

test "pieces may interlock, and the length is where the last one ends" {
  expect Layout.check(hooks(), [at(0, 0), at(1, 0, 180)]).length == 4
  expect Layout.check(hooks(), [at(7, 0), at(0, 0)]).length == 10
}

test "a layout that breaks a rule is refused" {
  expect Layout.check(hooks(), [at(0, 0)]) fails :wrong_count
  expect Layout.check(hooks(), [at(0, 0), at(3, 0), at(6, 0)]) fails :wrong_count
  expect Layout.check(hooks(), [at(0, 0), at(3, 0, 90)]) fails :wrong_turn
  expect Layout.check(hooks(), [at(-1, 0), at(3, 0)]) fails :off_cloth
  expect Layout.check(hooks(), [at(0, 0), at(3, each(-1, 1))]) fails :off_cloth
  expect Layout.check(hooks(), [at(0, 0), at(2, 0)]) fails :overlap
  expect Layout.check(hooks(), [at(0, 0), at(0, 0, 180)]) fails :overlap
}

test "a piece may lie in another's hole" {
  order = order_of(plain_cloth(3), [piece("ring", "###/#.#/###"), piece("button", "#")])
  (x, y) = (each(0..3), each(0..3))
  if (x, y) == (1, 1) {
    expect Layout.check(order, [at(0, 0), at(x, y)]).length == 3
  } else {
    expect Layout.check(order, [at(0, 0), at(x, y)]) fails :overlap
  }
}

test "a seam's marks have to be whole repeats apart, on pieces that are turned alike" {
  // The mark is in the left front's top row, and so in the right front's bottom row.
  seam = Seam { a: mark("front", 0, 0, :left), b: mark("front", 0, 0, :right) }
  fronts = piece("front", "##/#.", [0, 180], pair: true)
  order = order_of(plaid_cloth(9, 4, 3), [fronts], seams: [seam])
  expect Layout.check(order, [at(1, 1), at(each(5, 9), each(0, 3, 6))]) succeeds
  expect Layout.check(order, [at(1, 1), at(each(4, 6, 7), 0)]) fails :plaid_mismatch
  expect Layout.check(order, [at(1, 1), at(5, each(1, 2))]) fails :plaid_mismatch
  expect Layout.check(order, [at(1, 1), at(4, 1, 180)]) fails :plaid_mismatch
}

// The stripes below are on the tip of the right one of these.
const hook_pair = piece("hook", "###/#..", [0, 90], pair: true)
const tip = mark("hook", 2, 0, :right)

const shifted_plaid = Cloth {
  width: 9,
  plaid: Plaid { along: 4, across: 3, origin: Origin { x: 1, y: 2 } },
}

test "a mark has to land on a listed stripe, counted from the origin in the cloth's directions" {
  order = order_of(shifted_plaid, [hook_pair], stripes: [stripe(tip, along: [3, 0], across: [2])])

  // Mirrored, the tip is at (2, 1), and turned as well it's at (0, 2).
  expect Layout.check(order, [at(20, 0), at(each(2, 3, 6), each(0, 3))]) succeeds
  expect Layout.check(order, [at(20, 0), at(each(0, 1, 4), each(2, 5), 90)]) succeeds
  expect Layout.check(order, [
    at(20, 0),
    each(at(1, 0), at(4, 0), at(2, 1), at(2, 0, 90)),
  ]) fails :off_stripe
}

test "all of a piece's stripes hold, except on plain cloth" {
  stripes = [stripe(tip, along: [0, 1]), stripe(tip, along: [1, 2]), stripe(tip, across: [1])]
  order = order_of(plaid_cloth(9, 4, 3), [hook_pair], stripes: stripes)
  expect Layout.check(order, [at(20, 0), at(3, 0)]) succeeds

  spots = [at(20, 0), each(at(2, 0), at(4, 0), at(3, 1))]
  expect Layout.check(order, spots) fails :off_stripe
  expect Layout.check(order_of(plain_cloth(9), [hook_pair], stripes: stripes), spots) succeeds
}

test "a layout moves along the roll as a whole" {
  start = each(0, 1, 120)
  moved = Layout.check(hooks(), [at(0, 0), at(1, 0, 180)]).moved(start)
  expect moved.spots == [at(start, 0), at(start + 1, 0, 180)] and moved.length == start + 4
}

test "a layout only moves to where its marks are on listed stripes" {
  order = order_of(shifted_plaid, [hook_pair], stripes: [stripe(tip, along: [3, 0])])
  layout = Layout.check(order, [at(20, 0), at(2, 0)])
  expect layout.moved(each(0, 1, 4, 5)) succeeds
  expect layout.moved(each(2, 3, 6)) fails OffStripes { cut: 1 }
}

test "a stripe doesn't hold a layout back if it's only across the roll, or on plain cloth" {
  order = each(
    order_of(plaid_cloth(9, 4, 3), [hook_pair], stripes: [stripe(tip, across: [1])]),
    order_of(plain_cloth(9), [hook_pair], stripes: [stripe(tip, along: [0])]),
  )

  expect Layout.check(order, [at(20, 0), at(2, 0)]).moved(each(0..4)) succeeds
}
