import ./order { Seam, Turn }
import ./samples { mark, order_of, piece, plaid_order }

fn at(x: Int, y: Int, turn: Turn = 0) -> Spot { Spot { x, y, turn } }

fn hooks() -> Frozen<Order> { order_of(2, [piece("hook", "###/#..", [0, 180])], count: 2) }

test "pieces may interlock, and the length is where the last one ends" {
  expect Layout.check(hooks(), [at(0, 0), at(1, 0, 180)]).length == 4
  expect Layout.check(hooks(), [at(7, 0), at(0, 0)]).length == 10
}

test "a layout that breaks a rule is refused" {
  expect Layout.check(hooks(), [at(0, 0)]) fails :wrong_count
  expect Layout.check(hooks(), [at(0, 0), at(3, 0), at(6, 0)]) fails :wrong_count
  expect Layout.check(hooks(), [at(0, 0), at(3, 0, 90)]) fails :wrong_turn
  expect Layout.check(hooks(), [at(-1, 0), at(3, 0)]) fails :off_cloth
  expect Layout.check(hooks(), [at(0, 0), at(3, each(-1, 1))]) fails :off_cloth
  expect Layout.check(hooks(), [at(0, 0), at(2, 0)]) fails :overlap
  expect Layout.check(hooks(), [at(0, 0), at(0, 0, 180)]) fails :overlap
}

test "a piece may lie in another's hole" {
  order = order_of(3, [piece("ring", "###/#.#/###"), piece("button", "#")])
  (x, y) = (each(0..3), each(0..3))
  if (x, y) == (1, 1) {
    expect Layout.check(order, [at(0, 0), at(x, y)]).length == 3
  } else {
    expect Layout.check(order, [at(0, 0), at(x, y)]) fails :overlap
  }
}

test "a seam's marks have to be whole repeats apart, on pieces that are turned alike" {
  // The mark is in the left front's top row, and so in the right front's bottom row.
  seam = Seam { a: mark("front", 0, 0, :left), b: mark("front", 0, 0, :right) }
  order = plaid_order(9, [piece("front", "##/#.", [0, 180], pair: true)], [seam])
  expect Layout.check(order, [at(1, 1), at(each(5, 9), each(0, 3, 6))]) succeeds
  expect Layout.check(order, [at(1, 1), at(each(4, 6, 7), 0)]) fails :plaid_mismatch
  expect Layout.check(order, [at(1, 1), at(5, each(1, 2))]) fails :plaid_mismatch
  expect Layout.check(order, [at(1, 1), at(4, 1, 180)]) fails :plaid_mismatch
}
