import random
import ./layout { Layout }
import ./mix { Seam }
import ./order { Refusal }
import ./samples { mark, order_of, piece, plaid_cloth, plain_cloth, random_order, stripe }

test "a piece is turned if that lets it slide further" {
  hooks = order_of(plain_cloth(2), [piece("hook", "###/#..", [0, 180])], count: 2)
  expect lay_out(Plan(hooks)) == [Spot { x: 0, y: 0, turn: 0 }, Spot { x: 1, y: 0, turn: 180 }]
}

test "a piece that's too wide is turned if it may be, and is refused if not" {
  expect lay_out(Plan(order_of(plain_cloth(1), [piece("tie", "#/#", [0, 90])])))[0].turn == 90
  expect Plan(order_of(plain_cloth(1), [piece("tie", "#/#", [0, 180])])) fails Refusal {
    reason: "the tie of garment 1 in size S is wider than the cloth",
  }
}

test "the first layout always passes the check" (seed: u32) {
  var rng = random.new(seed)
  order = random_order(edit rng)
  expect Layout.check(order, lay_out(Plan(order))) succeeds
}

test "a piece with no stripe is laid so that one that's sewn to it can be on its own" {
  pieces = [piece("tab", "#"), piece("back", "###/###")]
  seam = Seam { a: mark("tab", 0, 0), b: mark("back", 2, 1) }
  stripes = [stripe(mark("tab", 0, 0), [1], [0])]
  order = order_of(plaid_cloth(5, 4, 4), pieces, seams: [seam], stripes: stripes)
  expect lay_out(Plan(order)) == [Spot { x: 1, y: 0, turn: 0 }, Spot { x: 3, y: 3, turn: 0 }]
}
