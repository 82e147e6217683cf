import random
import ./first_fit
import ./layout { Layout }
import ./mix { Mark, Piece, Seam, Stripe }
import ./samples {
  mark, order_of, piece, plaid_cloth, plain_cloth, random_mark, random_piece, stripe,
}

fn refusal_of(width: Int, pieces: [Piece], seams: [Seam]) -> Text {
  order = order_of(plaid_cloth(width, 4, 3), pieces, seams: seams)
  _ = Plan(order) catch refusal { return refusal.reason }
  "none"
}

test "seams that can't match are refused, with the reason" {
  seams = "the seams of the back of garment 1 in size S can't match"
  (back, front) = (piece("back", "##/##"), piece("front", "##/##"))
  level = Seam { a: mark("back", 0, 0), b: mark("front", 0, 0) }
  offset = Seam { a: mark("back", 0, 0), b: mark("front", 0, 1) }

  expect refusal_of(9, [back, Piece { ..front, turns: [180] }], [level])
    == "{seams}, as its pieces have no turn in common"
  expect refusal_of(9, [back, front], [level, offset]) == "{seams} all at once on this plaid"
  expect refusal_of(2, [back, front], [offset]) == "{seams} within the cloth's width"
  expect refusal_of(3, [back, front], [offset]) == "none"
}

test "a piece that's sewn to itself is only turned so that its marks match" {
  sleeve = piece("sleeve", "####", [0, 90])
  underarm = Seam { a: mark("sleeve", 0, 0), b: mark("sleeve", 3, 0) }
  expect Plan(order_of(plaid_cloth(9, 4, 3), [sleeve], seams: [underarm])).turns(0) == [90]
}

test "a turn that can't meet the stripes isn't used" {
  // The marks are two cells apart, along the roll or across it.
  stripes = [stripe(mark("band", 0, 0), along: [0]), stripe(mark("band", 2, 0), along: [0, 1])]
  band = piece("band", "###", [0, 90, 180, 270])
  expect Plan(order_of(plaid_cloth(9, 4, 4), [band], stripes: stripes)).turns(0) == [90, 270]
}

// Three bands that are sewn together at their first cells, on a cloth that's three cells wide.
fn refusal_of_stripes(stripes: [Stripe]) -> Text {
  pieces = ["a", "b", "c"].map(name => piece(name, "##", [0, 180]))
  seams = ["b", "c"].map(name => Seam { a: mark("a", 0, 0), b: mark(name, 0, 0) })
  order = order_of(plaid_cloth(3, 4, 4), pieces, seams: seams, stripes: stripes)
  _ = Plan(order) catch refusal { return refusal.reason }
  "none"
}

test "a refusal for stripes names a piece that's at fault" {
  harmless = stripe(mark("a", 0, 0), across: [1])
  expect refusal_of_stripes([harmless, stripe(mark("b", 0, 0), across: [3]), harmless])
    == "no layout has the b of garment 1 in size S on its stripes"

  // These two leave just one turn, in which c's stripe can't be kept.
  stripes = [stripe(mark("a", 0, 0), along: [0]), stripe(mark("b", 1, 0), along: [each(1, 3)])]
  expect refusal_of_stripes(stripes) == "none"
  expect refusal_of_stripes(stripes + [stripe(mark("c", 1, 0), along: [2]), harmless])
    == "no layout has the c of garment 1 in size S on its stripes"
}

test "seams tie nothing on plain cloth" {
  seam = Seam { a: mark("back", 0, 0), b: mark("front", 0, 0) }
  pieces = [piece("back", "#"), piece("front", "#", [180])]
  order = order_of(plain_cloth(1), pieces, seams: [seam])
  expect first_fit.lay_out(Plan(order)).map(spot => spot.x) == [0, 1]
}

test "the least length allows for the pieces' area, the longest piece, and the furthest pin" {
  expect Plan(order_of(plain_cloth(4), [piece("square", "##/##")], count: 3)).least_length == 3
  expect Plan(order_of(plain_cloth(3), [piece("square", "##/##")], count: 4)).least_length == 6
  expect Plan(order_of(plain_cloth(9), [piece("bar", "#####/#####", [0, 180])])).least_length == 5
  expect Plan(order_of(plain_cloth(4), [piece("bar", "#####/#####", [0, 90])])).least_length == 5

  var plan = Plan(order_of(plain_cloth(9), [piece("bar", "#####/#####", [0, 90])]))
  expect plan.least_length == 2
  (turn, end) = each((0, 8), (90, 5))
  plan.pin(0, Spot { x: 3, y: 0, turn })
  expect plan.least_length == end
}

// Tries a pair at every turn and row, and at every distance along the plaid's repeat.
fn has_a_layout(order: Frozen<Order>) -> Bool {
  for turn in order.cuts[0].turns {
    for left_y in 0..order.cloth.width {
      for right_y in 0..order.cloth.width {
        for x in 8..12 {
          spots = [Spot { x: 0, y: left_y, turn }, Spot { x, y: right_y, turn }]
          _ = Layout.check(order, spots) catch _ { continue }
          return true
        }
      }
    }
  }

  false
}

test "a mix is refused only if it has no layout" (seed: u32) {
  var rng = random.new(seed)
  pair = Piece { ..random_piece(edit rng, "front", 3), pair: true }
  right = Mark { ..random_mark(edit rng, pair), hand: :right }
  var seams: List<Seam> = [
    Seam { a: Mark { ..random_mark(edit rng, pair), hand: :left }, b: right },
  ]
  if rng.chance(0.3) {
    seams.push(Seam { a: random_mark(edit rng, pair), b: random_mark(edit rng, pair) })
  }

  fronts = order_of(plaid_cloth(rng.between(2, 4), 4, 3), [pair], seams: seams)
  if has_a_layout(fronts) {
    expect Layout.check(fronts, first_fit.lay_out(Plan(fronts))) succeeds
  } else {
    expect Plan(fronts) fails Refusal { .. }
  }
}
