import ./mix { Origin }
import ./samples { piece, size_s }

const cloth = Cloth { width: 10 }

const back_and_fronts: List<Piece> = [piece("back", "#"), piece("front", "#", pair: true)]

fn refusal_of(sizes: [Pattern], on: Cloth = cloth) -> Text {
  _ = Order(on, sizes) catch refusal { return refusal.reason }
  "none"
}

test "each garment gets each piece, and a pair gets both hands" {
  order = Order(cloth, [
    size_s(back_and_fronts, count: 2),
    Pattern { name: "M", count: 0, pieces: [piece("back", "#")] },
    Pattern { name: "L", count: 1, pieces: [piece("back", "#")] },
  ])

  expect order.cuts.map(cut => "{cut.label}") == [
    "the back of garment 1 in size S",
    "the back of garment 2 in size S",
    "the left front of garment 1 in size S",
    "the right front of garment 1 in size S",
    "the left front of garment 2 in size S",
    "the right front of garment 2 in size S",
    "the back of garment 1 in size L",
  ]
}

test "names that would make two labels alike are refused" {
  size = size_s([piece("back", "#")])
  expect refusal_of([size, size]) == "two sizes are named S"
  expect refusal_of([size_s([piece("back", "#"), piece("back", "#", pair: true)])])
    == "two pieces in size S are named back"
}

test "a mix has 1 to 500 pieces" {
  cuffs = size_s([piece("cuff", "#", pair: true)], count: 250)
  expect Order(cloth, [cuffs]).cuts.size == 500
  expect refusal_of([Pattern { ..cuffs, count: each(0, 251) }])
    == "a mix has 1 to 500 pieces to cut"
}

test "a refusal names the piece that's at fault" {
  expect refusal_of([size_s([piece("yoke", "#x")])])
    == "the yoke in size S: a drawing has only # and ."
  expect refusal_of([size_s([piece("yoke", "#", turns: [])])])
    == "the yoke in size S: a piece has at least one turn"
}

test "a seam has to be marked on the size's own pieces" {
  back = Mark { piece: "back", x: 0, y: 0 }
  size = size_s(back_and_fronts)
  expect refusal_of([
    Pattern { ..size, seams: [Seam { a: back, b: Mark { ..back, piece: "front" } }] },
  ]) == "a seam is marked on a single front, and size S has none"
  expect refusal_of([Pattern { ..size, seams: [Seam { a: back, b: Mark { ..back, x: -1 } }] }])
    == "a seam's mark at (-1, 0) isn't on the back of garment 1 in size S"
  expect refusal_of([Pattern { ..size, seams: List.filled(4001, Seam { a: back, b: back }) }])
    == "a mix has at most 4000 seams"
}

const plaid = Plaid { along: 4, across: 3 }
const tartan = Cloth { width: 10, plaid }
const on_back = Stripe { piece: "back", x: 0, y: 0, along: [0] }

fn striped(stripes: [Stripe], count: Int = 1) -> Pattern {
  size_s(back_and_fronts, count, stripes: stripes)
}

test "each garment gets each of its size's stripes" {
  on_front = Stripe { ..on_back, piece: "front", hand: :right, across: [2] }
  order = Order(tartan, [Pattern { ..striped([]), name: "M" }, striped([on_back, on_front], 2)])
  expect order.targets.map(target => ("{order.cuts[target.mark.cut].label}", target.stripe.value))
    == [
      ("the back of garment 1 in size S", on_back),
      ("the back of garment 2 in size S", on_back),
      ("the right front of garment 1 in size S", on_front),
      ("the right front of garment 2 in size S", on_front),
    ]
}

test "a stripe has to be marked on the size's own pieces, even on plain cloth" {
  on = each(cloth, tartan)
  expect refusal_of([striped([Stripe { ..on_back, hand: :left }])], on)
    == "a stripe is marked on a left back, and size S has none"
  expect refusal_of([striped([Stripe { ..on_back, x: 1 }])], on)
    == "a stripe's mark at (1, 0) isn't on the back of garment 1 in size S"
}

// A size with no garments has its lists checked too.
fn refusal_of_lists(on: Cloth, along: List<Int>?, across: List<Int>?) -> Text {
  size = striped([Stripe { ..on_back, along, across }], count: each(0, 1))
  refusal_of([size, Pattern { ..striped([]), name: "M" }], on)
    .trim_prefix("a stripe on the back in size S: ")
}

test refusal_of_lists {
  tartan, [3, 0, 3], none            => "none"
  tartan, none, List.filled(1024, 2) => "none"
  cloth, [0, 1023], [1023]           => "none"
  tartan, none, none                 => "it needs `along`, `across` or both"
  cloth, none, none                  => "it needs `along`, `across` or both"
  tartan, [0, 4], none               => "`along` has 1 to 1024 numbers, each from 0 to 3"
  tartan, [-1], [0]                  => "`along` has 1 to 1024 numbers, each from 0 to 3"
  tartan, [0], []                    => "`across` has 1 to 1024 numbers, each from 0 to 2"
  tartan, [3], [3]                   => "`across` has 1 to 1024 numbers, each from 0 to 2"
  tartan, none, List.filled(1025, 2) => "`across` has 1 to 1024 numbers, each from 0 to 2"
  cloth, [1024], none                => "`along` has 1 to 1024 numbers, each from 0 to 1023"
}

test "a mix has at most 4,000 stripes, over all its garments" {
  small = striped(List.filled(40, on_back), count: 100)
  medium = Pattern { ..striped([on_back]), name: "M" }
  expect refusal_of([small, Pattern { ..medium, count: 0 }]) == "none"
  expect refusal_of([small, medium]) == "a mix has at most 4000 stripes"
}

test "the origin is within the plaid's first repeat" {
  (x, y) = (each(-1..5), each(-1..4))
  on = Cloth { width: 10, plaid: Plaid { ..plaid, origin: Origin { x, y } } }
  expect refusal_of([striped([])], on)
    == if x is 0..=3 and y is 0..=2 {
      "none"
    } else {
      "the plaid's origin is from (0, 0) to (3, 2)"
    }
}
