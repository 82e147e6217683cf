const cloth = Cloth { width: 10 }

fn piece(name: Name, pair: Bool = false) -> Piece { Piece { name, rows: ["#"], pair } }

fn refusal_of(sizes: [Pattern]) -> Text {
  _ = Order(cloth, sizes) catch refusal { return refusal.reason }
  "none"
}

test "each garment gets each piece, and a pair gets both hands" {
  order = Order(cloth, [
    Pattern { name: "S", count: 2, pieces: [piece("back"), piece("front", pair: true)] },
    Pattern { name: "M", count: 0, pieces: [piece("back")] },
    Pattern { name: "L", count: 1, pieces: [piece("back")] },
  ])

  expect order.cuts.map(cut => "{cut.label}") == [
    "the back of garment 1 in size S",
    "the back of garment 2 in size S",
    "the left front of garment 1 in size S",
    "the right front of garment 1 in size S",
    "the left front of garment 2 in size S",
    "the right front of garment 2 in size S",
    "the back of garment 1 in size L",
  ]
}

test "names that would make two labels alike are refused" {
  size = Pattern { name: "S", count: 1, pieces: [piece("back")] }
  expect refusal_of([size, size]) == "two sizes are named S"
  expect refusal_of([Pattern { ..size, pieces: [piece("back"), piece("back", pair: true)] }])
    == "two pieces in size S are named back"
}

test "a mix has 1 to 500 pieces" {
  cuffs = Pattern { name: "S", count: 250, pieces: [piece("cuff", pair: true)] }
  expect Order(cloth, [cuffs]).cuts.size == 500
  expect refusal_of([Pattern { ..cuffs, count: each(0, 251) }])
    == "a mix has 1 to 500 pieces to cut"
}

test "a refusal names the piece that's at fault" {
  size = Pattern { name: "S", count: 1, pieces: [] }
  expect refusal_of([Pattern { ..size, pieces: [Piece { name: "yoke", rows: ["#x"] }] }])
    == "the yoke in size S: a drawing has only # and ."
  expect refusal_of([Pattern { ..size, pieces: [Piece { ..piece("yoke"), turns: [] }] }])
    == "the yoke in size S: a piece has at least one turn"
}

test "a seam has to be marked on the size's own pieces" {
  back = Mark { piece: "back", x: 0, y: 0 }
  size = Pattern { name: "S", count: 1, pieces: [piece("back"), piece("front", pair: true)] }
  expect refusal_of([
    Pattern { ..size, seams: [Seam { a: back, b: Mark { ..back, piece: "front" } }] },
  ]) == "a seam is marked on a single front, and size S has none"
  expect refusal_of([Pattern { ..size, seams: [Seam { a: back, b: Mark { ..back, x: -1 } }] }])
    == "a seam's mark at (-1, 0) isn't on the back of garment 1 in size S"
  expect refusal_of([Pattern { ..size, seams: List.filled(4001, Seam { a: back, b: back }) }])
    == "a mix has at most 4000 seams"
}
