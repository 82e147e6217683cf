// Marks that have to land on chosen stripes.
import server/scenarios
import /src/mix { Cloth, Hand, Origin, Piece, Plaid, Seam }
import /src/samples { mark, piece, plain_cloth, size_s, stripe }
import ./client {
  is_refused, layouts_at_rest, layouts_in, length_and_corners, refusal, send, with_server,
}
import ./mixes { centred_fronts, checks, patient, square }
import ./requests { cancel, pin, placed }

// A front with its centre on a stripe each way, and a back that's sewn to it.
fn sewn_squares(back_along: List<Int>? = none) -> Text {
  var size = centred_fronts([1], [1])
  size.pieces.push(square("back"))
  size.seams.push(Seam { a: mark("front", 2, 0), b: mark("back", 0, 0) })
  if back_along is not none { size.stripes.push(stripe(mark("back", 1, 1), back_along)) }
  patient(checks(7), size)
}

// The last layout's length and corners. It ends the call.
fn outcome_of(request: Text) -> (Int, List<(Int, Int)>) {
  last = layouts_at_rest(request).last() else panic("there's no layout")
  _ = send("ann", [cancel("a")])
  length_and_corners(last)
}

test "a mark is put on its stripes, which count from the origin" with scenarios {
  with_server(() => {
    front = centred_fronts([0], [0])
    expect outcome_of(patient(checks(6), front)) == (6, [(3, 3)])
    shifted = Plaid { along: 4, across: 4, origin: Origin { x: 1, y: 2 } }
    expect outcome_of(patient(Cloth { width: 6, plaid: shifted }, front)) == (3, [(0, 1)])
    expect outcome_of(patient(plain_cloth(6), front)).0 == 3
    expect send("ann", [patient(checks(5), front)])
      == refusal("a", "no layout has the front of garment 1 in size S on its stripes")
  })
}

test "garments may use different stripes of a list" with scenarios {
  with_server(() => {
    one = outcome_of(patient(checks(6), centred_fronts(across: [1], count: 2)))
    expect one.0 == 6 and one.1.sorted() == [(0, 0), (3, 0)]
    two = outcome_of(patient(checks(6), centred_fronts(across: [0, 1], count: 2)))
    expect two.0 == 3 and two.1.sorted() == [(0, 0), (0, 3)]
  })
}

test "a stripe's mark is mirrored with a right piece" with scenarios {
  with_server(() => {
    side = piece("side", "###/#..", pair: true)
    stripes = [Hand.left, :right].map(hand => stripe(mark("side", 0, 1, hand), across: [1]))
    expect send("ann", [patient(checks(2), size_s([side], stripes: stripes))])
      == refusal("a", "no layout has the right side of garment 1 in size S on its stripes")

    turnable = Piece { ..side, turns: [0, 180] }
    layouts = layouts_at_rest(patient(checks(2), size_s([turnable], stripes: stripes)))
    expect layouts.all(marker => marker.pieces.map(piece => piece.turn) == [0, 180])
    expect layouts.last()?.length == 6
  })
}

test "stripes keep the cloth's directions when a piece is turned" with scenarios {
  with_server(() => {
    band = size_s([piece("band", "###", [90])], stripes: [stripe(mark("band", 2, 0), [2], [3])])
    expect outcome_of(patient(checks(4), band)) == (3, [(2, 1)])
  })
}

test "a stripe binds the pieces that seams lead to" with scenarios {
  with_server(() => {
    (length, corners) = outcome_of(sewn_squares())
    expect length == 5 and (corners == [(0, 0), (2, 4)] or corners == [(0, 4), (2, 0)])
    expect is_refused(sewn_squares(back_along: [0]))
    expect outcome_of(sewn_squares(back_along: [0, 3])).0 == 5
  })
}

test "a pin has to leave every piece on its stripes" with scenarios {
  with_server(() => {
    _ = layouts_at_rest(sewn_squares())
    expect is_refused(pin("a", [placed("front", 1, 0)]))
    expect is_refused(pin("a", [placed("back", 3, 4)]))
    lines = send("ann", [pin("a", [placed("back", 6, 0)])])
    expect lines[0] == `{"event":"pinned","call":"a"}`
    expect layouts_in(lines, "a").last()?.length == 9
  })
}

test "a mistaken stripe or origin is refused, and the connection stays open" with scenarios {
  with_server(() => {
    request = patient(checks(6), centred_fronts([0], [0]))
    for (sound, mistaken) in [
      (`"along":[0]`, `"along":[4]`),
      (`"along":[0]`, `"along":[-1]`),
      (`"along":[0]`, `"along":[]`),
      (`"along":[0]`, `"along":0`),
      (`"along":[0]`, `"alnog":[0]`),
      (`,"along":[0],"across":[0]`, ""),
      (`"x":1`, `"x":3`),
      (`"x":1`, `"hand":"left","x":1`),
      (`"across":4`, `"across":4,"origin":{"x":4,"y":0}`),
      (`"across":4`, `"across":4,"origin":{"x":1}`),
    ] {
      expect is_refused(request.replace(sound, mistaken))
    }

    expect outcome_of(request).0 == 6
  })
}

test "a mix may have 4,000 stripes, and no more" with scenarios {
  with_server(() => {
    (dot, on_dot) = (piece("dot", "#"), stripe(mark("dot", 0, 0), across: [1]))
    expect is_refused(patient(checks(6), size_s([dot], 500, stripes: List.filled(9, on_dot))))
    request = patient(checks(6), size_s([dot], 500, stripes: List.filled(8, on_dot)))
    (length, corners) = outcome_of(request)
    expect length == 250 and corners.size == 500 and corners.all(((_, y)) => y is 1 | 5)
  })
}
