// Accepting a layout further along the roll, with a `start`.
import tasks
import server/scenarios
import /src/protocol { Marker, Placement }
import /src/samples { plaid_cloth }
import ./client {
  accepted_by, cut_by, events_in, is_refused, layouts_at_rest, layouts_in, refusal, send,
  with_server,
}
import ./mixes { centred_fronts, checks, patient, skirts, squares }
import ./requests { accept, cancel, from, pin, placed }

test "an accepted layout is moved along the roll by its start" with scenarios {
  with_server(() => {
    _ = send("ann", [squares("a")])
    request = `{"op":"accept","call":"a","layout":1,"start":120}`
    expect send("ann", [request]) == [
      `{"event":"accepted","call":"a","layout":1,"length":123,"pieces":[`
        + `{"size":"S","garment":1,"piece":"front","hand":"single","x":120,"y":0,"turn":0}]}`,
    ]

    expect send("ann", [request]) == refusal("a", "no such call is open")
  })
}

test "an earlier layout is moved as a whole" with scenarios {
  with_server(() => {
    layouts = layouts_in(send("ann", [skirts()]), "two-small")
    expect layouts.map(marker => (marker.length, marker.pieces.size)) == [(20, 8), (12, 8)]
    pieces = layouts[0].pieces.map(piece => Placement { ..piece, x: piece.x + 40 })
    expect accepted_by(from("40", accept("two-small", 1)))
      == Marker { call: "two-small", layout: 1, length: 60, pieces }
  })
}

test "mixes are laid end to end, and one call's start does nothing to another" with scenarios {
  with_server(() => {
    _ = send("ann", [squares("a"), squares("b", 2)])
    expect cut_by(from("5", accept("a", 1))) == (8, [(5, 0)])
    if each(true, false) {
      expect cut_by(from("8", accept("b", 1))) == (14, [(8, 0), (11, 0)])
    } else {
      expect cut_by(accept("b", 1)) == (6, [(0, 0), (3, 0)])
    }

    expect layouts_in(send("ann", [squares("a")]), "a").map(marker => marker.length) == [3]
  })
}

test "cutters who accept at once each get their own start" with scenarios {
  with_server(() => {
    replies = simulate(only: [], () => tasks.map_index(3, i => {
      send("cutter {i}", [squares("a"), from("{10 * i}", accept("a", 1))])
    }))

    for i, lines in replies {
      expect events_in(lines) is [.., :accepted(marker)]
        and (marker.pieces[0].x, marker.length) == (10 * i, 10 * i + 3)
    }
  })
}

test "a start is from 0 to 2,000,000, and is 0 if it's left out" with scenarios {
  with_server(() => {
    _ = send("ann", [squares("a"), squares("b"), squares("c")])
    expect cut_by(from("0", accept("a", 1))) == (3, [(0, 0)])
    expect cut_by(accept("b", 1)) == (3, [(0, 0)])
    expect cut_by(from("2000000", accept("c", 1))) == (2_000_003, [(2_000_000, 0)])
  })
}

test "a mistaken start is refused, and the layout stays on offer" with scenarios {
  with_server(() => {
    _ = send("ann", [squares("a")])
    for start in ["-1", "2000001", "1.5", `"5"`, "null", "1e99"] {
      expect send("ann", [from(start, accept("a", 1))]) is [line]
        and line.starts_with(`{"event":"refused","call":"a","reason":"\"start\": `)
    }

    expect send("ann", [from("4", accept("a", 99))]) == refusal("a", "layout 99 isn't on offer")
    expect cut_by(from("4", accept("a", 1))) == (7, [(4, 0)])
  })
}

test "only an accept takes a start" with scenarios {
  with_server(() => {
    expect is_refused(from("4", squares("a")))
    expect send("ann", [accept("a", 1)]) == refusal("a", "no such call is open")
    _ = send("ann", [squares("a")])
    expect is_refused(from("4", cancel("a")))
    expect is_refused(from("4", pin("a", [placed("front", 1, 0)])))
    expect cut_by(accept("a", 1)) == (3, [(0, 0)])
  })
}

test "a start that would move a pinned piece is refused" with scenarios {
  with_server(() => {
    _ = send("ann", [squares("a"), pin("a", [placed("front", 7, 0)])])
    expect send("ann", [from(each("1", "7", "120"), accept("a", 2))]) == refusal(
      "a",
      "a `start` would move the front of garment 1 in size S, which is pinned, "
        + "so leave `start` out, or open the mix again without pins",
    )

    expect cut_by(each(accept("a", 2), from("0", accept("a", 2)))) == (10, [(7, 0)])
  })
}

test "a pin that was refused, or an empty list of them, doesn't rule out a start" with scenarios {
  with_server(() => {
    _ = send("ann", [squares("a"), pin("a", [])])
    expect is_refused(pin("a", [placed("front", 0, 1)]))
    expect cut_by(from("4", accept("a", 1))) == (7, [(4, 0)])
  })
}

test "a start that would take a mark off its stripes is refused" with scenarios {
  with_server(() => {
    _ = layouts_at_rest(patient(checks(3), centred_fronts(along: [0, 1])))
    expect send("ann", [from("121", accept("a", 1))]) == refusal(
      "a",
      "a `start` of 121 would take the front of garment 1 in size S off its stripes, so use 123",
    )

    // The mark may move to the other stripe of its list.
    start = each(120, 123)
    expect cut_by(from("{start}", accept("a", 1))) == (start + 3, [(start, 0)])
  })
}

test "a refusal never suggests a start that's past the limit" with scenarios {
  with_server(() => {
    (repeat, advice) = each((4, "use 2000000"), (3, "lay this mix earlier on the roll"))
    _ = layouts_at_rest(patient(plaid_cloth(3, repeat, 4), centred_fronts(along: [1])))
    expect send("ann", [from("1999999", accept("a", 1))]) == refusal(
      "a",
      "a `start` of 1999999 would take the front of garment 1 in size S off its stripes, "
        + "so {advice}",
    )
  })
}
