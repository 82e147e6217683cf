// Opening, pinning, accepting and canceling calls.
import json
import tasks
import server/scenarios
import /src/mix { Pattern, Seam }
import /src/protocol { CallName, Event, Marker, Placement, Resting }
import /src/samples { mark, plain_cloth, size_s, stripe }
import ./client { Cutter, cut_by, events_in, layouts_in, refusal, send, with_server }
import ./mixes { bars, cuffs, square }
import ./requests { accept, cancel, from, nest, pin, placed }

// The call "c", for garments of one square piece, and any other sizes.
fn the_square(count: Int = 1, others: [Pattern] = []) -> Text {
  nest("c", plain_cloth(3), [size_s([square("p")], count)] + others)
}

// What `the_square` gets for one garment.
const square_events: List<Text> = [
  `{"event":"started","call":"c","pieces":1,"area":9}`,
  `{"event":"layout","call":"c","layout":1,"length":3,"pieces":[`
    + `{"size":"S","garment":1,"piece":"p","hand":"single","x":0,"y":0,"turn":0}]}`,
  `{"event":"resting","call":"c","why":"shortest_possible"}`,
]

test "a call is answered with a layout" with scenarios {
  with_server(() => {
    expect send("ann", [cuffs("a", 1)]) == [
      `{"event":"started","call":"a","pieces":2,"area":4}`,
      `{"event":"layout","call":"a","layout":1,"length":2,"pieces":[`
        + `{"size":"S","garment":1,"piece":"cuff","hand":"left","x":0,"y":0,"turn":0},`
        + `{"size":"S","garment":1,"piece":"cuff","hand":"right","x":0,"y":1,"turn":0}]}`,
      `{"event":"resting","call":"a","why":"shortest_possible"}`,
    ]
  })
}

test "a piece that lists no turns isn't turned" with scenarios {
  with_server(() => {
    _ = send("ann", [cuffs("a", 1)])
    cuff = Placement { ..placed("cuff", 0, 0), hand: :left, turn: each(90, 180, 270) }
    expect send("ann", [pin("a", [cuff])])[0].contains("it may not be turned that way")
  })
}

test "a size with no pieces adds nothing, and one with no garments has no marks looked up"
    with scenarios {
  ghost = mark("ghost", 9, 9)
  medium = Pattern { name: "M", count: 2, pieces: [] }
  large = Pattern {
    name: "L",
    count: 0,
    pieces: [square("p")],
    seams: [Seam { a: ghost, b: ghost }],
    stripes: [stripe(ghost, along: [0])],
  }

  with_server(() => {
    expect send("ann", [the_square(others: [medium, large])]) == square_events
    expect send("bo", [the_square(others: [medium, Pattern { ..large, count: 1 }])])
      == refusal("c", "a seam is marked on a single ghost, and size L has none")
  })
}

test "names come back as they were sent, and each event is still one line" with scenarios {
  (name, written) = ("Größe \"10\"\n", `"Größe \"10\"\n"`)
  with_server(() => {
    size = Pattern { name, count: 1, pieces: [square(name)] }
    lines = send("ann", [nest(name, plain_cloth(3), [size])])
    expect lines == square_events.map(line => {
      line.replace(`"c"`, written).replace(`"S"`, written).replace(`"p"`, written)
    })

    copied = Placement { ..layouts_in(lines, name)[0].pieces[0], x: 2 }
    expect events_in(send("ann", [pin(name, [copied])])) == [
      Event.pinned(CallName { call: name }),
      :layout(Marker { call: name, layout: 2, length: 5, pieces: [copied] }),
      :resting(Resting { call: name, why: :shortest_possible }),
    ]
  })
}

test "a connection has up to 16 open calls, each with its own name" with scenarios {
  with_server(() => {
    opened = send("ann", List.filled_by(16, i => cuffs("{i}", 1)))
    expect opened.count(line => line.contains("started")) == 16
    expect send("ann", [cuffs("3", 1)]) == refusal("3", "that call is already open")
    expect send("ann", [cuffs("a", 1)]) == refusal("a", "a connection has at most 16 open calls")
    expect send("ann", [cancel("3"), cuffs("a", 1)])[1].contains("started")
  })
}

test "cutters who use the same name at once each get their own layout" with scenarios {
  with_server(() => {
    replies = simulate(only: [], () => tasks.map_index(3, i => {
      send("cutter {i}", [cuffs("a", i + 1), accept("a", 1)])
    }))

    for i, lines in replies {
      expect lines[lines.size - 1].starts_with(
        `{"event":"accepted","call":"a","layout":1,"length":` + "{2 * (i + 1)},"
      )
    }
  })
}

test "a pin is answered with a layout that keeps it, and the search goes on" with scenarios {
  with_server(() => {
    _ = send("ann", [bars("a", patience: 50)])
    bar = placed("bar", 3, 1, garment: 2)
    lines = send("ann", [pin("a", [bar])])
    expect lines[0] == `{"event":"pinned","call":"a"}`
    layouts = layouts_in(lines, "a")
    expect layouts[0].layout == 3 and layouts.size > 1 and layouts.size == lines.size - 2
    expect layouts.all(marker => marker.pieces.has(bar))
    expect send("ann", [accept("a", 2)]) == refusal("a", "layout 2 isn't on offer")
  })
}

test "if one pin in a request is refused, none of them is kept" with scenarios {
  with_server(() => {
    _ = send("ann", [the_square(count: 2)])
    expect send("ann", [pin("c", [placed("p", 5, 0), placed("p", 6, 0, garment: 2)])]) == refusal(
      "c",
      "the p of garment 2 in size S can't be pinned there: "
        + "it would overlap the p of garment 1 in size S",
    )

    expect cut_by(from("4", accept("c", 1))) == (10, [(4, 0), (7, 0)])
  })
}

test "accepting a layout repeats it, and ends just that call" with scenarios {
  with_server(() => {
    first = send("ann", [cuffs("a", 1)])
    _ = send("ann", [cuffs("b", 2)])
    expect send("ann", [accept("a", 2)]) == refusal("a", "layout 2 isn't on offer")
    expect send("ann", [accept("a", 1)]) == [first[1].replace(`:"layout"`, `:"accepted"`)]
    expect send("ann", [accept("a", 1)]) == refusal("a", "no such call is open")
    expect send("ann", [cancel("b")]) == [`{"event":"canceled","call":"b"}`]
    expect send("ann", [cancel("b")]) == refusal("b", "no such call is open")
  })
}

test "an earlier layout can still be accepted" with scenarios {
  with_server(() => {
    layouts = layouts_in(send("ann", [bars("a")]), "a")
    expect layouts.size == 2
    expect send("ann", [accept("a", 1)]) == [json.encode(Event.accepted(layouts[0]))]
  })
}

test "a cutter who ends lines with CR LF, and closes their side at once, gets every reply"
    with scenarios {
  with_server(() => {
    var ann = Cutter()
    ann.write("{the_square()}\r\n{accept("c", 1)}\r")
    Net.shutdown(ann.socket)
    expect not ann.catch_up()
    accepted = square_events[1].replace(`:"layout"`, `:"accepted"`)
    expect ann.received == (square_events.join("\n") + "\n{accepted}\n").bytes
  })
}
