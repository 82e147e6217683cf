// Opening, pinning, accepting and canceling calls.
import json
import tasks
import server/scenarios
import /src/protocol { Event, Placement }
import ./client { layouts_in, refusal, send, with_server }
import ./mixes { bars, cuffs }
import ./requests { accept, cancel, pin, placed }

test "a call is answered with a layout" with scenarios {
  with_server(() => {
    expect send("ann", [cuffs("a", 1)]) == [
      `{"event":"started","call":"a","pieces":2,"area":4}`,
      `{"event":"layout","call":"a","layout":1,"length":2,"pieces":[`
        + `{"size":"S","garment":1,"piece":"cuff","hand":"left","x":0,"y":0,"turn":0},`
        + `{"size":"S","garment":1,"piece":"cuff","hand":"right","x":0,"y":1,"turn":0}]}`,
      `{"event":"resting","call":"a","why":"shortest_possible"}`,
    ]
  })
}

test "a piece that lists no turns isn't turned" with scenarios {
  with_server(() => {
    _ = send("ann", [cuffs("a", 1)])
    cuff = Placement { ..placed("cuff", 0, 0), hand: :left, turn: each(90, 180, 270) }
    expect send("ann", [pin("a", [cuff])])[0].contains("it may not be turned that way")
  })
}

test "a connection has up to 16 open calls, each with its own name" with scenarios {
  with_server(() => {
    opened = send("ann", List.filled_by(16, i => cuffs("{i}", 1)))
    expect opened.count(line => line.contains("started")) == 16
    expect send("ann", [cuffs("3", 1)]) == refusal("3", "that call is already open")
    expect send("ann", [cuffs("a", 1)]) == refusal("a", "a connection has at most 16 open calls")
    expect send("ann", [cancel("3"), cuffs("a", 1)])[1].contains("started")
  })
}

test "cutters who use the same name at once each get their own layout" with scenarios {
  with_server(() => {
    replies = simulate(only: [], () => tasks.map_index(3, i => {
      send("cutter {i}", [cuffs("a", i + 1), accept("a", 1)])
    }))

    for i, lines in replies {
      expect lines[lines.size - 1].starts_with(
        `{"event":"accepted","call":"a","layout":1,"length":` + "{2 * (i + 1)},"
      )
    }
  })
}

test "a pin is answered with a layout that keeps it, and the search goes on" with scenarios {
  with_server(() => {
    _ = send("ann", [bars("a", patience: 50)])
    bar = placed("bar", 3, 1, garment: 2)
    lines = send("ann", [pin("a", [bar])])
    expect lines[0] == `{"event":"pinned","call":"a"}`
    layouts = layouts_in(lines, "a")
    expect layouts[0].layout == 3 and layouts.size > 1 and layouts.size == lines.size - 2
    expect layouts.all(marker => marker.pieces.has(bar))
    expect send("ann", [accept("a", 2)]) == refusal("a", "layout 2 isn't on offer")
  })
}

test "accepting a layout repeats it, and ends just that call" with scenarios {
  with_server(() => {
    first = send("ann", [cuffs("a", 1)])
    _ = send("ann", [cuffs("b", 2)])
    expect send("ann", [accept("a", 2)]) == refusal("a", "layout 2 isn't on offer")
    expect send("ann", [accept("a", 1)]) == [first[1].replace(`:"layout"`, `:"accepted"`)]
    expect send("ann", [accept("a", 1)]) == refusal("a", "no such call is open")
    expect send("ann", [cancel("b")]) == [`{"event":"canceled","call":"b"}`]
    expect send("ann", [cancel("b")]) == refusal("b", "no such call is open")
  })
}

test "an earlier layout can still be accepted" with scenarios {
  with_server(() => {
    layouts = layouts_in(send("ann", [bars("a")]), "a")
    expect layouts.size == 2
    expect send("ann", [accept("a", 1)]) == [json.encode(Event.accepted(layouts[0]))]
  })
}
