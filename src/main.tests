// These tests run the real main on a simulated network and clock.
import json
import tasks
import server/scenarios { checkpoint, close, send_sigterm, wait, write_bytes, write_bytes_until }
import ./model
import ./protocol { Event, Marker }

fn with_server(scenario: fn()) {
  scenarios.run(main, settings: ["--listen", "127.0.0.1:8090"], scenario)
}

// Sends lines on the named connection, which stays open, and returns the lines that come back.
fn send(connection: Str, lines: [Text]) -> List<Text> {
  reply = write_bytes(connection, lines.map(line => "{line}\n").join(""), 1s)
  reply.bytes().utf8_lossy().lines().map(line => copy line)
}

// A request for `count` pairs of cuffs, on a cloth that's two cells wide.
fn cuffs(call: Str, count: Int) -> Text {
  `{"op":"nest","call":"`
    + call
    + `","cloth":{"width":2},"sizes":[{"name":"S","count":`
    + "{count}"
    + `,"pieces":[{"name":"cuff","pair":true,"rows":["##"]}]}]}`
}

test "a call is answered with a layout" with scenarios {
  with_server(() => {
    expect send("ann", [cuffs("a", 1)]) == [
      `{"event":"started","call":"a","pieces":2,"area":4}`,
      `{"event":"layout","call":"a","layout":1,"length":2,"pieces":[`
        + `{"size":"S","garment":1,"piece":"cuff","hand":"left","x":0,"y":0,"turn":0},`
        + `{"size":"S","garment":1,"piece":"cuff","hand":"right","x":0,"y":1,"turn":0}]}`,
      `{"event":"resting","call":"a","why":"shortest_possible"}`,
    ]
  })
}

// A request for bars whose first layout is 7 long. They fit in 6 with no waste, or with
// `has_spare_row` they still need 6, but the search can't tell that and goes on.
fn bars(call: Str, has_spare_row: Bool = false, more: Str = "") -> Text {
  width = if has_spare_row { 5 } else { 4 }
  `{"op":"nest","call":"`
    + call
    + `","cloth":{"width":`
    + "{width}"
    + `},"sizes":[`
    + `{"name":"L","count":2,"pieces":[{"name":"bar","rows":["###","###"]}]},`
    + `{"name":"S","count":3,"pieces":[{"name":"bar","rows":["##","##"]}]}]`
    + more
    + "}"
}

fn layouts_in(lines: [Text], call: Str) -> List<Marker> {
  lines.filter_map(line => {
    if json.decode<Event>(line) is :layout(marker) and marker.call == call { marker } else { none }
  })
}

fn accept(call: Str, layout: Int) -> Text {
  `{"op":"accept","call":"` + call + `","layout":` + "{layout}}"
}

fn cancel(call: Str) -> Text { `{"op":"cancel","call":"` + call + `"}` }

fn refusal(call: Str, reason: Str) -> List<Text> {
  [`{"event":"refused","call":"` + call + `","reason":"` + reason + `"}`]
}

const skirts: [u8] = embed "../examples/skirts.jsonl"

test "the README's example does as it says" with scenarios {
  with_server(() => {
    :nest(nest) = protocol.parse_request(skirts) else panic("the example isn't a nest")
    lines = send("ann", [skirts.utf8_lossy().trim()])
    expect lines[0] == `{"event":"started","call":"two-small","pieces":8,"area":106}`
    layouts = layouts_in(lines, "two-small")
    expect layouts.map(marker => marker.length) == [20, 12]
    expect layouts.all(marker => model.broken_rule(nest, [], marker) is none)
  })
}

test "a piece that lists no turns isn't turned" with scenarios {
  with_server(() => {
    _ = send("ann", [cuffs("a", 1)])
    cuff = `{"size":"S","garment":1,"piece":"cuff","hand":"left","x":0,"y":0,"turn":`
    expect send("ann", [`{"op":"pin","call":"a","pieces":[` + cuff + "{each(90, 180, 270)}}]}"])[0]
      .contains("it may not be turned that way")
  })
}

test "accepting a layout repeats it, and ends just that call" with scenarios {
  with_server(() => {
    first = send("ann", [cuffs("a", 1)])
    _ = send("ann", [cuffs("b", 2)])
    expect send("ann", [accept("a", 2)]) == refusal("a", "layout 2 isn't on offer")
    expect send("ann", [accept("a", 1)]) == [first[1].replace(`:"layout"`, `:"accepted"`)]
    expect send("ann", [accept("a", 1)]) == refusal("a", "no such call is open")
    expect send("ann", [cancel("b")]) == [`{"event":"canceled","call":"b"}`]
    expect send("ann", [cancel("b")]) == refusal("b", "no such call is open")
  })
}

test "shorter layouts stream back for several calls at once" with scenarios {
  with_server(() => {
    lines = send("ann", [bars("a"), bars("b", has_spare_row: true, more: `,"patience":50`)])
    for call in ["a", "b"] {
      expect layouts_in(lines, call).map(marker => (marker.layout, marker.length))
        == [(1, 7), (2, 6)]
    }

    expect lines.filter(line => line.contains("resting")) == [
      `{"event":"resting","call":"a","why":"shortest_possible"}`,
      `{"event":"resting","call":"b","why":"out_of_patience"}`,
    ]
  })
}

test "an earlier layout can still be accepted" with scenarios {
  with_server(() => {
    layouts = layouts_in(send("ann", [bars("a")]), "a")
    expect layouts.size == 2
    expect send("ann", [accept("a", 1)]) == [json.encode(Event.accepted(layouts[0]))]
  })
}

test "a search that would go on forever ends when a layout is accepted" with scenarios {
  with_server(() => {
    request = bars("a", has_spare_row: true) + "\n"
    _ = write_bytes_until("ann", request, 1s, reply => reply.contains(`"layout":2`))
    expect send("ann", [accept("a", 2)]).map(line => line.contains("accepted")) == [true]
    wait(1h)
    expect send("ann", []).map(line => line.contains("idle")) == [true]
  })
}

// A search that went on would keep the simulated clock from ever getting through the hour.
test "a search that would go on forever ends with its connection" with scenarios {
  with_server(() => {
    request = bars("a", has_spare_row: true) + "\n"
    _ = write_bytes_until("ann", request, 1s, reply => reply.contains(`"layout":2`))
    close("ann")
    wait(1h)
    expect send("ann", [accept("a", 2)]) == refusal("a", "no such call is open")
  })
}

test "a pin is answered with a layout that keeps it, and the search goes on" with scenarios {
  with_server(() => {
    _ = send("ann", [bars("a", more: `,"patience":50`)])
    bar = `{"size":"S","garment":2,"piece":"bar","hand":"single","x":3,"y":1,"turn":0}`
    lines = send("ann", [`{"op":"pin","call":"a","pieces":[` + bar + "]}"])
    expect lines[0] == `{"event":"pinned","call":"a"}`
    expect layouts_in(lines, "a")[0].layout == 3 and layouts_in(lines, "a").size > 1
    expect lines[1..lines.size - 1].all(line => line.contains(bar))
    expect send("ann", [accept("a", 2)]) == refusal("a", "layout 2 isn't on offer")
  })
}

test "a connection has up to 16 open calls, each with its own name" with scenarios {
  with_server(() => {
    opened = send("ann", List.filled_by(16, i => cuffs("{i}", 1)))
    expect opened.count(line => line.contains("started")) == 16
    expect send("ann", [cuffs("3", 1)]) == refusal("3", "that call is already open")
    expect send("ann", [cuffs("a", 1)]) == refusal("a", "a connection has at most 16 open calls")
    expect send("ann", [cancel("3"), cuffs("a", 1)])[1].contains("started")
  })
}

test "cutters who use the same name at once each get their own layout" with scenarios {
  with_server(() => {
    replies = simulate(only: [], () => tasks.map_index(3, i => {
      send("cutter {i}", [cuffs("a", i + 1), accept("a", 1)])
    }))

    for i, lines in replies {
      expect lines[lines.size - 1].starts_with(
        `{"event":"accepted","call":"a","layout":1,"length":` + "{2 * (i + 1)},"
      )
    }
  })
}

test "only a connection with no open call is closed for being idle" with scenarios {
  with_server(() => {
    _ = send("ann", [cuffs("a", 1)])
    _ = send("bo", [cuffs("a", 1), cancel("a")])
    wait(9m + 50s)
    expect send("bo", []) == []
    wait(20s)
    expect send("bo", []) == [`{"event":"bye","reason":"the connection was idle for too long"}`]
    wait(1h)
    expect send("ann", [accept("a", 1)])[0].contains("accepted")
  })
}

test "a mistaken request is refused, and the connection stays open" with scenarios {
  with_server(() => {
    expect send("ann", [cuffs("a", 0)]) == refusal("a", "a mix has 1 to 500 pieces to cut")
    expect send("ann", [cuffs("a", -1)])
      == [`{"event":"refused","call":"a","reason":"\"sizes[0].count\": must be 0 to 500"}`]
    expect send("ann", [cuffs("a", 1).replace("pair", "piar")])[0].contains("piar")
    expect send("ann", [`{"op":"nest","call":7}`])[0].starts_with(`{"event":"refused","reason":`)
  })
}

test "a mistake in `op` or `call` doesn't cost the cutter their open calls" with scenarios {
  with_server(() => {
    _ = send("ann", [cuffs("a", 1)])
    mistake = each(`{"op":null,"call":"a"}`, `{"op":"cancel","call":"a","call":"a"}`)
    expect send("ann", [mistake])[0].starts_with(`{"event":"refused","call":"a",`)
    expect send("ann", [accept("a", 1)])[0].contains("accepted")
  })
}

test "a line of some other protocol closes the connection" with scenarios {
  with_server(() => {
    reply = write_bytes("ann", "{each("HELO", "", "[]", `{"call":"a"}`)}\n{cuffs("a", 1)}\n", 1s)
    expect reply.bytes() == `{"event":"bye","reason":"that line isn't a request"}` + "\n"
    expect reply.is_closed()
  })
}

test "a cutter who stalls partway through a line is disconnected" with scenarios {
  with_server(() => {
    _ = send("ann", [cuffs("a", 1)])
    expect not write_bytes("ann", `{"op":`, 50s).is_closed()
    expect write_bytes("ann", "", 20s).is_closed()
  })
}

test "a cutter who stops reading for a minute is disconnected" with scenarios {
  with_server(() => {
    // The replies are several times what the network holds.
    requests = List.filled_by(8, i => cuffs("{i}", 250) + "\n").join("")
    _ = write_bytes("ann", requests, 0s)
    (stall, is_dropped) = each((50s, false), (70s, true))
    wait(stall)
    expect write_bytes("ann", "", 1s).is_closed() == is_dropped
  })
}

test "a shutdown ends a search that would go on forever" with scenarios {
  with_server(() => {
    request = bars("a", has_spare_row: true) + "\n"
    _ = write_bytes_until("ann", request, 1s, reply => reply.contains(`"layout":2`))
    since = checkpoint()
    send_sigterm()
    expect since.exit_codes() == [0]
    expect send("ann", []) == [`{"event":"bye","reason":"the server is shutting down"}`]
  })
}

test "a shutdown doesn't wait for a cutter" with scenarios {
  with_server(() => {
    _ = send("ann", [cuffs("a", 1)])
    since = checkpoint()
    send_sigterm()
    expect since.exit_codes() == [0]
    expect checkpoint().at - since.at < 1000
    expect send("ann", []) == [`{"event":"bye","reason":"the server is shutting down"}`]
  })
}
