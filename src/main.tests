// These tests run the real main on a simulated network and clock.
import server/scenarios { checkpoint, send_sigterm, write_bytes }

fn with_server(scenario: fn()) {
  scenarios.run(main, settings: ["--listen", "127.0.0.1:8090"], scenario)
}

// Sends lines on the named connection, which stays open, and returns the lines that come back.
fn send(connection: Str, lines: [Str]) -> List<Text> {
  reply = write_bytes(connection, lines.map(line => "{line}\n").join(""), 1s)
  reply.bytes().utf8_lossy().lines().map(line => copy line)
}

// A request for `count` pairs of cuffs, on a cloth that's two cells wide.
fn cuffs(call: Str, count: Int) -> Text {
  `{"op":"nest","call":"`
    + call
    + `","cloth":{"width":2},"sizes":[{"name":"S","count":`
    + "{count}"
    + `,"pieces":[{"name":"cuff","pair":true,"rows":["##"]}]}]}`
}

test "a call is answered with a layout" with scenarios {
  with_server(() => {
    expect send("ann", [cuffs("a", 1)]) == [
      `{"event":"started","call":"a","pieces":2,"area":4}`,
      `{"event":"layout","call":"a","length":2,"pieces":[`
        + `{"size":"S","garment":1,"piece":"cuff","hand":"left","x":0,"y":0,"turn":0},`
        + `{"size":"S","garment":1,"piece":"cuff","hand":"right","x":0,"y":1,"turn":0}]}`,
    ]
  })
}

test "a mistaken request is refused, and the connection stays open" with scenarios {
  with_server(() => {
    expect send("ann", [cuffs("a", 0)])
      == [`{"event":"refused","call":"a","reason":"a mix has 1 to 500 pieces to cut"}`]
    expect send("ann", [cuffs("a", -1)])
      == [`{"event":"refused","call":"a","reason":"\"sizes[0].count\": must be 0 to 500"}`]
    expect send("ann", [cuffs("a", 1).replace("pair", "piar")])[0].contains("piar")
    expect send("ann", [`{"op":"nest","call":7}`])[0].starts_with(`{"event":"refused","reason":`)
  })
}

test "a line of some other protocol closes the connection" with scenarios {
  with_server(() => {
    reply = write_bytes("ann", "HELO\n{cuffs("a", 1)}\n", 1s)
    expect reply.bytes() == `{"event":"bye","reason":"that line isn't a request"}` + "\n"
    expect reply.is_closed()
  })
}

test "a shutdown doesn't wait for a cutter" with scenarios {
  with_server(() => {
    _ = send("ann", [cuffs("a", 1)])
    since = checkpoint()
    send_sigterm()
    expect since.exit_codes() == [0]
    expect checkpoint().at - since.at < 1000
    expect send("ann", []) == [`{"event":"bye","reason":"the server is shutting down"}`]
  })
}
