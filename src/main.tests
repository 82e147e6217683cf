// These tests run the real main on a simulated network and clock.
import json
import net
import random
import tasks
import server/scenarios { checkpoint, close, send_sigterm, wait, write_bytes }
import ./order { Cloth, Hand, Origin, Pattern, Piece, Plaid, Seam, Stripe }
import ./protocol { Event, Marker, Placement, Resting }
import ./samples { mark, panel, piece, plaid_cloth, plain_cloth, size_s, stripe }
import ./scenes/client {
  Heard, accepted_by, bye, checked_layouts_in, cut_by, events_in, exchange, is_refused,
  layouts_at_rest, layouts_in, length_and_corners, refusal, search_until, send, send_only,
  whole_lines, with_server,
}
import ./scenes/mixes { bars, cuffs, skirts, square, squares, striped_skirts }
import ./scenes/requests { accept, cancel, from, nest, pin, placed }

test "a call is answered with a layout" with scenarios {
  with_server(() => {
    expect send("ann", [cuffs("a", 1)]) == [
      `{"event":"started","call":"a","pieces":2,"area":4}`,
      `{"event":"layout","call":"a","layout":1,"length":2,"pieces":[`
        + `{"size":"S","garment":1,"piece":"cuff","hand":"left","x":0,"y":0,"turn":0},`
        + `{"size":"S","garment":1,"piece":"cuff","hand":"right","x":0,"y":1,"turn":0}]}`,
      `{"event":"resting","call":"a","why":"shortest_possible"}`,
    ]
  })
}

test "the README's example does as it says" with scenarios {
  with_server(() => {
    lines = send("ann", [skirts()])
    expect lines[0] == `{"event":"started","call":"two-small","pieces":8,"area":106}`
    expect checked_layouts_in(lines, skirts()).map(marker => marker.length) == [20, 12]
  })
}

test "a piece that lists no turns isn't turned" with scenarios {
  with_server(() => {
    _ = send("ann", [cuffs("a", 1)])
    cuff = Placement { ..placed("cuff", 0, 0), hand: :left, turn: each(90, 180, 270) }
    expect send("ann", [pin("a", [cuff])])[0].contains("it may not be turned that way")
  })
}

test "accepting a layout repeats it, and ends just that call" with scenarios {
  with_server(() => {
    first = send("ann", [cuffs("a", 1)])
    _ = send("ann", [cuffs("b", 2)])
    expect send("ann", [accept("a", 2)]) == refusal("a", "layout 2 isn't on offer")
    expect send("ann", [accept("a", 1)]) == [first[1].replace(`:"layout"`, `:"accepted"`)]
    expect send("ann", [accept("a", 1)]) == refusal("a", "no such call is open")
    expect send("ann", [cancel("b")]) == [`{"event":"canceled","call":"b"}`]
    expect send("ann", [cancel("b")]) == refusal("b", "no such call is open")
  })
}

test "shorter layouts stream back for several calls at once" with scenarios {
  with_server(() => {
    lines = send("ann", [bars("a"), bars("b", has_spare_row: true, patience: 50)])
    for call in ["a", "b"] {
      expect layouts_in(lines, call).map(marker => (marker.layout, marker.length))
        == [(1, 7), (2, 6)]
    }

    expect lines.filter(line => line.contains("resting")) == [
      `{"event":"resting","call":"a","why":"shortest_possible"}`,
      `{"event":"resting","call":"b","why":"out_of_patience"}`,
    ]
  })
}

test "an earlier layout can still be accepted" with scenarios {
  with_server(() => {
    layouts = layouts_in(send("ann", [bars("a")]), "a")
    expect layouts.size == 2
    expect send("ann", [accept("a", 1)]) == [json.encode(Event.accepted(layouts[0]))]
  })
}

test "a search that would go on forever ends when a layout is accepted" with scenarios {
  with_server(() => {
    _ = search_until(`"layout":2`, [bars("a", has_spare_row: true)], 1s)
    expect send("ann", [accept("a", 2)]).map(line => line.contains("accepted")) == [true]
    wait(1h)
    expect send("ann", []).map(line => line.contains("idle")) == [true]
  })
}

// A search that went on would keep the simulated clock from ever getting through the hour.
test "a search that would go on forever ends with its connection" with scenarios {
  with_server(() => {
    _ = search_until(`"layout":2`, [bars("a", has_spare_row: true)], 1s)
    close("ann")
    wait(1h)
    expect send("ann", [accept("a", 2)]) == refusal("a", "no such call is open")
  })
}

test "a pin is answered with a layout that keeps it, and the search goes on" with scenarios {
  with_server(() => {
    _ = send("ann", [bars("a", patience: 50)])
    bar = placed("bar", 3, 1, garment: 2)
    lines = send("ann", [pin("a", [bar])])
    expect lines[0] == `{"event":"pinned","call":"a"}`
    layouts = layouts_in(lines, "a")
    expect layouts[0].layout == 3 and layouts.size > 1 and layouts.size == lines.size - 2
    expect layouts.all(marker => marker.pieces.has(bar))
    expect send("ann", [accept("a", 2)]) == refusal("a", "layout 2 isn't on offer")
  })
}

test "a connection has up to 16 open calls, each with its own name" with scenarios {
  with_server(() => {
    opened = send("ann", List.filled_by(16, i => cuffs("{i}", 1)))
    expect opened.count(line => line.contains("started")) == 16
    expect send("ann", [cuffs("3", 1)]) == refusal("3", "that call is already open")
    expect send("ann", [cuffs("a", 1)]) == refusal("a", "a connection has at most 16 open calls")
    expect send("ann", [cancel("3"), cuffs("a", 1)])[1].contains("started")
  })
}

test "cutters who use the same name at once each get their own layout" with scenarios {
  with_server(() => {
    replies = simulate(only: [], () => tasks.map_index(3, i => {
      send("cutter {i}", [cuffs("a", i + 1), accept("a", 1)])
    }))

    for i, lines in replies {
      expect lines[lines.size - 1].starts_with(
        `{"event":"accepted","call":"a","layout":1,"length":` + "{2 * (i + 1)},"
      )
    }
  })
}

test "only a connection with no open call is closed for being idle" with scenarios {
  with_server(() => {
    _ = send("ann", [cuffs("a", 1)])
    _ = send("bo", [cuffs("a", 1), cancel("a")])
    wait(9m + 50s)
    expect send("bo", []) == []
    wait(20s)
    expect exchange("bo", "") == bye("the connection was idle for too long")
    wait(1h)
    expect send("ann", [accept("a", 1)])[0].contains("accepted")
  })
}

test "a mistaken request is refused, and the connection stays open" with scenarios {
  with_server(() => {
    expect send("ann", [cuffs("a", 0)]) == refusal("a", "a mix has 1 to 500 pieces to cut")
    expect send("ann", [cuffs("a", 1).replace(`"count":1`, `"count":-1`)])
      == [`{"event":"refused","call":"a","reason":"\"sizes[0].count\": must be 0 to 500"}`]
    expect send("ann", [cuffs("a", 1).replace("pair", "piar")])[0].contains("piar")
    expect send("ann", [`{"op":"nest","call":7}`])[0].starts_with(`{"event":"refused","reason":`)
  })
}

test "a mistake in `op` or `call` doesn't cost the cutter their open calls" with scenarios {
  with_server(() => {
    _ = send("ann", [cuffs("a", 1)])
    mistake = each(`{"op":null,"call":"a"}`, `{"op":"cancel","call":"a","call":"a"}`)
    expect send("ann", [mistake])[0].starts_with(`{"event":"refused","call":"a",`)
    expect send("ann", [accept("a", 1)])[0].contains("accepted")
  })
}

test "a cutter who stalls partway through a line is disconnected" with scenarios {
  with_server(() => {
    _ = send("ann", [cuffs("a", 1)])
    expect not exchange("ann", `{"op":`, 50s).is_closed
    expect exchange("ann", "", 20s).is_closed
  })
}

test "a cutter with no open call who stops reading for a minute is disconnected" with scenarios {
  with_server(() => {
    _ = send("ann", [large_call("a")])
    send_only(accept("a", 1))
    (stall, is_dropped) = each((50s, false), (70s, true))
    wait(stall)
    expect write_bytes("ann", "", 1s).is_closed() == is_dropped
  })
}

// Two of this mix's layouts are more than the network holds.
fn many_panels(call: Str) -> Text {
  a = Piece { ..panel("a", 30, 37, 24, is_at_start: true), pair: true, turns: [0, 180] }
  nest(call, plain_cloth(150), [size_s([a], count: 250)])
}

test "a cutter who reads nothing for two minutes can still accept a layout" with scenarios {
  set_time_limit(120s)
  with_server(() => {
    send_only(many_panels("c"))
    wait(2m)
    lines = search_until(`"layout":4`, [], 10s)
    expect lines[0].starts_with(`{"event":"started"`)
    layouts = layouts_in(lines, "c")
    expect layouts.map(marker => marker.layout) == List.filled_by(lines.size - 1, i => i + 1)
    for i in 1..layouts.size { expect layouts[i].length < layouts[i - 1].length }

    latest = layouts[layouts.size - 1]
    rest = write_bytes("ann", accept("c", latest.layout) + "\n", 1s)
    expect whole_lines(rest.bytes()).last() == json.encode(Event.accepted(latest))
  })
}

// A connection that only reads when it's told to, whereas `write_bytes` reads what has arrived.
type Cutter { socket: net.Conn, received: List<u8> = [] }

fn Cutter.new() -> Cutter { Cutter { socket: net.connect("127.0.0.1", 8090) } }

fn Cutter.write(self, line: Str) { expect Net.write(@socket, "{line}\n") is :sent }

// Reads until the server has no more to send. Returns false if the connection has ended.
fn Cutter.catch_up(edit self) -> Bool {
  loop {
    outcome = tasks.limit_waits(100ms, () => Net.read(@socket, edit @received, 1 << 20))
    if outcome is not :ok(_) { return outcome is :timed_out }
  }
}

// A layout of this call is more than the network holds. It rests at once, so its replies don't
// depend on timing.
fn large_call(call: Str) -> Text {
  pieces: List<Piece> = [piece("cuff".repeat(16), "##", pair: true)]
  nest(call, plain_cloth(2), [Pattern { name: "S".repeat(64), count: 200, pieces }])
}

type Slot = Int where 0 <= it <= 1
type Minutes = Int where 0 <= it <= 30
type Act = open(Slot) | pin(Slot) | accept(Slot) | cancel(Slot) | press_enter | read

fn Act.line(self) -> Text? {
  match self {
    :open(slot) => large_call("{slot}")
    :pin(slot) => pin("{slot}", [])
    :accept(slot) => accept("{slot}", 1)
    :cancel(slot) => cancel("{slot}")
    :press_enter => ""
    :read => none
  }
}

test "a cutter with an open call gets the same replies, however long they leave them unread" (
  steps: [(Act, Minutes); 5],
) with scenarios {
  with_server(() => {
    var slow = Cutter(), prompt = Cutter()
    slow.write(large_call("kept"))
    prompt.write(large_call("kept"))
    for (act, minutes) in steps {
      expect prompt.catch_up()
      wait(1m * minutes)
      if act.line() is some(line) {
        slow.write(line)
        prompt.write(line)
      } else {
        expect slow.catch_up()
      }
    }

    slow.write(accept("kept", 1))
    prompt.write(accept("kept", 1))
    expect slow.catch_up() and prompt.catch_up()
    expect slow.received == prompt.received
    expect whole_lines(slow.received).last()?.starts_with(`{"event":"accepted"`) == true
  })
}

// slow/pause.stet tries the other input that can't be taken in: more requests than the server
// holds.
test "a cutter who has closed their side and isn't reading is disconnected" with scenarios {
  with_server(() => {
    var ann = Cutter()
    ann.write(large_call("a"))
    Net.shutdown(ann.socket)
    (stall, has_it_all) = each((50s, true), (70s, false))
    wait(stall)
    expect not ann.catch_up()
    expect ann.received.contains("resting") == has_it_all
  })
}

test "a cutter who isn't reading holds up neither another cutter nor a shutdown" with scenarios {
  set_time_limit(120s)
  with_server(() => {
    send_only(many_panels("c"))

    // A search that went on would keep the simulated clock from ever getting through the hour.
    wait(each(5s, 1h))
    expect send("bo", [cuffs("a", 1)]).size == 3
    since = checkpoint()
    send_sigterm()
    expect since.exit_codes() == [0]
    expect checkpoint().at - since.at < 1000
    expect exchange("bo", "") == bye("the server is shutting down")
  })
}

test "a cutter who starts to read as the server shuts down gets the rest, and a `bye`"
    with scenarios {
  with_server(() => {
    var ann = Cutter()
    ann.write(large_call("a"))
    wait(2m)
    _ = tasks.all(() => {
      wait(200ms)
      _ = ann.catch_up()
    }, send_sigterm)

    expect events_in(whole_lines(ann.received)) is [:started(_), :layout(_), :resting(_), :bye(_)]
  })
}

test "a shutdown ends a search that would go on forever" with scenarios {
  with_server(() => {
    _ = search_until(`"layout":2`, [bars("a", has_spare_row: true)], 1s)
    since = checkpoint()
    send_sigterm()
    expect since.exit_codes() == [0]
    expect exchange("ann", "") == bye("the server is shutting down")
  })
}

test "a shutdown doesn't wait for a cutter" with scenarios {
  with_server(() => {
    _ = send("ann", [cuffs("a", 1)])
    since = checkpoint()
    send_sigterm()
    expect since.exit_codes() == [0]
    expect checkpoint().at - since.at < 1000
    expect exchange("ann", "") == bye("the server is shutting down")
  })
}

// A plaid that repeats every 4 cells both ways.
fn checks(width: Int) -> Cloth { plaid_cloth(width, 4, 4) }

// Square fronts, each with its centre on these stripes.
fn centred_fronts(along: List<Int>? = none, across: List<Int>? = none, count: Int = 1) -> Pattern {
  size_s([square("front")], count, stripes: [stripe(mark("front", 1, 1), along, across)])
}

// The call "a", with enough patience to find these tests' shortest layouts.
fn patient(cloth: Cloth, size: Pattern) -> Text { nest("a", cloth, [size], patience: 20_000) }

// The last layout's length and corners. It ends the call.
fn outcome_of(request: Text) -> (Int, List<(Int, Int)>) {
  last = layouts_at_rest(request).last() else panic("there's no layout")
  _ = send("ann", [cancel("a")])
  length_and_corners(last)
}

test "a mark is put on its stripes, which count from the origin" with scenarios {
  with_server(() => {
    front = centred_fronts([0], [0])
    expect outcome_of(patient(checks(6), front)) == (6, [(3, 3)])
    shifted = Plaid { along: 4, across: 4, origin: Origin { x: 1, y: 2 } }
    expect outcome_of(patient(Cloth { width: 6, plaid: shifted }, front)) == (3, [(0, 1)])
    expect outcome_of(patient(plain_cloth(6), front)).0 == 3
    expect send("ann", [patient(checks(5), front)])
      == refusal("a", "no layout has the front of garment 1 in size S on its stripes")
  })
}

test "garments may use different stripes of a list" with scenarios {
  with_server(() => {
    one = outcome_of(patient(checks(6), centred_fronts(across: [1], count: 2)))
    expect one.0 == 6 and one.1.sorted() == [(0, 0), (3, 0)]
    two = outcome_of(patient(checks(6), centred_fronts(across: [0, 1], count: 2)))
    expect two.0 == 3 and two.1.sorted() == [(0, 0), (0, 3)]
  })
}

test "a stripe's mark is mirrored with a right piece" with scenarios {
  with_server(() => {
    side = piece("side", "###/#..", pair: true)
    stripes = [Hand.left, :right].map(hand => stripe(mark("side", 0, 1, hand), across: [1]))
    expect send("ann", [patient(checks(2), size_s([side], stripes: stripes))])
      == refusal("a", "no layout has the right side of garment 1 in size S on its stripes")

    turnable = Piece { ..side, turns: [0, 180] }
    layouts = layouts_at_rest(patient(checks(2), size_s([turnable], stripes: stripes)))
    expect layouts.all(marker => marker.pieces.map(piece => piece.turn) == [0, 180])
    expect layouts.last()?.length == 6
  })
}

test "stripes keep the cloth's directions when a piece is turned" with scenarios {
  with_server(() => {
    band = size_s([piece("band", "###", [90])], stripes: [stripe(mark("band", 2, 0), [2], [3])])
    expect outcome_of(patient(checks(4), band)) == (3, [(2, 1)])
  })
}

// A front with its centre on a stripe each way, and a back that's sewn to it.
fn sewn_squares(back_along: List<Int>? = none) -> Text {
  var size = centred_fronts([1], [1])
  size.pieces.push(square("back"))
  size.seams.push(Seam { a: mark("front", 2, 0), b: mark("back", 0, 0) })
  if back_along is not none { size.stripes.push(stripe(mark("back", 1, 1), back_along)) }
  patient(checks(7), size)
}

test "a stripe binds the pieces that seams lead to" with scenarios {
  with_server(() => {
    (length, corners) = outcome_of(sewn_squares())
    expect length == 5 and (corners == [(0, 0), (2, 4)] or corners == [(0, 4), (2, 0)])
    expect is_refused(sewn_squares(back_along: [0]))
    expect outcome_of(sewn_squares(back_along: [0, 3])).0 == 5
  })
}

test "a pin has to leave every piece on its stripes" with scenarios {
  with_server(() => {
    _ = layouts_at_rest(sewn_squares())
    expect is_refused(pin("a", [placed("front", 1, 0)]))
    expect is_refused(pin("a", [placed("back", 3, 4)]))
    lines = send("ann", [pin("a", [placed("back", 6, 0)])])
    expect lines[0] == `{"event":"pinned","call":"a"}`
    expect layouts_in(lines, "a").last()?.length == 9
  })
}

test "a mistaken stripe or origin is refused, and the connection stays open" with scenarios {
  with_server(() => {
    request = patient(checks(6), centred_fronts([0], [0]))
    for (sound, mistaken) in [
      (`"along":[0]`, `"along":[4]`),
      (`"along":[0]`, `"along":[-1]`),
      (`"along":[0]`, `"along":[]`),
      (`"along":[0]`, `"along":0`),
      (`"along":[0]`, `"alnog":[0]`),
      (`,"along":[0],"across":[0]`, ""),
      (`"x":1`, `"x":3`),
      (`"x":1`, `"hand":"left","x":1`),
      (`"across":4`, `"across":4,"origin":{"x":4,"y":0}`),
      (`"across":4`, `"across":4,"origin":{"x":1}`),
    ] {
      expect is_refused(request.replace(sound, mistaken))
    }

    expect outcome_of(request).0 == 6
  })
}

test "a mix may have 4,000 stripes, and no more" with scenarios {
  with_server(() => {
    (dot, on_dot) = (piece("dot", "#"), stripe(mark("dot", 0, 0), across: [1]))
    expect is_refused(patient(checks(6), size_s([dot], 500, stripes: List.filled(9, on_dot))))
    request = patient(checks(6), size_s([dot], 500, stripes: List.filled(8, on_dot)))
    (length, corners) = outcome_of(request)
    expect length == 250 and corners.size == 500 and corners.all(((_, y)) => y is 1 | 5)
  })
}

test "stripes cost the cloth that the README says" with scenarios {
  with_server(() => {
    lists = `"along":[3],"across":[0,4]`
    (changed, first, last) = each(
      (`"across":[0,1,2,3,4,5,6,7]`, 164, 138),
      (`"across":[0,4]`, 164, 148),
      (`"across":[0]`, 164, 151),
      (lists, 188, 180),
    )

    layouts = layouts_at_rest(striped_skirts().replace(lists, changed))
    expect layouts[0].length == first and layouts.last()?.length == last
  })
}

test "an accepted layout is moved along the roll by its start" with scenarios {
  with_server(() => {
    _ = send("ann", [squares("a")])
    request = `{"op":"accept","call":"a","layout":1,"start":120}`
    expect send("ann", [request]) == [
      `{"event":"accepted","call":"a","layout":1,"length":123,"pieces":[`
        + `{"size":"S","garment":1,"piece":"front","hand":"single","x":120,"y":0,"turn":0}]}`,
    ]

    expect send("ann", [request]) == refusal("a", "no such call is open")
  })
}

const blank = "that line is blank"
const not_utf8 = "that line isn't UTF-8"
const not_json = "that line isn't JSON"
const no_op = "that line isn't an object with an `op`"

// Lines that aren't requests, each with the reason that it gets.
fn stray_lines() -> List<(List<u8>, Text)> {
  latin1_name: List<u8> = ['"', 'G', 'r', 0xf6, 0xdf, 'e', '"']
  [
    ([], blank),
    (copy "  ".bytes, blank),
    (squares("d").bytes.replace(`"S"`, latin1_name), not_utf8),
    (copy from("007", accept("c", 1)).bytes, not_json),
    (copy `{"call":"c"}`.bytes, no_op),
    (copy "HELO".bytes, not_json),
    (copy "[]".bytes, no_op),
    (copy "[1]".bytes, no_op),
  ]
}

// A refusal that names no call, on a connection that stays open.
fn refused_line(reason: Str) -> Heard {
  Heard { lines: [`{"event":"refused","reason":"` + reason + `"}`] }
}

test "a stray line is refused while a call is open, and changes nothing" with scenarios {
  with_server(() => {
    _ = send("ann", [squares("c")])
    for (line, reason) in stray_lines() {
      expect exchange("ann", concat([line, "\n"])) == refused_line(reason)
    }

    expect cut_by(from("7", accept("c", 1))) == (10, [(7, 0)])
    expect exchange("ann", "\n") == bye(blank)
  })
}

test "a stray line ends a connection with no open call, and the `bye` says why" with scenarios {
  with_server(() => {
    for i, (line, reason) in stray_lines() {
      expect exchange("cutter {i}", concat([line, "\n", squares("c"), "\n"])) == bye(reason)
    }
  })
}

// What a stray line is made from. Neither request names an open call.
const line_starts: List<Text> = [
  "",
  `{"op":"accept","call":"b","layout":9,"start":0}`,
  `{"op":"nest","call":"b","cloth":{"width":1},"sizes":[]}`,
  "GET / HTTP/1.1\r",
  "Host: localhost",
  "\u{16}\u{3}\u{1}",
]

test "no line within the limit costs a cutter a call, or stops its search" (
  damage: List<u8>,
  seed: u32,
) with scenarios {
  var rng = random.new(seed)
  lines = line_starts.map(line => {
    at = rng.between(0, line.size)
    rest = line.bytes[rng.between(at, line.size)..]
    concat([line.bytes[..at], damage.filter(byte => byte != '\n'), rest, "\n", line, "\n"])
  })

  with_server(() => {
    heard = exchange("ann", concat([bars("a"), "\n", lines.flat_map(line => line)]))
    events = events_in(heard.lines)
    expect events.count(event => event is :refused(_)) == 2 * lines.size
    expect events is [:started(_), :layout(_), .., :layout(_), :resting(_)]
    expect accepted_by(accept("a", 2)).length == 6
  })
}

test "only a line over 4 MiB ends a connection with an open call" with scenarios {
  with_server(() => {
    _ = send("ann", [squares("c")])
    expect exchange("ann", " ".repeat(4 << 20) + "\n") == refused_line(blank)
    expect exchange("ann", " ".repeat((4 << 20) + 1) + "\n")
      == bye("a line has at most 4194304 bytes")
  })
}

test "a start is from 0 to 2,000,000, and is 0 if it's left out" with scenarios {
  with_server(() => {
    _ = send("ann", [squares("a"), squares("b"), squares("c")])
    expect cut_by(from("0", accept("a", 1))) == (3, [(0, 0)])
    expect cut_by(accept("b", 1)) == (3, [(0, 0)])
    expect cut_by(from("2000000", accept("c", 1))) == (2_000_003, [(2_000_000, 0)])
  })
}

test "mixes are laid end to end, and one call's start does nothing to another" with scenarios {
  with_server(() => {
    _ = send("ann", [squares("a"), squares("b", 2)])
    expect cut_by(from("5", accept("a", 1))) == (8, [(5, 0)])
    if each(true, false) {
      expect cut_by(from("8", accept("b", 1))) == (14, [(8, 0), (11, 0)])
    } else {
      expect cut_by(accept("b", 1)) == (6, [(0, 0), (3, 0)])
    }

    expect layouts_in(send("ann", [squares("a")]), "a").map(marker => marker.length) == [3]
  })
}

test "cutters who accept at once each get their own start" with scenarios {
  with_server(() => {
    replies = simulate(only: [], () => tasks.map_index(3, i => {
      send("cutter {i}", [squares("a"), from("{10 * i}", accept("a", 1))])
    }))

    for i, lines in replies {
      expect events_in(lines) is [.., :accepted(marker)]
        and (marker.pieces[0].x, marker.length) == (10 * i, 10 * i + 3)
    }
  })
}

test "an earlier layout is moved as a whole" with scenarios {
  with_server(() => {
    layouts = layouts_in(send("ann", [skirts()]), "two-small")
    expect layouts.map(marker => (marker.length, marker.pieces.size)) == [(20, 8), (12, 8)]
    pieces = layouts[0].pieces.map(piece => Placement { ..piece, x: piece.x + 40 })
    expect accepted_by(from("40", accept("two-small", 1)))
      == Marker { call: "two-small", layout: 1, length: 60, pieces }
  })
}

test "a mistaken start is refused, and the layout stays on offer" with scenarios {
  with_server(() => {
    _ = send("ann", [squares("a")])
    for start in ["-1", "2000001", "1.5", `"5"`, "null", "1e99"] {
      expect send("ann", [from(start, accept("a", 1))]) is [line]
        and line.starts_with(`{"event":"refused","call":"a","reason":"\"start\": `)
    }

    expect send("ann", [from("4", accept("a", 99))]) == refusal("a", "layout 99 isn't on offer")
    expect cut_by(from("4", accept("a", 1))) == (7, [(4, 0)])
  })
}

test "only an accept takes a start" with scenarios {
  with_server(() => {
    expect is_refused(from("4", squares("a")))
    expect send("ann", [accept("a", 1)]) == refusal("a", "no such call is open")
    _ = send("ann", [squares("a")])
    expect is_refused(from("4", cancel("a")))
    expect is_refused(from("4", pin("a", [placed("front", 1, 0)])))
    expect cut_by(accept("a", 1)) == (3, [(0, 0)])
  })
}

test "a start that would move a pinned piece is refused" with scenarios {
  with_server(() => {
    _ = send("ann", [squares("a"), pin("a", [placed("front", 7, 0)])])
    expect send("ann", [from(each("1", "7", "120"), accept("a", 2))]) == refusal(
      "a",
      "a `start` would move the front of garment 1 in size S, which is pinned, "
        + "so leave `start` out, or open the mix again without pins",
    )

    expect cut_by(each(accept("a", 2), from("0", accept("a", 2)))) == (10, [(7, 0)])
  })
}

test "a pin that was refused, or an empty list of them, doesn't rule out a start" with scenarios {
  with_server(() => {
    _ = send("ann", [squares("a"), pin("a", [])])
    expect is_refused(pin("a", [placed("front", 0, 1)]))
    expect cut_by(from("4", accept("a", 1))) == (7, [(4, 0)])
  })
}

test "a start that would take a mark off its stripes is refused" with scenarios {
  with_server(() => {
    _ = layouts_at_rest(patient(checks(3), centred_fronts(along: [0, 1])))
    expect send("ann", [from("121", accept("a", 1))]) == refusal(
      "a",
      "a `start` of 121 would take the front of garment 1 in size S off its stripes, so use 123",
    )

    // The mark may move to the other stripe of its list.
    start = each(120, 123)
    expect cut_by(from("{start}", accept("a", 1))) == (start + 3, [(start, 0)])
  })
}

test "a refusal never suggests a start that's past the limit" with scenarios {
  with_server(() => {
    (repeat, advice) = each((4, "use 2000000"), (3, "lay this mix earlier on the roll"))
    _ = layouts_at_rest(patient(plaid_cloth(3, repeat, 4), centred_fronts(along: [1])))
    expect send("ann", [from("1999999", accept("a", 1))]) == refusal(
      "a",
      "a `start` of 1999999 would take the front of garment 1 in size S off its stripes, "
        + "so {advice}",
    )
  })
}

test "the README's mixes lie end to end as it says" with scenarios {
  with_server(() => {
    for (start, length) in [("5", 17), ("17", 29)] {
      _ = send("ann", [skirts()])
      expect accepted_by(from(start, accept("two-small", 2))).length == length
    }

    _ = layouts_at_rest(striped_skirts())
    expect send("ann", [from("29", accept("a", 1))])[0].contains("so use 32")
    expect accepted_by(from("32", accept("a", 1))).length == 32 + 188
  })
}

// The notes allow two free pieces 10 seconds of search, and this is about 1 of them.
const a_short_search = 100ms

test "two panels each go to their own edge of the cloth, if that saves some" with scenarios {
  a = panel("a", 30, 37, 24, is_at_start: true)
  b = panel("b", 25, 50, 26, is_at_start: false)
  pair = piece("p", "..#/##./###", [270], pair: true)
  (request, length) = each(
    (nest("c", plain_cloth(75), [size_s([a, b])]), 40),
    (nest("c", plain_cloth(3), [size_s([pair])]), 4),
  )

  with_server(() => {
    lines = search_until(`"length":` + "{length},", [request], a_short_search)
    expect checked_layouts_in(lines, request).last()?.length == length
  })
}

// Solid blocks `a`, `b` and `c` of these lengths, with `a` starting on stripe 0 and `b` on
// stripe 1.
fn blocks(rows: Int, lengths: [Int; 3]) -> Pattern {
  pieces = List.filled_by(3, i => {
    Piece { name: ["a", "b", "c"][i], rows: List.filled(rows, "#".repeat(lengths[i])) }
  })

  stripes = [stripe(mark("a", 0, 0), along: [0]), stripe(mark("b", 0, 0), along: [1])]
  size_s(pieces, stripes: stripes)
}

// The length and each piece's `x`, if the lines end with the call at the shortest possible.
fn shortest_in(lines: [Text]) -> (Int, List<Int>)? {
  events = events_in(lines)
  [.., :layout(last), :resting(Resting { why: :shortest_possible, .. })] = events else return none
  (last.length, last.pieces.map(piece => piece.x))
}

test "two striped blocks change places to fit before a pin, whenever it arrives" with scenarios {
  set_time_limit(120s)
  with_server(() => {
    send_only(nest("c", plaid_cloth(57, 8, 8), [blocks(50, [25, 40, 10])]))
    wait(each(0ms, 10ms, 100ms))
    lines = search_until("shortest_possible", [pin("c", [placed("c", 66, 0)])], a_short_search)
    expect shortest_in(lines) == (76, [0, 25, 66])
  })
}

test "two striped blocks change places to fit before a pin that's sent with them" with scenarios {
  with_server(() => {
    requests = [
      nest("c", plaid_cloth(1, 4, 1), [blocks(1, [5, 8, 2])]),
      pin("c", [placed("c", 13, 0)]),
    ]
    expect shortest_in(search_until("shortest_possible", requests, a_short_search))
      == (15, [0, 5, 13])
  })
}
