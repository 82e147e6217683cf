// Mistaken requests, and lines that aren't requests at all.
import random
import server/scenarios
import ./client { Heard, accepted_by, bye, cut_by, events_in, exchange, refusal, send, with_server }
import ./mixes { bars, cuffs, squares }
import ./requests { accept, from }

const blank = "that line is blank"
const not_utf8 = "that line isn't UTF-8"
const not_json = "that line isn't JSON"
const no_op = "that line isn't an object with an `op`"

// Lines that aren't requests, each with the reason that it gets.
fn stray_lines() -> List<(List<u8>, Text)> {
  latin1_name: List<u8> = ['"', 'G', 'r', 0xf6, 0xdf, 'e', '"']
  [
    ([], blank),
    (copy "  ".bytes, blank),
    (squares("d").bytes.replace(`"S"`, latin1_name), not_utf8),
    (copy from("007", accept("c", 1)).bytes, not_json),
    (copy `{"call":"c"}`.bytes, no_op),
    (copy "HELO".bytes, not_json),
    (copy "[]".bytes, no_op),
    (copy "[1]".bytes, no_op),
  ]
}

// A refusal that names no call, on a connection that stays open.
fn refused_line(reason: Str) -> Heard {
  Heard { lines: [`{"event":"refused","reason":"` + reason + `"}`] }
}

// What a stray line is made from. Neither request names an open call.
const line_starts: List<Text> = [
  "",
  `{"op":"accept","call":"b","layout":9,"start":0}`,
  `{"op":"nest","call":"b","cloth":{"width":1},"sizes":[]}`,
  "GET / HTTP/1.1\r",
  "Host: localhost",
  "\u{16}\u{3}\u{1}",
]

test "a mistaken request is refused, and the connection stays open" with scenarios {
  with_server(() => {
    expect send("ann", [cuffs("a", 0)]) == refusal("a", "a mix has 1 to 500 pieces to cut")
    expect send("ann", [cuffs("a", 1).replace(`"count":1`, `"count":-1`)])
      == [`{"event":"refused","call":"a","reason":"\"sizes[0].count\": must be 0 to 500"}`]
    expect send("ann", [cuffs("a", 1).replace("pair", "piar")])[0].contains("piar")
    expect send("ann", [`{"op":"nest","call":7}`])[0].starts_with(`{"event":"refused","reason":`)
  })
}

test "a mistake in `op` or `call` doesn't cost the cutter their open calls" with scenarios {
  with_server(() => {
    _ = send("ann", [cuffs("a", 1)])
    mistake = each(`{"op":null,"call":"a"}`, `{"op":"cancel","call":"a","call":"a"}`)
    expect send("ann", [mistake])[0].starts_with(`{"event":"refused","call":"a",`)
    expect send("ann", [accept("a", 1)])[0].contains("accepted")
  })
}

test "a stray line is refused while a call is open, and changes nothing" with scenarios {
  with_server(() => {
    _ = send("ann", [squares("c")])
    for (line, reason) in stray_lines() {
      expect exchange("ann", concat([line, "\n"])) == refused_line(reason)
    }

    expect cut_by(from("7", accept("c", 1))) == (10, [(7, 0)])
    expect exchange("ann", "\n") == bye(blank)
  })
}

test "a stray line ends a connection with no open call, and the `bye` says why" with scenarios {
  with_server(() => {
    for i, (line, reason) in stray_lines() {
      expect exchange("cutter {i}", concat([line, "\n", squares("c"), "\n"])) == bye(reason)
    }
  })
}

test "a connection that begins as HTTP does is closed, and nothing is sent" with scenarios {
  with_server(() => {
    expect exchange("ann", "GET / HTTP/1.1\r\n") == Heard { lines: [], is_closed: true }
  })
}

test "no line within the limit costs a cutter a call, or stops its search" (
  damage: List<u8>,
  seed: u32,
) with scenarios {
  var rng = random.new(seed)
  lines = line_starts.map(line => {
    at = rng.between(0, line.size)
    rest = line.bytes[rng.between(at, line.size)..]
    concat([line.bytes[..at], damage.filter(byte => byte != '\n'), rest, "\n", line, "\n"])
  })

  with_server(() => {
    heard = exchange("ann", concat([bars("a"), "\n", lines.flat_map(line => line)]))
    events = events_in(heard.lines)
    expect events.count(event => event is :refused(_)) == 2 * lines.size
    expect events is [:started(_), :layout(_), .., :layout(_), :resting(_)]
    expect accepted_by(accept("a", 2)).length == 6
  })
}

test "only a line over 4 MiB ends a connection with an open call" with scenarios {
  with_server(() => {
    _ = send("ann", [squares("c")])
    expect exchange("ann", " ".repeat(4 << 20) + "\n") == refused_line(blank)
    expect exchange("ann", " ".repeat((4 << 20) + 1) + "\n")
      == bye("a line has at most 4194304 bytes")
  })
}
