// What every scene needs: the real main on a simulated network and clock, and ways to talk to it.
// Each cutter's name is that of a connection, which stays open. It's "ann" unless one is given.
import json
import net
import tasks
import server/scenarios { write_bytes, write_bytes_until }
import /src/main
import /src/model
import /src/protocol { Event, Marker }

pub fn with_server(scenario: fn()) {
  scenarios.run(main.main, settings: ["--listen", "127.0.0.1:8090"], scenario)
}

// The lines that have arrived in full.
pub fn whole_lines(bytes: [u8]) -> List<Text> {
  end = bytes.find_last('\n') else return []
  bytes[..end].utf8_lossy().split('\n').map(line => copy line)
}

fn joined(requests: [Text]) -> Text { requests.map(request => "{request}\n").join("") }

pub data Heard { lines: List<Text>, is_closed: Bool = false }

// Sends any bytes, and waits this long for a reply, which has to be whole lines.
pub fn exchange(cutter: Str, bytes: [u8], timeout: Duration = 1s) -> Heard {
  reply = write_bytes(cutter, bytes, timeout)
  expect reply.bytes().is_empty() or reply.bytes().ends_with("\n")
  Heard { lines: whole_lines(reply.bytes()), is_closed: reply.is_closed() }
}

// Sends the requests, and returns the lines that come back.
pub fn send(cutter: Str, requests: [Text]) -> List<Text> {
  exchange(cutter, joined(requests)).lines
}

// Sends the request, and leaves its replies unread.
pub fn send_only(request: Text) { _ = write_bytes("ann", joined([request]), 0s) }

// Sends the requests, and returns the lines that have come back by the time that a search has sent
// `wanted`. A slice of search takes a simulated millisecond, and about ten real ones.
pub fn search_until(wanted: Str, requests: [Text], timeout: Duration) -> List<Text> {
  reply = write_bytes_until("ann", joined(requests), timeout, sent => sent.contains(wanted))
  expect reply.contains(wanted) and not reply.is_closed()
  whole_lines(reply.bytes())
}

pub fn events_in(lines: [Text]) -> List<Event> { lines.map(line => json.decode<Event>(line)) }

pub fn layouts_in(lines: [Text], call: Str) -> List<Marker> {
  events_in(lines).filter_map(event => {
    if event is :layout(marker) and marker.call == call { marker } else { none }
  })
}

// The layouts of the call that the request opened. They all have to follow the model's rules.
pub fn checked_layouts_in(lines: [Text], request: Text) -> List<Marker> {
  :nest(nest) = protocol.parse_request(request) else panic("that isn't a nest")
  layouts = layouts_in(lines, nest.call)
  expect layouts.all(marker => model.broken_rule(nest, [], marker) is none)
  layouts
}

// Opens the call, and returns its checked layouts once it rests.
pub fn layouts_at_rest(request: Text) -> List<Marker> {
  lines = search_until("resting", [request], 10s)
  expect events_in(lines) is [.., :resting(_)]
  checked_layouts_in(lines, request)
}

pub fn length_and_corners(marker: Marker) -> (Int, List<(Int, Int)>) {
  (marker.length, marker.pieces.map(piece => (piece.x, piece.y)))
}

pub fn accepted_by(request: Text) -> Marker {
  lines = send("ann", [request])
  [:accepted(marker)] = events_in(lines) else panic("the reply was {lines}")
  marker
}

// The accepted layout's length and corners.
pub fn cut_by(request: Text) -> (Int, List<(Int, Int)>) { length_and_corners(accepted_by(request)) }

// Whether the only reply is a refusal for the call "a".
pub fn is_refused(request: Text) -> Bool {
  send("ann", [request]) is [line] and line.starts_with(`{"event":"refused","call":"a",`)
}

pub fn refusal(call: Str, reason: Str) -> List<Text> {
  [`{"event":"refused","call":"` + call + `","reason":"` + reason + `"}`]
}

// A `bye`, and then the end of the connection.
pub fn bye(reason: Str) -> Heard {
  Heard { lines: [`{"event":"bye","reason":"` + reason + `"}`], is_closed: true }
}

// A connection that only reads when it's told to, whereas `write_bytes` reads what has arrived.
pub data Cutter { socket: net.Conn, received: List<u8> = [] }

pub fn Cutter.new() -> Cutter { Cutter { socket: net.connect("127.0.0.1", 8090) } }

pub fn Cutter.write(self, line: Str) { expect Net.write(@socket, "{line}\n") is :sent }

// Reads until the server has no more to send. Returns false if the connection has ended.
pub fn Cutter.catch_up(edit self) -> Bool {
  loop {
    outcome = tasks.limit_waits(100ms, () => Net.read(@socket, edit @received, 1 << 20))
    if outcome is not :ok(_) { return outcome is :timed_out }
  }
}
