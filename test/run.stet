// Runs the built server over real sockets, with the largest requests and with many cutters. Its
// path is in PROGRAM, and a free port is in PORT.
import exec
import json { Json }
import net
import settings
import tasks
import unix
import server/listener { Connection }

const max_line_size = 4 << 20

// The fields that these checks look at, of any event.
data Event is Json {
  event: Text,
  call: Text = "",
  layout: Int = 0,
  length: Int = 0,
  area: Int = 0,
  pieces: json.RawJson?,
}

fn next_event(edit server: Connection) -> Event { json.decode<Event>(server.read_line(1 << 20)) }

fn wait_for(edit server: Connection, kind: Str) -> Event {
  loop {
    event = next_event(edit server)
    if event.event == kind { return event }
    if event.event is "refused" | "bye" { panic("got {event.event} in place of {kind}") }
  }
}

fn connect(port: net.Port, talk: fn(edit Connection) fails listener.EndReason | json.Error) {
  socket = net.connect("127.0.0.1", port)
  var server = listener.wrap_outgoing(socket.id(), 120s)
  talk(edit server)
}

// A piece that narrows from `width` cells at one end to `end_width` at the other.
fn taper(name: Str, length: Int, width: Int, end_width: Int) -> Text {
  rows = List.filled_by(width, y => {
    cells = if y < end_width { length } else { (length * (width - y)).ceil_div(width - end_width) }
    "#".repeat(cells).pad_end(length, '.')
  })

  json.object()
    .put("name", name)
    .put("rows", rows)
    .put("pair", true)
    .put("turns", [0, 180])
    .finish()
}

fn nest(call: Str, cloth: Str, count: Int, pieces: [Text], seams: [Text] = []) -> Text {
  `{"op":"nest","call":"`
    + call
    + `","cloth":`
    + cloth
    + `,"sizes":[{"name":"S","count":`
    + "{count}"
    + `,"pieces":[`
    + pieces.join(",")
    + `],"seams":[`
    + seams.join(",")
    + "]}]}"
}

fn accept(edit server: Connection, offer: Event) {
  server.send(`{"op":"accept","call":"` + offer.call + `","layout":` + "{offer.layout}}\n")
  accepted = wait_for(edit server, "accepted")
  if accepted.pieces?.text() != offer.pieces?.text() { panic("another layout was accepted") }
}

// The longest line, with 500 of the largest pieces on the widest cloth, and 4,000 seams.
fn check_largest(edit server: Connection) {
  pieces = [taper("a", 1024, 1024, 100), taper("b", 1024, 500, 200)]
  seam =
    `{"a":{"piece":"a","hand":"left","x":0,"y":0},"b":{"piece":"b","hand":"right","x":5,"y":9}}`
  cloth = `{"width":1024,"plaid":{"along":40,"across":30}}`
  request = nest("large", cloth, 125, pieces, List.filled(32, seam))
  server.send(request.pad_end(max_line_size) + "\n")
  if wait_for(edit server, "started").pieces?.text() != "500" { panic("pieces are missing") }

  first = wait_for(edit server, "layout")
  second = wait_for(edit server, "layout")
  if second.length >= first.length { panic("the second layout isn't shorter") }

  all_pieces = second.pieces?.text() else panic("the layout has no pieces")
  server.send(`{"op":"pin","call":"large","pieces":` + all_pieces + "}\n")
  _ = wait_for(edit server, "resting")
  accept(edit server, second)

  server.send(request.pad_end(max_line_size + 1) + "\n")
  if next_event(edit server).event != "bye" { panic("a line over the limit was read") }
}

// Skirt panels waste over 20% of the cloth at first, and the search has to bring that to 12%.
fn check_savings(edit server: Connection) {
  pieces = [taper("front", 60, 40, 18), taper("back", 62, 44, 20), taper("pocket", 18, 14, 8)]
  server.send(nest("skirts", `{"width":150}`, 4, pieces) + "\n")
  area = wait_for(edit server, "started").area
  loop {
    offer = wait_for(edit server, "layout")
    if 100 * area >= 88 * 150 * offer.length { return accept(edit server, offer) }
  }
}

// Each of a cutter's 16 calls has to get a shorter layout, while the others search too.
fn check_all_calls_advance(edit server: Connection) {
  pieces = [taper("front", 60, 40, 18), taper("pocket", 18, 14, 8)]
  for call in 0..16 {
    server.send(nest("{call}", `{"width":150}`, 4, pieces) + "\n")
  }

  var improved = Set<Text>()
  while improved.size < 16 {
    offer = wait_for(edit server, "layout")
    if offer.layout > 1 { improved.add(offer.call) }
  }
}

fn main() {
  program = Env.get("PROGRAM") else panic("PROGRAM isn't set")
  port = settings.port("PORT") else panic("PORT isn't set")
  command = exec.any_program(program, ["--listen", "127.0.0.1:{port}"])
  :started(process) = exec.start(command, exec.Start { output: :pipe, error: :inherit })
    else panic("the server didn't start")
  if Exec.stream(process, :output)?.next() is none { panic("the server didn't start") }

  connect(port, (edit server) => check_largest(edit server))
  connect(port, (edit server) => check_savings(edit server))
  tasks.each_index(4, _ => connect(port, (edit server) => check_all_calls_advance(edit server)))

  // On Windows, :term is a kill.
  stopped = exec.stop(process, :term, 10s)
  if stopped is not :exited(0) and Process.system() is not :windows {
    panic("the server didn't stop cleanly")
  }
}
