// What the scripts share: starting the built server, and playing a cutter over a real socket.
import exec
import json { Json }
import net
import settings
import unix
import server/listener { Connection }

pub const max_line_size = 4 << 20

// The fields that these checks look at, of any event.
pub data Event is Json {
  event: Text,
  call: Text = "",
  layout: Int = 0,
  length: Int = 0,
  area: Int = 0,
  pieces: json.RawJson?,
}

pub fn next_event(edit server: Connection) -> Event {
  json.decode<Event>(server.read_line(1 << 20))
}

pub fn wait_for(edit server: Connection, kind: Str) -> Event {
  loop {
    event = next_event(edit server)
    if event.event == kind { return event }
    if event.event is "refused" | "bye" { panic("got {event.event} in place of {kind}") }
  }
}

// Runs the built server, whose path is in PROGRAM, on the free port in PORT. It has to stop cleanly
// after `visit`.
pub fn with_server<E>(variables: [exec.EnvVar], visit: fn(net.Port) fails E) {
  program = Env.get("PROGRAM") else panic("PROGRAM isn't set")
  port = settings.port("PORT") else panic("PORT isn't set")
  command = exec.any_program(program, ["--listen", "127.0.0.1:{port}"])
  start = exec.Start { output: :pipe, error: :inherit, settings: copy variables }
  :started(process) = exec.start(command, start) else panic("the server didn't start")
  if Exec.stream(process, :output)?.next() is none { panic("the server didn't start") }

  visit(port)

  // On Windows, :term is a kill.
  stopped = exec.stop(process, :term, 10s)
  if stopped is not :exited(0) and Process.system() is not :windows {
    panic("the server didn't stop cleanly")
  }
}

pub fn connect(port: net.Port, talk: fn(edit Connection) fails listener.EndReason | json.Error) {
  socket = net.connect("127.0.0.1", port)
  var server = listener.wrap_outgoing(socket.id(), 120s)
  talk(edit server)
}

// A piece that narrows from `width` cells at one end to `end_width` at the other.
pub fn taper(name: Str, length: Int, width: Int, end_width: Int) -> Text {
  rows = List.filled_by(width, y => {
    cells = if y < end_width { length } else { (length * (width - y)).ceil_div(width - end_width) }
    "#".repeat(cells).pad_end(length, '.')
  })

  json.object()
    .put("name", name)
    .put("rows", rows)
    .put("pair", true)
    .put("turns", [0, 180])
    .finish()
}

pub fn nest(
  call: Str,
  cloth: Str,
  count: Int,
  pieces: [Text],
  seams: [Text] = [],
  stripes: [Text] = [],
) -> Text {
  `{"op":"nest","call":"`
    + call
    + `","cloth":`
    + cloth
    + `,"sizes":[{"name":"S","count":`
    + "{count}"
    + `,"pieces":[`
    + pieces.join(",")
    + `],"seams":[`
    + seams.join(",")
    + `],"stripes":[`
    + stripes.join(",")
    + "]}]}"
}

// A stripe on the first cell of a piece's left hand, with the same list for both directions.
pub fn stripe(piece: Str, numbers: [Int]) -> Text {
  json.object()
    .put("piece", piece)
    .put("hand", "left")
    .put("x", 0)
    .put("y", 0)
    .put("along", numbers)
    .put("across", numbers)
    .finish()
}

pub fn accept(edit server: Connection, offer: Event) {
  server.send(`{"op":"accept","call":"` + offer.call + `","layout":` + "{offer.layout}}\n")
  accepted = wait_for(edit server, "accepted")
  if accepted.pieces?.text() != offer.pieces?.text() { panic("another layout was accepted") }
}
