// Runs the built server with little memory, and has its cutters ask for more than there is. It may
// refuse new calls, but every cutter has to keep the call that they already had.
import exec
import json
import net
import tasks
import server/listener { Connection }
import ./cutter { Event, accept, nest, next_event, taper, wait_for, with_server }

// With this much memory, the server takes this many connections.
const memory = "1G"
const cutter_count = 8

// A mix of 250 pairs, which are all drawn alike and may be turned any way. Its search rests at
// once.
fn pairs(call: Str, row: Str, rows: Int) -> Text {
  pieces = List.filled_by(250, i => {
    json.object()
      .put("name", "{i}")
      .put("rows", List.filled(rows, row))
      .put("pair", true)
      .put("turns", [0, 90, 180, 270])
      .finish()
  })

  nest(call, `{"width":1024},"patience":0`, 1, pieces) + "\n"
}

// This line is nearly the longest, and its call keeps about 40 MB.
fn combs(call: Str) -> Text { pairs(call, "#.".repeat(15) + "#", 490) }

// Reads the reply to a `nest`, and returns whether the call was opened.
fn is_started(edit server: Connection) -> Bool {
  loop {
    match next_event(edit server).event {
      "started" => return true
      "refused" => return false
      "bye" => panic("a cutter was disconnected")
      else => {}
    }
  }
}

fn open_small_call(edit server: Connection) -> Event {
  server.send(nest("small", `{"width":2}`, 1, [taper("cuff", 2, 1, 1)]) + "\n")
  wait_for(edit server, "layout")
}

fn cancel(edit server: Connection, call: Str) {
  server.send(`{"op":"cancel","call":"` + call + "\"}\n")
  _ = wait_for(edit server, "canceled")
}

// Opens calls until one is refused, and then makes room for just one more.
fn nearly_fill(edit server: Connection) {
  for call in 0..15 {
    server.send(combs("{call}"))
    if not is_started(edit server) { break }
  }

  cancel(edit server, "0")
}

fn main() {
  with_server([exec.EnvVar { name: "STET_MEMORY", value: memory }], port => {
    sockets = List.filled_by(cutter_count, _ => net.connect("127.0.0.1", port))
    var cutters = sockets.map(socket => listener.wrap_outgoing(socket.id(), 120s))
    var offers = List<Event>()
    for edit server in cutters { offers.push(open_small_call(edit server)) }
    nearly_fill(edit cutters[0])

    line = combs("rush")
    tasks.each(edit cutters, (i, server) => {
      server.send(line)
      _ = is_started(edit server)
      accept(edit server, offers[i])
    })
  })
}
