// Fills the built server with cutters. A scene has no memory limit, so it can't be filled.
import exec
import net
import server/listener { Connection }
import ./cutter { Event, accept, connect, nest, wait_for, with_server }

// With this much memory, the server takes this many connections.
const memory = "1G"
const cutter_count = 8

fn expect_turned_away(edit server: Connection) {
  if server.read_line(1000) != `{"event":"bye","reason":"the server is full"}`.bytes {
    panic("the extra cutter wasn't told that the server is full")
  }

  _ = server.read_line(1000) catch :closed { return }
  panic("the extra cutter's connection stayed open")
}

fn main() {
  with_server([exec.EnvVar { name: "STET_MEMORY", value: memory }], port => {
    sockets = List.filled_by(cutter_count, _ => net.connect("127.0.0.1", port))
    var servers = sockets.map(socket => listener.wrap_outgoing(socket.id(), 120s))
    square = nest("c", `{"width":3}`, 1, [`{"name":"p","rows":["###","###","###"]}`])
    var offers = List<Event>()
    for edit server in servers {
      server.send(square + "\n")
      offers.push(wait_for(edit server, "layout"))
    }

    connect(port, (edit server) => expect_turned_away(edit server))
    accept(edit servers[0], offers[0])
  })
}
