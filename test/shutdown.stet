// Stops the built server while a search is in a slice that outlasts the shutdown. Work takes no
// time in a scene, so only this can show that the cutter still gets a `bye`.
import json
import net
import tasks
import unix
import server/listener
import ./cutter { nest, wait_for, with_server }

// Only its first and last rows have cloth, so hundreds of them interlock. Finding their clashes is
// one step of the search, which takes about nine seconds.
fn slow_piece() -> Text {
  teeth = "#.".repeat(15) + "#"
  var rows = List.filled(1000, ".".repeat(1024))
  rows[0] = teeth.pad_end(1024, '.')
  rows[999] = teeth.pad_start(1024, '.')
  json.object().put("name", "comb").put("rows", rows).put("pair", true).finish()
}

fn main() {
  if Process.system() is :windows { return }  // There, :term is a kill.

  var socket: net.Conn? = none
  with_server([], port => {
    connected = net.connect("127.0.0.1", port)
    var server = listener.wrap_outgoing(connected.id(), 120s)
    server.send(nest("slow", `{"width":1024}`, 250, [slow_piece()]) + "\n")
    _ = wait_for(edit server, "layout")
    _ = tasks.sleep(200ms)
    socket = connected
  })

  var server = listener.wrap_outgoing((socket else panic("the cutter connected")).id(), 120s)
  _ = wait_for(edit server, "bye")
}
