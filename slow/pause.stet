// Has cutters stop reading for 150 real seconds, since a scene's network has no timers of its own
// and can't carry this much. The gate doesn't run it:
//
//     stet build && PROGRAM=tmp/main PORT=9000 stet run slow/pause.stet
import tasks
import server/listener { Connection }
import /test/cutter { accept, connect, max_line_size, nest, taper, wait_for, with_server }

const pause = 150s

// These calls' layouts soon fill the network.
fn open_calls(edit server: Connection, count: Int) {
  for call in 0..count {
    server.send(nest("{call}", `{"width":150}`, 250, [taper("a", 30, 37, 13)]) + "\n")
  }
}

fn check_pause(edit server: Connection) {
  open_calls(edit server, 16)
  _ = tasks.sleep(pause)

  var numbers = Map<Text, Int>()
  loop {
    offer = wait_for(edit server, "layout")
    numbers.increment(offer.call)
    if offer.layout != numbers[offer.call] { panic("a layout was lost") }
    if offer.layout == 4 { return accept(edit server, offer) }
  }
}

// The server holds 16 of the longest lines, and the network a few more.
fn check_flood(edit server: Connection, lines: Int, is_dropped: Bool) {
  open_calls(edit server, 16)
  _ = tasks.sleep(10s)
  was_dropped = {
    line = `{"op":"cancel","call":"none"}`.pad_end(max_line_size) + "\n"
    for _ in 0..lines { server.send(line) }
    _ = tasks.sleep(pause - 60s)
    _ = wait_for(edit server, "refused")
    false
  } catch listener.EndReason(_) {
    true
  }

  if was_dropped != is_dropped { panic("after {lines} lines, dropped was {was_dropped}") }
}

fn main() {
  with_server([], port => {
    _ = tasks.all(
      () => connect(port, (edit server) => check_pause(edit server)),
      () => connect(port, (edit server) => check_flood(edit server, 15, is_dropped: false)),
      () => connect(port, (edit server) => check_flood(edit server, 40, is_dropped: true)),
    )
  })
}
