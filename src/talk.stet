// Handles one connection: it reads each request, and sends the events that follow from it.
import net
import tasks
import server/listener
import ./first_fit
import ./layout { Layout }
import ./order { Order }
import ./plan { Plan }
import ./protocol { Bye, Event, Marker, Refused, Request, Started }

const max_line_size = 4 << 20

pub const options: listener.Options = listener.Options {
  shutdown_timeout: 4s,
  files_per_connection: 0,
  memory_per_connection: 64 << 20,
  limits: tasks.Limits { cpu: :per_slice(10s), memory: 512 << 20 },
}

pub fn handle_connection(edit connection: listener.Connection) {
  loop {
    connection.mark_idle()  // A shutdown doesn't wait for a connection that is between requests.
    request = protocol.parse_request(
      connection.read_line(max_line_size)
    ) catch protocol.BadLine(bad) {
      :mistaken(refused) = bad else return connection.send(bye("that line isn't a request"))
      connection.send(Event.refused(refused).line())
      continue
    }

    for event in answer(request) { connection.send(event.line()) }
  }
}

fn answer(request: Request) -> List<Event> {
  :nest(nest) = request
  plan = Plan(Frozen.of(Order(nest.cloth, nest.sizes))) catch refusal {
    return [:refused(Refused { call: nest.call, reason: refusal.reason })]
  }

  layout = Layout.check(plan.order, first_fit.lay_out(plan)) catch fault {
    panic("the first layout has a fault: {fault}")
  }

  [
    :started(Started { call: nest.call, pieces: plan.piece_count(), area: plan.order.area() }),
    :layout(Marker(nest.call, layout)),
  ]
}

fn bye(reason: Str) -> Text { Event.bye(Bye { reason }).line() }

// The listener calls this whenever a connection ends, unless handle_connection returned normally.
pub fn send_goodbye(socket: net.Conn, reason: listener.EndReason) {
  farewell = match reason {
    :full => bye("the server is full")
    :draining => bye("the server is shutting down")
    :idle => bye("the connection was idle for too long")
    :too_long => bye("a line has at most {max_line_size} bytes")
    :stopped(_) | :closed | :aborted => return
  }

  _ = Net.write(socket, farewell)
}
