// Handles one connection: it reads each request, and sends the events that follow from it.
import cores
import net
import tasks
import server/config
import server/listener
import ./protocol { BadLine, Bye, Event }
import ./session { Session, max_calls }

const max_line_size = 4 << 20

// About the most that a call takes, with the longest line and the most wasteful shapes.
const memory_per_call = 48 << 20

// How long a connection may be silent while it has no open call.
const idle_timeout = 10m

const never_woken = tasks.Notify.new()

pub const options: listener.Options = listener.Options {
  shutdown_timeout: 4s,
  read_timeout: 60s,
  files_per_connection: 0,
  // This holds 16 calls of real garments on a fine grid. Past it, `answer` refuses new calls before
  // memory runs out.
  memory_per_connection: 64 << 20,
  limits: tasks.Limits { cpu: :per_slice(10s), memory: 512 << 20 },
}

pub fn handle_connection(edit connection: listener.Connection) {
  var session = Session()
  loop {
    // A cutter may think for as long as they like. TCP keepalive drops one who has gone.
    connection.idle_timeout = if session.has_calls() { forever } else { idle_timeout }
    connection.mark_idle()  // A shutdown doesn't wait for a connection that is between requests.

    // Requests and slices of search take turns, so no layout from before a request follows its
    // reply.
    events = if session.is_searching() and not has_input(edit connection) {
      session.advance() else fail listener.EndReason.draining
    } else {
      answer(edit session, connection.read_line(max_line_size)) catch BadLine(bad) {
        :mistaken(refused) = bad else return connection.send(bye("that line isn't a request"))
        [Event.refused(refused)]
      }
    }

    // A cutter may send all of their calls before reading anything.
    lines = events.map(event => event.line()).join("")
    connection.send_while_reading(lines, max_calls * max_line_size)
  }
}

fn has_input(edit connection: listener.Connection) -> Bool {
  connection.wait_for_input_or(never_woken, 1ms, () => false) is :input
}

// A large request takes a while, so a helper thread answers it, and other cutters don't wait.
fn answer(edit session: Session, line: [u8]) -> List<Event> {
  has_memory = config.has_memory_for_growth(memory_per_call)
  (changed, events) = cores.compute(() => {
    var draft = copy session
    replies = draft.answer(protocol.parse_request(line), has_memory)
    (draft, replies)
  }) else fail listener.EndReason.draining

  session = changed
  events
}

fn bye(reason: Str) -> Text { Event.bye(Bye { reason }).line() }

// The listener calls this whenever a connection ends, unless handle_connection returned normally.
pub fn send_goodbye(socket: net.Conn, reason: listener.EndReason) {
  farewell = match reason {
    :full => bye("the server is full")
    :draining => bye("the server is shutting down")
    :idle => bye("the connection was idle for too long")
    :too_long => bye("a line has at most {max_line_size} bytes")
    :stopped(_) | :closed | :aborted => return
  }

  _ = Net.write(socket, farewell)
}
