// Handles one connection: it reads each request, and sends the events that follow from it.
import cores
import net
import tasks
import server/listener
import ./memory
import ./protocol { BadLine, Bye, Envelope, Event, Refused }
import ./session { Session, max_calls }

const max_line_size = 4 << 20

// About the most that it takes to read the longest line and answer it, unless it opens a call. Such
// a request is never refused for want of memory, so this much is kept free for every connection.
const memory_per_line = 24 << 20

// About the most that it takes to open a call and search, with the most wasteful shapes.
fn memory_to_open(line: [u8]) -> Size { (8 << 20) + 32 * line.size }

// How long a connection may be silent while it has no open call.
const idle_timeout = 10m

// How long a cutter may stall partway through a line, or leave replies unread if they have no open
// call or can't stop sending.
const stall_timeout = 60s

const never_woken = tasks.Notify.new()

pub const options: listener.Options = listener.Options {
  shutdown_timeout: 4s,
  read_timeout: stall_timeout,
  files_per_connection: 0,
  // This holds 16 calls of real garments on a fine grid. Past it, `answer` refuses new calls before
  // memory runs out.
  memory_per_connection: 64 << 20,
  limits: tasks.Limits { cpu: :per_slice(10s), memory: 512 << 20 },
}

pub fn handle_connection(edit connection: listener.Connection) {
  // `room_to_search` is only held, so that other cutters' calls aren't given the same memory.
  var session = Session(), room_to_search = memory.set_aside(0)
  loop {
    // A cutter may think for as long as they like. TCP keepalive drops one who has gone.
    connection.idle_timeout = if session.has_calls() { forever } else { idle_timeout }
    connection.mark_idle()  // A shutdown doesn't wait for a connection that is between requests.

    // Requests and slices of search take turns, so no layout from before a request follows its
    // reply.
    events = if session.is_searching() and not has_input(edit connection) {
      session.advance() else fail listener.EndReason.draining
    } else {
      answer(edit session, connection.read_line(max_line_size)) catch BadLine(bad) {
        refused = match bad {
          :mistaken(mistake) => mistake
          :stray(stray) if session.has_calls() => Refused { call: none, reason: stray.reason }
          // The client has nothing to lose, and may speak some other protocol.
          :stray(stray) => return connection.send(bye(stray.reason))
        }

        [Event.refused(refused)]
      }
    }

    room_to_search = memory.set_aside(session.memory_to_search())

    // The search waits for the send, so layouts don't pile up while a cutter isn't reading.
    connection.write_timeout = if session.has_calls() { forever } else { stall_timeout }
    send(edit connection, events.map(event => event.line()).join(""))
  }
}

// A cutter may send all of their calls before reading anything, so this reads while it waits.
fn send(edit connection: listener.Connection, lines: Str) {
  socket = connection.socket
  tasks.cancel_when(
    () => connection.send_while_reading(lines, max_calls * max_line_size),
    () => {
      _ = tasks.race(() => wait_for_deadlock(socket), () => wait_for_stall_in_shutdown(socket))
    },
  )
}

// Once no more requests can be held, a cutter who only reads after sending would wait forever for
// the server, and the server for them.
fn wait_for_deadlock(socket: net.ConnId) {
  var blocked = 0s
  while blocked < stall_timeout and tasks.sleep(5s) is :woke {
    blocked = if Net.peek(socket) is :has_input { blocked + 5s } else { 0s }
  }
}

// A shutdown only waits for a cutter who is reading.
fn wait_for_stall_in_shutdown(socket: net.ConnId) {
  _ = Signal.wait_for_term()
  loop {
    unread = Net.unacked_bytes(socket)
    if tasks.sleep(500ms) is not :woke or Net.unacked_bytes(socket) == unread { return }
  }
}

fn has_input(edit connection: listener.Connection) -> Bool {
  connection.wait_for_input_or(never_woken, 1ms, () => false) is :input
}

// A large request takes a while, so a helper thread answers it, and other cutters don't wait.
fn answer(edit session: Session, line: [u8]) -> List<Event> {
  // The room stays set aside until this returns. By then, a new call's memory is in use.
  spare = options.effective_max_connections() * memory_per_line
  room = memory.set_aside_if_free(memory_to_open(line), spare)
  has_memory = room is not none
  (changed, events) = cores.compute(() => {
    var draft = copy session
    replies = answer_line(edit draft, line, has_memory)
    (draft, replies)
  }) else fail listener.EndReason.draining

  session = changed
  events
}

// Merely decoding a mix can take many times its line's size, so it's refused before that.
fn answer_line(edit session: Session, line: [u8], has_memory: Bool) -> List<Event> {
  if not has_memory and protocol.read_envelope(line) is Envelope { call, is_nest: true } {
    reason = "the server is short of memory, so try later"
    return [:refused(Refused { call, reason })]
  }

  session.answer(protocol.parse_request(line))
}

fn bye(reason: Str) -> Text { Event.bye(Bye { reason }).line() }

// The listener calls this whenever a connection ends, unless handle_connection returned normally.
pub fn send_goodbye(socket: net.Conn, reason: listener.EndReason) {
  farewell = match reason {
    :full => bye("the server is full")
    :draining => bye("the server is shutting down")
    :idle => bye("the connection was idle for too long")
    :too_long => bye("a line has at most {max_line_size} bytes")
    :stopped(_) | :closed | :aborted => return
  }

  _ = Net.write(socket, farewell)
}
