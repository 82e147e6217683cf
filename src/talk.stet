// Handles one connection: it reads each request, and sends the events that follow from it.
//
// These are the rows of README.md's table of what ends a connection, and where each is decided.
//
//   The cutter closes it, or the network fails  The listener, and `wait_for_deadlock` during a send
//   A line is too long                          `max_line_size`
//   They stall partway through a line           `partial_line_timeout`
//   They go on sending without reading          `max_held_input` and `deadlock_timeout`
//   With no open call, they send a stray line   `answer_or_refuse` and `handle_connection`
//   With no open call, they don't read          `unread_reply_timeout`
//   With no open call, they're silent           `idle_timeout`
//   The server is full, or short of memory      The listener, by `options.memory_per_connection`
//   The first line is HTTP, TLS or STUN         The listener
//   The server shuts down                       `options.shutdown_timeout` and `shutdown_stall`
//   A crash, or too much memory or work         `options.limits`
//
// Only a stray line's `bye` is sent by `handle_connection`. `send_goodbye` sends all of the others.
import cores
import net
import tasks
import server/listener
import ./memory
import ./protocol { BadLine, Bye, Envelope, Event, Refused, Stray }
import ./session { Session, max_calls }

const max_line_size = 4 << 20

// How long a cutter may stall partway through a line.
const partial_line_timeout = 60s

// A cutter may send all of their calls before reading anything, so while a send waits, there's room
// for the longest line for each call.
const max_held_input = max_calls * max_line_size

// How long input may wait for room while a send waits for the cutter.
const deadlock_timeout = 60s

// How long a cutter with no open call may leave replies unread, and how long they may be silent.
const unread_reply_timeout = 60s
const idle_timeout = 10m

// How long a shutdown waits for a cutter to read a little more. That's time for a slow network, but
// one who has stepped away doesn't take up the whole of `shutdown_timeout`.
const shutdown_stall = 500ms

// About the most that it takes to read the longest line and answer it, unless it opens a call. Such
// a request is never refused for want of memory, so this much is kept free for every connection.
const memory_per_line = 24 << 20

// About the most that it takes to open a call and search, with the most wasteful shapes.
fn memory_to_open(line: [u8]) -> Size { (8 << 20) + 32 * line.size }

pub const options: listener.Options = listener.Options {
  shutdown_timeout: 4s,
  read_timeout: partial_line_timeout,
  files_per_connection: 0,
  // This holds 16 calls of real garments on a fine grid. Past it, `answer` refuses new calls before
  // memory runs out.
  memory_per_connection: 64 << 20,
  limits: tasks.Limits { cpu: :per_slice(10s), memory: 512 << 20 },
}

pub fn handle_connection(edit connection: listener.Connection) {
  converse(edit connection) catch Stray(stray) { connection.send(bye(stray.reason)) }
}

fn bye(reason: Str) -> Text { Event.bye(Bye { reason }).line() }

// The listener calls this whenever a connection ends, unless handle_connection returned normally.
pub fn send_goodbye(socket: net.Conn, reason: listener.EndReason) {
  farewell = match reason {
    :full => bye("the server is full")
    :draining => bye("the server is shutting down")
    // Both `idle_timeout` and `partial_line_timeout` end this way.
    :idle => bye("the connection was idle for too long")
    :too_long => bye("a line has at most {max_line_size} bytes")
    :stopped(_) | :closed | :aborted => return
  }

  _ = Net.write(socket, farewell)
}

// This only ends by failing, with a `listener.EndReason` or a stray line.
fn converse(edit connection: listener.Connection) {
  // `room_to_search` is only held, so that other cutters' calls aren't given the same memory.
  var session = Session(), room_to_search = memory.set_aside(0)
  set_timeouts(edit connection, session)
  loop {
    connection.mark_idle()  // A shutdown doesn't wait for a connection that is between requests.

    // Requests and slices of search take turns, so no layout from before a request follows its
    // reply.
    events = if session.is_searching() and not has_input(edit connection) {
      session.advance() else fail listener.EndReason.draining
    } else {
      answer_or_refuse(edit session, connection.read_line(max_line_size))
    }

    room_to_search = memory.set_aside(session.memory_to_search())
    set_timeouts(edit connection, session)

    // The search waits for the send, so layouts don't pile up while a cutter isn't reading.
    send(edit connection, events.map(event => event.line()).join(""))
  }
}

// With a call open, a cutter may think for as long as they like. TCP keepalive drops one who has
// gone.
fn set_timeouts(edit connection: listener.Connection, session: Session) {
  connection.idle_timeout = if session.has_calls() { forever } else { idle_timeout }
  connection.write_timeout = if session.has_calls() { forever } else { unread_reply_timeout }
}

// The listener's wait for input takes something else to wait for too, and here there's nothing.
const never_woken = tasks.Notify.new()

// The wait is short, so that it costs the search little. But it has to take some time, or a scene's
// clock would stand still during a search, where work takes none.
fn has_input(edit connection: listener.Connection) -> Bool {
  connection.wait_for_input_or(never_woken, 1ms, () => false) is :input
}

// Sends the lines, and holds the input that arrives meanwhile. With a call open, the send has no
// timeout. So if it holds up the cutter or a shutdown, it's canceled, which ends the connection.
fn send(edit connection: listener.Connection, lines: Str) {
  socket = connection.socket
  tasks.cancel_when(
    () => connection.send_while_reading(lines, max_held_input),
    () => wait_for_reason_to_give_up(socket),
  )
}

fn wait_for_reason_to_give_up(socket: net.ConnId) {
  _ = tasks.race(() => wait_for_deadlock(socket), () => wait_for_stall_in_shutdown(socket))
}

// Once no more requests can be held, a cutter who only reads after sending would wait forever for
// the server, and the server for them. A cutter's close also counts as input that's waiting.
fn wait_for_deadlock(socket: net.ConnId) {
  // Nothing announces that input is waiting, so this looks often enough to time a minute roughly.
  interval = 5s
  var blocked = 0s
  while blocked < deadlock_timeout and tasks.sleep(interval) is :woke {
    blocked = if Net.peek(socket) is :has_input { blocked + interval } else { 0s }
  }
}

// A shutdown only waits for a cutter who is reading.
fn wait_for_stall_in_shutdown(socket: net.ConnId) {
  _ = Signal.wait_for_term()
  loop {
    unread = Net.unacked_bytes(socket)
    if tasks.sleep(shutdown_stall) is not :woke or Net.unacked_bytes(socket) == unread { return }
  }
}

// Fails with a stray line if no call is open. The client then has nothing to lose, and may speak
// some other protocol.
fn answer_or_refuse(edit session: Session, line: [u8]) -> List<Event> {
  answer(edit session, line) catch BadLine(bad) {
    refused = match bad {
      :mistaken(mistake) => mistake
      :stray(stray) if session.has_calls() => Refused { call: none, reason: stray.reason }
      :stray(stray) => fail stray
    }

    [Event.refused(refused)]
  }
}

// A large request takes a while, so a helper thread answers it, and other cutters don't wait.
fn answer(edit session: Session, line: [u8]) -> List<Event> {
  // The room stays set aside until this returns. By then, a new call's memory is in use.
  spare = options.effective_max_connections() * memory_per_line
  room = memory.set_aside_if_free(memory_to_open(line), spare)
  has_memory = room is not none
  (changed, events) = cores.compute(() => {
    var draft = copy session
    replies = answer_line(edit draft, line, has_memory)
    (draft, replies)
  }) else fail listener.EndReason.draining

  session = changed
  events
}

// Merely decoding a mix can take many times its line's size, so it's refused before that.
fn answer_line(edit session: Session, line: [u8], has_memory: Bool) -> List<Event> {
  if not has_memory and protocol.read_envelope(line) is Envelope { call, is_nest: true } {
    reason = "the server is short of memory, so try later"
    return [:refused(Refused { call, reason })]
  }

  session.answer(protocol.parse_request(line))
}
