// Cutters who fall silent, or stop reading.
import json
import server/scenarios { wait, write_bytes }
import /src/protocol { Event }
import ./client {
  Cutter, Heard, bye, exchange, layouts_in, search_until, send, send_only, whole_lines, with_server,
}
import ./mixes { cuffs, large_call, many_panels }
import ./requests { accept, cancel, pin }

type Slot = Int where 0 <= it <= 1
type Minutes = Int where 0 <= it <= 30
type Act = open(Slot) | pin(Slot) | accept(Slot) | cancel(Slot) | press_enter | read

fn Act.line(self) -> Text? {
  match self {
    :open(slot) => large_call("{slot}")
    :pin(slot) => pin("{slot}", [])
    :accept(slot) => accept("{slot}", 1)
    :cancel(slot) => cancel("{slot}")
    :press_enter => ""
    :read => none
  }
}

test "only a connection with no open call is closed for being idle" with scenarios {
  with_server(() => {
    _ = send("ann", [cuffs("a", 1)])
    _ = send("bo", [cuffs("a", 1), cancel("a")])
    wait(9m + 50s)
    expect send("bo", []) == []
    wait(20s)
    expect exchange("bo", "") == bye("the connection was idle for too long")
    wait(1h)
    expect send("ann", [accept("a", 1)])[0].contains("accepted")
  })
}

test "a cutter who stalls partway through a line is disconnected" with scenarios {
  with_server(() => {
    _ = send("ann", [cuffs("a", 1)])
    expect exchange("ann", `{"op":`, 50s) == Heard { lines: [] }
    expect exchange("ann", "", 20s) == bye("the connection was idle for too long")
  })
}

test "a cutter with no open call who stops reading for a minute is disconnected" with scenarios {
  with_server(() => {
    _ = send("ann", [large_call("a")])
    send_only(accept("a", 1))
    (stall, is_dropped) = each((50s, false), (70s, true))
    wait(stall)
    expect write_bytes("ann", "", 1s).is_closed() == is_dropped
  })
}

test "a cutter who reads nothing for two minutes can still accept a layout" with scenarios {
  set_time_limit(120s)
  with_server(() => {
    send_only(many_panels("c"))
    wait(2m)
    lines = search_until(`"layout":4`, [], 10s)
    expect lines[0].starts_with(`{"event":"started"`)
    layouts = layouts_in(lines, "c")
    expect layouts.map(marker => marker.layout) == List.filled_by(lines.size - 1, i => i + 1)
    for i in 1..layouts.size { expect layouts[i].length < layouts[i - 1].length }

    latest = layouts[layouts.size - 1]
    rest = write_bytes("ann", accept("c", latest.layout) + "\n", 1s)
    expect whole_lines(rest.bytes()).last() == json.encode(Event.accepted(latest))
  })
}

test "a cutter with an open call gets the same replies, however long they leave them unread" (
  steps: [(Act, Minutes); 5],
) with scenarios {
  with_server(() => {
    var slow = Cutter(), prompt = Cutter()
    slow.write(large_call("kept"))
    prompt.write(large_call("kept"))
    for (act, minutes) in steps {
      expect prompt.catch_up()
      wait(1m * minutes)
      if act.line() is some(line) {
        slow.write(line)
        prompt.write(line)
      } else {
        expect slow.catch_up()
      }
    }

    slow.write(accept("kept", 1))
    prompt.write(accept("kept", 1))
    expect slow.catch_up() and prompt.catch_up()
    expect slow.received == prompt.received
    expect whole_lines(slow.received).last()?.starts_with(`{"event":"accepted"`) == true
  })
}

// slow/pause.stet tries the other input that can't be taken in: more requests than the server
// holds.
test "a cutter who has closed their side and isn't reading is disconnected" with scenarios {
  with_server(() => {
    var ann = Cutter()
    ann.write(large_call("a"))
    Net.shutdown(ann.socket)
    (stall, has_it_all) = each((50s, true), (70s, false))
    wait(stall)
    expect not ann.catch_up()
    expect ann.received.contains("resting") == has_it_all
  })
}
