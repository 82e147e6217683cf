// Starting and stopping the server. The scenes on what it does meanwhile are in scenes/.
import server/scenarios { checkpoint, run_command, send_sigterm, wait }
import ./scenes/client {
  Cutter, bye, events_in, exchange, search_until, send, send_only, whole_lines, with_server,
}
import ./scenes/mixes { bars, cuffs, large_call, many_panels }

test "a server that can't start says why, and its exit code says whose fault that is"
    with scenarios {
  (arguments, exit_code, why) = each(
    ("", 2, "--listen"),
    ("--listen x", 2, "--listen"),
    ("--listen 127.0.0.1:8090", 1, "in use"),
  )
  with_server(() => {
    ended = run_command(arguments)
    expect (ended.exit_code, ended.stdout) == (exit_code, "")
    expect ended.stderr.contains(why)
  })
}

test "a shutdown doesn't wait for a cutter" with scenarios {
  with_server(() => {
    _ = send("ann", [cuffs("a", 1)])
    since = checkpoint()
    send_sigterm()
    expect since.exit_codes() == [0]
    expect checkpoint().at - since.at < 1000
    expect exchange("ann", "") == bye("the server is shutting down")
  })
}

test "a shutdown ends a search that would go on forever" with scenarios {
  set_time_limit(120s)
  with_server(() => {
    _ = search_until(`"layout":2`, [bars("a", has_spare_row: true)], 1s)
    since = checkpoint()
    send_sigterm()
    expect since.exit_codes() == [0]
    expect exchange("ann", "") == bye("the server is shutting down")
  })
}

test "a cutter who isn't reading holds up neither another cutter nor a shutdown" with scenarios {
  set_time_limit(120s)
  with_server(() => {
    send_only(many_panels("c"))

    // A search that went on would keep the simulated clock from ever getting through the hour.
    wait(each(5s, 1h))
    expect send("bo", [cuffs("a", 1)]).size == 3
    since = checkpoint()
    send_sigterm()
    expect since.exit_codes() == [0]
    expect checkpoint().at - since.at < 1000
    expect exchange("bo", "") == bye("the server is shutting down")
  })
}

test "a cutter who starts to read as the server shuts down gets the rest, and a `bye`"
    with scenarios {
  with_server(() => {
    var ann = Cutter()
    ann.write(large_call("a"))
    wait(2m)
    _ = tasks.all(() => {
      wait(200ms)
      _ = ann.catch_up()
    }, send_sigterm)

    expect events_in(whole_lines(ann.received)) is [:started(_), :layout(_), :resting(_), :bye(_)]
  })
}
