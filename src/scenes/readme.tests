// The README's examples.
import server/scenarios
import ./client { accepted_by, checked_layouts_in, layouts_at_rest, send, with_server }
import ./mixes { skirts, striped_skirts }
import ./requests { accept, from }

const readme: [u8] = embed "../../README.md"

test "the README's first call gets the replies that it shows" with scenarios {
  section = readme.utf8_lossy().cut_text("## How far to trust it").0
  lines = section.lines().map(line => copy line.trim())
  requests = lines
    .filter(line => line.starts_with("echo '"))
    .map(line => copy line.trim_prefix("echo '").trim_suffix("' >&3"))
  expect requests.size == 2
  with_server(() => {
    expect requests.flat_map(request => send("ann", [request]))
      == lines.filter(line => line.starts_with(`{"event"`))
  })
}

test "the README's skirts take the cloth that it says" with scenarios {
  with_server(() => {
    lines = send("ann", [skirts()])
    expect lines[0] == `{"event":"started","call":"two-small","pieces":8,"area":106}`
    expect checked_layouts_in(lines, skirts()).map(marker => marker.length) == [20, 12]
  })
}

test "stripes cost the cloth that the README says" with scenarios {
  with_server(() => {
    lists = `"along":[3],"across":[0,4]`
    (changed, first, last) = each(
      (`"across":[0,1,2,3,4,5,6,7]`, 164, 138),
      (`"across":[0,4]`, 164, 148),
      (`"across":[0]`, 164, 151),
      (lists, 188, 180),
    )

    layouts = layouts_at_rest(striped_skirts().replace(lists, changed))
    expect layouts[0].length == first and layouts.last()?.length == last
  })
}

test "the README's mixes lie end to end as it says" with scenarios {
  with_server(() => {
    for (start, length) in [("5", 17), ("17", 29)] {
      _ = send("ann", [skirts()])
      expect accepted_by(from(start, accept("two-small", 2))).length == length
    }

    _ = layouts_at_rest(striped_skirts())
    expect send("ann", [from("29", accept("a", 1))])[0].contains("so use 32")
    expect accepted_by(from("32", accept("a", 1))).length == 32 + 188
  })
}
