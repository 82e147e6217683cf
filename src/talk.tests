fn nest(call: Str) -> Text {
  `{"op":"nest","call":"`
    + call
    + `","cloth":{"width":1},`
    + `"sizes":[{"name":"S","count":1,"pieces":[{"name":"tab","rows":["#"]}]}]}`
}

test "a server that's short of memory opens no call, but lets one be finished" {
  var session = Session()
  expect answer_line(edit session, nest("a"), has_memory: true) is [:started(_), ..]

  // However `op` is spelled or repeated, the mix isn't decoded.
  op = each(`"op":"nest"`, `"\u006fp":"\u006eest"`, `"op":"nest","op":"pin"`)
  expect answer_line(edit session, nest("b").replace(`"op":"nest"`, op), has_memory: false)
    == [Event.refused(Refused { call: "b", reason: "the server is short of memory, so try later" })]
  expect answer_line(edit session, `{"op":"pin","call":"a","pieces":[]}`, has_memory: false)
    is [:pinned(_), ..]
  expect answer_line(edit session, `{"op":"accept","call":"a","layout":1}`, has_memory: false)
    is [:accepted(_)]
}
