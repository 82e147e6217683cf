import random

const sample = `{"op":"nest","call":"a","patience":5,`
  + `"cloth":{"width":9,"plaid":{"along":2,"across":3}},`
  + `"sizes":[{"name":"S","count":1,"pieces":[{"name":"tab","rows":["#"],"turns":[0]}]}]}`

// Whether the sample is still a request once the value after `field` is replaced.
fn is_read(field: Str, was: Str, value: Str) -> Bool {
  before = `"` + field + `":` + was
  if not sample.contains(before) { panic("the sample has no {before}") }
  _ = parse_request(sample.replace(before, `"` + field + `":` + value)) catch bad {
    if bad is :stray(_) { panic("a mistake was taken for a stray line") }
    return false
  }

  true
}

test is_read {
  "width", "9", "1024"               => true
  "width", "9", "1025"               => false
  "width", "9", "0"                  => false
  "along", "2", "1024"               => true
  "along", "2", "1025"               => false
  "along", "2", "0"                  => false
  "across", "3", "1024"              => true
  "across", "3", "1025"              => false
  "across", "3", "0"                 => false
  "patience", "5", "0"               => true
  "patience", "5", "-1"              => false
  "turns", "[0]", "[0,90,180,270]"   => true
  "turns", "[0]", "[45]"             => false
  "turns", "[0]", "[360]"            => false
  "turns", "[0]", "[-90]"            => false
  "turns", "[0]", `[0],"turn":90`    => false
  "turns", "[0]", `[0],"turns":[90]` => false
  "op", `"nest"`, `"nets"`           => false
}

test "a name has 1 to 64 bytes" {
  (field, was) = each(("call", `"a"`), ("name", `"S"`), ("name", `"tab"`))
  (name, fits) = each(("", false), ("é".repeat(32), true), ("é".repeat(32) + "s", false))
  expect is_read(field, was, `"` + name + `"`) == fits
}

// Values of every kind that JSON has, and some that strict readers object to.
fn odd_value(edit rng: random.Rng) -> Text {
  values: List<Text> = [
    `"nest"`,
    `"cancel"`,
    `"a"`,
    `""`,
    `"\ud800"`,
    `"\u0000"`,
    "null",
    "true",
    "7",
    "1e999",
    "[]",
    `{"op":1,"op":2}`,
    "[".repeat(200) + "]".repeat(200),
  ]
  values[rng.below(values.size)]
}

fn stray_kind(line: [u8]) -> Stray? {
  _ = parse_request(line) catch bad {
    if bad is :stray(stray) { return stray }
  }

  none
}

test stray_kind {
  " \t\r"                             => :blank
  [0xa0]                              => :not_utf8
  concat([`{"op":007,"a":"`, [0xf6]]) => :not_utf8
  concat([`{"a":"`, [0xf6], `"}`])    => :not_utf8
  "\u{a0}"                            => :blank
  `{"call":007}`                      => :not_json
  `{"op":"cancel","call":"a"} x`      => :not_json
  `"op"`                              => :no_op
  `[{"op":"nest"}]`                   => :no_op
  ` {"op":7} `                        => none
}

test "a JSON object is a stray line just when it has no `op`" (seed: u32) {
  var rng = random.new(seed)
  fields: List<Text> = ["op", "call", "layout", "sizes", "", `\ud800`]
  names = List.filled_by(rng.below(5), _ => fields[rng.below(fields.size)])
  line = " \{ " + names.map(name => `"` + name + `":` + odd_value(edit rng)).join(" , ") + " } "
  expect stray_kind(line) == if names.has("op") { none } else { Stray.no_op }
}
