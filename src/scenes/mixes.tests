// Requests for the mixes that scenes on several subjects use.
import /src/order { Pattern, Piece }
import /src/samples { piece, plain_cloth, size_s }
import ./requests { nest }

const skirts_file: [u8] = embed "../../examples/skirts.jsonl"
const striped_skirts_file: [u8] = embed "../../examples/stripes.jsonl"

// The README's examples, whose calls are "two-small" and "a".
pub fn skirts() -> Text { skirts_file.utf8_lossy().trim() }
pub fn striped_skirts() -> Text { striped_skirts_file.utf8_lossy().trim() }

pub fn square(name: Str) -> Piece { piece(name, "###/###/###") }

// Square fronts that just fit across the cloth, so the call rests at once.
pub fn squares(call: Str, count: Int = 1) -> Text {
  nest(call, plain_cloth(3), [size_s([square("front")], count)], patience: 20_000)
}

// Pairs of cuffs that just fit across the cloth, so the call rests at once.
pub fn cuffs(call: Str, count: Int) -> Text {
  nest(call, plain_cloth(2), [size_s([piece("cuff", "##", pair: true)], count)])
}

// Bars whose first layout is 7 long. They fit in 6 with no waste, or with `has_spare_row` they
// still need 6, but the search can't tell that and goes on.
pub fn bars(call: Str, has_spare_row: Bool = false, patience: Int? = none) -> Text {
  large = Pattern { name: "L", count: 2, pieces: [piece("bar", "###/###")] }
  small = size_s([piece("bar", "##/##")], count: 3)
  nest(call, plain_cloth(if has_spare_row { 5 } else { 4 }), [large, small], patience)
}
