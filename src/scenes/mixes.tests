// Requests for the mixes that scenes on several subjects use.
import /src/mix { Cloth, Pattern, Piece }
import /src/samples { mark, panel, piece, plaid_cloth, plain_cloth, size_s, stripe }
import ./requests { nest }

const skirts_file: [u8] = embed "../../examples/skirts.jsonl"
const striped_skirts_file: [u8] = embed "../../examples/stripes.jsonl"

// The README's examples, whose calls are "two-small" and "a".
pub fn skirts() -> Text { skirts_file.utf8_lossy().trim() }
pub fn striped_skirts() -> Text { striped_skirts_file.utf8_lossy().trim() }

pub fn square(name: Str) -> Piece { piece(name, "###/###/###") }

// Square fronts that just fit across the cloth, so the call rests at once.
pub fn squares(call: Str, count: Int = 1) -> Text {
  nest(call, plain_cloth(3), [size_s([square("front")], count)], patience: 20_000)
}

// Pairs of cuffs that just fit across the cloth, so the call rests at once.
pub fn cuffs(call: Str, count: Int) -> Text {
  nest(call, plain_cloth(2), [size_s([piece("cuff", "##", pair: true)], count)])
}

// Bars whose first layout is 7 long. They fit in 6 with no waste, or with `has_spare_row` they
// still need 6, but the search can't tell that and goes on.
pub fn bars(call: Str, has_spare_row: Bool = false, patience: Int? = none) -> Text {
  large = Pattern { name: "L", count: 2, pieces: [piece("bar", "###/###")] }
  small = size_s([piece("bar", "##/##")], count: 3)
  nest(call, plain_cloth(if has_spare_row { 5 } else { 4 }), [large, small], patience)
}

// A layout of this call is more than the network holds. It rests at once, so its replies don't
// depend on timing.
pub fn large_call(call: Str) -> Text {
  pieces: List<Piece> = [piece("cuff".repeat(16), "##", pair: true)]
  nest(call, plain_cloth(2), [Pattern { name: "S".repeat(64), count: 200, pieces }])
}

// Two of this mix's layouts are more than the network holds.
pub fn many_panels(call: Str) -> Text {
  a = Piece { ..panel("a", 30, 37, 24, is_at_start: true), pair: true, turns: [0, 180] }
  nest(call, plain_cloth(150), [size_s([a], count: 250)])
}

// A plaid that repeats every 4 cells both ways.
pub fn checks(width: Int) -> Cloth { plaid_cloth(width, 4, 4) }

// Square fronts, each with its centre on these stripes.
pub fn centred_fronts(
  along: List<Int>? = none,
  across: List<Int>? = none,
  count: Int = 1,
) -> Pattern {
  size_s([square("front")], count, stripes: [stripe(mark("front", 1, 1), along, across)])
}

// The call "a", with enough patience to find these tests' shortest layouts.
pub fn patient(cloth: Cloth, size: Pattern) -> Text { nest("a", cloth, [size], patience: 20_000) }
