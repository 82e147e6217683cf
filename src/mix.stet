// What the cutter asks for in one call, as it's read from the request: a cloth and a mix of sizes.
import json { Json }
import ./drawing { Extent }

// The most pieces that one layout may hold.
pub const max_cuts = 500

pub type Name = Text where 1 <= it.size <= 64, "must be 1 to 64 bytes"

// Degrees clockwise.
pub type Turn = Int where it is 0 | 90 | 180 | 270, "must be 0, 90, 180 or 270"

// A left or a single piece is cut as it was drawn, and a right one is its mirror image.
pub type Hand = single | left | right

// The plaid repeats after this many cells, along the roll and across it. Its stripes are counted
// from the `origin`.
pub data Plaid is Json { along: Extent, across: Extent, origin: Origin = Origin { x: 0, y: 0 } }

pub data Origin is Json { x: Int, y: Int }

pub data Cloth is Json { width: Extent, plaid: Plaid? = none }

pub data Piece is Json { name: Name, rows: List<Text>, pair: Bool = false, turns: List<Turn> = [0] }

// A cell of a piece's drawing. On a right piece, it's mirrored along with the rest.
pub data Mark is Json { piece: Name, hand: Hand = :single, x: Int, y: Int }

// Two marks that are sewn together, and so have to be cut from the same point of the plaid.
pub data Seam is Json { a: Mark, b: Mark }

// A mark that has to land one of these many cells past the plaid's origin, give or take whole
// repeats. These are the cloth's directions, and one that's left out is free.
pub data Stripe is Json {
  piece: Name,
  hand: Hand = :single,
  x: Int,
  y: Int,
  along: List<Int>? = none,
  across: List<Int>? = none,
}

pub fn Stripe.mark(self) -> Mark { Mark { piece: @piece, hand: @hand, x: @x, y: @y } }

pub type GarmentCount = Int where 0 <= it <= max_cuts

// One size in a mix: the pieces of one garment, and how many garments to make.
pub data Pattern is Json {
  name: Name,
  count: GarmentCount,
  pieces: List<Piece>,
  seams: List<Seam> = [],
  stripes: List<Stripe> = [],
}
