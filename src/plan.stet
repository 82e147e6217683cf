// What the search needs to know about an order, worked out once.
import ./order { Label, Order, Refusal, Turn }
import ./outline { Outline }
import ./placing

// A piece is known by its position in the order's cuts.
pub type Plan {
  pub readonly order: Frozen<Order>,
  // No layout is shorter than this, though there may be none that's this short.
  pub readonly least_length: Int,
  parts: List<Part>,
}

// `turns` are those in which the piece fits across the cloth. `outlines` has one for each of them,
// at `turn / 90`, and all of a size's garments share them.
data Part { turns: List<Turn>, outlines: List<Frozen<Outline>?> }

pub fn Plan.new(order: Frozen<Order>) -> Plan fails Refusal {
  claim if succeeds { result.order == order }

  if order.cloth.plaid is not none { fail Refusal { reason: "plaid can't be laid out yet" } }

  var parts = List<Part>(), first_garments = Map<Label, Part>()
  for cut in order.cuts {
    parts.push(first_garments.get_or_insert_by(Label { ..cut.label, garment: 1 }, () => {
      turns = cut.turns.filter(turn => placing.width_of(cut.drawing, turn) <= order.cloth.width)
      var outlines = List<Frozen<Outline>?>.filled(4, none)
      for turn in turns { outlines[turn / 90] = Frozen.of(Outline(cut, turn)) }
      Part { turns, outlines }
    }))
  }

  if parts.find_where(part => part.turns.is_empty()) is some(piece) {
    fail Refusal { reason: "{order.cuts[piece].label} is wider than the cloth" }
  }

  var least_length = order.area().ceil_div(order.cloth.width)
  for piece, part in parts {
    lengths = part.turns.map(turn => placing.length_of(order.cuts[piece].drawing, turn))
    least_length = max(least_length, lengths.min() else panic("the piece has a turn"))
  }

  Plan { order, least_length, parts }
}

pub fn Plan.piece_count(self) -> Size { @parts.size }

pub fn Plan.turns(self, piece: Int) -> [Turn] { @parts[piece].turns }

pub fn Plan.outline(self, piece: Int, turn: Turn) -> read Outline {
  (@parts[piece].outlines[turn / 90] else panic("the piece can't be turned that way")).value
}

// The greatest y at which the piece is still on the cloth.
pub fn Plan.last_y(self, piece: Int, turn: Turn) -> Int {
  @order.cloth.width - @outline(piece, turn).width
}
