// The messages that a cutter and the server exchange. Each is one line of JSON.
import json { Json }
import ./call { Offer, Patience, Rest, Start }
import ./mix { Cloth, Hand, Name, Pattern, Turn }
import ./order { Label }
import ./placing { Spot }

pub type Request = nest(Nest) | pin(Pins) | accept(Accept) | cancel(CallName)
pub Request is Json { tag = :member("op") }

// Opens a call, under a name that the cutter chooses.
pub data Nest { call: Name, cloth: Cloth, sizes: List<Pattern>, patience: Patience? }

pub data Pins { call: Name, pieces: List<Placement> }

// The layout is named by its number, since a newer one may be on its way to the cutter.
pub data Accept { call: Name, layout: Int, start: Start = 0 }

pub data CallName { call: Name }

pub fn Request.call(self) -> Name {
  match self {
    :nest(nest) => nest.call
    :pin(pins) => pins.call
    :accept(accept) => accept.call
    :cancel(named) => named.call
  }
}

pub type Event =
  | started(Started)
  | layout(Marker)
  | resting(Resting)
  | pinned(CallName)
  | accepted(Marker)
  | canceled(CallName)
  | refused(Refused)
  | bye(Bye)

pub Event is Json { tag = :member("event") }

pub data Started { call: Name, pieces: Int, area: Int }

// A layout as the cutter gets it, which the trade calls a marker.
pub data Marker { call: Name, layout: Int, length: Int, pieces: List<Placement> }

pub data Placement { size: Name, garment: Int, piece: Name, hand: Hand, x: Int, y: Int, turn: Turn }

pub fn Placement.label(self) -> Label {
  Label { size: @size, garment: @garment, piece: @piece, hand: @hand }
}

pub fn Placement.spot(self) -> Spot { Spot { x: @x, y: @y, turn: @turn } }

// The cutter is told just what was checked, with all of it `start` cells further along the roll.
pub spec fn Marker.shows(self, offer: Offer, start: Int) -> Bool {
  @layout == offer.number
    and @length == offer.layout.length + start
    and @pieces.size == offer.layout.spots.size
    and every i, placement in @pieces {
      spot = offer.layout.spots[i]
      placement.label() == offer.layout.order.cuts[i].label
        and (placement.x, placement.y, placement.turn) == (spot.x + start, spot.y, spot.turn)
    }
}

pub fn Marker.new(call: Name, offer: Offer) -> Marker {
  claim result.call == call and result.shows(offer, start: 0)

  pieces = List.filled_by(offer.layout.spots.size, i => {
    Label { size, garment, piece, hand } = offer.layout.order.cuts[i].label
    Spot { x, y, turn } = offer.layout.spots[i]
    Placement { size, garment, piece, hand, x, y, turn }
  })

  Marker { call, layout: offer.number, length: offer.layout.length, pieces }
}

// No more layouts are coming. The call stays open.
pub data Resting { call: Name, why: Rest }

// A request was refused, and changed nothing. `call` is missing if the request didn't name one.
pub data Refused { call: Name?, reason: Text }

// The server is about to close the connection.
pub data Bye { reason: Text }

pub fn Event.line(self) -> Text { "{json.encode(self)}\n" }

// Why a line isn't a request: it's a mistaken one, or it's not even a JSON object with an `op`.
pub type BadLine = mistaken(Refused) | stray(Stray)

pub table Stray | reason: Str {
  blank         | "that line is blank"
  not_utf8      | "that line isn't UTF-8"
  not_json      | "that line isn't JSON"
  no_op         | "that line isn't an object with an `op`"
}

// What can be told of a request, however mistaken the rest of it is.
pub data Envelope { call: Name?, is_nest: Bool }

// Fails unless the line is a JSON object with an `op`. It looks at one field at a time, so it takes
// little memory, whatever the line holds.
pub fn read_envelope(line: [u8]) -> Envelope fails BadLine {
  text = line.utf8() else fail BadLine.stray(:not_utf8)
  if text.is_blank() { fail BadLine.stray(:blank) }
  object = json.decode<json.RawJson>(text) catch _ { fail BadLine.stray(:not_json) }
  if not object.text().starts_with("\{") { fail BadLine.stray(:no_op) }

  var fields = json.Parts.of(object.text()), has_op = false
  var envelope = Envelope { call: none, is_nest: false }
  while fields.next_member() is some((name, value)) {
    if name == "call" { envelope.call = json.try_decode<Name>(value) }
    if name == "op" {
      has_op = true
      if json.try_decode<Text>(value) == "nest" { envelope.is_nest = true }
    }
  }

  if not has_op { fail BadLine.stray(:no_op) }
  envelope
}

pub fn parse_request(line: [u8]) -> Request fails BadLine {
  json.decode_strict<Request>(line) catch error {
    fail BadLine.mistaken(Refused { call: read_envelope(line).call, reason: "{error}" })
  }
}
