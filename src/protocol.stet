// The messages that a cutter and the server exchange. Each is one line of JSON.
import json { Json }
import ./order { Cloth, Name, Pattern }

pub type Request = nest(Nest)
pub Request is Json { tag = :member("op") }

// Opens a call, under a name that the cutter chooses.
pub data Nest { call: Name, cloth: Cloth, sizes: List<Pattern> }

pub type Event = started(Started) | refused(Refused) | bye(Bye)
pub Event is Json { tag = :member("event") }

pub data Started { call: Name, pieces: Int, area: Int }

// A request was refused, and changed nothing. `call` is missing if the request didn't name one.
pub data Refused { call: Name?, reason: Text }

// The server is about to close the connection.
pub data Bye { reason: Text }

pub fn Event.line(self) -> Text { "{json.encode(self)}\n" }

// Why a line isn't a request: it's a mistaken one, or the client speaks some other protocol.
pub type BadLine = mistaken(Refused) | foreign

data Envelope is Json { op: Text, call: json.RawJson? }

pub fn parse_request(line: [u8]) -> Request fails BadLine {
  json.decode_strict<Request>(line) catch error {
    envelope = json.decode<Envelope>(line) catch _ { fail BadLine.foreign }
    call = if envelope.call is some(raw) { json.try_decode<Name>(raw.text()) } else { none }
    fail BadLine.mistaken(Refused { call, reason: "{error}" })
  }
}
