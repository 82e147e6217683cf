// Writes the requests that scenes send, each as one line without its newline. They're written field
// by field, and not by the server's own encoder, so that a field that's renamed there fails a test.
// A field that has its default is left out, which tries the server's defaults too.
import json { RawJson }
import /src/mix { Cloth, Mark, Origin, Pattern, Piece, Seam, Stripe }
import /src/protocol { Placement }

pub fn nest(call: Str, cloth: Cloth, sizes: [Pattern], patience: Int? = none) -> Text {
  var object = request("nest", call).put("cloth", cloth_json(cloth))
  if patience is some(moves) { object = object.put("patience", moves) }
  object.put("sizes", sizes.map(size_json)).finish()
}

pub fn pin(call: Str, pieces: [Placement]) -> Text {
  request("pin", call).put("pieces", pieces.map(placement_json)).finish()
}

pub fn accept(call: Str, layout: Int) -> Text {
  request("accept", call).put("layout", layout).finish()
}

pub fn cancel(call: Str) -> Text { request("cancel", call).finish() }

// Adds a `start`, which needn't even be JSON, to any request.
pub fn from(start: Str, line: Str) -> Text { line.trim_suffix("}") + `,"start":` + start + "}" }

// An unturned single piece of size S.
pub fn placed(name: Str, x: Int, y: Int, garment: Int = 1) -> Placement {
  Placement { size: "S", garment, piece: name, hand: :single, x, y, turn: 0 }
}

fn request(op: Str, call: Str) -> json.Writer { json.object().text("op", op).text("call", call) }

fn cloth_json(cloth: Cloth) -> RawJson {
  object = json.object().put("width", cloth.width)
  plaid = cloth.plaid else return object.finish_raw()
  var repeat = json.object().put("along", plaid.along).put("across", plaid.across)
  Origin { x, y } = plaid.origin
  if (x, y) != (0, 0) {
    repeat = repeat.object("origin", json.object().put("x", x).put("y", y))
  }

  object.object("plaid", repeat).finish_raw()
}

fn size_json(size: Pattern) -> RawJson {
  var object = json.object().put("name", size.name).put("count", size.count)
  object = object.put("pieces", size.pieces.map(piece_json))
  if not size.seams.is_empty() { object = object.put("seams", size.seams.map(seam_json)) }
  if not size.stripes.is_empty() {
    object = object.put("stripes", size.stripes.map(stripe_json))
  }

  object.finish_raw()
}

fn piece_json(drawn: Piece) -> RawJson {
  var object = json.object().put("name", drawn.name).put("rows", drawn.rows)
  if drawn.pair { object = object.put("pair", true) }
  if drawn.turns != [0] { object = object.put("turns", drawn.turns) }
  object.finish_raw()
}

fn seam_json(seam: Seam) -> RawJson {
  json.object().object("a", mark_fields(seam.a)).object("b", mark_fields(seam.b)).finish_raw()
}

fn stripe_json(stripe: Stripe) -> RawJson {
  var object = mark_fields(stripe.mark())
  if stripe.along is some(along) { object = object.put("along", along) }
  if stripe.across is some(across) { object = object.put("across", across) }
  object.finish_raw()
}

fn mark_fields(mark: Mark) -> json.Writer {
  var object = json.object().put("piece", mark.piece)
  if mark.hand is not :single { object = object.text("hand", mark.hand.name) }
  object.put("x", mark.x).put("y", mark.y)
}

fn placement_json(at: Placement) -> RawJson {
  json.object()
    .put("size", at.size)
    .put("garment", at.garment)
    .put("piece", at.piece)
    .text("hand", at.hand.name)
    .put("x", at.x)
    .put("y", at.y)
    .put("turn", at.turn)
    .finish_raw()
}
