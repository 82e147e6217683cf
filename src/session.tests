// Plays a cutter against a session, and judges every layout by a plain model of the spec. The model
// cuts the pieces out of text, and shares no geometry with the server.
import json
import random
import ./order { Hand, Mark, Pattern, Piece }
import ./protocol { Placement }
import ./samples { random_cloth, random_size }

type Paper = List<List<u8>>

// The cloth cells under each character of `paper` that's `wanted`, once it's laid as placed.
fn cells_under(take paper: Paper, placement: Placement, wanted: u8) -> List<(Int, Int)> {
  if placement.hand is :right { paper.reverse() }
  for _ in 0..placement.turn / 90 {
    upside_down = paper.reversed()
    paper = List.filled_by(upside_down[0].size, x => upside_down.map(row => row[x]))
  }

  var cells = List<(Int, Int)>()
  for y, row in paper {
    for x, character in row {
      if character == wanted { cells.push((placement.x + x, placement.y + y)) }
    }
  }

  cells
}

fn paper_of(piece: Piece) -> Paper { piece.rows.map(row => copy row.bytes) }

fn placement_of(marker: Marker, size: Pattern, garment: Int, piece: Str, hand: Hand) -> Placement {
  found = marker.pieces.filter(each => {
    each.size == size.name and each.garment == garment and each.piece == piece and each.hand == hand
  })

  [only] = found else panic("a piece appears {found.size} times")
  only
}

// The mark's point of the plaid, and the way that its piece is turned.
fn plaid_under(
  nest: Nest,
  marker: Marker,
  size: Pattern,
  garment: Int,
  mark: Mark,
) -> (Int, Int, Int) {
  plaid = nest.cloth.plaid else return (0, 0, 0)
  placement = placement_of(marker, size, garment, mark.piece, mark.hand)
  var paper = paper_of(size.pieces.filter(piece => piece.name == mark.piece)[0])
  paper[mark.y][mark.x] = '*'
  (x, y) = cells_under(paper, placement, '*')[0]
  (x % plaid.along, y % plaid.across, placement.turn)
}

// Returns the first rule that the layout breaks.
fn broken_rule(nest: Nest, pins: [Placement], marker: Marker) -> Text? {
  var cut_cells = List<(Int, Int)>(), piece_count = 0
  for size in nest.sizes {
    for garment in 1..=size.count {
      for piece in size.pieces {
        hands: List<Hand> = if piece.pair { [:left, :right] } else { [:single] }
        for hand in hands {
          placement = placement_of(marker, size, garment, piece.name, hand)
          if not piece.turns.has(placement.turn) { return "turn" }
          cut_cells.append(cells_under(paper_of(piece), placement, '#'))
          piece_count += 1
        }
      }

      for seam in size.seams {
        at_a = plaid_under(nest, marker, size, garment, seam.a)
        if at_a != plaid_under(nest, marker, size, garment, seam.b) { return "plaid" }
      }
    }
  }

  if marker.pieces.size != piece_count { return "extra piece" }
  if Set.of(cut_cells).size != cut_cells.size { return "overlap" }
  if cut_cells.any(((x, y)) => x < 0 or y < 0 or y >= nest.cloth.width) { return "off the cloth" }
  if cut_cells.map(((x, _)) => x + 1).max() != marker.length { return "length" }
  if not pins.all(pin => marker.pieces.has(pin)) { return "pin" }
  none
}

// What the cutter has asked for in one call, and has been sent.
data Trial { nest: Nest, pins: List<Placement> = [], markers: List<Marker> = [] }

fn Session.ask(edit self, request: Request) -> List<Event> {
  @answer(protocol.parse_request(json.encode(request)), has_memory: true)
}

fn open_trial(edit session: Session, edit rng: random.Rng, call: Str) -> Trial {
  sizes: List<Pattern> = [random_size(edit rng, "S"), random_size(edit rng, "M")]
  nest = Nest { call, cloth: random_cloth(edit rng), sizes, patience: 12 }
  [:started(_), :layout(first), ..] = session.ask(:nest(nest)) else panic("the mix was refused")
  Trial { nest, markers: [first] }
}

test "every layout follows the spec, whatever the cutter pins" (seed: u32) {
  var rng = random.new(seed), session = Session()
  var trials = [open_trial(edit session, edit rng, "0"), open_trial(edit session, edit rng, "1")]
  for _ in 0..6 {
    for event in session.advance() else panic("canceled") {
      :layout(marker) = event else continue
      edit trial = trials[marker.call.to_int() else panic("an unknown call")]
      expect marker.length < trial.markers[trial.markers.size - 1].length
      expect broken_rule(trial.nest, trial.pins, marker) is none
      trial.markers.push(marker)
    }

    // The cutter pins a piece from any layout so far, and may drag it first.
    edit trial = trials[rng.below(2)]
    seen = trial.markers[rng.below(trial.markers.size)]
    var pin = seen.pieces[rng.below(seen.pieces.size)]
    is_dragged = rng.chance(0.5)
    if is_dragged {
      (pin.x, pin.y) = (pin.x + rng.between(-3, 9), pin.y + rng.between(-2, 2))
    }

    match session.ask(:pin(Pins { call: trial.nest.call, pieces: [pin] })) {
      [:pinned(_), :layout(marker), ..] => {
        trial.pins.push(pin)
        expect broken_rule(trial.nest, trial.pins, marker) is none
        if trial.pins.all(each => seen.pieces.has(each)) { expect marker.length <= seen.length }
        trial.markers.push(marker)
      }
      [:refused(_)] => expect is_dragged or not trial.pins.all(each => seen.pieces.has(each))
      else => panic("a pin wasn't answered")
    }
  }

  for trial in trials {
    wanted = trial.markers[rng.below(trial.markers.size)]
    events = session.ask(:accept(Accept { call: wanted.call, layout: wanted.layout }))
    if broken_rule(trial.nest, trial.pins, wanted) is some(rule) {
      expect rule == "pin" and events is [:refused(_)]
    } else {
      expect events == [Event.accepted(wanted)]
    }
  }
}

test "a server that's short of memory opens no call, but lets one be finished" {
  var rng = random.new(1), session = Session()
  nest = Nest { ..open_trial(edit session, edit rng, "a").nest, call: "b" }
  expect session.answer(:nest(nest), has_memory: false)
    == [Event.refused(Refused { call: "b", reason: "the server is short of memory, so try later" })]
  expect session.answer(:accept(Accept { call: "a", layout: 1 }), has_memory: false)
    is [:accepted(_)]
}
