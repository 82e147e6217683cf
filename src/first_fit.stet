// Makes a first layout quickly. Each piece, largest first, slides in from the far end of the roll
// until it meets those before it. The roll has no end, so this always succeeds.
import ./placing { Spot }
import ./plan { Plan }

pub fn lay_out(plan: Plan) -> List<Spot> {
  var spots = List<Spot?>.filled(plan.piece_count(), none)
  var frontier = List.filled(plan.order.cloth.width, 0)
  for piece in largest_first(plan) {
    spot = resting_spots(plan, frontier, piece)
        .min_by(each => each.x + plan.outline(piece, each.turn).length)
      else panic("every piece fits across the cloth")

    plan.outline(piece, spot.turn).push_frontier(edit frontier, spot.x, spot.y)
    spots[piece] = spot
  }

  spots.map(spot => spot else panic("every piece was laid"))
}

fn largest_first(plan: Plan) -> List<Int> {
  boxes = plan.order.cuts.map(cut => cut.drawing.length * cut.drawing.width)
  List.filled_by(boxes.size, piece => piece).sorted_by(piece => -boxes[piece])
}

// Lists where the piece would stop, for each way that it could be slid in.
fn resting_spots(plan: Plan, frontier: [Int], piece: Int) -> List<Spot> {
  var spots = List<Spot>()
  for turn in plan.turns(piece) {
    outline = plan.outline(piece, turn)
    for y in 0..=plan.last_y(piece, turn) {
      spots.push(Spot { x: outline.rest_against(frontier, y), y, turn })
    }
  }

  spots
}
