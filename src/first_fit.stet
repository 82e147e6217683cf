// Makes a first layout quickly. Each piece, largest first, slides in from the far end of the roll
// until it meets a pinned piece or one before it. The roll has no end, so this always succeeds.
import ./grid { Grid }
import ./placing { Spot }
import ./plan { Plan }

pub fn lay_out(plan: Plan) -> List<Spot> {
  var spots = plan.pins
  var frontier = List.filled(plan.order.cloth.width, 0)
  for piece, pin in plan.pins {
    spot = pin else continue
    plan.outline(piece, spot.turn).push_frontier(edit frontier, spot.x, spot.y)
  }

  for piece in largest_first(plan).filter(each => plan.pins[each] is none) {
    spot = resting_spots(plan, frontier, piece, spots)
        .min_by(each => each.x + plan.outline(piece, each.turn).length)
      else panic("every piece fits across the cloth")

    plan.outline(piece, spot.turn).push_frontier(edit frontier, spot.x, spot.y)
    spots[piece] = spot
  }

  spots.map(spot => spot else panic("every piece was laid"))
}

fn largest_first(plan: Plan) -> List<Int> {
  boxes = plan.order.cuts.map(cut => cut.drawing.length * cut.drawing.width)
  List.filled_by(boxes.size, piece => piece).sorted_by(piece => -boxes[piece])
}

// Lists where the piece would stop, for each way that it could be slid in.
fn resting_spots(plan: Plan, frontier: [Int], piece: Int, laid: [Spot?]) -> List<Spot> {
  for member in plan.groups.members(piece) {
    if laid[member] is some(spot) {
      return resting_spots_on(plan, frontier, piece, plan.groups.grid(piece, member, spot))
    }
  }

  // The first of a group to be laid decides where the others may go, so it has to leave them room.
  plan.turns(piece)
    .flat_map(turn => resting_spots_on(plan, frontier, piece, plan.grid(piece, turn)))
    .filter(spot => plan.has_room(piece, spot))
}

fn resting_spots_on(plan: Plan, frontier: [Int], piece: Int, grid: Grid) -> List<Spot> {
  (outline, last_y) = (plan.outline(piece, grid.turn), plan.last_y(piece, grid.turn))
  var spots = List<Spot>(), y = grid.across.first()
  while y <= last_y {
    spots.push(Spot { x: grid.along.from(outline.rest_against(frontier, y)), y, turn: grid.turn })
    y = grid.across.from(y + 1)
  }

  spots
}
