// Works out where pieces may lie so that their marks are on their stripes. A group's pieces keep
// their distances on the plaid, so a stripe on any of them says where its leader may lie. Each
// direction can be narrowed by itself.
part proofs/stripes

import ./drawing { Cell, Extent }
import ./grid { Grid }
import ./layout { Layout, is_listed }
import ./mix { Plaid, Turn }
import ./order { CutMark, Target }
import ./placing { Spot, on_cloth }
import ./plaid { Groups }
import ./stops { Stops }

// The stripes that bind the piece's group. On plain cloth, none do.
pub fn targets_binding(groups: Groups, piece: Int) -> List<Target> {
  claim every target in result { binds(groups, piece, target) }

  if groups.order.cloth.plaid is none { return [] }
  members = groups.members(piece)
  groups.order.targets.filter(target => members.has(target.mark.cut))
}

pub spec fn binds(groups: Groups, piece: Int, target: Target) -> Bool {
  groups.order.cloth.plaid is not none
    and groups.order.targets.has(target)
    and groups.are_grouped(piece, target.mark.cut)
}

// A position in a list of targets. That one can't be met along with those before it.
pub data Conflict { at: Size }

// Where the leader may lie with this turn, and meet all of the targets. `rows` are those in which
// it could if it had none, in order.
pub fn grid_for(
  groups: Groups,
  leader: Int,
  turn: Turn,
  take rows: List<Int>,
  targets: [Target],
) -> Grid fails Conflict {
  proved require every target in targets { binds(groups, leader, target) }
  claim if succeeds { result.turn == turn }
  claim if fails {
    every each: Layout {
      if each.order == groups.order and each.spots.get(leader) is some(led) {
        led.turn != turn or not (old rows).has(led.y)
      }
    }
  }

  plaid = groups.order.cloth.plaid else panic("stripes only bind on plaid")
  var columns = places_below(plaid.along)
  for at, target in targets {
    invariant every each: Layout {
      if each.order == groups.order and each.spots.get(leader) is some(led) {
        if led.turn == turn and (old rows).has(led.y) {
          columns.has(led.x.floor_mod(plaid.along)) and rows.has(led.y)
        }
      }
    }

    mark = mark_of(groups, leader, turn, target)
    prove every each: Layout {
      if each.order == groups.order and each.spots.get(leader) is some(led) {
        if led.turn == turn {
          is_listed(
            target.stripe.along,
            led.x.floor_mod(plaid.along) + mark.x - plaid.origin.x,
            plaid.along,
          )
        }
      }
    }

    keep_listed(edit columns, target.stripe.along, mark.x - plaid.origin.x, plaid.along)
    keep_listed(edit rows, target.stripe.across, mark.y - plaid.origin.y, plaid.across)
    if columns.is_empty() or rows.is_empty() { fail Conflict { at } }
  }

  Grid { turn, along: Stops(plaid.along, columns), across: Stops(plaid.across, rows) }
}

// A piece of the leader's group that couldn't be on its stripes, once the leader is at the spot.
pub fn piece_off_stripes(groups: Groups, leader: Int, spot: Spot) -> Int? {
  claim every each: Layout {
    if each.order == groups.order and each.spots.get(leader) == spot { result is none }
  }

  plaid = try groups.order.cloth.plaid
  for target in targets_binding(groups, leader) {
    mark = mark_of(groups, leader, spot.turn, target)
    cell = Cell { x: spot.x + mark.x, y: spot.y + mark.y }
    if not layout.is_on_stripe(plaid, target.stripe, cell) { return target.mark.cut }
  }

  none
}

// The least start from `start` on at which the layout has all of its marks on their stripes. There
// is one within a repeat, since it has them there at 0.
pub fn next_start(laid: Layout, start: Int) -> Int {
  plaid = laid.order.cloth.plaid else return start
  var starts = places_below(plaid.along)
  for target in laid.order.targets {
    CutMark { cut, cell } = target.mark
    mark = on_cloth(laid.order.cuts[cut], laid.spots[cut], cell)
    keep_listed(edit starts, target.stripe.along, mark.x - plaid.origin.x, plaid.along)
  }

  Stops(plaid.along, starts).from(start)
}

// How far the target's mark lands from the leader's corner, give or take whole repeats.
fn mark_of(groups: Groups, leader: Int, turn: Turn, target: Target) -> Cell {
  proved require binds(groups, leader, target)
  claim every each: Layout {
    if each.order == groups.order and each.spots.get(leader) is some(led) {
      if led.turn == turn { is_reached(each, led, result, target) }
    }
  }

  offset = groups.offset(target.mark.cut, leader, turn)
  corner = Spot { x: offset.x, y: offset.y, turn }
  mark = on_cloth(groups.order.cuts[target.mark.cut], corner, target.mark.cell)
  prove every each: Layout {
    if each.order == groups.order and each.spots.get(leader) is some(led) {
      if led.turn == turn { is_reached(each, led, mark, target) }
    }
  } by {
    if each.spots[leader].turn == turn {
      reaches_its_stripes(each, each.spots[leader], offset, mark, target)
    }
  }

  mark
}

pub fn places_below(end: Size) -> List<Int> {
  claim every place in 0..end { result.has(place) }

  List.filled_by(end, place => place)
}

// Keeps the places from which `mark` more cells lead to a listed stripe.
fn keep_listed(edit places: List<Int>, listed: List<Int>?, mark: Int, repeat: Extent) {
  claim every place in old places {
    if is_listed(listed, place + mark, repeat) { places.has(place) }
  }

  numbers = listed else return
  var is_kept = List.filled(repeat, false)
  for number in numbers { is_kept[(number - mark).floor_mod(repeat)] = true }
  places.retain(place => is_kept[place.floor_mod(repeat)])
}
