// One size mix that a cutter is trying, and the layouts that are on offer for it.
import ./bounds { keeps_pins, none_is_shorter }
import ./first_fit
import ./layout { Layout }
import ./order { Label, Order, Refusal }
import ./placing { Spot }
import ./plan { Plan }
import ./search { Search }
import ./stripes

// A call keeps this many of its latest layouts for the cutter to choose from.
const max_offers = 256

// A search runs in slices, so that requests are answered in between. This is about 10 ms.
const work_per_slice = 30_000_000

// How many moves in a row may find nothing shorter before the search rests.
pub type Patience = Int where it >= 0

const max_start = 2_000_000

// How many cells of the roll are already taken.
pub type Start = Int where 0 <= it <= max_start

// Why a search isn't running.
pub type Rest = shortest_possible | out_of_patience

// A layout that the cutter may accept. A call numbers them from 1.
pub data Offer { number: Int, layout: Frozen<Layout> }

pub data Pin { label: Label, spot: Spot }

pub type Call {
  pub readonly plan: Frozen<Plan>,
  pub readonly offers: List<Offer>,
  last_number: Int = 1,
  patience: Patience?,
  search: Frozen<Search>,
}
  claim @offers.size > 0
  claim every offer in @offers { offer.layout.order == @plan.order }

  // No layout on offer has moved a pinned piece.
  claim every offer in @offers { keeps_pins(offer.layout.spots, @plan.pins) }

  // Each is shorter than those before it, and no number is given twice.
  claim every i in 0..@offers.size {
    every j in 0..i { comes_after(@offers[i], @offers[j]) }
  }

  claim every offer in @offers { offer.number <= @last_number }

// It's the same call, later on. It has the same pieces and every pin that it had, and no layout's
// number has come to mean another layout.
pub spec fn Call.continues(self, before: Call) -> Bool {
  @plan.order == before.plan.order
    and plan.extends(@plan.pins, before.plan.pins)
    and @last_number >= before.last_number
    and every offer in @offers {
      before.offers.has(offer) or offer.number > before.last_number
    }
}

pub spec fn comes_after(later: Offer, earlier: Offer) -> Bool {
  later.number > earlier.number and later.layout.length < earlier.layout.length
}

pub fn Call.new(take order: Order, patience: Patience?) -> Call fails Refusal {
  claim if succeeds {
    identical(result.plan.order.value, old order) and result.plan.has_no_pins()
  }

  claim if fails { bounds.has_no_layout(old order) }

  plan = Frozen.of(Plan(Frozen.of(order)))
  layout = checked(plan, first_fit.lay_out(plan))
  search = Frozen.of(Search(plan, layout.spots))
  Call { plan, offers: [Offer { number: 1, layout }], patience, search }
}

// A fault here is a bug in what proposed the spots, and no cloth may be cut by them.
fn checked(plan: Plan, spots: [Spot]) -> Frozen<Layout> {
  if not has_pins(spots, plan.pins) { panic("a layout moved a pinned piece") }
  Frozen.of(Layout.check(plan.order, spots)) catch fault { panic("a layout has a fault: {fault}") }
}

fn has_pins(spots: [Spot], pins: [Spot?]) -> Bool {
  claim result == keeps_pins(spots, pins)

  for piece, pin in pins {
    if pin is not none and spots.get(piece) != pin { return false }
  }

  true
}

pub fn Call.best(self) -> Offer {
  claim @offers.has(result)
    and every offer in @offers { result.layout.length <= offer.layout.length }

  @offers[@offers.size - 1]
}

pub fn Call.offer(self, number: Int) -> Offer fails Refusal {
  claim succeeds == @offers.any(offer => offer.number == number)
  claim if succeeds { result.number == number and @offers.has(result) }

  @offers.first_where(offer => offer.number == number)
    else fail Refusal { reason: "layout {number} isn't on offer" }
}

pub spec fn Call.can_move(self, offer: Offer, start: Int) -> Bool {
  start == 0 or (@plan.has_no_pins() and offer.layout.keeps_stripes_from(start))
}

// The offer as it will be cut, `start` cells along the roll. Pins and stripes don't move with it.
pub fn Call.offer_from(self, number: Int, start: Start) -> Offer fails Refusal {
  claim succeeds == @offers.any(offer => offer.number == number and @can_move(offer, start))
  claim if succeeds {
    result.number == number
      and keeps_pins(result.layout.spots, @plan.pins)
      and any offer in @offers {
        offer.number == number and result.layout.is_moved(offer.layout, start)
      }
  }

  offer = @offer(number)
  if start == 0 { return offer }
  if @plan.pins.find_where(pin => pin is not none) is some(piece) {
    fail Refusal {
      reason: "a `start` would move {@plan.order.cuts[piece].label}, which is pinned, "
        + "so leave `start` out, or open the mix again without pins",
    }
  }

  moved = offer.layout.moved(start) catch off_stripes {
    label = @plan.order.cuts[off_stripes.cut].label
    next = stripes.next_start(offer.layout, start)
    advice = if next <= max_start { "use {next}" } else { "lay this mix earlier on the roll" }
    fail Refusal { reason: "a `start` of {start} would take {label} off its stripes, so {advice}" }
  }

  Offer { number, layout: Frozen.of(moved) }
}

pub spec fn Call.is_at_shortest(self) -> Bool {
  none_is_shorter(@plan.order, @plan.pins, @best().layout.length)
}

pub fn Call.rest(self) -> Rest? {
  claim if result == :shortest_possible { @is_at_shortest() }

  if @best().layout.length <= @plan.least_length { return :shortest_possible }
  if is_out_of_patience(@search, @patience) { :out_of_patience } else { none }
}

fn is_out_of_patience(search: Search, patience: Patience?) -> Bool {
  patience is some(moves) and search.idle_moves >= moves
}

// About the most that searching adds to a call: two copies of a weight for each pair of pieces, a
// full list of offers, and the row of cloth that the check looks at.
pub fn Call.memory_to_search(self) -> Size {
  pieces = @plan.piece_count()
  2 * 4 * pieces * pieces + 24 * max_offers * pieces + @best().layout.length
}

// How far one slice has got the search, and the shorter layout that it found, if any. It holds no
// more than that, so a task that searches has no way to change the call's pieces or its pins.
pub type Slice { search: Frozen<Search>, found: Frozen<Layout>? }

pub fn Call.search_a_slice(self) -> Slice {
  var search = copy @search.value, work = 0, has_found = false
  while work < work_per_slice {
    if search.is_at_shortest() or is_out_of_patience(search, @patience) { break }
    if search.step(edit work) { has_found = true }
  }

  found = if has_found { checked(@plan, search.best_spots()) } else { none }
  Slice { search: Frozen.of(search), found }
}

// Takes in a slice of this call's search. If that found a layout, it offers it and returns true.
pub fn Call.advance(edit self, slice: Slice) -> Bool {
  claim identical(@plan, old @plan) and @continues(old self)
  claim if result { comes_after(@best(), (old self).best()) } else { @offers == old @offers }
  claim @keeps_latest_of(old self)
  claim if slice.found is some(found) { result and @best().layout == found } else { not result }

  @search = slice.search
  layout = slice.found else return false
  if layout.order != @plan.order or not has_pins(layout.spots, @plan.pins) {
    panic("the slice is from another call")
  }

  if layout.length >= @best().layout.length { panic("the search's layout isn't shorter") }
  @last_number += 1
  @offers.push(Offer { number: @last_number, layout })
  if @offers.size > max_offers { _ = @offers.remove(0) }
  true
}

// No layout has been withdrawn, except the oldest when 256 later ones are on offer. That number is
// the README's, and not the code's own limit.
pub spec fn Call.keeps_latest_of(self, before: Call) -> Bool {
  every i, offer in before.offers { @offers.has(offer) or (i == 0 and @offers.size >= 256) }
}

// Adds pins, and withdraws the layouts that disagree with them. The search goes on from the
// shortest that's left, or from a new one if none is.
pub fn Call.pin(edit self, pins: [Pin]) fails Refusal {
  claim if fails { identical(self, old self) and are_impossible(@plan, pins) }

  // A pin stays for good, and each new one is on the piece that it names.
  claim @continues(old self)
  claim if succeeds {
    every pin in pins { holds(@plan, pin) }
  }

  // Nothing else gets pinned.
  claim adds_only(@plan, old @plan, pins)

  // A layout that agrees with the pins isn't lost.
  claim @keeps_offers_of(old self)

  pinned = Frozen.of(with_pins(@plan.value, pins))
  @offers.retain(offer => has_pins(offer.layout.spots, pinned.pins))
  if @offers.is_empty() {
    @last_number += 1
    @offers.push(Offer { number: @last_number, layout: checked(pinned, first_fit.lay_out(pinned)) })
  }

  @plan = pinned
  @search = Frozen.of(@search.restarted(pinned, @offers[@offers.size - 1].layout.spots))
}

pub spec fn Call.keeps_offers_of(self, before: Call) -> Bool {
  every offer in before.offers {
    if keeps_pins(offer.layout.spots, @plan.pins) { @offers.has(offer) }
  }
}

pub spec fn holds(plan: Plan, pin: Pin) -> Bool {
  any piece, cut in plan.order.cuts { cut.label == pin.label and plan.pins[piece] == pin.spot }
}

pub spec fn adds_only(after: Plan, before: Plan, pins: [Pin]) -> Bool {
  every piece, pin in after.pins {
    if pin is some(spot) and before.pins.get(piece) != some(pin) {
      pins.has(Pin { label: after.order.cuts[piece].label, spot })
    }
  }
}

// A pin is past the limit, or else no layout has these pins along with those of the plan.
pub spec fn are_impossible(before: Plan, pins: [Pin]) -> Bool {
  pins.any(pin => pin.spot.x > plan.max_pin_x)
    or every each: Layout { not has_all(each, before, pins) }
}

spec fn has_all(layout: Layout, plan: Plan, pins: [Pin]) -> Bool {
  layout.order == plan.order and keeps_pins(layout.spots, plan.pins) and every pin in pins {
    layout.order.cuts.find_where(cut => cut.label == pin.label) is some(piece)
      and layout.spots[piece] == pin.spot
  }
}

fn with_pins(before: Plan, pins: [Pin]) -> Plan fails Refusal {
  claim if succeeds {
    result.order == before.order and plan.extends(result.pins, before.pins)
  }

  claim if succeeds {
    every pin in pins { holds(result, pin) }
  }

  claim if succeeds { adds_only(result, before, pins) } else { are_impossible(before, pins) }

  var pinned = before
  for pin in pins {
    invariant every each: Layout {
      if has_all(each, before, pins) { keeps_pins(each.spots, pinned.pins) }
    }

    piece = pinned.order.cuts.find_where(cut => cut.label == pin.label)
      else fail Refusal { reason: "{pin.label} isn't in this mix" }

    pinned.pin(piece, pin.spot)
  }

  pinned
}
