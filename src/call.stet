// One size mix that a cutter is trying, and the layouts that are on offer for it.
import ./first_fit
import ./layout { Layout }
import ./order { Order, Refusal }
import ./placing { Spot }
import ./plan { Plan }
import ./search { Search }

// A call keeps this many of its latest layouts for the cutter to choose from.
const max_offers = 256

// A search runs in slices, so that requests are answered in between. This is about 20 ms.
const work_per_slice = 30_000_000

// How many moves in a row may find nothing shorter before the search rests.
pub type Patience = Int where it >= 0

// Why a search isn't running.
pub type Rest = shortest_possible | out_of_patience

// A layout that the cutter may accept. A call numbers them from 1.
pub data Offer { number: Int, layout: Frozen<Layout> }

pub type Call {
  pub readonly plan: Frozen<Plan>,
  pub readonly offers: List<Offer>,
  patience: Patience?,
  search: Search,
}
  claim @offers.size > 0
  claim every offer in @offers { offer.layout.order == @plan.order }

pub fn Call.new(take order: Order, patience: Patience?) -> Call fails Refusal {
  claim if succeeds { result.plan.order.value == old order }

  plan = Frozen.of(Plan(Frozen.of(order)))
  layout = checked(plan, first_fit.lay_out(plan))
  Call { plan, offers: [Offer { number: 1, layout }], patience, search: Search(plan, layout.spots) }
}

// A fault here is a bug in what proposed the spots, and no cloth may be cut by them.
fn checked(plan: Plan, spots: [Spot]) -> Frozen<Layout> {
  Frozen.of(Layout.check(plan.order, spots)) catch fault { panic("a layout has a fault: {fault}") }
}

pub fn Call.best(self) -> Offer { @offers[@offers.size - 1] }

pub fn Call.offer(self, number: Int) -> Offer fails Refusal {
  claim succeeds == @offers.any(offer => offer.number == number)
  claim if succeeds { result.number == number and @offers.has(result) }

  @offers.first_where(offer => offer.number == number)
    else fail Refusal { reason: "layout {number} isn't on offer" }
}

pub fn Call.rest(self) -> Rest? {
  if @search.is_at_shortest() { return :shortest_possible }
  if @patience is some(moves) and @search.idle_moves >= moves { :out_of_patience } else { none }
}

// Searches for one slice. If it finds a shorter layout, it offers that and returns true.
pub fn Call.advance(edit self) -> Bool {
  claim if result { @best().layout.length < (old self).best().layout.length }
  claim if result { @best().number == (old self).best().number + 1 }
  claim if not result { @offers == old @offers }

  var work = 0, has_found = false
  while work < work_per_slice and @rest() is none {
    if @search.step(edit work) { has_found = true }
  }

  if not has_found { return false }

  layout = checked(@plan, @search.best_spots())
  if layout.length >= @best().layout.length { panic("the search's layout isn't shorter") }
  @offers.push(Offer { number: @best().number + 1, layout })
  if @offers.size > max_offers { _ = @offers.remove(0) }
  true
}
