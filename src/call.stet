// One size mix that a cutter is trying, and the layouts that are on offer for it.
import ./first_fit
import ./layout { Layout }
import ./order { Order, Refusal }
import ./placing { Spot }
import ./plan { Plan }

// A layout that the cutter may accept. A call numbers them from 1.
pub data Offer { number: Int, layout: Frozen<Layout> }

pub type Call { pub readonly plan: Frozen<Plan>, pub readonly offers: List<Offer> }
  claim @offers.size > 0
  claim every offer in @offers { offer.layout.order == @plan.order }

pub fn Call.new(take order: Order) -> Call fails Refusal {
  claim if succeeds { result.plan.order.value == old order }

  plan = Frozen.of(Plan(Frozen.of(order)))
  Call { plan, offers: [Offer { number: 1, layout: checked(plan, first_fit.lay_out(plan)) }] }
}

// A fault here is a bug in what proposed the spots, and no cloth may be cut by them.
fn checked(plan: Plan, spots: [Spot]) -> Frozen<Layout> {
  Frozen.of(Layout.check(plan.order, spots)) catch fault { panic("a layout has a fault: {fault}") }
}

pub fn Call.best(self) -> Offer { @offers[@offers.size - 1] }

pub fn Call.offer(self, number: Int) -> Offer fails Refusal {
  claim succeeds == @offers.any(offer => offer.number == number)
  claim if succeeds { result.number == number and @offers.has(result) }

  @offers.first_where(offer => offer.number == number)
    else fail Refusal { reason: "layout {number} isn't on offer" }
}
