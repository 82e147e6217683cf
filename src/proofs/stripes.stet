// Why the stripes rule out nothing that a layout could do.
part of stripes

// From the leader's corner, `mark` more cells lead to the target's stripes.
spec fn is_reached(each: Layout, led: Spot, mark: Cell, target: Target) -> Bool {
  plaid = each.order.cloth.plaid else return true
  is_listed(target.stripe.along, led.x + mark.x - plaid.origin.x, plaid.along)
    and is_listed(target.stripe.across, led.y + mark.y - plaid.origin.y, plaid.across)
}

proof fn reaches_its_stripes(each: Layout, led: Spot, offset: Cell, mark: Cell, target: Target) {
  require each.order.targets.has(target), each.order.cloth.plaid is not none

  spec plaid = each.order.cloth.plaid else Plaid { along: 1, across: 1 }
  spec found = each.spots[target.mark.cut]

  require found.x.floor_mod(plaid.along) == (led.x + offset.x).floor_mod(plaid.along)
  require found.y.floor_mod(plaid.across) == (led.y + offset.y).floor_mod(plaid.across)
  require (mark.x, mark.y) == placing.place(
    each.order.cuts[target.mark.cut],
    Spot { x: offset.x, y: offset.y, turn: found.turn },
    target.mark.cell,
  )

  claim is_reached(each, led, mark, target)

  prove layout.is_met(plaid, each.order.cuts, each.spots, target)
}
