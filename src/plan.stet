// What the search needs to know about an order, worked out once.
import ./bounds { has_every_turn, keeps_pins, none_is_shorter }
import ./grid { Grid }
import ./layout { Layout }
import ./mix { Turn }
import ./order { Label, Order, Refusal, Target }
import ./outline { Outline }
import ./placing { Spot, length_of, width_of }
import ./plaid { Groups }
import ./stripes

// The furthest along the roll that a piece may be pinned, which is past the end of any first
// layout.
pub const max_pin_x = 2_000_000

// A piece is known by its position in the order's cuts.
pub type Plan {
  pub readonly order: Frozen<Order>,
  pub readonly groups: Groups,
  pub readonly pins: List<Spot?>,
  // No layout is shorter than this, though there may be none that's this short.
  pub readonly least_length: Int = 0,
  parts: List<Part>,
}
  claim @pins.size == @order.cuts.size and @parts.size == @order.cuts.size
  claim @groups.order == @order
  claim none_is_shorter(@order, @pins, @least_length)
  claim every piece, part in @parts { has_every_turn(@order, piece, part.turns) }

// `turns` are those in which the piece fits across the cloth, along with the rest of its group.
// `outlines` and `grids` have one for each of them, at `turn / 90`, which a size's garments share.
data Part { turns: List<Turn>, outlines: List<Frozen<Outline>?>, grids: [Grid; 4] }

pub fn Plan.new(order: Frozen<Order>) -> Plan fails Refusal {
  claim if succeeds { identical(result.order, order) and result.has_no_pins() }
  claim if fails { bounds.has_no_layout(order) }

  pins = List<Spot?>.filled(order.cuts.size, none)
  var plan = Plan { order, groups: Groups(order), pins, parts: parts_of(order) }
  if plan.parts.find_where(part => part.turns.is_empty()) is some(piece) {
    fail Refusal { reason: "{order.cuts[piece].label} is wider than the cloth" }
  }

  // Each group's seams, and then its stripes, have to leave it a turn. A size's garments all have
  // the same grids, so only the first one's are kept.
  var leaders_grids = Map<Label, List<Grid>>()
  for piece, cut in order.cuts {
    if piece != plan.groups.first_member(piece) { continue }
    plan.keep_turns(piece, plan.turns_for_group(piece))

    targets = stripes.targets_binding(plan.groups, piece)
    if targets.is_empty() { continue }
    grids = plan.grids_for_group(piece, targets)
    plan.keep_turns(piece, grids.map(grid => grid.turn))
    _ = leaders_grids.get_or_insert(cut.label.in_first_garment(), grids)
  }

  plan.share_grids(leaders_grids)
  plan.least_length = plan.least_unpinned_length()
  plan
}

// Leaves each piece of the leader's group just these turns.
fn Plan.keep_turns(edit self, leader: Int, turns: [Turn]) {
  proved require has_every_turn(@order, leader, turns)

  for member in @groups.members(leader) { @parts[member].turns = copy turns }
}

// Gives each striped piece its leader's grids, moved by as much as seams set the two apart.
fn Plan.share_grids(edit self, leaders_grids: Map<Label, List<Grid>>) {
  for piece in 0..@parts.size {
    leader = @groups.first_member(piece)
    grids = leaders_grids.get(@order.cuts[leader].label.in_first_garment()) else continue
    for grid in grids {
      @parts[piece].grids[grid.turn / 90] = grid.moved(@groups.offset(piece, leader, grid.turn))
    }
  }
}

fn parts_of(order: Order) -> List<Part> {
  claim result.size == order.cuts.size
  claim every piece, part in result { has_every_turn(order, piece, part.turns) }

  proof bounds.boxes_are_on_cloth(order)
  grids = [Grid.anywhere(0), Grid.anywhere(90), Grid.anywhere(180), Grid.anywhere(270)]
  var parts = List<Part>(), first_garments = Map<Label, List<Frozen<Outline>?>>()
  for cut in order.cuts {
    turns = cut.turns.filter(turn => width_of(cut.drawing, turn) <= order.cloth.width)
    outlines = first_garments.get_or_insert_by(cut.label.in_first_garment(), () => {
      var made = List<Frozen<Outline>?>.filled(4, none)
      for turn in turns { made[turn / 90] = Frozen.of(Outline(cut, turn)) }
      made
    })

    parts.push(Part { turns, outlines, grids })
  }

  parts
}

// Returns the turns in which all of the piece's group can be laid, or says why there are none.
fn Plan.turns_for_group(self, piece: Int) -> List<Turn> fails Refusal {
  claim if succeeds { has_every_turn(@order, piece, result) } else { bounds.has_no_layout(@order) }

  seams = "the seams of {@order.cuts[piece].label} can't match"
  var turns =
    @turns(piece).filter(turn => @groups.members(piece).all(member => @turns(member).has(turn)))
  if turns.is_empty() {
    fail Refusal { reason: "{seams}, as its pieces have no turn in common" }
  }

  turns.retain(turn => @groups.can_match(piece, turn))
  if turns.is_empty() { fail Refusal { reason: "{seams} all at once on this plaid" } }

  turns.retain(turn => @has_room_in_some_row(piece, turn))
  if turns.is_empty() { fail Refusal { reason: "{seams} within the cloth's width" } }
  turns
}

fn Plan.has_room_in_some_row(self, leader: Int, turn: Turn) -> Bool {
  claim every each: Layout {
    if each.order == @order and each.spots.get(leader)?.turn == turn { result }
  }

  for y in 0..@last_y(leader, turn) + 1 {
    invariant every each: Layout {
      if each.order == @order and each.spots.get(leader) is some(led) {
        led.turn != turn or led.y >= y
      }
    }

    if @has_room(leader, Spot { x: 0, y, turn }) { return true }
  }

  false
}

// Returns the leader's grid for each turn in which its group can meet the targets. If there's none,
// it names the first target that left no turn.
fn Plan.grids_for_group(self, leader: Int, targets: [Target]) -> List<Grid> fails Refusal {
  proved require every target in targets { stripes.binds(@groups, leader, target) }
  claim if succeeds {
    has_every_turn(@order, leader, result.map(grid => grid.turn))
  } else {
    bounds.has_no_layout(@order)
  }

  var grids = List<Grid>(), at_fault = 0
  for at, turn in @turns(leader) {
    invariant every each: Layout {
      if each.order == @order and each.spots.get(leader) is some(led) {
        if @turns(leader)[..at].has(led.turn) { grids.any(grid => grid.turn == led.turn) }
      }
    }

    rows = @rows_with_room(leader, turn)
    grid = stripes.grid_for(@groups, leader, turn, rows, targets) catch conflict {
      at_fault = max(at_fault, conflict.at)
      continue
    }

    grids.push(grid)
  }

  if grids.is_empty() {
    label = @order.cuts[targets[at_fault].mark.cut].label
    fail Refusal { reason: "no layout has {label} on its stripes" }
  }

  grids
}

fn Plan.rows_with_room(self, leader: Int, turn: Turn) -> List<Int> {
  claim every each: Layout {
    if each.order == @order and each.spots.get(leader) is some(led) {
      led.turn != turn or result.has(led.y)
    }
  }

  proof bounds.boxes_are_on_cloth(@order)
  rows = stripes.places_below(@last_y(leader, turn) + 1)
  rows.filter(y => @has_room(leader, Spot { x: 0, y, turn }))
}

// The cloth has to hold the pieces' area, and each piece in the shortest of its turns.
fn Plan.least_unpinned_length(self) -> Int {
  claim none_is_shorter(@order, [], result)

  proof bounds.boxes_are_on_cloth(@order)
  var least = @order.area().ceil_div(@order.cloth.width)
  prove every each: Layout {
    if each.order == @order { each.length >= least }
  } by {
    bounds.cloth_holds_the_area(each)
  }

  for piece, part in @parts {
    lengths = part.turns.map(turn => length_of(@order.cuts[piece].drawing, turn))
    least = max(least, lengths.min() else panic("the piece has a turn"))
  }

  least
}

pub fn Plan.piece_count(self) -> Size { @parts.size }

pub fn Plan.turns(self, piece: Int) -> [Turn] { @parts[piece].turns }

pub fn Plan.outline(self, piece: Int, turn: Turn) -> read Outline {
  (@parts[piece].outlines[turn / 90] else panic("the piece can't be turned that way")).value
}

// Where the piece may lie with one of its turns, and leave all of its group on their stripes.
pub fn Plan.grid(self, piece: Int, turn: Turn) -> read Grid { @parts[piece].grids[turn / 90] }

// The greatest y at which the piece is still on the cloth.
pub fn Plan.last_y(self, piece: Int, turn: Turn) -> Int {
  @order.cloth.width - width_of(@order.cuts[piece].drawing, turn)
}

pub fn Plan.is_tied(self, piece: Int) -> Bool { @groups.members(piece).size > 1 }

// Whether each other piece of the leader's group has a row on the cloth where its seams match, once
// the leader is at the spot.
pub fn Plan.has_room(self, leader: Int, spot: Spot) -> Bool {
  claim every each: Layout {
    if each.order == @order and each.spots.get(leader) is some(led) {
      if (led.y, led.turn) == (spot.y, spot.turn) { result }
    }
  }

  proof bounds.boxes_are_on_cloth(@order)
  @groups.members(leader).all(member => {
    member == leader
      or @groups.grid(member, leader, spot).across.first() <= @last_y(member, spot.turn)
  })
}

// A pinned piece of this one's group, if it has any. That fixes the group's point of the plaid.
pub fn Plan.anchor(self, piece: Int) -> Int? {
  @groups.members(piece).first_where(member => @pins[member] is not none)
}

pub spec fn Plan.has_no_pins(self) -> Bool {
  every pin in @pins { pin is none }
}

// Every pin in `before` is still in `after`.
pub spec fn extends(after: [Spot?], before: [Spot?]) -> Bool {
  after.size == before.size and every piece, pin in before { pin is none or after[piece] == pin }
}

// No layout that keeps the pins has the piece at this spot.
pub spec fn Plan.rules_out(self, piece: Int, spot: Spot) -> Bool {
  every each: Layout {
    if each.order == @order and keeps_pins(each.spots, @pins) { each.spots.get(piece) != spot }
  }
}

// Pins the piece, unless there would then be no layout.
pub fn Plan.pin(edit self, piece: Size, spot: Spot) fails Refusal {
  claim @order == old @order and extends(@pins, old @pins)
  claim if succeeds { @pins.get(piece) == some(some(spot)) }
  claim if fails { spot.x > max_pin_x or (old self).rules_out(piece, spot) }
  claim every other in 0..@pins.size { other == piece or @pins[other] == (old @pins)[other] }

  label = @order.cuts[piece].label
  if @pins[piece] is some(pinned) {
    if pinned == spot { return }
    fail Refusal { reason: "{label} is already pinned elsewhere" }
  }

  if @obstacle(piece, spot) is some(obstacle) {
    fail Refusal { reason: "{label} can't be pinned there: {obstacle}" }
  }

  @pins[piece] = spot
  @least_length = max(@least_length, spot.x + length_of(@order.cuts[piece].drawing, spot.turn))
}

fn Plan.obstacle(self, piece: Int, spot: Spot) -> Text? {
  claim if result is not none { spot.x > max_pin_x or @rules_out(piece, spot) }
  proved require @pins.get(piece) == some(none)

  proof bounds.boxes_are_on_cloth(@order)
  cut = @order.cuts[piece]
  if not cut.turns.has(spot.turn) { return "it may not be turned that way" }
  if not layout.is_on_cloth(cut, spot, @order.cloth.width) { return "it would be off the cloth" }
  if spot.x > max_pin_x { return "a pin's x is at most {max_pin_x}" }

  // An anchor has put the group on its stripes already, and only has to be matched.
  if @anchor(piece) is none and stripes.piece_off_stripes(@groups, piece, spot) is some(at_fault) {
    return "{@order.cuts[at_fault].label} would be off its stripes"
  }

  if not (@turns(piece).has(spot.turn) and @has_room(piece, spot)) {
    return "its seams couldn't match"
  }

  for other, pin in @pins {
    other_spot = pin else continue
    (dx, dy) = (other_spot.x - spot.x, other_spot.y - spot.y)
    if @outline(piece, spot.turn).overlap(@outline(other, other_spot.turn), dx, dy) == 0 {
      continue
    }

    // Outlines are quick but aren't proved, so the drawings have the last word on a refusal.
    if placing.share_a_cell(cut, spot, @order.cuts[other], other_spot) {
      return "it would overlap {@order.cuts[other].label}"
    }
  }

  anchor = try @anchor(piece)
  anchor_spot = @pins[anchor] else panic("an anchor is pinned")
  if @groups.grid(piece, anchor, anchor_spot).has(spot) { return none }
  "its plaid wouldn't match that of {@order.cuts[anchor].label}"
}
