// One connection's open calls, and what each request does to them.
import cores
import tasks
import ./bounds
import ./call { Call, Pin }
import ./drawing { Cell }
import ./layout
import ./mix { Name }
import ./order { Order, Refusal }
import ./placing { place }
import ./protocol {
  Accept, CallName, Event, Marker, Nest, Pins, Refused, Request, Resting, Started,
}

pub const max_calls = 16

// A session is copied to a helper thread and back for each request, so its calls are frozen.
pub type Session { calls: Map<Name, Frozen<Call>> = Map() }
  claim @calls.size <= max_calls

  // While a call is open, nothing changes its pieces, or changes or loses one of its pins.
  claim every method { @continues(old self) }

pub spec fn Session.continues(self, before: Session) -> Bool {
  every name, call in @calls {
    if before.calls.get(name) is some(earlier) { call.continues(earlier) }
  }
}

// The call is open, with the cloth and the pieces that were asked for, and no pins.
spec fn Session.has_opened(self, nest: Nest) -> Bool {
  opened = @calls.get(nest.call) else return false
  opened.plan.order.is_for(nest.cloth, nest.sizes) and opened.plan.has_no_pins()
}

spec fn pins_asked(pins: Pins) -> [Pin] {
  pins.pieces.map(piece => Pin { label: piece.label(), spot: piece.spot() })
}

// The call has each of the pins, and no others that it didn't have before. It still offers each
// layout that agrees with them.
spec fn Session.has_pinned(self, before: Session, pins: Pins) -> Bool {
  earlier = before.calls.get(pins.call) else return false
  pinned = @calls.get(pins.call) else return false
  asked = pins_asked(pins)
  (every pin in asked { call.holds(pinned.plan, pin) })
    and call.adds_only(pinned.plan, earlier.plan, asked)
    and pinned.keeps_offers_of(earlier)
}

spec fn Session.has_plans_of(self, before: Session) -> Bool {
  every name: Name {
    identical(@calls.get(name)?.plan, before.calls.get(name)?.plan)
  }
}

// A layout is the best of the call that it names. A call only says that it rests if it does, and
// only says `shortest_possible` if that's true.
spec fn Session.bears_out(self, event: Event) -> Bool {
  match event {
    :layout(marker) => @calls.get(marker.call) is some(call) and marker.shows(call.best(), start: 0)
    :resting(resting) => @calls.get(resting.call) is some(call)
      and call.rest() == resting.why
      and (if resting.why is :shortest_possible { call.is_at_shortest() })
    else => true
  }
}

// As the cutter is told of them, the pieces are at their pins, on their stripes, and between the
// start and the length.
spec fn is_safe_to_cut(marker: Marker, open: Call, start: Int) -> Bool {
  order = open.plan.order
  spots = marker.pieces.map(piece => piece.spot())
  spots.size == order.cuts.size
    and bounds.keeps_pins(spots, open.plan.pins)
    and (if order.cloth.plaid is some(plaid) {
      every target in order.targets { layout.is_met(plaid, order.cuts, spots, target) }
    })
    and every i, cut in order.cuts {
      every cell: Cell {
        if cut.drawing.has(cell) { start <= place(cut, spots[i], cell).0 < marker.length }
      }
    }
}

spec fn sends_layout(events: [Event], name: Name) -> Bool {
  any event in events { event is :layout(marker) and marker.call == name }
}

// Each call has either sent a shorter layout and kept the latest on offer, or sent none and has the
// same offers as before.
spec fn Session.has_streamed(self, before: Session, events: [Event]) -> Bool {
  every name, later in @calls {
    before.calls.get(name) is some(earlier)
      and if sends_layout(events, name) {
        call.comes_after(later.best(), earlier.best()) and later.keeps_latest_of(earlier)
      } else {
        later.offers == earlier.offers
      }
  }
}

pub fn Session.new() -> Session { Session {} }

pub fn Session.has_calls(self) -> Bool { not @calls.is_empty() }

pub fn Session.memory_to_search(self) -> Size {
  @calls.values().sum(call => call.memory_to_search())
}

pub fn Session.answer(edit self, request: Request) -> List<Event> {
  // A request touches only the call that it names, and one that's refused changes nothing.
  claim every other: Name {
    if other != request.call() { identical(@calls.get(other), (old @calls).get(other)) }
  }

  claim if result is [:refused(_)] { identical(self, old self) }

  // A mix or a pin that's well formed and within the limits is only refused if it has no layout.
  claim if request is :nest(nest) and result is [:refused(_)] {
    if @calls.size < max_calls and not @calls.has(nest.call) {
      if Order(nest.cloth, nest.sizes) returns order { bounds.has_no_layout(order) }
    }
  }

  claim if request is :pin(pins) and result is [:refused(_)] {
    if @calls.get(pins.call) is some(open) { call.are_impossible(open.plan, pins_asked(pins)) }
  }

  // Any other request does what it asks.
  claim if result is not [:refused(_)] {
    match request {
      :nest(nest) =>
        @has_opened(nest) and not (old @calls).has(nest.call) and sends_layout(result, nest.call)
      :pin(pins) => @has_pinned(old self, pins) and sends_layout(result, pins.call)
      :accept(_) | :cancel(_) => not @calls.has(request.call())
    }
  }

  claim every event in result { @bears_out(event) }

  // A layout that's on offer can be accepted from any start that keeps its pins and stripes, and
  // always from 0. It's the one that the cutter gets, moved as a whole.
  claim if request is :accept(accept) {
    if (old @calls).get(accept.call) is some(open)
        and open.offers.first_where(offer => offer.number == accept.layout) is some(offer)
        and open.can_move(offer, accept.start) {
      result is [:accepted(marker)]
        and marker.call == accept.call
        and marker.shows(offer, accept.start)
    } else {
      result is [:refused(_)]
    }
  }

  // Whatever the start, cutting what was accepted spoils no garment, and no other mix.
  claim if request is :accept(accept) and result is [:accepted(marker)] {
    (old @calls).get(accept.call) is some(open) and is_safe_to_cut(marker, open, accept.start)
  }

  match request {
    :nest(nest) => @open(nest)
    :pin(pins) => @pin(pins)
    :accept(accept) => @accept(accept)
    :cancel(named) => @cancel(named)
  } catch refusal {
    [:refused(Refused { call: request.call(), reason: refusal.reason })]
  }
}

fn Session.open(edit self, nest: Nest) -> List<Event> fails Refusal {
  if @calls.has(nest.call) { fail Refusal { reason: "that call is already open" } }
  if @calls.size >= max_calls {
    fail Refusal { reason: "a connection has at most {max_calls} open calls" }
  }

  call = Frozen.of(Call(Order(nest.cloth, nest.sizes), nest.patience))
  @calls[nest.call] = call
  [
    :started(Started {
      call: nest.call,
      pieces: call.plan.piece_count(),
      area: call.plan.order.area(),
    }),
    :layout(Marker(nest.call, call.best())),
  ] + news_of_rest(nest.call, call)
}

fn Session.pin(edit self, pins: Pins) -> List<Event> fails Refusal {
  var call = @find(pins.call).value
  call.pin(pins.pieces.map(piece => Pin { label: piece.label(), spot: piece.spot() }))
  @calls[pins.call] = Frozen.of(call)
  [:pinned(CallName { call: pins.call }), :layout(Marker(pins.call, call.best()))]
    + news_of_rest(pins.call, call)
}

fn Session.accept(edit self, accept: Accept) -> List<Event> fails Refusal {
  offer = @find(accept.call).offer_from(accept.layout, accept.start)
  @calls.swap_remove(accept.call)
  [:accepted(Marker(accept.call, offer))]
}

fn Session.cancel(edit self, named: CallName) -> List<Event> fails Refusal {
  _ = @find(named.call)
  @calls.swap_remove(named.call)
  [:canceled(named)]
}

fn Session.find(self, name: Name) -> Frozen<Call> fails Refusal {
  @calls.get(name) else fail Refusal { reason: "no such call is open" }
}

fn news_of_rest(name: Name, call: Call) -> List<Event> {
  if call.rest() is some(why) { [:resting(Resting { call: name, why })] } else { [] }
}

pub fn Session.is_searching(self) -> Bool { @calls.any((_, call) => call.rest() is none) }

// Gives each call that's searching one slice, all at once on helper threads. Returns none if the
// task was canceled. `cores.map` wouldn't notice that, and in a busy shutdown some cutters would
// miss their `bye`.
pub fn Session.advance(edit self) -> List<Event>? {
  // The search neither opens a call nor ends one, and it pins nothing.
  claim @has_plans_of(old self)
  claim if result is some(events) {
    @has_streamed(old self, events) and every event in events { @bears_out(event) }
  }

  names = @calls.keys().filter(name => @calls[name].rest() is none)
  slices = tasks.map(names, name => {
    call = @calls[name]
    cores.compute(() => call.search_a_slice())
  })

  prove every i in 0..names.size { not names[..i].has(names[i]) }
  var events = List<Event>()
  for i, name in names {
    invariant @continues(old self)
    invariant @has_plans_of(old self)
    invariant @has_streamed(old self, events)
    invariant every event in events { @bears_out(event) }
    invariant every event in events {
      match event {
        :layout(marker) => names[..i].has(marker.call)
        :resting(resting) => names[..i].has(resting.call)
        else => true
      }
    }

    spec sent = events
    prove not sends_layout(sent, name)
    var call = copy @calls[name].value
    if call.advance(try slices[i]) { events.push(:layout(Marker(name, call.best()))) }
    events.append(news_of_rest(name, call))
    @calls[name] = Frozen.of(call)

    // Only this call's part of `has_streamed` has changed.
    prove every other: Name {
      if other != name { sends_layout(events, other) == sends_layout(sent, other) }
    }
  }

  events
}
