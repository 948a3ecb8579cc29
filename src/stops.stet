// Finds the stopped rollers that catch a sheet's edges. An edge only comes to a roller on its way
// out, since those that it goes back through already hold the sheet.

import ./grips { Grip, agree, places_edges }
import ./mechanism { Mechanism }
import ./route { Leg, Route, Span }

// Whether a stopped roller is at a position on a route.
pub spec fn has_stop_at(position: Int, legs: [Leg], mechanism: Mechanism) -> Bool {
  opaque

  any leg in legs {
    any number in 0..mechanism.layout.rollers.size { is_stop(number, position, leg, mechanism) }
  }
}

spec fn is_stop(number: Int, position: Int, leg: Leg, mechanism: Mechanism) -> Bool {
  roller = mechanism.layout.rollers.get(number) else return false
  roller.track == leg.track
    and position == leg.position_of(roller.at)
    and mechanism.open_rollers().get(number) == false
    and mechanism.drives_nothing(number)
}

// Whether each edge has room for all its way, or else for as far as a stopped roller.
pub spec fn is_room(room: Span, from: Span, to: Span, legs: [Leg], mechanism: Mechanism) -> Bool {
  is_tail_caught = to.tail < room.tail < from.tail and has_stop_at(room.tail, legs, mechanism)
  is_head_caught = from.head < room.head < to.head and has_stop_at(room.head, legs, mechanism)
  (room.tail == to.tail or is_tail_caught) and (room.head == to.head or is_head_caught)
}

spec fn is_passed(position: Int, from: Span, to: Span) -> Bool {
  to.tail < position < from.tail or from.head < position < to.head
}

// Whether an edge only passes stopped rollers if the first would leave a bow beyond the slack.
pub spec fn passes_no_stop(
  from: Span,
  to: Span,
  legs: [Leg],
  grips: [Grip],
  length: Int,
  slack: Int,
  mechanism: Mechanism,
) -> Bool {
  opaque

  every passed: Int {
    if has_stop_at(passed, legs, mechanism) {
      (if to.tail < passed < from.tail {
        any first in passed..from.tail {
          has_stop_at(first, legs, mechanism) and grips.any(grip => first - grip.account > slack)
        }
      })
        and if from.head < passed < to.head {
          any first in from.head + 1..=passed {
            has_stop_at(first, legs, mechanism)
              and grips.any(grip => grip.account + length - first > slack)
          }
        }
    }
  }
}

// Returns how far the edges can go from one span to another. Each is caught by the first stopped
// roller that it comes to, unless that would leave a bow beyond the slack.
pub fn room_to_move(
  from: Span,
  to: Span,
  route: Route,
  grips: [Grip],
  length: Int,
  slack: Int,
  mechanism: Mechanism,
) -> Span {
  claim is_room(result, from, to, route.legs, mechanism)
  claim if route.is_on(mechanism.layout) {
    passes_no_stop(from, result, route.legs, grips, length, slack, mechanism)
  }

  claim every at: Int {
    if route.is_on(mechanism.layout) and has_stop_at(at, route.legs, mechanism) {
      not (to.tail < result.tail < at < from.tail) and not (from.head < at < result.head < to.head)
    }
  }

  // So being caught doesn't damage the sheet.
  claim if places_edges(grips, to, length)
      and agree(grips, to, length, slack)
      and from.head - from.tail >= length - slack {
    agree(grips, result, length, slack)
  }

  var room = up_to_stopped_rollers(from, to, route, mechanism)
  if room == to { return to }

  if grips.any(grip => room.tail - grip.account > slack) { room.tail = to.tail }
  if grips.any(grip => grip.account + length - room.head > slack) { room.head = to.head }
  room
}

fn up_to_stopped_rollers(from: Span, to: Span, route: Route, mechanism: Mechanism) -> Span {
  spec legs = route.legs
  spec is_whole = route.is_on(mechanism.layout)
  claim is_room(result, from, to, legs, mechanism)
  claim every at: Int {
    if is_whole and has_stop_at(at, legs, mechanism) { not is_passed(at, from, result) }
  }

  var room = to
  for leg in route.legs {
    if not leg.is_entered(from, room) { continue }

    spec earlier = room
    for number, roller in mechanism.layout.rollers {
      invariant earlier.tail <= room.tail and room.head <= earlier.head
      invariant every other in 0..number {
        every at: Int {
          if is_stop(other, at, leg, mechanism) { not is_passed(at, from, room) }
        }
      }

      if roller.track != leg.track { continue }

      at = leg.to_line(roller.at)
      if from.head < at < room.head and mechanism.catches_edges(number) { room.head = at }
      if room.tail < at < from.tail and mechanism.catches_edges(number) { room.tail = at }
    }
  }

  room
}

// Trimming a route loses no stopped roller that's under the paper.
pub proof fn keeps_stops(route: Route, trimmed: Route, span: Span, mechanism: Mechanism) {
  require every leg in trimmed.legs { route.legs.has(leg) }
  require every leg in route.legs {
    if leg.meets(span) { trimmed.legs.has(leg) }
  }

  claim every at: Int {
    if route.is_on(mechanism.layout) and span.has(at) {
      has_stop_at(at, trimmed.legs, mechanism) == has_stop_at(at, route.legs, mechanism)
    }
  }
}
