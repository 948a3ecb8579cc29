// Lemmas for the proofs in ribbon.stet and its parts. None of this is built into the library.

part of ribbon

// Once the stopped rollers hold the paper, what `move_to` says of them can be said of its grips.
proof fn stops_take_hold(moved: Ribbon, held: Ribbon, from: Span, mechanism: Mechanism) {
  spec span = held.span
  spec legs = held.route.legs
  spec is_handed_over = held.has_true_grips(mechanism)
    and held.span == moved.span
    and held.route == moved.route
    and held.length == moved.length
    and held.slack == moved.slack
    and not moved.grips.is_empty()
    and moved.lies_by_grips(from, mechanism)
    and (every grip in held.grips {
      moved.grips.has(grip) or is_fresh(grip, from, span, held.length)
    })
    and (every grip in moved.grips {
      if span.has(grip.at) { held.grips.has(grip) }
    })
    and if moved.grips.all(grip => span.has(grip.at)) { keeps_ends(held.grips, moved.grips, from) }

  claim if is_handed_over {
    held.grips.is_empty() or places_edges(held.grips, span, held.length)
  }

  claim if is_handed_over
      and span.meets(from)
      and passes_no_stop(from, span, legs, moved.grips, held.length, held.slack, mechanism) {
    held.heeds_stopped_rollers(from, mechanism)
  }

  claim every grip in held.grips {
    if is_handed_over {
      span.has(grip.at) and is_on_route(grip.nip(), legs, mechanism.layout)
    }
  }

  if not is_handed_over { return }

  prove is_in_order(held.grips)
    and every grip in held.grips { holds(held.grips, grip.nip()) and span.has(grip.at) }
  prove every at: Int {
    if span.has(at) {
      has_stop_at(at, legs, mechanism)
        == held.grips.any(grip => grip.at == at and mechanism.drives_nothing(grip.roller))
    }
  } by {
    stop_is_grip(held, at, mechanism)
  }
}

proof fn stop_is_grip(ribbon: Ribbon, at: Int, mechanism: Mechanism) {
  require ribbon.has_true_grips(mechanism), ribbon.span.has(at)

  claim has_stop_at(at, ribbon.route.legs, mechanism)
    == ribbon.grips.any(grip => grip.at == at and mechanism.drives_nothing(grip.roller))

  prove every grip in ribbon.grips { holds(ribbon.grips, grip.nip()) }
  prove every leg in ribbon.route.legs {
    every number, roller in mechanism.layout.rollers {
      nip = Nip {
        roller: number,
        at,
        is_forward: leg.is_forward,
        is_one_way: roller.kind is not :plain,
      }

      if roller.track == leg.track
          and at == leg.position_of(roller.at)
          and is_closed(nip, mechanism.open_rollers()) {
        holds(ribbon.grips, nip)
      }
    }
  }
}

proof fn extending_keeps_nips(route: Route, longer: Route, span: Span, layout: Layout) {
  require layout.is_sound()

  claim every nip: Nip {
    if longer.extends(route)
        and longer.is_on(layout)
        and route.surrounds(span)
        and span.has(nip.at) {
      is_on_route(nip, longer.legs, layout) == is_on_route(nip, route.legs, layout)
    }
  }
}

// Trimming a route loses no stopped roller that's under the paper.
proof fn keeps_stops(route: Route, trimmed: Route, span: Span, mechanism: Mechanism) {
  require every leg in trimmed.legs { route.legs.has(leg) }
  require every leg in route.legs {
    if leg.meets(span) { trimmed.legs.has(leg) }
  }

  claim every at: Int {
    if route.is_on(mechanism.layout) and span.has(at) {
      has_stop_at(at, trimmed.legs, mechanism) == has_stop_at(at, route.legs, mechanism)
    }
  }
}
