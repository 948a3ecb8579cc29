// Which rollers hold a ribbon, and how they take hold of it as they close or as it reaches them.

part of ribbon

// Whether the grips are just the rollers between the paper's edges that aren't open, in order.
pub spec fn Ribbon.has_true_grips(self, mechanism: Mechanism) -> Bool {
  @is_held_by_all_but(mechanism.open_rollers(), mechanism.layout)
}

spec fn Ribbon.is_held_by_all_but(self, open: [Bool], layout: Layout) -> Bool {
  opaque

  @route.is_on(layout) and @route.surrounds(@span) and is_in_order(@grips) and every nip: Nip {
    holds(@grips, nip)
      == (@span.has(nip.at) and is_on_route(nip, @route.legs, layout) and is_closed(nip, open))
  }
}

// The same, except that rollers may have opened or closed since.
pub spec fn Ribbon.has_no_stray_grips(self, layout: Layout) -> Bool {
  opaque

  @route.is_on(layout) and @route.surrounds(@span) and is_in_order(@grips) and every nip: Nip {
    if holds(@grips, nip) { @span.has(nip.at) and is_on_route(nip, @route.legs, layout) }
  }
}

spec fn is_closed(nip: Nip, open: [Bool]) -> Bool { open.get(nip.roller) == false }

spec fn is_on_route(nip: Nip, legs: [Leg], layout: Layout) -> Bool {
  any leg in legs { is_on_leg(nip, leg, layout) }
}

spec fn is_on_leg(nip: Nip, leg: Leg, layout: Layout) -> Bool {
  if not 0 <= nip.roller < layout.rollers.size { return false }

  roller = layout.rollers[nip.roller]
  roller.track == leg.track
    and nip.at == leg.position_of(roller.at)
    and nip.is_forward == leg.is_forward
    and nip.is_one_way == (roller.kind is :one_way | :pick(_))
}

// Takes the paper from the rollers that have opened, and then gives it to those that have closed.
// The edges stay where they are, so any bow that's let go springs out in the next `advance`.
pub fn Ribbon.regrip(edit self, mechanism: Mechanism) {
  claim self == Ribbon { ..old self, grips: @grips }
  claim if (old self).has_no_stray_grips(mechanism.layout) { @has_true_grips(mechanism) }

  // A roller that stays closed keeps its account, and one that closes takes the paper as it lies.
  claim every grip in old @grips {
    if is_closed(grip.nip(), mechanism.open_rollers()) { @grips.has(grip) }
  }

  claim start_in_agreement(@grips, old @grips, @span.head - @length)

  // So opening and closing can't damage it.
  claim if (old self).bears_out(none) { @bears_out(none) }

  @grips.retain(grip => not mechanism.is_open(grip.roller))
  spec kept = @grips
  for done, leg in @route.legs {
    invariant if is_in_order(old @grips) { is_in_order(@grips) }
    invariant every nip: Nip {
      is_reached = @span.has(nip.at)
        and is_on_route(nip, @route.legs[..done], mechanism.layout)
        and is_closed(nip, mechanism.open_rollers())
      holds(@grips, nip) == (holds(kept, nip) or is_reached)
    }

    close_rollers(edit @grips, mechanism, leg, @span, @length)
  }
}

// Gives a grip to each of a leg's rollers that's under the paper and isn't open, if it has none.
fn close_rollers(edit grips: List<Grip>, mechanism: Mechanism, leg: Leg, span: Span, length: Int) {
  claim if is_in_order(old grips) { is_in_order(grips) }
  claim every was in old grips { grips.has(was) }
  claim has_no_new_account(grips, old grips, span.head - length)
  claim every before: List<Grip> {
    if start_in_agreement(old grips, before, span.head - length) {
      start_in_agreement(grips, before, span.head - length)
    }
  }

  claim every nip: Nip {
    is_holding = span.has(nip.at)
      and is_on_leg(nip, leg, mechanism.layout)
      and is_closed(nip, mechanism.open_rollers())
    holds(grips, nip) == (holds(old grips, nip) or is_holding)
  }

  for_closed_rollers(mechanism, leg, span, skipped: none, offer: grip => {
    close_grip(
      edit grips,
      Grip { ..grip, account: span.head - length },
      is_head_side: grip.at == leg.start,
    )
  })
}

// Whether a roller has just been reached by an edge, and has taken that as it found it.
spec fn is_fresh(grip: Grip, from: Span, span: Span, length: Int) -> Bool {
  not from.has(grip.at)
    and grip.account == if grip.at > from.head { span.head - length } else { span.tail }
}

// Whether any grips that have been added are outside the others, and beyond an earlier span.
spec fn keeps_ends(grips: [Grip], was: [Grip], from: Span) -> Bool {
  if was.is_empty() or was.any(grip => not from.has(grip.at)) { return true }
  if grips.is_empty() { return false }

  (first, last) = (grips[0], grips[grips.size - 1])
  (first == was[0] or first.at < from.tail) and (last == was[was.size - 1] or last.at > from.head)
}

// Gives the paper to the rollers that its edges have just reached, and takes it from the last of
// the others if an edge has passed that.
fn Ribbon.hand_over(edit self, mechanism: Mechanism, from: Span) {
  // A new roller takes the edge as it finds it, and so brings no disagreement of its own.
  claim every grip in @grips {
    (old @grips).has(grip) or is_fresh(grip, from, @span, @length)
  }

  claim if is_in_order(old @grips) and (old @grips).all(grip => @span.has(grip.at)) {
    keeps_ends(@grips, old @grips, from)
  }

  claim every was in old @grips {
    if @span.has(was.at) { @grips.has(was) }
  }

  claim if is_in_order(old @grips) { is_in_order(@grips) }
  claim every nip: Nip {
    is_reached = not from.has(nip.at)
      and is_on_route(nip, @route.legs, mechanism.layout)
      and is_closed(nip, mechanism.open_rollers())
    if @route.is_on(mechanism.layout) {
      holds(@grips, nip) == (@span.has(nip.at) and (holds(old @grips, nip) or is_reached))
    }
  }

  span = @span
  @grips.retain(grip => span.tail <= grip.at <= span.head)

  for leg in @route.legs {
    invariant if is_in_order(old @grips) { is_in_order(@grips) }

    if leg.is_entered(from, span) { take_hold(edit @grips, mechanism, leg, from, span, @length) }
  }
}

// Adds a grip for each of a leg's closed rollers that's under the paper now, and wasn't before.
fn take_hold(
  edit grips: List<Grip>,
  mechanism: Mechanism,
  leg: Leg,
  from: Span,
  span: Span,
  length: Int,
) {
  claim every grip in grips { (old grips).has(grip) or is_fresh(grip, from, span, length) }

  claim every was in old grips { grips.has(was) }
  claim every was: List<Grip> {
    if is_in_order(old grips) and keeps_ends(old grips, was, from) { keeps_ends(grips, was, from) }
  }

  claim if is_in_order(old grips) { is_in_order(grips) }
  claim every nip: Nip {
    is_reached = span.has(nip.at)
      and not from.has(nip.at)
      and is_on_leg(nip, leg, mechanism.layout)
      and is_closed(nip, mechanism.open_rollers())
    holds(grips, nip) == (holds(old grips, nip) or is_reached)
  }

  for_closed_rollers(mechanism, leg, span, skipped: from, offer: grip => {
    account = if grip.at > from.head { span.head - length } else { span.tail }
    add_grip(edit grips, Grip { ..grip, account })
  })
}

// Offers a grip for each of a leg's closed rollers that's within one span, and not within another
// that's skipped. The caller gives it its account.
inline fn for_closed_rollers(
  mechanism: Mechanism,
  leg: Leg,
  span: Span,
  skipped: Span?,
  offer: fn(Grip),
) {
  for number, roller in mechanism.layout.rollers {
    if roller.track != leg.track { continue }

    at = leg.to_line(roller.at)
    if skipped is some(other) and other.tail <= at <= other.head { continue }
    if span.tail <= at <= span.head and not mechanism.is_open(number) {
      is_one_way = roller.kind is not :plain
      offer(Grip { roller: number, at, account: 0, is_forward: leg.is_forward, is_one_way })
    }
  }
}
