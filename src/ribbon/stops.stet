// Where a ribbon's edges stop in a millisecond, by the steps in README.md's "Where an edge stops".
// Four spans have the same names throughout:
// - `from` is where the edges were.
// - `goal` is where the grips have put them.
// - `limit` is the goal, but with any edge that's caught at the stopped roller that catches it.
// - `to` is where they stop.

part of ribbon

// Moves the edges toward their goal. It fails if one meets a wall or a swinging gate.
fn Ribbon.move_to(edit self, mechanism: Mechanism, goal: Span) fails Cause {
  proved require places_edges(@grips, goal, @length) and agree(@grips, goal, @length, @slack)

  spec layout = mechanism.layout
  spec was_whole = (old @route).is_on(layout) and (old @route).surrounds(old @span)
  claim if fails cause {
    cause is :hit_wall(_) | :hit_gate(_) and @grips == old @grips
  }

  claim has_same_nips(@grips, old @grips)
  claim if succeeds { agree(@grips, @span, @length, @slack) }
  claim if succeeds and was_whole { @route.is_on(layout) and @route.surrounds(@span) }

  claim if fails cause and was_whole { @lies_right_for(cause, layout) }

  // Where the paper lay before and still lies, it's on the same rollers.
  claim every nip: Nip {
    if succeeds and was_whole and @span.has(nip.at) and (old @span).has(nip.at) {
      is_on_route(nip, @route.legs, layout) == is_on_route(nip, old @route.legs, layout)
    }
  }

  // Only a stopped roller keeps an edge from where its grip puts it, and does if the slack allows.
  spec was_held = was_whole
    and are_let_go(old @grips, old @length)
    and every grip in old @grips { (old @span).has(grip.at) }
  claim if fails and was_held { @is_cut_short(old @span, goal, mechanism) }
  claim if succeeds and was_held { @lies_by_grips(old @span, mechanism) }
  claim if succeeds and was_held and @span.meets(old @span) {
    passes_no_stop(old @span, @span, @route.legs, @grips, @length, @slack, mechanism)
  }

  // The other edge can only be brought back as far as the last rollers that it left.
  claim if succeeds and was_held {
    every i, grip in @grips {
      if @span.has(grip.at) {
        grip.is_at_rest_from((old @grips)[i], goal.tail, goal.head, @length)
      }
    }
  }

  claim every position: Int {
    if succeeds and was_held and @span.has(position) { is_in_reach(position, old @grips, @length) }
  }

  // 1. Each edge sets out for its goal, by the way that the gates are set.
  from = @span
  @route.reach_head(mechanism, goal)
  @route.reach_tail(mechanism, goal)
  proof extending_keeps_nips(old @route, @route, from, layout)

  // 2. A stopped roller catches it.
  limit = catch_edges(from, goal, @route, @grips, @length, @slack, mechanism)

  // 3. An edge that meets a wall or a swinging gate goes right up to it, and the other keeps pace.
  // 4. Otherwise, one that leaves its last roller as the other is caught rests against that roller.
  hit = @route.obstacle_met(mechanism, limit)
  to = if hit is not none {
    stop_at_obstacle(from, goal, limit, @route)
  } else {
    rest_on_last(edit @grips, from, limit, @length)
  }

  spec reached = @route
  @route.trim(to)
  proof keeps_stops(reached, @route, to, mechanism)
  @span = to
  prove if was_whole { reached.is_on(layout) and @route.is_on(layout) }

  match hit {
    some(:wall(track)) => fail :hit_wall(track)
    some(:gate(gate)) => fail :hit_gate(gate)
    none => {}
  }
}

// Returns the edges' limit. Each is caught by the first stopped roller that it comes to, unless
// that would leave a bow beyond the slack.
fn catch_edges(
  from: Span,
  goal: Span,
  route: Route,
  grips: [Grip],
  length: Int,
  slack: Int,
  mechanism: Mechanism,
) -> Span {
  claim is_limit(result, from, goal, route.legs, mechanism)
  claim if route.is_on(mechanism.layout) {
    passes_no_stop(from, result, route.legs, grips, length, slack, mechanism)
  }

  claim every at: Int {
    if route.is_on(mechanism.layout) and has_stop_at(at, route.legs, mechanism) {
      not (goal.tail < result.tail < at < from.tail)
        and not (from.head < at < result.head < goal.head)
    }
  }

  // So being caught doesn't damage the sheet.
  claim if places_edges(grips, goal, length)
      and agree(grips, goal, length, slack)
      and from.head - from.tail >= length - slack {
    agree(grips, result, length, slack)
  }

  var limit = first_stopped_rollers(from, goal, route, mechanism)
  if limit == goal { return goal }

  if grips.any(grip => limit.tail - grip.account > slack) { limit.tail = goal.tail }
  if grips.any(grip => grip.account + length - limit.head > slack) { limit.head = goal.head }
  limit
}

// An edge only comes to a roller on its way out, since those that it goes back through already hold
// the sheet.
fn first_stopped_rollers(from: Span, goal: Span, route: Route, mechanism: Mechanism) -> Span {
  spec legs = route.legs
  spec is_whole = route.is_on(mechanism.layout)
  claim is_limit(result, from, goal, legs, mechanism)
  claim every at: Int {
    if is_whole and has_stop_at(at, legs, mechanism) { not is_passed(at, from, result) }
  }

  var limit = goal
  for leg in route.legs {
    if not leg.is_entered(from, limit) { continue }

    spec earlier = limit
    for number, roller in mechanism.layout.rollers {
      invariant earlier.tail <= limit.tail and limit.head <= earlier.head
      invariant every other in 0..number {
        every at: Int {
          if is_stop(other, at, leg, mechanism) { not is_passed(at, from, limit) }
        }
      }

      if roller.track != leg.track { continue }

      at = leg.to_line(roller.at)
      if from.head < at < limit.head and mechanism.catches_edges(number) { limit.head = at }
      if limit.tail < at < from.tail and mechanism.catches_edges(number) { limit.tail = at }
    }
  }

  limit
}

// Returns where the edges stop when one or both have met the obstacle that the route ends at.
fn stop_at_obstacle(from: Span, goal: Span, limit: Span, route: Route) -> Span {
  spec is_tail_free = route.passes_tail(limit)
  spec is_head_free = route.passes_head(limit)
  proved require not (is_tail_free and is_head_free)
  proved require limit.tail == goal.tail or goal.tail < limit.tail < from.tail
  proved require limit.head == goal.head or from.head < limit.head < goal.head
  proved require route.carries(from)

  claim (is_tail_free or result.tail == route.extent().tail)
    and (is_head_free or result.head == route.extent().head)
  claim if is_tail_free {
    (gone, way) = (from.tail - result.tail, from.tail - goal.tail)
    is_share(gone, way, result.head - from.head, goal.head - from.head)
      or (goal.tail < limit.tail
        and result.tail == limit.tail
        and is_under_share(gone, way, result.head - from.head, goal.head - from.head))
  }

  claim if is_head_free {
    (gone, way) = (result.head - from.head, goal.head - from.head)
    is_share(gone, way, from.tail - result.tail, from.tail - goal.tail)
      or (limit.head < goal.head
        and result.head == limit.head
        and is_under_share(gone, way, from.tail - result.tail, from.tail - goal.tail))
  }

  // So it's no more bowed or stretched than it was, or than it would have been.
  spec was = from.head - from.tail
  claim min(was, limit.head - limit.tail)
    <= result.head - result.tail
    <= max(was, goal.head - goal.tail)

  var to = Span { tail: route.start(), head: route.end() }
  if not route.ends_at_tail(limit) {
    to.tail =
      keep_pace(from.tail, goal.tail, limit.tail, to.head - from.head, goal.head - from.head)
  } else if not route.ends_at_head(limit) {
    to.head =
      keep_pace(from.head, goal.head, limit.head, from.tail - to.tail, from.tail - goal.tail)
  }

  to
}

// Returns where one edge stops when the other has only gone `part` of its `whole` way. It goes the
// same share of its own way, rounded toward where it was, unless it's caught before it gets there.
fn keep_pace(from: Int, goal: Int, limit: Int, part: Int, whole: Int) -> Int {
  proved require 0 <= part <= whole

  share = share_of(goal - from, part, whole)
  is_caught_first = (limit - from).abs() < share.abs()
  if is_caught_first { limit } else { from + share }
}

fn share_of(way: Int, part: Int, whole: Int) -> Int {
  proved require 0 <= part <= whole

  claim is_share(result, way, part, whole)

  // Two edges that keep pace draw apart, or together, no further than if both went all the way.
  claim min(0, whole + way) <= part + result <= max(0, whole + way)
  claim min(0, whole - way) <= part - result <= max(0, whole - way)

  way * part / whole
}

// Returns where the sheet lies if one edge has passed its last rollers as the other was caught.
// Only they could keep the bow, so that edge rests on them, or else the sheet lies flat.
fn rest_on_last(edit grips: [Grip], from: Span, limit: Span, length: Int) -> Span {
  require not grips.is_empty()

  spec rear = (old grips)[0]
  spec front = (old grips)[old grips.size - 1]
  claim has_same_nips(grips, old grips)
  claim min(from.tail, limit.tail) <= result.tail <= limit.tail
  claim limit.head <= result.head <= max(from.head, limit.head)
  claim every slack: Int {
    if agree(old grips, limit, length, slack) { agree(grips, result, length, slack) }
  }

  // Each edge is where its grip put it, or was caught on its way out.
  spec is_sound = are_let_go(old grips, length)
    and (every grip in old grips { from.has(grip.at) })
    and (limit.tail == rear.account or rear.account < limit.tail < from.tail)
    and (limit.head == front.account + length or from.head < limit.head < front.account + length)

  claim if is_sound {
    min(rear.account, rear.at) <= result.tail
      and result.head <= max(front.account + length, front.at)
  }

  claim result.tail == limit.tail or (result.head == limit.head and from.tail <= result.tail)
  claim result.head == limit.head or result.head <= from.head
  claim if is_sound and result == limit { grips == old grips }
  claim if is_sound and result != limit {
    are_as_one(old grips) and limit.head - limit.tail < length and not limit.has(rear.at)
  }

  claim if is_sound and not result.has(rear.at) {
    result.head == result.tail + length and every grip in grips { not result.has(grip.at) }
  }

  claim if is_sound and result.has(rear.at) {
    (result.tail == grips[0].account or rear.account < result.tail < from.tail)
      and (result.head == grips[grips.size - 1].account + length
        or from.head < result.head < front.account + length)
      and every i, grip in grips {
        result.has(grip.at)
          and grip.is_at_rest_from((old grips)[i], rear.account, front.account + length, length)
      }
  }

  (first, last) = (grips[0].at, grips[grips.size - 1].at)
  if limit.head - limit.tail >= length { return limit }  // There's no bow to keep.

  // The tail has just passed the last rollers, with the head caught.
  if from.tail <= last < limit.tail {
    tail = max(last, limit.head - length)
    set_accounts(edit grips, tail)
    return Span { ..limit, tail }
  }

  // The same for the head, with the tail caught.
  if limit.head < first <= from.head {
    head = min(first, limit.tail + length)
    set_accounts(edit grips, head - length)
    return Span { ..limit, head }
  }

  limit
}

// Whether each edge is where its nearest grip puts it, or has come to a stopped roller. Paper that
// has left all its grips is flat.
spec fn Ribbon.lies_by_grips(self, from: Span, mechanism: Mechanism) -> Bool {
  if @grips.all(grip => not @span.has(grip.at)) {
    return @span.head == @span.tail + @length and @grips.all(grip => grip.account == @span.tail)
  }

  @grips.all(grip => @span.has(grip.at) and from.has(grip.at))
    and (@span.tail == @grips[0].account
      or (@span.tail < from.tail and has_stop_at(@span.tail, @route.legs, mechanism)))
    and (@span.head == @grips[@grips.size - 1].account + @length
      or (from.head < @span.head and has_stop_at(@span.head, @route.legs, mechanism)))
}

// Whether an edge that has met something was going at least that far, and one that hasn't has gone
// the same share of its own way, or been caught short of that by a stopped roller.
spec fn Ribbon.is_cut_short(self, from: Span, goal: Span, mechanism: Mechanism) -> Bool {
  opaque

  (tail_gone, tail_way) = (from.tail - @span.tail, from.tail - goal.tail)
  (head_gone, head_way) = (@span.head - from.head, goal.head - from.head)
  is_tail_right = if @route.passes_tail(@span) {
    is_share(tail_gone, tail_way, head_gone, head_way)
      or (is_under_share(tail_gone, tail_way, head_gone, head_way)
        and has_stop_at(@span.tail, @route.legs, mechanism))
  } else {
    0 < tail_gone <= tail_way
  }

  is_tail_right
    and if @route.passes_head(@span) {
      is_share(head_gone, head_way, tail_gone, tail_way)
        or (is_under_share(head_gone, head_way, tail_gone, tail_way)
          and has_stop_at(@span.head, @route.legs, mechanism))
    } else {
      0 < head_gone <= head_way
    }
}

spec fn is_under_share(gone: Int, way: Int, part: Int, whole: Int) -> Bool {
  0 < gone and gone * whole < way * part
}

// Whether `gone` is to `way` as `part` is to `whole`, when it's rounded toward 0.
spec fn is_share(gone: Int, way: Int, part: Int, whole: Int) -> Bool {
  min(0, way) <= gone <= max(0, way)
    and gone.abs() * whole <= way.abs() * part < (gone.abs() + 1) * whole
}

// Whether a stopped roller is at a position on a route.
spec fn has_stop_at(position: Int, legs: [Leg], mechanism: Mechanism) -> Bool {
  opaque

  any leg in legs {
    any number in 0..mechanism.layout.rollers.size { is_stop(number, position, leg, mechanism) }
  }
}

spec fn is_stop(number: Int, position: Int, leg: Leg, mechanism: Mechanism) -> Bool {
  roller = mechanism.layout.rollers.get(number) else return false
  roller.track == leg.track
    and position == leg.position_of(roller.at)
    and mechanism.open_rollers().get(number) == false
    and mechanism.drives_nothing(number)
}

// Whether each edge's limit is its goal, or else a stopped roller on its way there.
spec fn is_limit(limit: Span, from: Span, goal: Span, legs: [Leg], mechanism: Mechanism) -> Bool {
  is_tail_caught = goal.tail < limit.tail < from.tail and has_stop_at(limit.tail, legs, mechanism)
  is_head_caught = from.head < limit.head < goal.head and has_stop_at(limit.head, legs, mechanism)
  (limit.tail == goal.tail or is_tail_caught) and (limit.head == goal.head or is_head_caught)
}

spec fn is_passed(position: Int, from: Span, to: Span) -> Bool {
  to.tail < position < from.tail or from.head < position < to.head
}

// Whether an edge only passes stopped rollers if the first would leave a bow beyond the slack.
spec fn passes_no_stop(
  from: Span,
  to: Span,
  legs: [Leg],
  grips: [Grip],
  length: Int,
  slack: Int,
  mechanism: Mechanism,
) -> Bool {
  opaque

  every passed: Int {
    if has_stop_at(passed, legs, mechanism) {
      (if to.tail < passed < from.tail {
        any first in passed..from.tail {
          has_stop_at(first, legs, mechanism) and grips.any(grip => first - grip.account > slack)
        }
      })
        and if from.head < passed < to.head {
          any first in from.head + 1..=passed {
            has_stop_at(first, legs, mechanism)
              and grips.any(grip => grip.account + length - first > slack)
          }
        }
    }
  }
}
