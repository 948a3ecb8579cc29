// A length of paper in the path, and what a millisecond does to it. It's one sheet, or the sheets
// of a double feed, which cling together and move as one. `Ribbon.advance` gives the order of the
// work, and the parts say which rollers hold the paper, where its edges stop and how it lands.

part ribbon/holding, ribbon/landing, ribbon/lemmas, ribbon/stops

import ./blame { Cause, blames_rightly, find_damage }
import ./faults { Losses }
import ./grips {
  Grip, Nip, add_grip, agree, are_as_one, are_let_go, close_grip, has_no_new_account, has_same_nips,
  holds, is_in_order, is_in_reach, is_outer_twin, let_go, places_edges, pull_through, set_accounts,
  span_of, start_in_agreement,
}
import ./layout { Layout, Sensor }
import ./mechanism { Mechanism }
import ./route { Leg, Route, Span, Spot }

// One sheet's part of a ribbon, as how far along the paper its edges are from the ribbon's head.
pub data Layer { head: Int, tail: Int }

pub type Ribbon {
  pub readonly length: Int,
  pub readonly slack: Size,
  pub readonly span: Span,
  pub readonly route: Route,
  // Every roller that's on the paper and isn't open, until it jams. A ribbon with none has jammed
  // or landed, or else lies in an open roller.
  pub readonly grips: List<Grip>,
}
  // Paper is never squeezed or stretched by more than its slack, even in a jam.
  claim (@span.head - @span.tail - @length).abs() <= @slack
  // Its route has all the tracks between its edges, and no others. Sensors and doors go by that.
  claim @route.carries(@span) and @route.is_trimmed_to(@span)

// Paper that's still in a tray, with its head in the tray's pick roller.
pub fn Ribbon.new(
  mechanism: Mechanism,
  tray: Int,
  roller: Int,
  length: Int,
  slack: Size,
) -> Ribbon {
  claim if mechanism.layout.rollers[roller].kind is :pick(_)
      and not mechanism.open_rollers()[roller]
      and length >= 0 {
    result.has_true_grips(mechanism)
  }

  layout = mechanism.layout
  Ribbon {
    length,
    slack,
    span: Span { tail: -length, head: 0 },
    route: Route(layout, tray, layout.rollers[roller].track),
    grips: [Grip { roller, at: 0, account: -length, is_one_way: true }],
  }
}

// Where a grip's account would be after a millisecond, if only its own roller moved the paper.
spec fn driven(grip: Grip, mechanism: Mechanism, losses: Losses) -> Int {
  if mechanism.drives_nothing(grip.roller) { return grip.account }

  travel = losses.get(grip.roller)?.kept_speed else mechanism.turning_speed(grip.roller)
  if grip.is_forward { grip.account + travel } else { grip.account - travel }
}

// Whether a roller has moved the paper just as far as it drove it, which would have put its account
// at `own`. If not, the paper was pulled forward through it, or an edge that it fed out rests on
// it.
spec fn keeps_account(grip: Grip, own: Int, length: Int) -> Bool {
  is_at_tail = grip.account == grip.at
  is_at_head = grip.account + length == grip.at
  if not grip.is_coasting {
    return grip.account == own
      or (is_at_tail and own > grip.account)
      or (is_at_head and own < grip.account)
  }

  is_dragged = if grip.is_forward { grip.account > own } else { grip.account < own }
  grip.is_one_way and (is_dragged or is_at_tail or is_at_head)
}

spec fn is_driven_from(
  grip: Grip,
  was: [Grip],
  length: Int,
  mechanism: Mechanism,
  losses: Losses,
) -> Bool {
  any earlier in was {
    earlier.nip() == grip.nip() and keeps_account(grip, driven(earlier, mechanism, losses), length)
  }
}

// Whether each grip follows from one of a millisecond ago and its roller's speed, or else belongs
// to a roller that has just been reached, and has taken an edge as it found it.
pub spec fn Ribbon.follows(self, was: Ribbon, mechanism: Mechanism, losses: Losses) -> Bool {
  opaque

  every i, grip in @grips {
    if was.span.has(grip.at) {
      is_outer_twin(@grips, i, @length)
        or is_driven_from(grip, was.grips, @length, mechanism, losses)
    } else {
      is_fresh(grip, was.span, @span, @length)
    }
  }
}

// Whether each edge that has come to stopped rollers is right at the first of them, unless that
// would have left a bow beyond the slack.
spec fn Ribbon.heeds_stopped_rollers(self, from: Span, mechanism: Mechanism) -> Bool {
  opaque

  every passed in @grips {
    is_past_head = from.head < passed.at < @span.head
    is_past_tail = @span.tail < passed.at < from.tail
    if mechanism.drives_nothing(passed.roller) and (is_past_head or is_past_tail) {
      any first in @grips {
        mechanism.drives_nothing(first.roller) and any other in @grips {
          if is_past_head {
            from.head < first.at and other.account + @length - first.at > @slack
          } else {
            first.at < from.tail and first.at - other.account > @slack
          }
        }
      }
    }
  }
}

// Whether paper that has hit a wall or a gate has an edge right at it, and none past it. With any
// other cause, or with no jam, both edges have somewhere to go.
pub spec fn Ribbon.lies_right_for(self, cause: Cause?, layout: Layout) -> Bool {
  opaque

  @route.is_on(layout) and match cause {
    some(:hit_wall(track)) => @route.is_against(:wall(track), @span, layout)
    some(:hit_gate(gate)) => @route.is_against(:gate(gate), @span, layout)
    else => @route.surrounds(@span)
  }
}

// Moves the paper for a millisecond, and returns its landing if it has left the path. After a
// landing or a jam it can't be moved again.
pub fn Ribbon.advance(edit self, mechanism: Mechanism, losses: Losses) -> Landing? fails Cause {
  // No roller under the paper is missed, and none is counted that isn't there.
  claim if succeeds and (old self).has_true_grips(mechanism) { @has_true_grips(mechanism) }

  // Each moves it at its own speed, and each edge goes with the roller that's nearest to it.
  claim if (old self).has_true_grips(mechanism) { @follows(old self, mechanism, losses) }
  claim if succeeds and (old self).has_true_grips(mechanism) {
    @grips.is_empty() or places_edges(@grips, @span, @length)
  }

  // No edge is pushed into a stopped roller while the paper could bow instead. The spans always
  // meet, since no sheet is as short as a millisecond's travel.
  claim if succeeds and (old self).has_true_grips(mechanism) and @span.meets(old @span) {
    @heeds_stopped_rollers(old @span, mechanism)
  }

  // An edge goes right up to what it hits, and the other keeps pace. Damaged paper doesn't move.
  claim if fails cause and (old self).has_true_grips(mechanism) {
    @lies_right_for(cause, mechanism.layout)
  }

  claim if fails :hit_wall(_) | :hit_gate(_) and (old self).has_true_grips(mechanism) {
    not @grips.is_empty() and @is_cut_short(old @span, span_of(@grips, @length), mechanism)
  }

  claim if fails :crumpled(_) | :torn(_) { @span == old @span }

  // Paper only escapes damage while all the rollers on it agree to within its slack.
  claim if succeeds or fails :hit_wall(_) | :hit_gate(_) | :stranded {
    every a in @grips {
      every b in @grips { a.account - b.account <= @slack }
    }
  }

  claim if succeeds { @agrees_with_head() }

  // It's only damaged if two of them don't.
  claim if fails :crumpled(_) | :torn(_) {
    any a in @grips {
      any b in @grips { a.account - b.account > @slack }
    }
  }

  // And then the jam names the right two.
  claim if fails cause and cause is :crumpled(_) | :torn(_) {
    blames_rightly(cause, @grips, @slack)
  }

  // Paper that no roller holds stays as it lies. Once it has moved, it lands or is stranded just if
  // it's in no roller at all, open or not.
  claim if (old @grips).is_empty() { succeeds and result is none and self == old self }
  claim if (succeeds or fails :stranded)
      and (old self).has_true_grips(mechanism)
      and not (old @grips).is_empty() {
    (succeeds and result is none) == any nip: Nip {
      @span.has(nip.at) and is_on_route(nip, @route.legs, mechanism.layout)
    }
  }

  if @grips.is_empty() { return none }  // It waits for an open roller to close.

  spec was_true = (old self).has_true_grips(mechanism)
  drive(edit @grips, mechanism, losses)
  pull_through(edit @grips)
  spec pulled = @grips
  let_go(edit @grips, @length)
  prove every grip in @grips {
    if was_true { holds(old @grips, grip.nip()) and @span.has(grip.at) }
  }

  prove if was_true { @follows(old self, mechanism, losses) }
  if find_damage(@grips, @slack) is some(damage) { fail damage }

  from = @span
  @move_to(mechanism, span_of(@grips, @length))
  spec moved = self

  // The rollers still under the paper hold it as they drove it, unless an edge rests on them.
  prove if was_true {
    is_in_order(@grips) and @grips.all(grip => from.has(grip.at))
  }

  prove every nip: Nip {
    if was_true and @span.has(nip.at) { holds(@grips, nip) == holds(old @grips, nip) }
  }

  prove every grip in @grips {
    if was_true and @span.has(grip.at) {
      pulled.any(was => grip.is_kept_or_rested_on(was, @length))
        and is_driven_from(grip, old @grips, @length, mechanism, losses)
    }
  }

  @hand_over(mechanism, from)
  proof stops_take_hold(moved, self, from, mechanism)
  if not @grips.is_empty() or @is_in_open_roller(mechanism) { return none }
  @landing() else fail :stranded
}

// Turns each roller for a millisecond.
fn drive(edit grips: [Grip], mechanism: Mechanism, losses: Losses) {
  claim has_same_nips(grips, old grips)
  claim every i, grip in grips { grip.account == driven((old grips)[i], mechanism, losses) }

  for edit grip in grips {
    var speed = mechanism.driving_speed(grip.roller)
    if speed != 0 and losses.get(grip.roller) is some(loss) { speed = loss.kept_speed }
    grip.account += if grip.is_forward { speed } else { -speed }
  }
}

// Whether a crumple or a tear names the two rollers that did it. With any other cause, or with no
// jam, they all have to agree to within the slack.
pub spec fn Ribbon.bears_out(self, cause: Cause?) -> Bool {
  opaque

  if cause is some(damage) and damage is :crumpled(_) | :torn(_) {
    return blames_rightly(damage, @grips, @slack)
  }

  (cause is not none or @agrees_with_head()) and every a in @grips {
    every b in @grips { a.account - b.account <= @slack }
  }
}

// Whether a roller could close in agreement with the head, and be within the slack of the others.
spec fn Ribbon.agrees_with_head(self) -> Bool {
  every grip in @grips { (grip.account + @length - @span.head).abs() <= @slack }
}

// Converts a distance behind the head to a position on the route. Any bow is spread evenly.
fn Ribbon.position_at(self, distance: Int) -> Int {
  require 0 <= distance <= @length

  along_path = distance.mul_div(@span.head - @span.tail, @length, :half_even)
    else panic("it's within the span")
  @span.head - along_path
}

// Returns where the paper is at a distance behind its head.
pub fn Ribbon.spot_at(self, distance: Int) -> Spot { @route.spot_at(@position_at(distance)) }

// Returns whether a roller is between the edges of one of the sheets.
pub fn Ribbon.is_in_roller(self, layer: Layer, roller: Int) -> Bool {
  (tail, head) = (@position_at(layer.tail), @position_at(layer.head))
  @grips.any(grip => grip.roller == roller and tail <= grip.at <= head)
}

// Returns whether the paper is over a spot on a track.
pub fn Ribbon.covers(self, track: Int, at: Int) -> Bool { @route.covers(@span, track, at) }

pub spec fn Ribbon.lies_over(self, sensor: Sensor) -> Bool {
  any leg in @route.legs {
    leg.track == sensor.track and @span.has(leg.position_of(sensor.at))
  }
}

// Whether some spot on a track is under both.
pub spec fn Ribbon.shares_a_spot(self, other: Ribbon) -> Bool {
  any leg in @route.legs {
    any theirs in other.route.legs { leg.shares_a_spot(@span, theirs, other.span) }
  }
}

pub fn Ribbon.touches(self, other: Ribbon) -> Bool {
  claim result == @shares_a_spot(other)

  @route.legs.any(leg => other.route.legs.any(theirs => leg.overlaps(@span, theirs, other.span)))
}

// Whether any track that the paper lies on is behind a door.
pub spec fn Ribbon.is_behind(self, layout: Layout, door: Int) -> Bool {
  any leg in @route.legs {
    layout.tracks.get(leg.track) is some(track) and track.door == door
  }
}

// Returns the door of each track that the paper lies on, so one may be there twice.
pub fn Ribbon.doors(self, layout: Layout) -> List<Int> {
  claim every door: Int { result.has(door) == @is_behind(layout, door) }

  @route.legs.map(leg => layout.tracks[leg.track].door)
}
