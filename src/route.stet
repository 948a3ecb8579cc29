// The tracks that one sheet lies on, laid end to end as a line. A position on that line grows
// toward the sheet's head, which is the edge that led when it was picked. So a sheet that reverses
// keeps its head and tail, and its positions just get smaller.

import ./layout { Layout, Way }
import ./mechanism { Mechanism }

// The positions of a sheet's two edges. It covers both of them, and everything between.
pub data Span { tail: Int, head: Int }

pub spec fn Span.has(self, position: Int) -> Bool { @tail <= position <= @head }

pub spec fn Span.meets(self, other: Span) -> Bool { @tail <= other.head and other.tail <= @head }

// Where an edge is.
pub type Spot = on_track(TrackSpot) | over_tray(Int)
pub data TrackSpot { track: Int, at: Int }

// What an edge can run into: the wall at an end of a track, or a gate that's swinging.
pub type Obstacle = wall(Int) | gate(Int)

// A track's place on the line. It's forward if the track's end is toward the sheet's head.
pub data Leg { track: Int, start: Int, length: Int, is_forward: Bool }

fn Leg.end(self) -> Int { @start + @length }

// Converts a position on the track to one on the line.
pub fn Leg.to_line(self, at: Int) -> Int {
  if @is_forward { @start + at } else { @end() - at }
}

fn Leg.to_track(self, position: Int) -> Int {
  if @is_forward { position - @start } else { @end() - position }
}

// Returns the lowest and highest positions on the track that a sheet covers.
fn Leg.stretch(self, span: Span) -> (Int, Int) {
  near_tail = @to_track(max(span.tail, @start))
  near_head = @to_track(min(span.head, @end()))
  if @is_forward { (near_tail, near_head) } else { (near_head, near_tail) }
}

// Where a spot on the leg's track is on the line.
pub spec fn Leg.position_of(self, at: Int) -> Int {
  @start + if @is_forward { at } else { @length - at }
}

pub spec fn Leg.meets(self, span: Span) -> Bool {
  @start <= span.head and span.tail <= @start + @length
}

// Returns whether a sheet covers a spot on a track, where it lies on this leg.
pub fn Leg.covers(self, span: Span, track: Int, at: Int) -> Bool {
  @track == track and span.tail <= @to_line(at) <= span.head
}

// Returns whether either edge comes to any new spot on the leg, as a sheet moves.
pub fn Leg.is_entered(self, from: Span, to: Span) -> Bool {
  from.head < min(to.head, @end()) or max(to.tail, @start) < from.tail
}

spec fn Leg.is_covered_at(self, at: Int, span: Span) -> Bool {
  0 <= at <= @length and span.has(@position_of(at))
}

pub spec fn Leg.shares_a_spot(self, span: Span, other: Leg, other_span: Span) -> Bool {
  @track == other.track and any at: Int {
    @is_covered_at(at, span) and other.is_covered_at(at, other_span)
  }
}

// Returns whether two sheets cover any of the same spots, on a leg of each.
pub fn Leg.overlaps(self, span: Span, other: Leg, other_span: Span) -> Bool {
  claim result == @shares_a_spot(span, other, other_span)

  if @track != other.track { return false }

  (low, high) = @stretch(span)
  (other_low, other_high) = other.stretch(other_span)
  spec first = max(low, other_low)
  prove (first <= min(high, other_high))
    == (@is_covered_at(first, span) and other.is_covered_at(first, other_span))

  max(low, other_low) <= min(high, other_high)
}

pub type Route {
  // In order from tail to head. There's always at least one.
  pub readonly legs: List<Leg>,
  // The trays that the edges hang over, beyond the first and the last leg.
  pub readonly tail_tray: Int?,
  pub readonly head_tray: Int? = none,
}
  claim not @legs.is_empty()
  claim every i in 1..@legs.size { @legs[i].start == @legs[i - 1].start + @legs[i - 1].length }

// Whether each leg is a whole track of the layout.
pub spec fn Route.is_on(self, layout: Layout) -> Bool {
  every leg in @legs {
    0 <= leg.track < layout.tracks.size and leg.length == layout.tracks[leg.track].length
  }
}

// Whether the route goes on past an edge, by a track or a tray.
pub spec fn Route.passes_tail(self, span: Span) -> Bool {
  @tail_tray is not none or @extent().tail < span.tail
}

pub spec fn Route.passes_head(self, span: Span) -> Bool {
  @head_tray is not none or span.head < @extent().head
}

pub spec fn Route.surrounds(self, span: Span) -> Bool { @passes_tail(span) and @passes_head(span) }

// Whether neither edge is beyond the route.
pub spec fn Route.carries(self, span: Span) -> Bool {
  (@tail_tray is not none or @extent().tail <= span.tail)
    and (@head_tray is not none or span.head <= @extent().head)
}

// Whether the route ends right at an edge, and the layout has this obstacle there. If it ends at
// both, that's what the head has met, and the tail has met something too.
pub spec fn Route.is_against(self, obstacle: Obstacle, span: Span, layout: Layout) -> Bool {
  is_at_tail = @tail_tray is none and span.tail == @extent().tail
  is_at_head = @head_tray is none and span.head == @extent().head
  if @passes_head(span) { return is_at_tail and @has_at_tail(obstacle, layout) }

  is_at_head
    and @has_at_head(obstacle, layout)
    and (@passes_tail(span) or (is_at_tail and any other: Obstacle { @has_at_tail(other, layout) }))
}

spec fn Route.has_at_head(self, obstacle: Obstacle, layout: Layout) -> Bool {
  last = @legs[@legs.size - 1]
  obstacle.is_at(layout, last.track, by_end: last.is_forward)
}

spec fn Route.has_at_tail(self, obstacle: Obstacle, layout: Layout) -> Bool {
  obstacle.is_at(layout, @legs[0].track, by_end: not @legs[0].is_forward)
}

// Whether this is at an end of a track. A wall may be one that a gate there leads to.
spec fn Obstacle.is_at(self, layout: Layout, track: Int, by_end: Bool) -> Bool {
  found = layout.tracks.get(track) else return false
  way = if by_end { found.ahead } else { found.behind }
  match self {
    :gate(gate) => way == :gate(gate)
    :wall(named) => named == track
      and (way is :wall
        or (way is :gate(gate)
          and layout.gates.get(gate) is some(flap)
          and (flap.off is :wall or flap.on is :wall)))
  }
}

// Whether there's no leg to spare beyond either edge.
pub spec fn Route.is_trimmed_to(self, span: Span) -> Bool {
  @legs.size == 1
    or (span.tail <= @legs[0].start + @legs[0].length and @legs[@legs.size - 1].start <= span.head)
}

pub spec data Extent { tail: Int, head: Int }

pub spec fn Route.extent(self) -> Extent {
  last = @legs[@legs.size - 1]
  Extent { tail: @legs[0].start, head: last.start + last.length }
}

// Whether this is an earlier route, with only some tracks added beyond the ends that had no tray.
pub spec fn Route.extends(self, was: Route) -> Bool {
  (every leg in was.legs { @legs.has(leg) })
    and @extent().tail <= was.extent().tail
    and was.extent().head <= @extent().head
    and (was.tail_tray is none or @tail_tray is not none)
    and (was.head_tray is none or @head_tray is not none)
    and every leg in @legs {
      was.legs.has(leg)
        or (was.head_tray is none and leg.start >= was.extent().head)
        or (was.tail_tray is none and leg.start + leg.length <= was.extent().tail)
    }
}

// The route of a sheet that lies in a tray, with its head at the start of a track, at position 0.
pub fn Route.new(layout: Layout, tray: Int, track: Int) -> Route {
  leg = Leg { track, start: 0, length: layout.tracks[track].length, is_forward: true }
  Route { legs: [leg], tail_tray: tray }
}

pub fn Route.start(self) -> Int { @legs[0].start }
pub fn Route.end(self) -> Int { @legs[@legs.size - 1].end() }

// Returns whether an edge has come to the route's end, with no tray beyond that.
pub fn Route.ends_at_head(self, span: Span) -> Bool { @head_tray is none and span.head >= @end() }
pub fn Route.ends_at_tail(self, span: Span) -> Bool { @tail_tray is none and span.tail <= @start() }

// Adds the tracks that the head has reached, by the way that the gates are set now. A track that's
// already under the sheet stays, so a gate can be moved for the next sheet. If the head comes to an
// obstacle, the route ends at that.
pub fn Route.reach_head(edit self, mechanism: Mechanism, span: Span) {
  claim @passes_head(span) or @beyond_head(mechanism) is :obstacle(_)
  claim @legs[0] == (old @legs)[0] and @tail_tray == old @tail_tray
  claim @extends(old self) and if (old self).is_on(mechanism.layout) { @is_on(mechanism.layout) }

  while @ends_at_head(span) {
    match @beyond_head(mechanism) {
      :obstacle(_) => return
      :tray(tray) => @head_tray = tray
      :track(track, length, by_start) => {
        @legs.push(Leg { track, start: @end(), length, is_forward: by_start })
      }
    }
  }
}

// The same for the tail.
pub fn Route.reach_tail(edit self, mechanism: Mechanism, span: Span) {
  claim @passes_tail(span) or @beyond_tail(mechanism) is :obstacle(_)
  claim @legs.last() == (old @legs).last() and @head_tray == old @head_tray
  claim @extends(old self) and if (old self).is_on(mechanism.layout) { @is_on(mechanism.layout) }

  while @ends_at_tail(span) {
    match @beyond_tail(mechanism) {
      :obstacle(_) => return
      :tray(tray) => @tail_tray = tray
      :track(track, length, by_start) => {
        @legs.insert(0, Leg { track, start: @start() - length, length, is_forward: not by_start })
      }
    }
  }
}

// Returns the obstacle that an edge has come to, if any. If both have, it's the head's.
pub fn Route.obstacle_met(self, mechanism: Mechanism, span: Span) -> Obstacle? {
  if @ends_at_head(span) and @beyond_head(mechanism) is :obstacle(met) { return met }
  if @ends_at_tail(span) and @beyond_tail(mechanism) is :obstacle(met) { return met }
  none
}

fn Route.beyond_head(self, mechanism: Mechanism) -> Beyond {
  claim if result is :obstacle(met) { @has_at_head(met, mechanism.layout) }

  last = @legs[@legs.size - 1]
  exit(mechanism, last.track, by_end: last.is_forward)
}

fn Route.beyond_tail(self, mechanism: Mechanism) -> Beyond {
  claim if result is :obstacle(met) { @has_at_tail(met, mechanism.layout) }

  first = @legs[0]
  exit(mechanism, first.track, by_end: not first.is_forward)
}

// What lies beyond an end of a track. Another track comes with its length, and whether it's entered
// by its start.
type Beyond = obstacle(Obstacle) | tray(Int) | track(Int, Int, Bool)

fn exit(mechanism: Mechanism, track: Int, by_end: Bool) -> Beyond {
  tracks = mechanism.layout.tracks
  var way = if by_end { tracks[track].ahead } else { tracks[track].behind }
  if way is :gate(gate) {
    way = mechanism.way_through(gate) else return :obstacle(:gate(gate))
  }

  match way {
    :wall => :obstacle(:wall(track))
    :into(next) => :track(next, tracks[next].length, true)
    :back_into(next) => :track(next, tracks[next].length, false)
    :tray(tray) => :tray(tray)
    :gate(_) => panic("a checked layout has no gate that leads to a gate")
  }
}

// Forgets the tracks and trays that the sheet has left. If it reverses, it then goes by the layout,
// and not by the way that it came, which is how it gets into a turnover loop.
pub fn Route.trim(edit self, span: Span) {
  claim if (old self).carries(span) { @carries(span) }
  claim if (old self).passes_tail(span) { @passes_tail(span) }
  claim if (old self).passes_head(span) { @passes_head(span) }

  // An end that an edge is at stays as it is.
  spec first = (old @legs)[0]
  spec last = (old @legs)[old @legs.size - 1]
  claim if span.tail == first.start and first.length > 0 {
    @legs[0] == first and @tail_tray == old @tail_tray
  }

  claim if span.head == last.start + last.length and last.length > 0 {
    @legs.last() == last and @head_tray == old @head_tray
  }

  claim @is_trimmed_to(span)
  claim every leg in @legs { (old @legs).has(leg) }
  claim every leg in old @legs {
    if leg.meets(span) { @legs.has(leg) }
  }

  if span.tail > @start() { @tail_tray = none }
  if span.head < @end() { @head_tray = none }
  while @legs.size > 1 and span.tail > @legs[0].end() { @legs.remove(0) }
  while @legs.size > 1 and span.head < @legs[@legs.size - 1].start { _ = @legs.pop() }
}

pub fn Route.covers(self, span: Span, track: Int, at: Int) -> Bool {
  @legs.any(leg => leg.covers(span, track, at))
}

// The position has to be under the sheet.
pub fn Route.spot_at(self, position: Int) -> Spot {
  if @legs.last_where(leg => leg.start <= position <= leg.end()) is some(leg) {
    return :on_track(TrackSpot { track: leg.track, at: leg.to_track(position) })
  }

  tray = if position < @start() { @tail_tray } else { @head_tray }
  :over_tray(tray else panic("a sheet only leaves its tracks to hang over a tray"))
}
