import ./layout { Gate, Track }

// Track 0 leads by a gate to track 1, which has a wall ahead, or to tray 1. An edge that backs out
// of track 1 goes into track 2, and from there onto the end of track 0.
fn bench() -> Mechanism {
  Mechanism(Layout {
    tracks: [
      Track { length: 1000, ahead: :gate(0) },
      Track { length: 2000, ahead: :wall, behind: :into(2) },
      Track { length: 3000, ahead: :back_into(0) },
    ],
    rollers: [],
    motors: [],
    gates: [Gate { off: :into(1), on: :tray(1), swing_time: 1 }],
    tray_count: 2,
  })
}

fn Route.move_to(edit self, mechanism: Mechanism, tail: Int, head: Int) {
  span = Span { tail, head }
  @reach_head(mechanism, span)
  @reach_tail(mechanism, span)
  if @obstacle_met(mechanism, span) is some(met) { fail met }
  @trim(span)
}

fn Route.tracks(self) -> List<Int> { @legs.map(leg => leg.track) }
fn on(track: Int, at: Int) -> Spot { :on_track(TrackSpot { track, at }) }

test "a sheet covers its edges and what's between them, across a joint" {
  mechanism = bench()
  var route = Route(mechanism.layout, 0, 0)
  expect route.spot_at(-1) == :over_tray(0)
  route.move_to(mechanism, 800, 1300)

  span = Span { tail: 800, head: 1300 }
  expect route.covers(span, 0, 800) and route.covers(span, 1, 300)
  expect not route.covers(span, 0, 799) and not route.covers(span, 1, 301)
  expect not route.covers(span, 2, 900)
  expect route.spot_at(800) == on(0, 800) and route.spot_at(1300) == on(1, 300)
}

test "a sheet that reverses before its tail is clear goes back the way that it came" {
  mechanism = bench()
  var route = Route(mechanism.layout, 0, 0)
  route.move_to(mechanism, 1000, 1500)
  route.move_to(mechanism, 400, 900)
  expect route.tracks() == [0]
}

test "a sheet that reverses after its tail is clear takes the loop, tail first" {
  mechanism = bench()
  var route = Route(mechanism.layout, 0, 0)
  route.move_to(mechanism, 1001, 1501)
  route.move_to(mechanism, 900, 1400)
  expect route.tracks() == [2, 1] and route.spot_at(900) == on(2, 100)

  route.move_to(mechanism, -2100, -1600)
  expect route.tracks() == [0, 2] and route.spot_at(-2100) == on(0, 900)
}

test "an edge stops at a wall or a swinging gate" {
  var mechanism = bench(), route = Route(mechanism.layout, 0, 0)
  expect route.move_to(mechanism, 2500, 3000) fails :wall(1)

  route = Route(mechanism.layout, 0, 0)
  mechanism.set_gate(0, true)
  expect route.move_to(mechanism, 500, 1000) fails :gate(0)
}

test "a gate is read when an edge reaches it, and again if the edge draws back" {
  var mechanism = bench(), route = Route(mechanism.layout, 0, 0)
  route.move_to(mechanism, 600, 1100)
  mechanism.set_gate(0, true)
  _ = mechanism.tick()
  route.move_to(mechanism, 700, 1200)
  expect route.spot_at(1200) == on(1, 200)

  route.move_to(mechanism, 400, 900)
  route.move_to(mechanism, 700, 1200)
  expect route.spot_at(1200) == :over_tray(1)
}

test "sheets that face opposite ways on a track overlap if they share a spot" {
  forward = Leg { track: 0, start: 0, length: 1000, is_forward: true }
  backward = Leg { track: 0, start: 5000, length: 1000, is_forward: false }
  span = Span { tail: -50, head: 400 }
  expect forward.overlaps(span, backward, Span { tail: 4000, head: 5600 })
  expect not forward.overlaps(span, backward, Span { tail: 4000, head: 5599 })
  expect not forward.overlaps(span, Leg { ..forward, track: 1 }, span)
}
