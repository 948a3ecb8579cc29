fn sound() -> Layout {
  Layout {
    tracks: [Track { length: 1000, ahead: :gate(0) }],
    rollers: [
      Roller { track: 0, at: 0, motor: 0, kind: :pick(0) },
      Roller { track: 0, at: 1000, motor: 0 },
    ],
    sensors: [Sensor { track: 0, at: 1000 }],
    motors: [Motor {}],
    gates: [Gate { off: :tray(1), on: :into(0) }],
    tray_count: 2,
  }
}

fn complaint(layout: Layout) -> Text {
  layout.check() catch e { return e.message() }
  "none"
}

expect complaint(sound()) == "none"

test "counts have to be in range" {
  count = each(-1, max_count + 1)
  message = "the layout has a count of trays or doors that's out of range"
  expect complaint(Layout { ..sound(), tray_count: count }) == message
  expect complaint(Layout { ..sound(), door_count: count }) == message
}

test "a flawed track is named" {
  (track, flaw) = each(
    (Track { length: min_track_length - 1, ahead: :wall }, Flaw.bad_length),
    (Track { length: max_length + 1, ahead: :wall }, Flaw.bad_length),
    (Track { length: 1000, ahead: :into(2) }, Flaw.bad_way),
    (Track { length: 1000, ahead: :tray(2) }, Flaw.bad_way),
    (Track { length: 1000, ahead: :gate(1) }, Flaw.bad_way),
    (Track { length: 1000, ahead: :wall, behind: :back_into(-1) }, Flaw.bad_way),
    (Track { length: 1000, ahead: :wall, door: 1 }, Flaw.no_such_door),
  )

  var layout = sound()
  layout.tracks.push(track)
  expect complaint(layout) == "track 1 {flaw.words}"
}

test "a flawed roller is named" {
  (roller, flaw) = each(
    (Roller { track: 2, at: 0, motor: 0 }, Flaw.off_track),
    (Roller { track: 0, at: 1001, motor: 0 }, Flaw.off_track),
    (Roller { track: 0, at: 5, motor: 1 }, Flaw.no_such_motor),
    (Roller { track: 0, at: 5, motor: 0, ratio: 10_001 }, Flaw.bad_ratio),
    (Roller { track: 0, at: 5, motor: 0, ratio: -10_001 }, Flaw.bad_ratio),
    (Roller { track: 0, at: 5, motor: 0, ratio: Int.min_value() }, Flaw.bad_ratio),
    (Roller { track: 0, at: 1000, motor: 0 }, Flaw.same_spot),
    (Roller { track: 1, at: 0, motor: 0, kind: :pick(2) }, Flaw.no_such_tray),
    (Roller { track: 1, at: 5, motor: 0, kind: :pick(1) }, Flaw.pick_not_at_start),
    (Roller { track: 1, at: 0, motor: 0, kind: :pick(0) }, Flaw.second_pick),
  )

  var layout = sound()
  layout.tracks.push(Track { length: 1000, ahead: :wall })
  layout.rollers.push(roller)
  expect complaint(layout) == "roller 2 {flaw.words}"
}

test "a flawed gate is named" {
  (gate, flaw) = each(
    (Gate { off: :wall, on: :gate(0) }, Flaw.gate_to_gate),
    (Gate { off: :into(1), on: :wall }, Flaw.bad_way),
    (Gate { off: :wall, on: :wall, swing_time: -1 }, Flaw.negative),
  )

  expect complaint(Layout { ..sound(), gates: [gate] }) == "gate 0 {flaw.words}"
}

test "a flawed sensor or motor is named" {
  expect complaint(Layout { ..sound(), sensors: [Sensor { track: 0, at: -1 }] })
    == "sensor 0 isn't on a track"
  expect complaint(Layout { ..sound(), motors: [Motor { acceleration: -1 }] })
    == "motor 0 has a negative acceleration or swing time"
}

test "the largest counts and the longest track are accepted" {
  var layout = Layout { ..sound(), tray_count: max_count, door_count: max_count }
  layout.tracks[0].length = max_length
  expect complaint(layout) == "none"
}

// A number that got through would later be used as an index, and abort the caller.
test "a way is accepted just if what it leads to exists, wherever it is" {
  n = each(-1..=2)
  (way, count) = each((Way.into(n), 1), (Way.back_into(n), 1), (Way.tray(n), 2), (Way.gate(n), 1))
  place = each(0..4)
  var layout = sound()
  match place {
    0 => layout.tracks[0].ahead = way
    1 => layout.tracks[0].behind = way
    2 => layout.gates[0].off = way
    else => layout.gates[0].on = way
  }

  is_gate_to_gate = place >= 2 and way is :gate(_)
  expect (complaint(layout) == "none") == (0 <= n < count and not is_gate_to_gate)
}

test "no part may name another by a negative number" {
  var layout = sound()
  flaw = each(Flaw.no_such_door, Flaw.no_such_motor, Flaw.no_such_tray, Flaw.off_track)
  match flaw {
    :no_such_door => layout.tracks[0].door = -1
    :no_such_motor => layout.rollers[0].motor = -1
    :no_such_tray => layout.rollers[0].kind = :pick(-1)
    else => layout.rollers[0].track = -1
  }

  expect complaint(layout).ends_with(flaw.words)
}

test "any description can be checked without a panic" (layout: Layout) {
  expect not complaint(layout).is_empty()
}
