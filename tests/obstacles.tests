// Edges that come to a wall or a swinging gate.

import /paper { Printer }
import /src/feed { Jam }
import /src/layout { Gate, Roller, Sensor, Track, Way }
import /src/stock { Edges }
import ./helpers { blocked_at, mm, on, rig, run, times }

test "a sheet that hits a wall blocks the sensor at the wall" {
  var printer =
    rig([Track { length: 200 * mm, ahead: :wall }], sensors: [Sensor { track: 0, at: 200 * mm }])
  expect run(edit printer, [100], 3000) == [blocked_at(2000)]
  expect printer.jams() == [Jam { sheet: 0, time: 2000, cause: :hit_wall(0) }]
  expect printer.locate(0) == :in_path(Edges { head: on(0, 200 * mm), tail: :over_tray(0) })
}

test "a sheet lies on a track that it only reaches in the jam's millisecond" {
  var printer = rig(
    [Track { length: 199 * mm, ahead: :into(1) }, Track { length: mm, ahead: :wall, door: 1 }],
    sensors: [Sensor { track: 0, at: 199 * mm }],
  )

  expect run(edit printer, [3000], 100) == [blocked_at(67)]
  expect printer.jams() == [Jam { sheet: 0, time: 67, cause: :hit_wall(1) }]
  expect printer.locate(0) == :in_path(Edges { head: on(1, mm), tail: :over_tray(0) })
  expect printer.doors_to_open() == [0, 1]
}

test "a sheet that hits a swinging gate lies right up to it, and on nothing beyond" {
  var printer = rig(
    [
      Track { length: 200 * mm, ahead: :gate(0) },
      Track { length: 100 * mm, ahead: :wall, door: 1 },
    ],
    sensors: [Sensor { track: 0, at: 200 * mm }, Sensor { track: 1, at: 0 }],
    gates: [Gate { off: :into(1), on: :tray(1), swing_time: 500 }],
  )

  expect run(edit printer, [300], 600) == []
  printer.set_gate(0, true)
  expect printer.advance(1000) == [blocked_at(667)]
  expect printer.jams() == [Jam { sheet: 0, time: 667, cause: :hit_gate(0) }]
  expect printer.locate(0) == :in_path(Edges { head: on(0, 200 * mm), tail: :over_tray(0) })
  expect printer.doors_to_open() == [0]
}

test "the tail goes the same share of its way as a head that hits a wall" {
  var printer = rig([Track { length: 400 * mm, ahead: :wall }], rollers: [
    Roller { track: 0, at: 150 * mm, motor: 1 },
    Roller { track: 0, at: 300 * mm, motor: 2 },
  ])

  _ = run(edit printer, [3000, 3000, 3000], 133)
  expect printer.locate(0) == :in_path(Edges { head: on(0, 399 * mm), tail: on(0, 102 * mm) })
  _ = run(edit printer, [3000, 2000, 3000], 10)
  expect printer.jams() == [Jam { sheet: 0, time: 134, cause: :hit_wall(0) }]
  expect printer.locate(0) == :in_path(Edges { head: on(0, 400 * mm), tail: on(0, 102_666) })
}

fn dead_end(sheets: Int) -> Printer {
  rig(
    [Track { length: 100 * mm, ahead: :into(1) }, Track { length: 600 * mm, ahead: :wall }],
    rollers: [
      Roller { track: 1, at: 50 * mm, motor: 1 },
      Roller { track: 1, at: 200 * mm, motor: 1 },
    ],
    sensors: [Sensor { track: 1, at: 0 }],
    sheets: sheets,
  )
}

test "a tail that backs into a wall blocks the sensor there again" {
  var printer = dead_end(1)
  changes = run(edit printer, [100, 100], 4500) + run(edit printer, [0, -300], 1000)
  expect times(changes, 0) == [1000, 3971, 4677] and printer.is_blocked(0)
  expect printer.jams() == [Jam { sheet: 0, time: 4677, cause: :hit_wall(1) }]
  expect printer.locate(0) == :in_path(Edges { head: on(1, 297 * mm), tail: on(1, 0) })
}

test "a sheet that's only touched at the wall piles up in the same millisecond" {
  var printer = dead_end(2)
  _ = run(edit printer, [100, 100], 2000) + run(edit printer, [0, 100], 2500)
  _ = run(edit printer, [100, 0], 1000)  // Sheet 1's head is at the start of track 1.
  _ = run(edit printer, [0, -3000], 100)
  expect printer.jams() == [
    Jam { sheet: 0, time: 5518, cause: :hit_wall(1) },
    Jam { sheet: 1, time: 5518, cause: :piled_up(0) },
  ]
}

// At 3980 ms, a sheet's tail is 1 mm from a swinging gate, and its head is 2 mm from a wall. Motor
// 1 moves the tail, and motor 2 the head.
fn boxed_in() -> Printer {
  var printer = rig(
    [
      Track { length: 100 * mm, ahead: :into(1) },
      Track { length: 300 * mm, ahead: :wall, behind: :gate(0) },
    ],
    rollers: [
      Roller { track: 1, at: 50 * mm, motor: 1 },
      Roller { track: 1, at: 200 * mm, motor: 2 },
    ],
    gates: [Gate { off: :back_into(0), on: :tray(1), swing_time: 500 }],
  )

  _ = run(edit printer, [100, 100, 100], 3980)
  printer.set_gate(0, true)
  printer
}

test "the other edge's share is rounded toward where it was, whichever way it goes" {
  (speed, head) = each((-2000, 298 * mm - 666), (0, 298 * mm), (1999, 298 * mm + 666))
  var printer = boxed_in()
  _ = run(edit printer, [0, -3000, speed], 10)
  expect printer.jams() == [Jam { sheet: 0, time: 3981, cause: :hit_gate(0) }]
  expect printer.locate(0) == :in_path(Edges { head: on(1, head), tail: on(1, 0) })
}

test "edges that both meet something both go up to it, and the jam names the head's" {
  var printer = boxed_in()
  _ = run(edit printer, each([0, -1000, 4000], [0, -3000, 2000]), 10)
  expect printer.jams() == [Jam { sheet: 0, time: 3981, cause: :hit_wall(1) }]
  expect printer.locate(0) == :in_path(Edges { head: on(1, 300 * mm), tail: on(1, 0) })
}

test "a sheet that's torn on its way to a wall doesn't move" {
  var printer = boxed_in()
  _ = run(edit printer, [0, -3000, 2001], 10)
  expect printer.jams() is [Jam { time: 3981, cause: :torn(_), .. }]
  expect printer.locate(0) == :in_path(Edges { head: on(1, 298 * mm), tail: on(1, mm) })
}

test "an edge that backs up to a swinging gate only meets it by a way that names it" {
  behind = each(Way.gate(0), Way.back_into(0))
  var printer = rig(
    [Track { length: 100 * mm, ahead: :gate(0) }, Track { length: 600 * mm, ahead: :wall, behind }],
    rollers: [
      Roller { track: 1, at: 50 * mm, motor: 1 },
      Roller { track: 1, at: 200 * mm, motor: 1 },
    ],
    gates: [Gate { off: :into(1), on: :tray(1), swing_time: 5000 }],
  )

  _ = run(edit printer, [100, 100], 4500)
  printer.set_gate(0, true)
  _ = run(edit printer, [0, -100], 1000)
  if behind is :gate(_) {
    expect printer.jams() == [Jam { sheet: 0, time: 5030, cause: :hit_gate(0) }]
  } else {
    expect printer.jams() == []
    expect printer.locate(0) == :in_path(Edges { head: on(1, 250 * mm), tail: on(0, 53 * mm) })
  }
}
