// Edges that come to a stopped roller.

import /src/faults { Slip }
import /src/feed { Jam }
import /src/layout { Clutch, Layout, Motor, Roller, Sensor, Track }
import /src/stock { Edges, Paper }
import ./helpers { a4, changes_to, crumpled_at, edges, mm, on, rig, run, run_to, started, straight }

// Roller 2 is never started. At 150 mm/s, the head would be 0.05 mm past it at 2667 ms.
fn with_stopped_roller() -> Layout {
  var layout = Layout { ..straight(), motors: [Motor {}, Motor {}] }
  layout.tracks[0].length = 700 * mm
  layout.rollers[1].at = 200 * mm
  layout.rollers[2] = Roller { track: 0, at: 400 * mm, motor: 1 }
  layout
}

test "a sheet that's bowed against a stopped roller backs away from it" {
  var printer = started(with_stopped_roller(), 150)
  run_to(edit printer, 2667)
  expect edges(printer) == Edges { head: on(0, 400 * mm), tail: on(0, 103_050) }

  run_to(edit printer, 2680)
  printer.set_motor(0, -150)
  run_to(edit printer, 2780)
  expect edges(printer) == Edges { head: on(0, 387 * mm), tail: on(0, 90 * mm) }
  expect printer.jams() == []
}

test "it backs away at any speed" {
  for speed in 50..=500 {
    var printer = started(with_stopped_roller(), speed)
    time = 402 * mm / speed
    run_to(edit printer, time)
    _ = run(edit printer, [-speed], 200)
    expect printer.jams() == [] and edges(printer).head == on(0, (time - 200) * speed)
  }
}

test "the edge goes in if the slack can't take that millisecond's bow" {
  slack = each(0, 49, 50)
  var printer = started(with_stopped_roller(), 150, Paper { ..a4, slack })
  run_to(edit printer, 3000)
  expect printer.jams() == [crumpled_at(2668, 1, 2)]
  expect edges(printer).head == on(0, if slack < 50 { 400_050 } else { 400 * mm })
}

test "a tail is caught too, and is drawn away again" {
  var printer = started(with_stopped_roller(), 150)
  _ = run(edit printer, [150, 150], 3400)
  _ = run(edit printer, [0, -150], 87)
  expect edges(printer) == Edges { head: on(0, 496_950), tail: on(0, 200 * mm) }

  _ = run(edit printer, [0, 150], 87)
  expect edges(printer).tail == on(0, 213 * mm) and printer.jams() == []
}

test "a caught edge reaches no sensor, roller or wall beyond the first stopped roller" {
  var layout = Layout { ..with_stopped_roller(), sensors: [Sensor { track: 0, at: 400_001 }] }
  layout.tracks[0] = Track { length: 400_020, ahead: :wall }
  layout.rollers.insert(each(2, 3), Roller { track: 0, at: 400_010, motor: 1 })
  var printer = started(layout, 150)
  expect changes_to(edit printer, 2680) == []
  expect edges(printer).head == on(0, 400 * mm) and printer.jams() == []
}

test "an edge still hits a wall that's right at the stopped roller" {
  var layout = with_stopped_roller()
  layout.tracks[0] = Track { length: 400 * mm, ahead: :wall }
  var printer = started(layout, 150)
  run_to(edit printer, 2680)
  expect printer.jams() == [Jam { sheet: 0, time: 2667, cause: :hit_wall(0) }]
  expect edges(printer) == Edges { head: on(0, 400 * mm), tail: on(0, 103 * mm) }
}

test "a roller that's open isn't stopped" {
  var layout = Layout { ..with_stopped_roller(), clutches: [Clutch { kind: :opening }] }
  layout.rollers[2].clutch = 0
  var printer = started(layout, 150)
  run_to(edit printer, 2667)
  expect edges(printer).head == on(0, 400_050)
}

test "nor is one that turns but slips entirely" {
  var printer = started(with_stopped_roller())
  printer.inject_slip(Slip { sheet: 0, roller: 2, percent: 100, duration: 1000 })
  _ = run(edit printer, [150, 150], 2680)
  expect edges(printer).head == on(0, 400_050)
}

test "a one-way roller is stopped while its motor runs backward, so a sheet backs away from it" {
  var layout = with_stopped_roller()
  layout.rollers[2].kind = :one_way
  var printer = started(layout)
  _ = run(edit printer, [150, -150], 2680)
  expect edges(printer) == Edges { head: on(0, 400 * mm), tail: on(0, 105 * mm) }

  _ = run(edit printer, [-150], 100)
  expect edges(printer) == Edges { head: on(0, 387 * mm), tail: on(0, 90 * mm) }
  expect printer.jams() == []
}

// Two rollers share the joint at 200 mm. At 3314 ms, the tail would go from 0.05 mm before them to
// 0.1 mm past them.
test "a tail that leaves its last rollers as the head is caught rests on them, or lies flat" {
  (gap, tail) = each((296_980, 0), (297_000, 0), (297_020, 20))
  var printer = rig(
    [Track { length: 200 * mm, ahead: :into(1) }, Track { length: 400 * mm, ahead: :tray(1) }],
    [
      Roller { track: 0, at: 200 * mm, motor: 0 },
      Roller { track: 1, at: 0, motor: 0 },
      Roller { track: 1, at: gap, motor: 1 },
    ],
  )

  _ = run(edit printer, [150], each(3314, 4000))
  expect edges(printer) == Edges { head: on(1, gap), tail: on(1, tail) } and printer.jams() == []
}
