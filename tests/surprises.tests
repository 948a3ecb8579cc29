// What README.md says may surprise a driver's test.

import /src/faults { Slip }
import /src/feed { Jam }
import /src/layout { Clutch, Gate, Layout, Motor, Roller, Track, Way }
import ./helpers { a4, mm, rig, run, run_to, sheets_in, started, straight }

test "sheets pass one that's slipping, and land before it" {
  var printer = started(straight())
  _ = printer.load(0, 2, a4)
  for (percent, duration) in [(0, 2500), (100, 10_000)] {
    printer.inject_slip(Slip { sheet: 1, roller: 2, percent, duration })
  }

  run_to(edit printer, 20_000)
  expect sheets_in(printer, 1) == [2, 0, 1]
}

test "a double feed spans a gap that strands a single sheet" {
  var single = rig(
    [Track { length: 400 * mm, ahead: :tray(1) }],
    [Roller { track: 0, at: 350 * mm, motor: 0 }],
    sheets: 2,
  )

  var double = copy single
  double.inject_double_feed(0, 100 * mm)
  _ = run(edit single, [100], 2971)
  _ = run(edit double, [100], 10_000)
  expect single.jams() == [Jam { sheet: 0, time: 2971, cause: :stranded }]
  expect sheets_in(double, 1) == [0, 1]
}

test "an edge that has reached a gate has taken its way" {
  (time, tray) = each((1999, 0), (2000, 1))
  var printer = rig(
    [Track { length: 200 * mm, ahead: :gate(0) }],
    [Roller { track: 0, at: 150 * mm, motor: 1 }],
    gates: [Gate { off: :tray(1), on: :tray(0) }],
  )

  _ = run(edit printer, [100, 100], time)
  printer.set_gate(0, true)
  _ = run(edit printer, [0, 100], 10_000)
  expect printer.locate(0) == :in_tray(tray)
}

test "a bow springs a tail back into whatever is behind its track" {
  behind = each(Way.wall, Way.back_into(0))
  var printer = started(Layout {
    tracks: [
      Track { length: 104 * mm, ahead: :into(1) },
      Track { length: 400 * mm, ahead: :tray(1), behind },
    ],
    rollers: [
      Roller { track: 0, at: 0, motor: 0, kind: :pick(0) },
      Roller { track: 1, at: 96 * mm, motor: 0, clutch: 0 },
      Roller { track: 1, at: 296 * mm, motor: 1 },
    ],
    motors: [Motor {}, Motor {}],
    tray_count: 2,
    clutches: [Clutch { kind: :opening }],
  })

  printer.set_clutch(0, true)
  run_to(edit printer, 4030)
  printer.set_clutch(0, false)
  _ = run(edit printer, [100, 100], 10_000)
  if behind is :wall {
    expect printer.jams() == [Jam { sheet: 0, time: 4031, cause: :hit_wall(1) }]
  } else {
    expect printer.locate(0) == :in_tray(1)
  }
}
