// Paper that's in the path, but lies over a tray that's emptied.

import /paper { Printer }
import /src/faults { Slip }
import /src/layout { Layout, Roller, Sensor, Track }
import ./helpers {
  a4, blocked_at, clear_at, edges, mm, on, rig, run, run_to, started, straight, turned,
}

// At 5000 ms, the pick roller has been slipping on sheet 0 all along. It has a sensor.
fn slipping(percent: Int) -> Printer {
  var printer = started(Layout { ..straight(), sensors: [Sensor { track: 0, at: 0 }] })
  printer.inject_slip(Slip { sheet: 0, roller: 0, percent, duration: 60_000 })
  run_to(edit printer, 5000)
  printer
}

test "emptying a tray removes a sheet that never fed, so new paper feeds" {
  var printer = slipping(100)
  printer.empty_tray(1)
  expect printer.locate(0) is :in_path(_)
  printer.empty_tray(0)
  expect printer.locate(0) == :removed

  _ = printer.load(0, 1, a4)
  expect printer.advance(1) == [clear_at(5001), blocked_at(5001)]
  run_to(edit printer, 9970)
  expect printer.locate(1) is :in_path(_)
  run_to(edit printer, 9971)
  expect printer.locate(1) == :in_tray(1)
}

test "a sheet that has begun to feed stays" {
  var printer = slipping(99)
  printer.empty_tray(0)
  expect edges(printer).head == on(0, 5 * mm)
}

test "a sheet on its way out goes once its tail is right at the tray" {
  var layout = straight()
  layout.tracks[0].length = 200 * mm
  var printer = started(layout)
  for time in [4969, 4970] {
    run_to(edit printer, time)
    expect printer.locate(0) is :in_path(_)
    printer.empty_tray(1)
  }

  expect printer.locate(0) == :removed
}

test "a sheet that's emptied from the path is turned over if it lies backward on its track" {
  var printer = rig(
    [
      Track { length: 100 * mm, ahead: :back_into(1) },
      Track { length: 200 * mm, ahead: :wall, behind: :tray(1) },
    ],
    [Roller { track: 1, at: 0, motor: 1 }, Roller { track: 1, at: 150 * mm, motor: 1 }],
  )

  _ = run(edit printer, [100, -100], 5970)
  expect edges(printer).tail == on(1, 0)
  printer.empty_tray(1)
  expect printer.locate(0) == :removed

  printer.put_back(1, [0], is_turned_over: false)
  expect printer.stack(1) == [turned(0)]
}

test "a sheet with both edges over the tray stays if its middle is on a track" {
  var layout = straight()
  layout.tracks[0].length = 200 * mm
  layout.tracks[0].ahead = :tray(0)
  var printer = started(layout)
  run_to(edit printer, 2500)
  printer.empty_tray(0)
  expect edges(printer).head == :over_tray(0) and edges(printer).tail == :over_tray(0)
}

test "a double feed goes or stays as a whole" {
  percent = each(99, 100)
  var printer = started(straight())
  printer.inject_double_feed(printer.load(0, 1, a4), 30 * mm)
  printer.inject_slip(Slip { sheet: 1, roller: 0, percent, duration: 60_000 })
  run_to(edit printer, 5000)
  printer.empty_tray(0)
  for sheet in [0, 1] {
    expect (printer.locate(sheet) == :removed) == (percent == 100)
  }
}

// Sheet 1 is on top. It backs into the wall behind the track, and sheet 0 piles up on it.
test "a jammed sheet goes too, with no door open" {
  var printer = started(straight())
  _ = printer.load(0, 1, a4)
  printer.inject_slip(Slip { sheet: 0, roller: 0, percent: 100, duration: 60_000 })
  run_to(edit printer, 3000)
  printer.set_motor(0, -100)
  run_to(edit printer, 4000)
  expect printer.jams().map(jam => jam.sheet) == [1, 0]

  printer.empty_tray(0)
  expect printer.jams().map(jam => jam.sheet) == [1] and printer.locate(0) == :removed
}
