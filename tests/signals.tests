// One sheet leaves a sensor, and another covers it within the same millisecond.

import /paper { Printer }
import /src/layout { Layout, Motor, Roller, Sensor, Track }
import /src/signals { SensorChange }
import /src/stock { Paper }
import ./helpers { a4, blocked_at, clear_at, mm, run, run_to, started, straight }

// The straight printer, with one sensor and with motor 0 set to 100 mm/s.
fn counting(sheets: Int, sensor_at: Int) -> Printer {
  started(Layout { ..straight(), sensors: [Sensor { track: 0, at: sensor_at }] }, sheets: sheets)
}

test "a gap that passes within a millisecond is reported as clear and then blocked" {
  var printer = counting(2, 150 * mm)
  expect printer.advance(10_000)
    == [blocked_at(1500), clear_at(4471), blocked_at(4471), clear_at(7442)]
}

test "ten sheets that are fed back to back block a sensor ten times" {
  var printer = counting(10, 150 * mm)
  changes = run(edit printer, [each(100, 110, 120, 130, 250, 700, 5000)], 40_000)
  expect changes.map(change => change.is_blocked) == List.filled_by(20, i => i % 2 == 0)
}

test "a double feed gives one signal, even if its overlap passes within a millisecond" {
  var printer = counting(2, 150_020)
  printer.inject_double_feed(0, 296_990)
  expect printer.advance(10_000) == [blocked_at(1501), clear_at(7441)]
}

test "a sensor that's cleared by hand is reported, whichever sheet covers it next" {
  var printer = counting(2, 0)
  run_to(edit printer, 100)
  printer.set_door(0, true)
  printer.remove_sheet(0)
  printer.set_door(0, false)
  if each(false, true) { printer.put_back(0, [0], is_turned_over: false) }
  expect printer.advance(100) == [clear_at(101), blocked_at(101)]
}

// Sheets of 100 mm come from two trays onto track 2, and each ends up in a roller of its own. The
// first one's tail is 0.5 mm before the sensor, and the second one's head is a gap behind that.
fn following(gap: Int) -> Printer {
  var printer = Printer(Layout {
    tracks: [
      Track { length: 10 * mm, ahead: :into(2) },
      Track { length: 10 * mm, ahead: :into(2) },
      Track { length: 200 * mm, ahead: :wall },
    ],
    rollers: [
      Roller { track: 0, at: 0, motor: 0, kind: :pick(0) },
      Roller { track: 1, at: 0, motor: 1, kind: :pick(1) },
      Roller { track: 2, at: 80 * mm, motor: 0 },
    ],
    sensors: [Sensor { track: 2, at: 40_500 }],
    motors: [Motor {}, Motor {}],
    tray_count: 2,
  })

  for tray in [0, 1] { _ = printer.load(tray, 1, Paper { ..a4, length: 100 * mm }) }
  _ = run(edit printer, [3000, 900], 50)
  _ = run(edit printer, [0, 3000], 1)
  _ = run(edit printer, [0, 2000 - gap], 1)
  printer
}

test "separate sheets give one signal just if they touch at either reading" {
  (before, after) = (each(-1, 0, 1), each(-1, 0, 1))
  var printer = following(before)
  changes = run(edit printer, [1000 + after, 1000 + before], 1)
  if before > 0 and after > 0 {
    expect changes == [clear_at(53), blocked_at(53)]
  } else {
    expect changes == []
  }
}

test "taking out a sheet doesn't break the signal of another that's over the sensor" {
  var printer = following(-mm)
  printer.set_door(0, true)
  printer.remove_sheet(each(0, 1))
  expect printer.advance(1) == []
}

test "a sensor that's cleared by hand is reported, even if the next sheet touched that one" {
  var printer = following(0)
  printer.set_door(0, true)
  printer.remove_sheet(0)
  printer.set_door(0, false)
  expect run(edit printer, [0, 1000], 1) == [clear_at(53), blocked_at(53)]
}
