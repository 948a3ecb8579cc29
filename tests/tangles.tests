// Tries the rules in NOTES.md on paths that nobody would build, with commands that no driver would
// send.

import random { Rng }
import /paper { Printer }
import /src/faults { Slip }
import /src/signals { SensorChange }
import /src/stock { Paper }
import ./helpers { draw_layout, mm, sheets_in, track_count, tray_count }

const sheet_count = 16

fn draw_printer(edit rng: Rng) -> Printer {
  var printer = Printer(draw_layout(edit rng))
  for sheet in 0..sheet_count {
    length = (20 + rng.below(60)) * mm
    _ = printer.load(sheet % 2, 1, Paper { length, slack: rng.below(3) * length / 4 })
  }

  printer
}

// Some of these commands are refused.
fn send_command(edit rng: Rng, edit printer: Printer) {
  sheet = rng.below(sheet_count + 1)
  match rng.below(12) {
    0..=3 => {
      speed = [1000, 1000, 5000, 333, -1000][rng.below(5)]
      for motor in 0..4 { printer.set_motor(motor, speed) }
    }
    4..=5 => printer.set_motor(rng.below(5), (rng.below(5) - 2) * 1000)
    6 => printer.set_gate(rng.below(3), rng.below(2) == 0)
    7..=8 => printer.inject_double_feed(sheet, rng.below(40) * mm)
    9..=10 => {
      printer.inject_slip(Slip {
        sheet,
        roller: rng.below(12),
        percent: rng.below(110),
        duration: 9,
      })
    }
    else => printer.remove_sheet(sheet)
  }
}

fn clear_jams(edit printer: Printer) {
  doors = printer.doors_to_open()
  jams = printer.jams()
  expect doors.is_empty() == jams.is_empty()

  // None of the doors is listed for nothing.
  for shut in doors {
    var trial = copy printer
    for door in doors { trial.set_door(door, door != shut) }
    for jam in jams {
      trial.remove_sheet(jam.sheet) catch :door_closed {}
    }

    expect not trial.jams().is_empty()
  }

  for door in doors { printer.set_door(door, true) }
  for jam in jams { printer.remove_sheet(jam.sheet) }
  for door in doors { printer.set_door(door, false) }
  expect printer.jams() == []
}

fn expect_one_place_each(printer: Printer) {
  for tray in 0..tray_count {
    stack = sheets_in(printer, tray)
    for sheet in 0..sheet_count {
      expect stack.count(other => other == sheet)
        == if printer.locate(sheet) == :in_tray(tray) { 1 } else { 0 }
    }
  }
}

// Waits all at once, and checks that it's the same as waiting twice.
fn wait(edit rng: Rng, edit printer: Printer) -> List<SensorChange> {
  first = rng.below(15)
  second = rng.below(15)
  var twin = copy printer
  changes = printer.advance(first + second)
  expect twin.advance(first) + twin.advance(second) == changes and twin == printer
  changes
}

test "the rules hold on any path, whatever the commands" (seed: u32) {
  var rng = random.new(seed), printer = draw_printer(edit rng), blocked = [false; track_count]
  for _ in 0..40 {
    before = printer
    send_command(edit rng, edit printer) catch _ { expect printer == before }

    for change in wait(edit rng, edit printer) {
      expect change.is_blocked != blocked[change.sensor]
      blocked[change.sensor] = change.is_blocked
    }

    if printer.now() > before.now() {
      for sensor in 0..track_count { expect printer.is_blocked(sensor) == blocked[sensor] }
    }

    for jam in before.jams() {
      expect printer.jams().has(jam) and printer.locate(jam.sheet) == before.locate(jam.sheet)
    }

    expect_one_place_each(printer)
    if rng.below(3) == 0 { clear_jams(edit printer) }
  }
}
