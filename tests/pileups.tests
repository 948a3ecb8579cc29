// A jam that spreads along a row of overlapping sheets.

import /paper { Printer }
import /src/feed { Jam }
import /src/layout { Layout, Motor, Roller, Track }
import /src/stock { Edges, Paper }
import ./helpers { mm, on }

// Three trays feed track 3, which ends at a wall. Each sheet overlaps the one before by 10 mm, and
// the first has just hit the wall. The last is still partly on its tray's track.
fn overlapping_row() -> Printer {
  var layout = Layout {
    tracks: List.filled_by(3, door => Track { length: 50 * mm, ahead: :into(3), door }),
    rollers: List.filled_by(3, n => Roller { track: n, at: 0, motor: n, kind: :pick(n) }),
    motors: List.filled(4, Motor {}),
    tray_count: 3,
    door_count: 4,
  }

  layout.tracks.push(Track { length: 250 * mm, ahead: :wall, door: 3 })
  for at in 0..250 * mm by 50 * mm { layout.rollers.push(Roller { track: 3, at, motor: 3 }) }

  var printer = Printer(layout)
  for tray in 0..3 {
    _ = printer.load(tray, 1, Paper { length: 100 * mm, slack: 0 })
  }

  printer.set_motor(3, 1000)
  for motor in 0..3 {
    printer.set_motor(motor, 1000)
    _ = printer.advance(90)
  }

  _ = printer.advance(30)
  printer
}

test "a jam stops a whole row of overlapping sheets at once, and its doors clear them all" {
  var printer = overlapping_row()
  expect printer.jams() == [
    Jam { sheet: 0, time: 300, cause: :hit_wall(3) },
    Jam { sheet: 1, time: 300, cause: :piled_up(0) },
    Jam { sheet: 2, time: 300, cause: :piled_up(1) },
  ]

  expect printer.doors_to_open() == [2, 3]
  for door in [2, 3] { printer.set_door(door, true) }
  _ = printer.advance(1000)
  for sheet in 0..3 { printer.remove_sheet(sheet) }
}

test "a sheet doesn't slide on over one that has piled up" {
  var printer = overlapping_row()
  _ = printer.advance(1000)
  expect printer.locate(2) == :in_path(Edges { head: on(3, 70 * mm), tail: on(2, 20 * mm) })
}
