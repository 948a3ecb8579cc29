// The printer that most tests use, and ways to drive it.
//
//   tray 0 -> feed (150) -> print (300) -> gate -> exit (100) -> tray 1
//                              ^            \
//                              |             -> spur (400)
//                              \--- loop (500) <--/

import /paper { Printer, SensorChange }
import /src/layout { Gate, Layout, Motor, Roller, Sensor, Track }
import /src/route { Spot, TrackSpot }
import /src/stock { Paper, StackedSheet }

pub const mm = 1000
pub const a4 = Paper { length: 297 * mm, slack: 5 * mm }

pub const pick_motor = 0
pub const main_motor = 1
pub const print_motor = 2
pub const spur_motor = 3

pub const feed_sensor = 0
pub const print_sensor = 1
pub const spur_sensor = 2

pub fn office_layout() -> Layout {
  Layout {
    tracks: [
      Track { length: 150 * mm, ahead: :into(1), door: 0 },
      Track { length: 300 * mm, ahead: :gate(0), door: 1 },
      Track { length: 100 * mm, ahead: :tray(1), door: 2 },
      Track { length: 400 * mm, ahead: :wall, behind: :into(4), door: 2 },
      Track { length: 500 * mm, ahead: :into(1), door: 3 },
    ],
    rollers: [
      Roller { track: 0, at: 0, motor: pick_motor, kind: :pick(0) },
      Roller { track: 0, at: 100 * mm, motor: main_motor },
      Roller { track: 1, at: 50 * mm, motor: print_motor },
      Roller { track: 1, at: 250 * mm, motor: print_motor },
      Roller { track: 2, at: 100 * mm, motor: main_motor },
      Roller { track: 3, at: 50 * mm, motor: spur_motor },
      Roller { track: 4, at: 100 * mm, motor: main_motor },
      Roller { track: 4, at: 350 * mm, motor: main_motor },
    ],
    sensors: [
      Sensor { track: 0, at: 120 * mm },
      Sensor { track: 1, at: 150 * mm },
      Sensor { track: 3, at: 10 * mm },
    ],
    motors: List.filled(4, Motor {}),
    gates: [Gate { off: :into(2), on: :into(3), swing_time: 50 }],
    tray_count: 2,
    door_count: 4,
  }
}

// The printer, with some A4 in its tray, and all but its pick motor running at 100 mm/s.
pub fn office(sheets: Int) -> Printer {
  var printer = Printer(office_layout())
  _ = printer.load(0, sheets, a4)
  for motor in [main_motor, print_motor, spur_motor] { printer.set_motor(motor, 100) }
  printer
}

// Runs the pick motor until a sheet is in the next roller, which takes a second.
pub fn pick(edit printer: Printer) {
  printer.set_motor(pick_motor, 100)
  _ = printer.advance(1000)
  printer.set_motor(pick_motor, 0)
}

// Returns when a sensor became blocked and clear, in turn.
pub fn times(changes: [SensorChange], sensor: Int) -> List<Int> {
  changes.filter(change => change.sensor == sensor).map(change => change.time)
}

pub fn sheets_in(printer: Printer, tray: Int) -> List<Int> {
  printer.stack(tray).map(stacked => stacked.sheet)
}

pub fn as_loaded(sheet: Int) -> StackedSheet { StackedSheet { sheet, is_turned_over: false } }
pub fn turned(sheet: Int) -> StackedSheet { StackedSheet { sheet, is_turned_over: true } }

pub fn on(track: Int, at: Int) -> Spot { :on_track(TrackSpot { track, at }) }
