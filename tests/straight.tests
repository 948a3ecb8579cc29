// A straight path with one motor, for the tests of gears and clutches.

import /paper { Printer, SensorChange }
import /src/layout { Layout, Motor, Roller, Track }
import /src/ribbon { RollerPair }
import /src/stock { Edges, Jam, Paper }
import ./office { a4, mm }

// A track of 300 mm from tray 0 to tray 1, with a pick roller and two plain ones.
pub fn straight() -> Layout {
  Layout {
    tracks: [Track { length: 300 * mm, ahead: :tray(1) }],
    rollers: [
      Roller { track: 0, at: 0, motor: 0, kind: :pick(0) },
      Roller { track: 0, at: 100 * mm, motor: 0 },
      Roller { track: 0, at: 200 * mm, motor: 0 },
    ],
    motors: [Motor {}],
    tray_count: 2,
  }
}

// A printer with one sheet, and motor 0 set to a speed.
pub fn started(layout: Layout, speed: Int = 100, paper: Paper = a4) -> Printer {
  var printer = Printer(layout)
  _ = printer.load(0, 1, paper)
  printer.set_motor(0, speed)
  printer
}

pub fn run_to(edit printer: Printer, time: Int) { _ = changes_to(edit printer, time) }

pub fn changes_to(edit printer: Printer, time: Int) -> List<SensorChange> {
  printer.advance(time - printer.now())
}

pub fn blocked_at(time: Int) -> SensorChange { SensorChange { time, sensor: 0, is_blocked: true } }
pub fn clear_at(time: Int) -> SensorChange { SensorChange { time, sensor: 0, is_blocked: false } }

pub fn torn_at(time: Int, tail_side: Int, head_side: Int) -> Jam {
  Jam { sheet: 0, time, cause: :torn(RollerPair { tail_side, head_side }) }
}

pub fn crumpled_at(time: Int, tail_side: Int, head_side: Int) -> Jam {
  Jam { sheet: 0, time, cause: :crumpled(RollerPair { tail_side, head_side }) }
}

pub fn edges(printer: Printer) -> Edges {
  :in_path(found) = printer.locate(0) else panic("the sheet isn't in the path")
  found
}

pub fn expect_landing_at(edit printer: Printer, time: Int) {
  run_to(edit printer, time - 1)
  expect printer.locate(0) is :in_path(_)
  run_to(edit printer, time)
  expect printer.locate(0) == :in_tray(1)
}
