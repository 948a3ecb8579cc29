// All the helpers that the tests share. In order, they're printers, ways to drive and read one, and
// the answers to expect. There are no tests here.

import random { Rng }
import /paper { Printer }
import /src/blame { RollerPair }
import /src/feed { Jam }
import /src/layout { Gate, Layout, Motor, Roller, RollerKind, Sensor, Track, Way }
import /src/route { Spot, TrackSpot }
import /src/signals { SensorChange }
import /src/stock { Edges, Paper, StackedSheet }

pub const mm = 1000
pub const a4 = Paper { length: 297 * mm, slack: 5 * mm }

// A track of 300 mm from tray 0 to tray 1, with a pick roller and two plain ones on one motor.
pub fn straight() -> Layout {
  Layout {
    tracks: [Track { length: 300 * mm, ahead: :tray(1) }],
    rollers: [
      Roller { track: 0, at: 0, motor: 0, kind: :pick(0) },
      Roller { track: 0, at: 100 * mm, motor: 0 },
      Roller { track: 0, at: 200 * mm, motor: 0 },
    ],
    motors: [Motor {}],
    tray_count: 2,
  }
}

// A printer with paper in tray 0, and motor 0 set to a speed. Sheet 0 is on top.
pub fn started(layout: Layout, speed: Int = 100, paper: Paper = a4, sheets: Int = 1) -> Printer {
  var printer = Printer(layout)
  _ = printer.load(0, sheets, paper)
  printer.set_motor(0, speed)
  printer
}

// A small printer that's put together for one test. Tray 0 has A4 in it, and a pick roller on
// motor 0 at the start of track 0. That's roller 0.
pub fn rig(
  tracks: List<Track>,
  rollers: List<Roller> = [],
  sensors: List<Sensor> = [],
  gates: List<Gate> = [],
  sheets: Int = 1,
) -> Printer {
  var printer = Printer(Layout {
    tracks,
    rollers: [Roller { track: 0, at: 0, motor: 0, kind: :pick(0) }] + rollers,
    sensors,
    motors: List.filled(3, Motor {}),
    gates,
    tray_count: 2,
    door_count: 2,
  })

  _ = printer.load(0, sheets, a4)
  printer
}

// The office printer's motors and sensors.
pub const pick_motor = 0
pub const main_motor = 1
pub const print_motor = 2
pub const spur_motor = 3

pub const feed_sensor = 0
pub const print_sensor = 1
pub const spur_sensor = 2

// A printer with a turnover loop.
//
//   tray 0 -> feed (150) -> print (300) -> gate -> exit (100) -> tray 1
//                              ^            \
//                              |             -> spur (400)
//                              \--- loop (500) <--/
pub fn office_layout() -> Layout {
  Layout {
    tracks: [
      Track { length: 150 * mm, ahead: :into(1), door: 0 },
      Track { length: 300 * mm, ahead: :gate(0), door: 1 },
      Track { length: 100 * mm, ahead: :tray(1), door: 2 },
      Track { length: 400 * mm, ahead: :wall, behind: :into(4), door: 2 },
      Track { length: 500 * mm, ahead: :into(1), door: 3 },
    ],
    rollers: [
      Roller { track: 0, at: 0, motor: pick_motor, kind: :pick(0) },
      Roller { track: 0, at: 100 * mm, motor: main_motor },
      Roller { track: 1, at: 50 * mm, motor: print_motor },
      Roller { track: 1, at: 250 * mm, motor: print_motor },
      Roller { track: 2, at: 100 * mm, motor: main_motor },
      Roller { track: 3, at: 50 * mm, motor: spur_motor },
      Roller { track: 4, at: 100 * mm, motor: main_motor },
      Roller { track: 4, at: 350 * mm, motor: main_motor },
    ],
    sensors: [
      Sensor { track: 0, at: 120 * mm },
      Sensor { track: 1, at: 150 * mm },
      Sensor { track: 3, at: 10 * mm },
    ],
    motors: List.filled(4, Motor {}),
    gates: [Gate { off: :into(2), on: :into(3), swing_time: 50 }],
    tray_count: 2,
    door_count: 4,
  }
}

// The office printer, with some A4 in its tray, and all but its pick motor running at 100 mm/s.
pub fn office(sheets: Int) -> Printer {
  var printer = Printer(office_layout())
  _ = printer.load(0, sheets, a4)
  for motor in [main_motor, print_motor, spur_motor] { printer.set_motor(motor, 100) }
  printer
}

// The size of every drawn layout, which has a sensor on each track.
pub const track_count = 5
pub const tray_count = 3
const door_count = 3

// A path that nobody would build. It's drawn from a seed, since generated layouts would hardly ever
// be valid.
pub fn draw_layout(edit rng: Rng) -> Layout {
  var layout = Layout { tracks: [], rollers: [], motors: [], tray_count, door_count }
  for track in 0..track_count {
    length = (1 + rng.below(40)) * mm
    ahead = draw_way(edit rng)
    layout.tracks.push(Track {
      length,
      ahead,
      behind: draw_way(edit rng),
      door: rng.below(door_count),
    })

    layout.sensors.push(Sensor { track, at: rng.below(length / mm + 1) * mm })

    if track < 2 {
      layout.rollers.push(Roller { track, at: 0, motor: track, kind: :pick(track) })
    }

    var at = if track < 2 { mm } else { 0 }
    while at <= length {
      kind = if rng.below(8) == 0 { RollerKind.one_way } else { :plain }
      layout.rollers.push(Roller { track, at, motor: if rng.below(8) == 0 { 3 } else { 2 }, kind })
      at += (1 + rng.below(25)) * mm
    }
  }

  for _ in 0..4 {
    layout.motors.push(Motor { acceleration: rng.below(3) * 400 })
  }

  for _ in 0..2 {
    off = draw_way(edit rng, false)
    layout.gates.push(Gate { off, on: draw_way(edit rng, false), swing_time: rng.below(20) })
  }

  layout
}

fn draw_way(edit rng: Rng, has_gates: Bool = true) -> Way {
  match rng.below(if has_gates { 12 } else { 10 }) {
    0 => :wall
    1..=4 => :into(rng.below(track_count))
    5..=6 => :back_into(rng.below(track_count))
    7..=9 => :tray(rng.below(tray_count))
    else => :gate(rng.below(2))
  }
}

// Sets the motors' speeds, from motor 0 on, and then waits.
pub fn run(edit printer: Printer, speeds: [Int], duration: Int) -> List<SensorChange> {
  for motor, speed in speeds { printer.set_motor(motor, speed) }
  printer.advance(duration)
}

pub fn run_to(edit printer: Printer, time: Int) { _ = changes_to(edit printer, time) }

pub fn changes_to(edit printer: Printer, time: Int) -> List<SensorChange> {
  printer.advance(time - printer.now())
}

// Runs the office printer's pick motor for a second, which takes a sheet to the next roller.
pub fn pick(edit printer: Printer) {
  printer.set_motor(pick_motor, 100)
  _ = printer.advance(1000)
  printer.set_motor(pick_motor, 0)
}

// Runs until sheet 0 has landed in a tray, which has to be at just this time.
pub fn expect_landing_at(edit printer: Printer, time: Int, tray: Int = 1) {
  run_to(edit printer, time - 1)
  expect printer.locate(0) is :in_path(_)
  run_to(edit printer, time)
  expect printer.locate(0) == :in_tray(tray)
}

// Returns where sheet 0's edges are.
pub fn edges(printer: Printer) -> Edges {
  :in_path(found) = printer.locate(0) else panic("the sheet isn't in the path")
  found
}

pub fn sheets_in(printer: Printer, tray: Int) -> List<Int> {
  printer.stack(tray).map(stacked => stacked.sheet)
}

// Returns when a sensor became blocked and clear, in turn.
pub fn times(changes: [SensorChange], sensor: Int) -> List<Int> {
  changes.filter(change => change.sensor == sensor).map(change => change.time)
}

pub fn on(track: Int, at: Int) -> Spot { :on_track(TrackSpot { track, at }) }

pub fn as_loaded(sheet: Int) -> StackedSheet { StackedSheet { sheet, is_turned_over: false } }
pub fn turned(sheet: Int) -> StackedSheet { StackedSheet { sheet, is_turned_over: true } }

// Changes of sensor 0.
pub fn blocked_at(time: Int) -> SensorChange { SensorChange { time, sensor: 0, is_blocked: true } }
pub fn clear_at(time: Int) -> SensorChange { SensorChange { time, sensor: 0, is_blocked: false } }

// Jams of sheet 0.
pub fn torn_at(time: Int, tail_side: Int, head_side: Int) -> Jam {
  Jam { sheet: 0, time, cause: :torn(RollerPair { tail_side, head_side }) }
}

pub fn crumpled_at(time: Int, tail_side: Int, head_side: Int) -> Jam {
  Jam { sheet: 0, time, cause: :crumpled(RollerPair { tail_side, head_side }) }
}
