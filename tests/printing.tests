import /paper { Printer }
import /src/feed { Jam }
import /src/layout { BadLayout, Layout, Roller, max_count, max_length }
import /src/signals { SensorChange }
import /src/stock { Paper, StackedSheet, min_sheet_length }
import ./helpers {
  a4, feed_sensor, main_motor, mm, office, office_layout, pick, pick_motor, print_motor,
  print_sensor, sheets_in, spur_motor, spur_sensor, times,
}

test "a sheet blocks each sensor for its length, and ends in the stack" {
  var printer = office(2)
  pick(edit printer)
  expect printer.advance(10_000) == [
    SensorChange { time: 1200, sensor: feed_sensor, is_blocked: true },
    SensorChange { time: 3000, sensor: print_sensor, is_blocked: true },
    SensorChange { time: 4171, sensor: feed_sensor, is_blocked: false },
    SensorChange { time: 5971, sensor: print_sensor, is_blocked: false },
  ]

  expect printer.now() == 11_000 and sheets_in(printer, 0) == [1]
  expect printer.stack(1) == [StackedSheet { sheet: 0, is_turned_over: false }]
}

test "a pick roller that's left running feeds the whole tray, newest load first" {
  var printer = office(2)
  expect printer.load(0, 2, a4) == 2
  printer.set_motor(pick_motor, 100)
  _ = printer.advance(20_000)
  expect sheets_in(printer, 0) == [] and sheets_in(printer, 1) == [2, 3, 0, 1]
}

test "a sheet that goes round the loop passes the print sensor twice, and lands turned over" {
  var printer = office(1)
  printer.set_gate(0, true)
  pick(edit printer)
  first_side = printer.advance(6571)
  expect times(first_side, print_sensor) == [3000, 5971]
  expect times(first_side, spur_sensor) == [4600, 7571]

  printer.set_gate(0, false)
  printer.set_motor(spur_motor, -100)
  second_side = printer.advance(20_000)
  expect times(second_side, spur_sensor) == [7572, 10_543]
  expect times(second_side, print_sensor) == [14_172, 17_143]
  expect printer.stack(1) == [StackedSheet { sheet: 0, is_turned_over: true }]
}

test "a sheet that goes round the loop, is picked again and goes round again lands face up" {
  var layout = office_layout()
  layout.tracks[2].ahead = :tray(0)
  var printer = Printer(layout)
  _ = printer.load(0, 1, a4)
  for motor in [main_motor, print_motor] { printer.set_motor(motor, 100) }

  for is_turned_over in [true, false] {
    printer.set_gate(0, true)
    printer.set_motor(spur_motor, 100)
    pick(edit printer)
    _ = printer.advance(6571)
    printer.set_gate(0, false)
    printer.set_motor(spur_motor, -100)
    _ = printer.advance(20_000)
    expect printer.stack(0) == [StackedSheet { sheet: 0, is_turned_over }]
  }
}

test "a sheet that backs out falls into a tray only if more than half of it is over the tray" {
  // The head leaves the spur's roller in a step of 0.1 mm, and the sheet is twice 148.5 mm long.
  at = each(148_500, 148_600)
  var layout = office_layout()
  layout.tracks[3].behind = :tray(1)
  layout.rollers[5].at = at
  var printer = Printer(layout)
  _ = printer.load(0, 1, a4)
  for motor in [main_motor, print_motor, spur_motor] { printer.set_motor(motor, 100) }
  printer.set_gate(0, true)
  pick(edit printer)
  _ = printer.advance(6571)

  printer.set_motor(spur_motor, -100)
  _ = printer.advance(5000)
  if at == 148_500 {
    expect printer.stack(1) == [StackedSheet { sheet: 0, is_turned_over: false }]
  } else {
    expect printer.jams() is [Jam { cause: :stranded, .. }]
  }
}

test "a passing sheet is pulled through another tray's pick roller" {
  var layout = office_layout()
  layout.tray_count = 3
  layout.rollers.push(Roller { track: 1, at: 0, motor: spur_motor, kind: :pick(2) })
  var printer = Printer(layout)
  _ = printer.load(0, 1, a4)
  for motor in [main_motor, print_motor, spur_motor] { printer.set_motor(motor, 100) }
  pick(edit printer)
  _ = printer.advance(1000)  // The head is in the first print roller.

  printer.set_motor(spur_motor, 0)
  expect times(printer.advance(10_000), print_sensor) == [3000, 5971]
  expect sheets_in(printer, 1) == [0]
}

test "a sheet that's reversed too early jams, and keeps its sensor blocked" {
  var printer = office(1)
  printer.set_gate(0, true)
  pick(edit printer)
  _ = printer.advance(5000)
  printer.set_motor(spur_motor, -100)
  expect printer.advance(10_000) == [] and printer.is_blocked(spur_sensor)
  expect printer.jams() is [Jam { sheet: 0, time: 6026, cause: :crumpled(_) }]
}

test "a gate that's moved too late jams the sheet" {
  var printer = office(1)
  pick(edit printer)
  _ = printer.advance(3451)
  printer.set_gate(0, true)
  _ = printer.advance(100)
  expect printer.jams() == [Jam { sheet: 0, time: 4500, cause: :hit_gate(0) }]
}

test "bad arguments are refused, and change nothing" {
  var printer = office(1)
  expect printer.load(each(-1, 2), 1, a4) fails :no_such_tray
  expect printer.load(0, each(0, max_count + 1), a4) fails :bad_count
  expect printer.load(0, 1, Paper {
    length: each(min_sheet_length - 1, max_length + 1),
    slack: 0,
  }) fails :bad_paper

  expect printer.load(0, 1, Paper {
    length: 100 * mm,
    slack: each(-1, 50 * mm + 1),
  }) fails :bad_paper

  expect printer.set_motor(main_motor, Int.min_value()) fails :bad_speed
  expect printer.advance(-1) fails :bad_duration
  expect printer.is_blocked(3) fails :no_such_sensor
  expect printer.stack(2) fails :no_such_tray
  expect printer == office(1)
}

test "a flawed layout makes no printer" {
  expect Printer(Layout { ..office_layout(), tray_count: 1 }) fails BadLayout {
    part: :track,
    number: 2,
    flaw: :bad_way,
  }
}
