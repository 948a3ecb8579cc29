import /paper { Printer }
import /src/faults { Slip }
import /src/feed { Jam }
import /src/layout { Layout, Roller, Sensor, Track }
import /src/stock { Edges, Paper, StackedSheet }
import ./helpers {
  a4, blocked_at, clear_at, feed_sensor, mm, office, office_layout, on, pick, pick_motor,
  print_motor, print_sensor, sheets_in, spur_motor, started, straight, times,
}

test "a double feed looks like one long sheet, and stacks two" {
  lag = each(0, 30 * mm, 296 * mm)
  var printer = office(3)
  printer.inject_double_feed(0, lag)
  pick(edit printer)
  expect times(printer.advance(20_000), feed_sensor) == [1200, 4171 + lag / 100]
  expect sheets_in(printer, 0) == [2] and sheets_in(printer, 1) == [0, 1]
}

test "a second double feed for a sheet replaces the first" {
  var printer =
    started(Layout { ..straight(), sensors: [Sensor { track: 0, at: 150 * mm }] }, sheets: 2)
  for lag in [100 * mm, 30 * mm] { printer.inject_double_feed(0, lag) }
  expect printer.advance(10_000) == [blocked_at(1500), clear_at(4771)]
  expect sheets_in(printer, 1) == [0, 1]
}

test "each sheet of a triple feed has its own edges" {
  var printer = office(1)
  _ = printer.load(0, 1, Paper { length: 100 * mm, slack: 5 * mm })
  _ = printer.load(0, 1, a4)
  printer.inject_double_feed(2, 30 * mm)
  printer.inject_double_feed(1, 10 * mm)
  pick(edit printer)
  _ = printer.advance(3000)

  expect printer.locate(2) == :in_path(Edges { head: on(1, 250 * mm), tail: on(0, 103 * mm) })
  expect printer.locate(1) == :in_path(Edges { head: on(1, 220 * mm), tail: on(1, 120 * mm) })
  expect printer.locate(0) == :in_path(Edges { head: on(1, 210 * mm), tail: on(0, 63 * mm) })
}

test "a short sheet can hide under a long one" {
  var printer = office(1)
  _ = printer.load(0, 1, Paper { length: 100 * mm, slack: 5 * mm })
  _ = printer.load(0, 1, a4)
  printer.inject_double_feed(2, 30 * mm)
  pick(edit printer)
  expect times(printer.advance(20_000), feed_sensor) == [1200, 4171]
  expect sheets_in(printer, 1) == [2, 1]
}

test "a tray's last sheet has nothing to drag" {
  var printer = office(1)
  printer.inject_double_feed(0, 30 * mm)
  pick(edit printer)
  expect times(printer.advance(20_000), feed_sensor) == [1200, 4171]
}

test "a double feed comes out of the loop with its second sheet first" {
  var printer = office(2)
  printer.inject_double_feed(0, 30 * mm)
  printer.set_gate(0, true)
  pick(edit printer)
  _ = printer.advance(6900)
  printer.set_gate(0, false)
  printer.set_motor(spur_motor, -100)
  _ = printer.advance(20_000)
  expect printer.stack(1) == [1, 0].map(sheet => StackedSheet { sheet, is_turned_over: true })
}

test "a double feed slips, jams at its least slack and is removed as one" {
  var printer = office(1)
  _ = printer.load(0, 1, Paper { ..a4, slack: 50 * mm })
  printer.inject_double_feed(1, 30 * mm)
  printer.inject_slip(Slip { sheet: 0, roller: 2, percent: 100, duration: 51 })
  pick(edit printer)
  _ = printer.advance(10_000)
  expect printer.jams() is [Jam { sheet: 1, time: 2351, cause: :crumpled(_) }]

  for door in printer.doors_to_open() { printer.set_door(door, true) }
  printer.remove_sheet(each(0, 1))
  expect printer.locate(0) == :removed and printer.locate(1) == :removed
}

// Roller 2 is 200 mm from the tray, so the second sheet reaches it at 4500 ms.
test "a slip on a dragged sheet waits until that sheet reaches the roller" {
  var printer = office(2)
  printer.inject_double_feed(0, 250 * mm)
  printer.inject_slip(Slip { sheet: 1, roller: 2, percent: 100, duration: 51 })
  pick(edit printer)
  _ = printer.advance(20_000)
  expect printer.jams().map(jam => jam.time) == [4500 + 51]
}

// The first sheet is in that roller for 2971 ms.
test "a slip ends when its sheet leaves the roller, though the one that it drags is still there" {
  var printer = office(2)
  printer.inject_double_feed(0, 250 * mm)
  for (percent, duration) in [(0, 2971 - 50), (100, 1000)] {
    printer.inject_slip(Slip { sheet: 0, roller: 2, percent, duration })
  }

  pick(edit printer)
  _ = printer.advance(20_000)
  expect printer.jams() == [] and sheets_in(printer, 1) == [0, 1]
}

test "if both sheets in a roller slip, the worse counts" {
  var printer = office(2)
  printer.inject_double_feed(0, 0)
  for sheet, percent in each([50, 10], [10, 50]) {
    printer.inject_slip(Slip { sheet, roller: 0, percent, duration: 400 })
  }

  printer.set_motor(pick_motor, 100)
  expect times(printer.advance(20_000), feed_sensor) == [1200 + 200, 4171 + 200]
}

test "sheets from two trays that overlap where their tracks merge give one signal" {
  // A second tray, whose track is as long as the first's, and whose rollers share one motor.
  var layout = office_layout()
  layout.tray_count = 3
  layout.tracks.push(Track { length: 150 * mm, ahead: :into(1) })
  layout.rollers.push(Roller { track: 5, at: 0, motor: spur_motor, kind: :pick(2) })

  var printer = Printer(layout)
  for tray in [0, 2] { _ = printer.load(tray, 1, a4) }
  for motor in pick_motor..=print_motor { printer.set_motor(motor, 100) }
  _ = printer.advance(2000)
  printer.set_motor(spur_motor, 100)
  expect times(printer.advance(20_000), print_sensor) == [3000, 2000 + 5971]
  expect sheets_in(printer, 1) == [0, 1]
}

test "a bad double feed is refused" {
  var printer = office(2)
  pick(edit printer)
  before = printer
  expect printer.inject_double_feed(2, 0) fails :no_such_sheet
  expect printer.inject_double_feed(0, 0) fails :not_in_tray
  expect printer.inject_double_feed(1, each(-1, a4.length)) fails :bad_lag
  expect printer == before
}
