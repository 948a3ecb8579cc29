import /paper { Printer }
import /src/feed { Jam }
import /src/signals { SensorChange }
import /src/stock { Edges, Paper }
import ./helpers {
  a4, feed_sensor, main_motor, mm, office, office_layout, on, pick, print_motor, sheets_in,
  spur_motor,
}

// Sheet 0 crumples against the stopped print rollers, under doors 0 and 1.
fn jammed() -> Printer {
  var printer = office(3)
  printer.set_motor(print_motor, 0)
  pick(edit printer)
  _ = printer.advance(2000)
  printer
}

test "a jammed sheet stays where it is, whatever the motors do" {
  var printer = jammed()
  place = printer.locate(0)
  expect place == :in_path(Edges { head: on(1, 50 * mm), tail: :over_tray(0) })

  printer.set_motor(print_motor, 100)
  printer.set_motor(main_motor, each(-100, 100))
  pick(edit printer)
  expect printer.locate(0) == place and sheets_in(printer, 0) == [2, 1]
}

test "a jam is cleared by opening all of its doors, and printing then goes on" {
  var printer = jammed()
  expect printer.doors_to_open() == [0, 1]

  first = each(0, 1)
  printer.set_door(first, true)
  expect printer.remove_sheet(0) fails :door_closed
  printer.set_door(1 - first, true)
  printer.remove_sheet(0)

  expect printer.locate(0) == :removed and printer.jams() == [] and printer.doors_to_open() == []
  expect not printer.is_blocked(feed_sensor)
  expect printer.advance(5) == [SensorChange { time: 3001, sensor: feed_sensor, is_blocked: false }]

  for door in [0, 1] { printer.set_door(door, false) }
  printer.set_motor(print_motor, 100)
  pick(edit printer)
  _ = printer.advance(10_000)
  expect printer.locate(1) == :in_tray(1) and printer.locate(2) == :in_tray(0)
}

test "an open door stops the paper, and closing it starts the paper again" {
  var printer = office(1)
  pick(edit printer)
  printer.set_door(3, true)
  _ = printer.advance(500)
  expect printer.locate(0) == :in_path(Edges { head: on(0, 100 * mm), tail: :over_tray(0) })

  printer.set_door(3, false)
  _ = printer.advance(2500)
  expect printer.locate(0) == :in_path(Edges { head: on(1, 200 * mm), tail: on(0, 53 * mm) })
}

test "a sheet that isn't jammed can be removed too" {
  var printer = office(1)
  pick(edit printer)
  _ = printer.advance(3600)
  expect printer.doors_to_open() == [] and printer.doors_over(0) == [1, 2]

  for door in [1, 2] { printer.set_door(door, true) }
  printer.remove_sheet(0)
  expect printer.locate(0) == :removed
}

// The pair goes 340 mm into the spur, and is then backed into the loop.
test "removed sheets are turned over once they have wholly left the spur" {
  (time, was_turned) = (each(1000, 3400, 3401, 8000), each(false, true))
  var printer = office(2)
  printer.empty_tray(0)
  printer.put_back(0, [1], is_turned_over: false)
  printer.put_back(0, [0], was_turned)
  printer.inject_double_feed(0, 30 * mm)
  printer.set_gate(0, true)
  pick(edit printer)
  _ = printer.advance(6900)
  printer.set_motor(spur_motor, -100)
  _ = printer.advance(time)

  for door in printer.doors_over(0) { printer.set_door(door, true) }
  printer.remove_sheet(0)
  printer.put_back(1, [0, 1], is_turned_over: false)
  has_turned = time > 3400
  expect printer.stack(1).map(sheet => sheet.is_turned_over)
    == [was_turned != has_turned, has_turned]
}

test "emptying a tray leaves the sheet that's partly out of it" {
  var printer = jammed()
  printer.empty_tray(0)
  expect printer.locate(0) is :in_path(_) and printer.locate(1) == :removed
  expect sheets_in(printer, 0) == []
}

test "a hand can't reach what isn't there" {
  var printer = jammed()
  expect printer.set_door(each(-1, 4), true) fails :no_such_door
  expect printer.remove_sheet(each(-1, 3)) fails :no_such_sheet
  expect printer.remove_sheet(1) fails :not_in_path
  expect printer.doors_over(1) fails :not_in_path
  expect printer.locate(3) fails :no_such_sheet
  expect printer.empty_tray(2) fails :no_such_tray
  expect printer == jammed()
}

test "a sheet that runs into a jam joins it, and adds its own doors" {
  var printer = office(2)
  printer.set_gate(0, true)
  pick(edit printer)
  _ = printer.advance(7500)
  expect printer.jams() == [Jam { sheet: 0, time: 7971, cause: :stranded }]
  expect printer.doors_to_open() == [2]

  // The first sheet's tail is 50.1 mm into the spur, which is 500.1 mm from the tray.
  pick(edit printer)
  _ = printer.advance(10_000)
  expect printer.jams().last() == Jam { sheet: 1, time: 8500 + 5001, cause: :piled_up(0) }
  expect printer.doors_to_open() == [1, 2]
}

test "a sheet passes a jam that's on another track" {
  var printer = office(2)
  printer.set_gate(0, true)
  pick(edit printer)
  _ = printer.advance(7500)
  printer.set_gate(0, false)
  pick(edit printer)
  _ = printer.advance(10_000)
  expect printer.jams().size == 1 and sheets_in(printer, 1) == [1]
}

test "each sheet in the path has its own doors" {
  var printer = office(2)
  pick(edit printer)
  _ = printer.advance(3600)
  pick(edit printer)
  expect printer.doors_over(0) == [1, 2] and printer.doors_over(1) == [0]
}

test "doors are listed in order and once each, whichever way the sheet lies" {
  var layout = office_layout()
  for track, door in [3, 1, 3] { layout.tracks[track].door = door }
  layout.tracks[2].ahead = :wall

  var printer = Printer(layout)
  _ = printer.load(0, 1, Paper { ..a4, length: 500 * mm })
  for motor in [main_motor, print_motor] { printer.set_motor(motor, 100) }
  pick(edit printer)
  _ = printer.advance(10_000)
  expect printer.locate(0) == :in_path(Edges { head: on(2, 100 * mm), tail: on(0, 50 * mm) })
  expect printer.doors_over(0) == [1, 3] and printer.doors_to_open() == [1, 3]
}

test "a sheet that runs into one of two jams names that one" {
  var printer = office(3)
  printer.set_gate(0, true)
  pick(edit printer)
  _ = printer.advance(7500)  // Sheet 0 is stranded in the spur.

  printer.set_gate(0, false)
  pick(edit printer)
  _ = printer.advance(3451)
  printer.set_gate(0, true)  // Sheet 1 hits the gate.
  pick(edit printer)
  _ = printer.advance(5000)
  expect printer.jams().map(jam => jam.cause) == [:stranded, :hit_gate(0), :piled_up(1)]
}
