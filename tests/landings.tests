// The order in which a double feed is stacked.

import /paper { Printer }
import /src/layout { Roller, Sensor, Track }
import ./helpers { a4, as_loaded, mm, rig, run, turned }

test "a double feed that backs into a tray unturned has its first sheet lowest" {
  var printer = rig(
    [
      Track { length: 100 * mm, ahead: :into(1) },
      Track { length: 600 * mm, ahead: :wall, behind: :tray(1) },
    ],
    rollers: [
      Roller { track: 1, at: 50 * mm, motor: 1 },
      Roller { track: 1, at: 200 * mm, motor: 1 },
    ],
    sensors: [Sensor { track: 1, at: 0 }],
    sheets: 2,
  )

  printer.inject_double_feed(0, 30 * mm)
  _ = run(edit printer, [100, 100], 4500)
  _ = run(edit printer, [0, -100], 5000)
  expect printer.stack(1) == [as_loaded(0), as_loaded(1)]
}

// Paper goes backward along track 1, and so lands in the tray head first and turned over.
fn turner(tray: Int) -> Printer {
  rig(
    [
      Track { length: 100 * mm, ahead: :back_into(1) },
      Track { length: 200 * mm, ahead: :wall, behind: :tray(tray) },
    ],
    rollers: [Roller { track: 1, at: 50 * mm, motor: 1 }],
    sheets: 2,
  )
}

test "a double feed that's turned over as it lands head first has its first sheet on top" {
  var printer = turner(1)
  printer.inject_double_feed(0, 30 * mm)
  _ = run(edit printer, [100, -100], 7000)
  expect printer.stack(1) == [turned(1), turned(0)]
}

test "a turn reverses a whole triple feed, whichever way its sheets faced before" {
  var printer = turner(0)
  printer.inject_double_feed(0, 30 * mm)
  _ = run(edit printer, [100, -100], 3000) + run(edit printer, [0, -100], 4000)
  expect printer.stack(0) == [turned(1), turned(0)]

  expect printer.load(0, 1, a4) == 2
  for sheet in [2, 0] { printer.inject_double_feed(sheet, 30 * mm) }
  _ = run(edit printer, [100, -100], 3000) + run(edit printer, [0, -100], 4000)
  expect printer.stack(0) == [as_loaded(1), as_loaded(0), turned(2)]
}
