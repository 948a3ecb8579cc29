// Rollers that open and close on a sheet.

import /paper { Printer }
import /src/faults { Slip }
import /src/feed { Jam }
import /src/layout { Clutch, Layout, Motor, Roller, Sensor, Track }
import /src/stock { Edges }
import ./helpers {
  blocked_at, changes_to, crumpled_at, edges, expect_landing_at, mm, on, run_to, sheets_in, started,
  straight,
}

// Each of the rollers gets an opening clutch of its own, in turn.
fn opening(rollers: [Int]) -> Layout {
  var layout = Layout { ..straight(), clutches: rollers.map(_ => Clutch { kind: :opening }) }
  for clutch, roller in rollers { layout.rollers[roller].clutch = clutch }
  layout
}

// At 2400 ms, roller 2 has run slow enough to keep a bow of 4 mm.
fn bowed(take layout: Layout, engaged: [Int]) -> Printer {
  layout.rollers[2].ratio = 900
  var printer = started(layout)
  for clutch in engaged { printer.set_clutch(clutch, true) }
  run_to(edit printer, 2400)
  expect edges(printer).head == on(0, 236 * mm)
  printer
}

test "a sheet waits in an open roller, even if most of it hangs over a tray" {
  var layout = opening([2])
  layout.tracks[0].length = each(300, 200) * mm
  var printer = started(layout)
  run_to(edit printer, 5000)
  expect edges(printer).tail == on(0, 100_100) and printer.jams() == []

  printer.set_clutch(0, true)
  expect_landing_at(edit printer, 6000)
}

test "sheets gather in an open roller, and land together in the order of their picks" {
  var printer = started(opening([2]), sheets: 3)
  run_to(edit printer, 12_000)
  for sheet in 0..3 {
    expect printer.locate(sheet) is :in_path(found) and found.tail == on(0, 100_100)
  }

  expect printer.jams() == []
  printer.set_clutch(0, true)
  run_to(edit printer, 12_999)
  expect sheets_in(printer, 1) == []
  run_to(edit printer, 13_000)
  expect sheets_in(printer, 1) == [0, 1, 2]
}

test "it waits if the open roller is right at its edge, but not if it has passed that" {
  at = each(200_099, 200_100)
  var layout = Layout { ..straight(), clutches: [Clutch { kind: :opening }] }
  layout.rollers.push(Roller { track: 0, at, motor: 0, clutch: 0 })
  var printer = started(layout)
  run_to(edit printer, 6000)
  expect printer.locate(0)
    == if at == 200_099 {
      :in_tray(1)
    } else {
      :in_path(Edges { head: :over_tray(1), tail: on(0, at) })
    }
}

test "a bow springs out when its roller opens, and that starts afresh when it closes" {
  var printer = bowed(Layout { ..opening([2]), sensors: [Sensor { track: 0, at: 238 * mm }] }, [0])
  printer.set_clutch(0, false)
  expect changes_to(edit printer, 2401) == [blocked_at(2401)]
  expect edges(printer).head == on(0, 240_100)

  run_to(edit printer, 2500)
  printer.set_clutch(0, true)
  run_to(edit printer, 4000)
  expect printer.jams() == [crumpled_at(3001, 1, 2)]
}

test "a roller that closes on a bow agrees with the next one toward the head" {
  var layout = opening([1])
  layout.rollers[1].ratio = 800
  layout.rollers[2].ratio = 900
  var printer = started(layout)
  run_to(edit printer, 2200)
  printer.set_clutch(0, true)
  run_to(edit printer, 3000)
  expect printer.jams() == [crumpled_at(2351, 0, 1)]
  expect edges(printer).head == on(0, 231_500)
}

test "a bow springs out with the motors stopped, as far as a wall" {
  var printer =
    bowed(Layout { ..opening([2]), tracks: [Track { length: 239 * mm, ahead: :wall }] }, [0])
  printer.set_door(0, true)
  printer.set_clutch(0, false)
  run_to(edit printer, 2401)
  expect printer.jams() == [Jam { sheet: 0, time: 2401, cause: :hit_wall(0) }]
  expect edges(printer).head == on(0, 239 * mm)
}

test "a roller that closes takes over the bow of one that opens in the same millisecond" {
  var printer = bowed(opening([2, 1]), [0])
  printer.set_clutch(0, false)
  printer.set_clutch(1, true)
  run_to(edit printer, 2401)
  expect edges(printer).head == on(0, 236_100)
}

test "a sheet keeps its bow if all its rollers open at once, until one closes" {
  var printer = bowed(opening([0, 1, 2]), [0, 1, 2])
  for clutch in 0..3 { printer.set_clutch(clutch, false) }
  run_to(edit printer, 3000)
  expect edges(printer).head == on(0, 236 * mm) and printer.jams() == []

  printer.set_clutch(1, true)
  run_to(edit printer, 3620)
  expect edges(printer) == Edges { head: on(0, 298 * mm), tail: on(0, 1 * mm) }
}

test "an edge that springs out is caught by a roller that's stopped or braked" {
  var layout = Layout { ..opening([2]), motors: [Motor {}, Motor {}] }
  layout.clutches.push(Clutch { kind: :braking })
  stopped = Roller { track: 0, at: 238 * mm, motor: 1 }
  layout.rollers.push(each(stopped, Roller { ..stopped, motor: 0, clutch: 1 }))
  var printer = bowed(layout, [0])
  printer.set_clutch(0, false)
  run_to(edit printer, 2401)
  expect edges(printer).head == on(0, 238 * mm)

  run_to(edit printer, 3000)
  expect printer.jams() == [crumpled_at(2431, 1, 3)] and edges(printer).head == on(0, 238 * mm)
}

test "an open roller doesn't pick or use up a slip" {
  var printer = started(opening([0, 1]))
  printer.inject_slip(Slip { sheet: 0, roller: 1, percent: 100, duration: 10 })
  run_to(edit printer, 100)
  expect printer.locate(0) == :in_tray(0)

  printer.set_clutch(0, true)
  run_to(edit printer, 1600)
  expect edges(printer).head == on(0, 150 * mm)

  printer.set_clutch(1, true)
  run_to(edit printer, 1700)
  expect edges(printer).head == on(0, 159 * mm)
}

test "no clutch moves a jammed sheet or changes its jam" {
  var printer = bowed(opening([2]), [0])
  run_to(edit printer, 3000)
  jammed = edges(printer)
  for is_engaged in [false, true] {
    printer.set_clutch(0, is_engaged)
    _ = printer.advance(10)
    expect printer.jams() == [crumpled_at(2501, 1, 2)] and edges(printer) == jammed
  }
}
