import /paper { Printer }
import /src/layout { BadLayout, Clutch, Flaw, Layout, Sensor }
import ./helpers {
  blocked_at, changes_to, crumpled_at, edges, expect_landing_at, mm, on, run_to, started, straight,
}

// The rollers share a braking clutch, which takes 20 ms to engage and 10 ms to release.
fn clutched(rollers: [Int]) -> Layout {
  var layout = Layout { ..straight(), clutches: [Clutch { engage_time: 20, release_time: 10 }] }
  for roller in rollers { layout.rollers[roller].clutch = 0 }
  layout
}

test "a released roller still limits its motor's speed" {
  var layout = clutched([2])
  layout.rollers[2].ratio = -3000
  var printer = started(layout)
  expect printer.set_motor(0, 1666) succeeds
  expect printer.set_motor(0, each(1667, -1667)) fails :bad_speed
}

test "a command for a clutch that doesn't exist is refused" {
  var printer = started(clutched([2]))
  expect printer.set_clutch(each(-1, 1), each(false, true)) fails :no_such_clutch
}

test "a roller with a bad ratio or clutch is named" {
  (ratio, clutch, flaw) = each(
    (10_001, 0, Flaw.bad_ratio),
    (-3000, 1, Flaw.no_such_clutch),
    (-3000, -1, Flaw.no_such_clutch),
  )

  var layout = clutched([2])
  layout.rollers[2].ratio = ratio
  layout.rollers[2].clutch = clutch
  expect Printer(layout) fails BadLayout { part: :roller, number: 2, flaw: found } and found == flaw
}

test "a clutch with a negative delay is named" {
  clutch = each(Clutch { engage_time: -1 }, Clutch { release_time: -1 })
  expect Printer(Layout { ..clutched([2]), clutches: [clutch] }) fails BadLayout {
    part: :clutch,
    number: 0,
    flaw: :negative_delay,
  }
}

test "a sheet bows against a braked roller, and repeating the command doesn't delay its clutch" {
  var printer = started(Layout { ..clutched([2]), sensors: [Sensor { track: 0, at: 250 * mm }] })
  for time in [2030, 2040] {
    run_to(edit printer, time)
    printer.set_clutch(0, true)
  }

  expect changes_to(edit printer, 3000) == [blocked_at(2550)]
  expect_landing_at(edit printer, 5021)
}

test "it's crumpled if the clutch is a millisecond later" {
  var printer = started(clutched([2]))
  run_to(edit printer, 2031)
  printer.set_clutch(0, true)
  run_to(edit printer, 3000)
  expect printer.jams() == [crumpled_at(2051, 1, 2)]
}

test "the opposite command cancels one, and an engaged roller follows its motor's ramp" {
  var layout = clutched([0])
  layout.motors[0].acceleration = 1
  var printer = started(layout)
  printer.set_clutch(0, true)
  run_to(edit printer, 20)
  printer.set_clutch(0, false)
  run_to(edit printer, 30)
  expect printer.locate(0) == :in_tray(0)

  printer.set_clutch(0, true)
  run_to(edit printer, 200)
  printer.set_clutch(0, false)
  run_to(edit printer, 1000)
  expect edges(printer).head == on(0, 14_775) and printer.jams() == []
}

test "a release can be canceled until it acts, and then all the clutch's rollers stop" {
  (delay, lost) = each((10, 0), (11, 21 * 100))
  var printer = started(clutched([0, 1, 2]))
  printer.set_clutch(0, true)
  run_to(edit printer, 2200)
  printer.set_clutch(0, false)
  run_to(edit printer, 2200 + delay)
  printer.set_clutch(0, true)
  run_to(edit printer, 2520)
  expect edges(printer).head == on(0, 250 * mm - lost)
}

test "an open door doesn't stop a clutch" {
  var printer = started(clutched([0]))
  printer.set_door(0, true)
  printer.set_clutch(0, true)
  run_to(edit printer, 20)
  printer.set_door(0, false)
  run_to(edit printer, 21)
  expect edges(printer).head == on(0, 100)
}

test "a gear keeps its fraction of a micrometer while it's released" {
  var layout = Layout { ..clutched([0]), clutches: [Clutch {}] }
  layout.rollers[0].ratio = 1005
  var printer = started(layout)
  for time in 1..=200 {
    printer.set_clutch(0, time % 2 == 1)
    run_to(edit printer, time)
  }

  expect edges(printer).head == on(0, 10_050)
}

test "a delay can be as long as any" {
  var printer =
    started(Layout { ..clutched([0]), clutches: [Clutch { engage_time: Int.max_value() }] })
  run_to(edit printer, 10)
  printer.set_clutch(0, true)
  run_to(edit printer, 100)
  expect printer.locate(0) == :in_tray(0)
}
