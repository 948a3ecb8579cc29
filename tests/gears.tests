import /src/faults { Slip }
import /src/layout { Layout, Motor, Sensor }
import ./helpers {
  blocked_at, changes_to, edges, expect_landing_at, mm, on, run_to, started, straight, torn_at,
}

fn geared(roller: Int, ratio: Int) -> Layout {
  var layout = straight()
  layout.rollers[roller].ratio = ratio
  layout
}

test "a roller that's geared fast tears the sheet only if it gains more than the slack" {
  var printer = started(geared(2, 1025))
  expect_landing_at(edit printer, 4898)

  printer = started(geared(2, 1026))
  run_to(edit printer, 5000)
  expect printer.jams() == [torn_at(3924, 1, 2)]
}

test "a pick roller with a negative ratio picks when its motor reverses" {
  var printer = started(Layout { ..geared(0, -335), sensors: [Sensor { track: 0, at: 50 * mm }] })
  run_to(edit printer, 1000)
  expect printer.locate(0) == :in_tray(0)

  printer.set_motor(0, -100)
  expect changes_to(edit printer, 3000) == [blocked_at(2493)]
  expect edges(printer).head == on(0, 67 * mm)
}

test "a pick and a slip only count the milliseconds in which a slow roller moves" {
  var printer = started(geared(0, 1))
  printer.inject_slip(Slip { sheet: 0, roller: 0, percent: 100, duration: 3 })
  run_to(edit printer, 9)
  expect printer.locate(0) == :in_tray(0)
  run_to(edit printer, 10)
  expect edges(printer).head == on(0, 0)
  run_to(edit printer, 100)
  expect edges(printer).head == on(0, 7)
}

test "a speed is refused if it's too fast for the motor, or for a roller before rounding" {
  (ratio, most) = each((0, 5000), (500, 5000), (1001, 4995), (4717, 1059), (10_000, 500))
  sign = each(-1, 1)
  var printer = started(Layout { ..geared(2, each(-1, 1) * ratio), motors: [Motor {}, Motor {}] })
  expect printer.set_motor(0, sign * most) succeeds
  expect printer.set_motor(0, sign * (most + 1)) fails :bad_speed
  expect printer.set_motor(1, sign * 5000) succeeds
}
