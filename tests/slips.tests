import /paper { Printer }
import /src/blame { RollerPair }
import /src/faults { Slip }
import /src/feed { Jam }
import /src/layout { Layout, Motor, Roller, Track }
import /src/stock { Edges, Paper }
import ./helpers {
  a4, edges, expect_landing_at, feed_sensor, mm, office, on, pick, pick_motor, print_sensor, run_to,
  sheets_in, started, straight, times,
}

test "a slip at the pick roller makes only its own sheet late" {
  var printer = office(2)
  printer.inject_slip(Slip { sheet: 1, roller: 0, percent: 50, duration: 400 })
  printer.set_motor(pick_motor, 100)
  expect times(printer.advance(20_000), feed_sensor) == [1200, 4171, 4171 + 200, 7342]
  expect sheets_in(printer, 1) == [0, 1]
}

test "a slip isn't used up while the motor is stopped, so a failed pick can be tried again" {
  var printer = office(1)
  printer.inject_slip(Slip { sheet: 0, roller: 0, percent: 100, duration: 1000 })
  pick(edit printer)
  expect printer.advance(5000) == []

  pick(edit printer)
  expect times(printer.advance(10_000), feed_sensor) == [7200, 10_171]
}

test "a slip between other rollers jams the sheet once it has lost more than the slack" {
  duration = each(50, 51)
  var printer = office(1)
  printer.inject_slip(Slip { sheet: 0, roller: 2, percent: 100, duration })
  pick(edit printer)
  changes = printer.advance(10_000)

  if duration == 50 {
    expect times(changes, print_sensor) == [3050, 6021] and sheets_in(printer, 1) == [0]
  } else {
    expect printer.jams()
      is [Jam { sheet: 0, time: 2051, cause: :crumpled(RollerPair { tail_side: 1, head_side: 2 }) }]
  }
}

test "slips follow one another, so a roller can begin to slip partway along a sheet" {
  var printer = office(1)
  for (percent, duration) in [(0, 1500), (100, 0), (10, 9999)] {
    printer.inject_slip(Slip { sheet: 0, roller: 1, percent, duration })
  }

  pick(edit printer)
  _ = printer.advance(10_000)
  expect printer.jams()
    is [Jam { time: 3001, cause: :torn(RollerPair { tail_side: 1, head_side: 2 }), .. }]
}

test "a small slip at a low speed takes only its percent" {
  var printer = started(straight(), 30)
  printer.inject_slip(Slip { sheet: 0, roller: 2, percent: 1, duration: 60_000 })
  run_to(edit printer, 7667)
  expect edges(printer).head == on(0, 229_710)
  expect_landing_at(edit printer, 16_667)
}

test "each slip starts afresh" {
  var printer = started(straight(), 1)
  for _ in 0..2 {
    printer.inject_slip(Slip { sheet: 0, roller: 0, percent: 50, duration: 3 })
  }

  run_to(edit printer, 6)
  expect edges(printer).head == on(0, 2)
}

// Sheet 1 is on top, and one of the slips begins a millisecond after the other.
test "of two equal slips in a double feed, the first sheet's counts" {
  (late, head) = each((0, 2), (1, 1))
  var printer = started(straight(), 1)
  printer.inject_double_feed(printer.load(0, 1, a4), 0)
  printer.inject_slip(Slip { sheet: late, roller: 0, percent: 0, duration: 1 })
  for sheet in [0, 1] {
    printer.inject_slip(Slip { sheet, roller: 0, percent: 50, duration: 9 })
  }

  run_to(edit printer, 4)
  expect edges(printer).head == on(0, head)
}

test "a slip keeps its sum while a higher one counts" {
  var printer = started(straight(), 1)
  printer.inject_double_feed(printer.load(0, 1, a4), 0)
  printer.inject_slip(Slip { sheet: 0, roller: 0, percent: 100, duration: 3 })
  printer.inject_slip(Slip { sheet: 1, roller: 0, percent: 50, duration: 9 })
  run_to(edit printer, 4)
  expect edges(printer).head == on(0, 1)
}

test "a slip keeps its sum when its sheet is removed and put back" {
  var printer = started(straight(), 1)
  printer.inject_slip(Slip { sheet: 0, roller: 0, percent: 50, duration: 1000 })
  run_to(edit printer, 3)
  expect edges(printer).head == on(0, 1)

  printer.set_door(0, true)
  printer.remove_sheet(0)
  printer.put_back(0, [0], is_turned_over: false)
  printer.set_door(0, false)
  run_to(edit printer, 4)
  expect edges(printer).head == on(0, 1)
}

type Percent = Int where 0 <= it <= 100
type Speed = Int where -150 <= it <= 150
type Time = Int where 0 <= it <= 50
type Runs = List<(Speed, Time)> where it.size <= 6

// Only roller 2 holds the sheet, and the runs can't take its tail as far as either roller.
test "every slip leaves its share of its roller's travel, however that starts, stops and reverses" (
  slips: List<(Percent, Time)>,
  runs: Runs,
) {
  var printer = started(straight(), 1000)
  run_to(edit printer, 297 + 150)
  for (percent, duration) in slips {
    printer.inject_slip(Slip { sheet: 0, roller: 2, percent, duration })
  }

  var turns = List<Int>()
  for (speed, time) in runs {
    printer.set_motor(0, speed)
    _ = printer.advance(time)
    if speed != 0 { turns.grow_by(time, speed) }

    var tail = 150 * mm, done = 0
    for (percent, duration) in slips {
      during = turns[done..].first_items(duration)
      tail += during.sum() * (100 - percent) / 100
      done += during.size
    }

    expect edges(printer).tail == on(0, tail + turns[done..].sum())
  }
}

test "a slip of a million milliseconds loses no more than its percent" {
  var printer = started(straight(), 7)
  printer.inject_slip(Slip { sheet: 0, roller: 0, percent: 99, duration: Int.max_value() })
  run_to(edit printer, 1_000_000)
  expect edges(printer).head == on(0, 70 * mm)
}

test "a bad slip is refused" {
  var printer = office(1)
  slip = Slip { sheet: 0, roller: 0, percent: 50, duration: 10 }
  expect printer.inject_slip(Slip { ..slip, sheet: each(-1, 1) }) fails :no_such_sheet
  expect printer.inject_slip(Slip { ..slip, roller: each(-1, 8) }) fails :no_such_roller
  expect printer.inject_slip(Slip { ..slip, percent: each(-1, 101) }) fails :bad_percent
  expect printer.inject_slip(Slip { ..slip, duration: -1 }) fails :bad_duration
  expect printer == office(1)
}

// The pick roller feeds a ring of 100 mm, whose one roller is 10 mm into it.
test "a slip lasts as long when the sheet goes through its roller twice" {
  var printer = Printer(Layout {
    tracks: [
      Track { length: 10 * mm, ahead: :into(1) },
      Track { length: 100 * mm, ahead: :into(1) },
    ],
    rollers: [
      Roller { track: 0, at: 0, motor: 0, kind: :pick(0) },
      Roller { track: 1, at: 10 * mm, motor: 1 },
    ],
    motors: [Motor {}, Motor {}],
    tray_count: 1,
  })

  _ = printer.load(0, 1, Paper { length: 150 * mm, slack: 0 })
  for motor in [0, 1] { printer.set_motor(motor, 1000) }
  _ = printer.advance(160)
  expect printer.locate(0) == :in_path(Edges { head: on(1, 50 * mm), tail: on(1, 0) })

  printer.inject_slip(Slip { sheet: 0, roller: 1, percent: 100, duration: 5 })
  _ = printer.advance(5 + 1)
  expect printer.jams() == []
  expect printer.locate(0) == :in_path(Edges { head: on(1, 51 * mm), tail: on(1, 1 * mm) })
}
