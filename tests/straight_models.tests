// Compares the printer with small models of a straight path, which use none of its code. The model
// of the whole printer is in model.tests.

import /paper { Printer }
import /src/faults { Slip }
import /src/layout { Layout, Motor, Roller, RollerKind, Sensor, Track }
import /src/signals { SensorChange }
import /src/stock { Paper }
import ./helpers { mm, sheets_in }

// Three tracks of 20 mm, with a roller every 15 mm. The sensors include ones at both ends, at a
// joint and at a roller.
const sensors_mm = [0, 20, 30, 47, 60]

fn three_tracks(motor_of: fn(Int) -> Int) -> Printer {
  Printer(Layout {
    tracks: [
      Track { length: 20 * mm, ahead: :into(1) },
      Track { length: 20 * mm, ahead: :into(2), behind: :back_into(0) },
      Track { length: 20 * mm, ahead: :tray(1), behind: :back_into(1) },
    ],
    rollers: List.filled_by(5, i => {
      track = min(i * 15 / 20, 2)
      kind = if i == 0 { RollerKind.pick(0) } else { :plain }
      Roller { track, at: (i * 15 - track * 20) * mm, motor: motor_of(i), kind }
    }),
    sensors: sensors_mm.map(at => Sensor {
      track: min(at / 20, 2),
      at: (at - min(at / 20, 2) * 20) * mm,
    }),
    motors: [Motor {}, Motor {}],
    tray_count: 2,
  })
}

type Speed = Int where 1 <= it <= 5000
type Length = Int where 20_000 <= it <= 50_000
type Lag = Int where 0 <= it < 20_000
type Wait = Int where 0 <= it <= 60

type Sheets = List<(Length, Lag?)> where it.size <= 6
type Runs = List<(Speed, Wait)> where it.size <= 8

// With one motor, the paper is like a row of marks on one belt.
test "sensors follow every sheet's edges when one motor drives everything" (
  sheets: Sheets,
  runs: Runs,
) {
  var printer = three_tracks(_ => 0)
  var waiting = List<(Int, Lag?)>()
  for (length, lag) in sheets {
    sheet = printer.load(0, 1, Paper { length, slack: 0 })
    if lag is some(behind) { printer.inject_double_feed(sheet, behind) }
    waiting.push((length, lag))
  }

  var edges = List<(Int, Int)>(), blocked = [false; 5], time = 0
  for (speed, wait) in runs + [(5000, 60), (5000, 60)] {
    var expected = List<SensorChange>()
    for _ in 0..wait {
      if edges.all(((tail, _)) => tail > 0) {
        var head = 0
        while waiting.pop() is some((length, lag)) {
          edges.push((head - length, head))
          head -= lag else break
        }
      }

      time += 1
      edges = edges.map(((tail, head)) => (tail + speed, head + speed))
      for sensor, at in sensors_mm {
        is_blocked = edges.any(((tail, head)) => tail <= at * mm <= head)

        // Only the sheets of one feed overlap, so a signal ends with any gap that has gone by.
        has_gap = edges.any(((tail, _)) => {
          at * mm < tail <= at * mm + speed
            and not edges.any(((other, head)) => other < tail <= head)
        })

        if has_gap {
          expected.push(SensorChange { time, sensor, is_blocked: false })
          blocked[sensor] = false
        }

        if is_blocked != blocked[sensor] {
          expected.push(SensorChange { time, sensor, is_blocked })
        }

        blocked[sensor] = is_blocked
      }
    }

    printer.set_motor(0, speed)
    expect printer.advance(wait) == expected
  }

  expect sheets_in(printer, 1) == List.filled_by(sheets.size, i => sheets.size - 1 - i)
}

type Walking = Int where 100 <= it <= 400
type Slack = Int where 0 <= it <= 10_000

// A sheet of 100 mm lies across every roller. Then the last two take a speed of their own, and the
// sheet has 40 mm to go before its tail leaves the tray.
test "two speeds jam a sheet in the first millisecond that they differ by more than its slack" (
  rear: Walking,
  front: Walking,
  slack: Slack,
) {
  var printer = three_tracks(roller => if roller < 3 { 0 } else { 1 })
  _ = printer.load(0, 1, Paper { length: 100 * mm, slack })
  for motor in [0, 1] { printer.set_motor(motor, 1000) }
  _ = printer.advance(60)

  printer.set_motor(0, rear)
  printer.set_motor(1, front)
  _ = printer.advance(100)

  difference = (rear - front).abs()
  if difference * 100 <= slack {
    expect printer.jams() == []
  } else {
    [jam] = printer.jams() else panic("there should be one jam")
    expect jam.time == 60 + slack / difference + 1
    expect if rear > front { jam.cause is :crumpled(_) } else { jam.cause is :torn(_) }
  }
}

type Clinging = List<(Length, Lag)> where 1 <= it.size <= 4

// The slip begins after a delay, which may be longer than its sheet is in the roller.
test "a slip first shows when its roller has turned on its own sheet for longer than the delay" (
  sheets: Clinging,
  choice: Size,
  roller: Size,
  delay: Wait,
) {
  var sound = three_tracks(_ => 0)
  for _, (length, lag) in reverse sheets {
    sound.inject_double_feed(sound.load(0, 1, Paper { length, slack: 0 }), lag)
  }

  speed = 777
  sound.set_motor(0, speed)

  index = choice % sheets.size
  slip = Slip { sheet: sheets.size - 1 - index, roller: roller % 5, percent: 0, duration: delay }
  var slipping = copy sound
  slipping.inject_slip(slip)
  slipping.inject_slip(Slip { ..slip, percent: 100, duration: 1 })

  // These are distances behind the first sheet's head.
  heads = List.filled_by(sheets.size, i => sheets[..i].sum(((_, lag)) => lag))
  tails = List.filled_by(sheets.size, i => heads[i] + sheets[i].0)
  var in_roller = -slip.roller * 15 * mm, turned = 0
  while sheets_in(sound, 1).is_empty() and turned <= delay {
    if heads[index] <= in_roller <= tails[index] { turned += 1 }

    // The next roller hides the slip of a pick roller, or of one that has only the last edge.
    is_in_next = slip.roller < 4 and in_roller >= 15 * mm
    is_hidden = is_in_next and (slip.roller == 0 or tails.max() == in_roller)

    in_roller += speed
    _ = sound.advance(1)
    _ = slipping.advance(1)
    is_same = slipping.jams() == [] and slipping.locate(slip.sheet) == sound.locate(slip.sheet)
    expect is_same == (turned <= delay or is_hidden)
  }
}
