// Waits that are far longer than the other tests', with sensor changes in every millisecond.

import /paper { Printer }
import /src/layout { Layout, Motor, Roller, Sensor, Track }
import /src/signals { SensorChange }
import /src/stock { Paper }
import ./helpers { mm }

const duration = 210_000

// A sheet of 20 mm is picked every 5 ms, with a gap of 5 mm behind it. The sensors are 5 mm apart.
fn busy() -> Printer {
  var printer = Printer(Layout {
    tracks: [Track { length: 30 * mm, ahead: :tray(1) }],
    rollers: [
      Roller { track: 0, at: 0, motor: 0, kind: :pick(0) },
      Roller { track: 0, at: 15 * mm, motor: 0 },
      Roller { track: 0, at: 30 * mm, motor: 0 },
    ],
    sensors: List.filled_by(5, sensor => Sensor { track: 0, at: 2500 + sensor * 5 * mm }),
    motors: [Motor {}],
    tray_count: 2,
  })

  _ = printer.load(0, duration / 5, Paper { length: 20 * mm, slack: 0 })
  printer.set_motor(0, 5000)
  printer
}

test "a long wait misses no change, whole or divided" {
  var expected = List<SensorChange>()
  for time in 1..=duration {
    for sensor in 0..min(time, 5) {
      phase = (time - sensor) % 5
      if phase <= 1 {
        expected.push(SensorChange { time, sensor, is_blocked: phase == 1 })
      }
    }
  }

  var whole = busy(), divided = busy(), changes = List<SensorChange>()
  for wait in [1, 0, 99_998, 1, 70_000, 40_000] { changes.append(divided.advance(wait)) }
  expect whole.advance(duration) == expected
  expect changes == expected and divided == whole
}
