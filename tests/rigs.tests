// Small printers that are put together for one test.

import /paper { Printer, SensorChange }
import /src/layout { Gate, Layout, Motor, Roller, Sensor, Track }
import ./office { a4 }

// Tray 0 has A4 in it, and a pick roller on motor 0 at the start of track 0. That's roller 0.
pub fn rig(
  tracks: List<Track>,
  rollers: List<Roller> = [],
  sensors: List<Sensor> = [],
  gates: List<Gate> = [],
  sheets: Int = 1,
) -> Printer {
  var printer = Printer(Layout {
    tracks,
    rollers: [Roller { track: 0, at: 0, motor: 0, kind: :pick(0) }] + rollers,
    sensors,
    motors: List.filled(3, Motor {}),
    gates,
    tray_count: 2,
    door_count: 2,
  })

  _ = printer.load(0, sheets, a4)
  printer
}

// Sets the motors' speeds, from motor 0 on, and then waits.
pub fn run(edit printer: Printer, speeds: [Int], duration: Int) -> List<SensorChange> {
  for motor, speed in speeds { printer.set_motor(motor, speed) }
  printer.advance(duration)
}
