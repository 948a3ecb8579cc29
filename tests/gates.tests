// Gates that swing without jamming a sheet. obstacles.tests has those that do.

import /paper { Printer }
import /src/layout { Gate, Layout }
import ./helpers { expect_landing_at, run_to, started, straight }

// The straight printer, with a gate at the end of its track. The head gets there at 3000 ms.
fn forked() -> Printer {
  var layout = Layout { ..straight(), tray_count: 3 }
  layout.tracks[0].ahead = :gate(0)
  layout.gates.push(Gate { off: :tray(1), on: :tray(2), swing_time: 500 })
  started(layout)
}

test "a gate swings while a door is open" {
  var printer = forked()
  run_to(edit printer, 2990)
  printer.set_door(0, true)
  printer.set_gate(0, true)
  run_to(edit printer, 3490)
  printer.set_door(0, false)
  expect_landing_at(edit printer, 5471, tray: 2)
  expect printer.jams() == []
}

test "a gate that swings under a sheet doesn't disturb it" {
  var printer = forked()
  run_to(edit printer, 3100)
  printer.set_gate(0, true)
  expect_landing_at(edit printer, 4971)
}
