// Edges that come to a wall or a swinging gate.

import /src/layout { Gate, Roller, Track, Way }
import /src/stock { Edges, Jam }
import ./office { mm, on }
import ./rigs { rig, run }

test "an edge that backs up to a swinging gate only meets it by a way that names it" {
  behind = each(Way.gate(0), Way.back_into(0))
  var printer = rig(
    [Track { length: 100 * mm, ahead: :gate(0) }, Track { length: 600 * mm, ahead: :wall, behind }],
    rollers: [
      Roller { track: 1, at: 50 * mm, motor: 1 },
      Roller { track: 1, at: 200 * mm, motor: 1 },
    ],
    gates: [Gate { off: :into(1), on: :tray(1), swing_time: 5000 }],
  )

  _ = run(edit printer, [100, 100], 4500)
  printer.set_gate(0, true)
  _ = run(edit printer, [0, -100], 1000)
  if behind is :gate(_) {
    expect printer.jams() == [Jam { sheet: 0, time: 5030, cause: :hit_gate(0) }]
  } else {
    expect printer.jams() == []
    expect printer.locate(0) == :in_path(Edges { head: on(1, 250 * mm), tail: on(0, 53 * mm) })
  }
}
