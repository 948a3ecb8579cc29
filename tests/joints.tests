// Two rollers that share a joint between tracks, and so hold a sheet at the same place.

import /paper { Printer }
import /src/layout { Layout, Motor, Roller, Track }
import /src/stock { Edges, Paper }
import ./helpers { crumpled_at, mm, on, run }

// A flat sheet of 100 mm, whose head has gone `distance_mm` from the tray. Each roller has its own
// motor, and rollers 2 and 3 share the joint.
fn fed(distance_mm: Int) -> Printer {
  var printer = Printer(Layout {
    tracks: [
      Track { length: 200 * mm, ahead: :into(1) },
      Track { length: 400 * mm, ahead: :wall, behind: :back_into(0) },
    ],
    rollers: [
      Roller { track: 0, at: 0, motor: 0, kind: :pick(0) },
      Roller { track: 0, at: 100 * mm - 1, motor: 1 },
      Roller { track: 0, at: 200 * mm, motor: 2 },
      Roller { track: 1, at: 0, motor: 3 },
      Roller { track: 1, at: 50 * mm, motor: 4 },
      Roller { track: 0, at: 150 * mm, motor: 5 },
    ],
    motors: List.filled(6, Motor {}),
    tray_count: 1,
  })

  _ = printer.load(0, 1, Paper { length: 100 * mm, slack: 5 * mm })
  _ = run(edit printer, [1000; 6], distance_mm)
  printer
}

// The joint's rollers have fed the tail out against roller 4, which has left a bow of 2 mm.
fn tail_resting() -> Printer {
  var printer = fed(298)
  _ = run(edit printer, [0, 0, 1000, 1000, 0, 0], 4)
  expect printer.locate(0) == :in_path(Edges { head: on(1, 98 * mm), tail: on(1, 0) })
  printer
}

// The same for the head, which they've fed out backward against roller 5.
fn head_resting() -> Printer {
  var printer = fed(202)
  _ = run(edit printer, [0, 0, -1000, -1000, 0, 0], 4)
  expect printer.locate(0) == :in_path(Edges { head: on(1, 0), tail: on(0, 102 * mm) })
  printer
}

test "a bowed sheet can't back through the outer roller of a joint that its tail rests on" {
  var printer = tail_resting()
  _ = run(edit printer, [0, 0, 0, -1000, -1000, -1000], 20)
  expect printer.jams() == [crumpled_at(302 + 4, 2, 4)]
}

test "nor can it go forward through the outer roller of one that its head rests on" {
  var printer = head_resting()
  _ = run(edit printer, [0, 0, 1000, 0, 1000, 1000], 20)
  expect printer.jams() == [crumpled_at(206 + 4, 5, 3)]
}

test "an edge that rests on a joint is drawn away from it, even if both its rollers stop" {
  var printer = tail_resting()
  _ = run(edit printer, [0, 0, 0, 0, 1000, 0], 20)
  expect printer.locate(0) == :in_path(Edges { head: on(1, 118 * mm), tail: on(1, 18 * mm) })

  printer = head_resting()
  _ = run(edit printer, [0, -1000, 0, 0, 0, -1000], 20)
  expect printer.locate(0) == :in_path(Edges { head: on(0, 182 * mm), tail: on(0, 82 * mm) })
}
