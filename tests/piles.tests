// Piles of removed sheets that are put back in a tray.

import /paper { Printer }
import /src/faults { Slip }
import /src/stock { Edges, Paper }
import ./helpers {
  a4, as_loaded, crumpled_at, edges, expect_landing_at, mm, on, run_to, sheets_in, straight, turned,
}

fn loaded() -> Printer {
  var printer = Printer(straight())
  _ = printer.load(0, 3, a4)
  printer
}

fn run_pass(edit printer: Printer) {
  printer.set_motor(0, 100)
  _ = printer.advance(20_000)
  printer.set_motor(0, 0)
}

// Sheets 0, 1 and 2 have been through once, and have been taken out of tray 1.
fn printed() -> Printer {
  var printer = loaded()
  run_pass(edit printer)
  expect printer.stack(1) == [as_loaded(0), as_loaded(1), as_loaded(2)]
  printer.empty_tray(1)
  printer
}

fn printed_on_both_sides() -> Printer {
  var printer = printed()
  printer.put_back(0, [0, 1, 2], is_turned_over: true)
  expect printer.stack(0) == [turned(2), turned(1), turned(0)]
  run_pass(edit printer)
  printer
}

test "a pile that's turned over is printed in the same order, on its other side" {
  expect printed_on_both_sides().stack(1) == [turned(0), turned(1), turned(2)]
}

test "turning a pile over turns back its own sheets, and not those under it" {
  var printer = printed_on_both_sides()
  printer.empty_tray(1)
  printer.put_back(1, [2], is_turned_over: false)
  printer.put_back(1, [0, 1], is_turned_over: true)
  expect printer.stack(1) == [turned(2), as_loaded(1), as_loaded(0)]
}

test "a pile that's put back as it is comes out in the opposite order" {
  var printer = printed()
  printer.put_back(0, [0, 1, 2], is_turned_over: false)
  run_pass(edit printer)
  expect printer.stack(1) == [as_loaded(2), as_loaded(1), as_loaded(0)]
}

test "a pile goes on top of other paper, and its sheets keep their numbers and lengths" {
  var printer = printed()
  _ = printer.load(0, 2, Paper { ..a4, length: 210 * mm })
  printer.put_back(0, [2, 0], is_turned_over: false)
  expect sheets_in(printer, 0) == [4, 3, 2, 0] and printer.locate(1) == :removed

  printer.set_motor(0, 100)
  expect_landing_at(edit printer, 20_000 + 4971)
  expect printer.load(0, 1, a4) == 5
}

test "a sheet that jammed feeds again, with the rest of its slip" {
  var printer = loaded()
  printer.inject_slip(Slip { sheet: 0, roller: 2, percent: 100, duration: 80 })
  printer.set_motor(0, 100)
  run_to(edit printer, 3000)
  expect printer.jams() == [crumpled_at(2051, 1, 2)]

  printer.set_door(0, true)
  printer.remove_sheet(0)
  printer.put_back(0, [0], is_turned_over: false)
  printer.set_door(0, false)
  expect_landing_at(edit printer, 8000)
  expect printer.jams() == []
}

test "a double feed that's still waiting drags the sheet that's now below" {
  var printer = loaded()
  printer.inject_double_feed(0, 10 * mm)
  printer.empty_tray(0)
  printer.put_back(0, [1, 2, 0], is_turned_over: false)
  printer.set_motor(0, 100)
  run_to(edit printer, 1000)
  expect edges(printer).head == on(0, 100 * mm) and printer.locate(1) == :in_tray(0)
  expect printer.locate(2) == :in_path(Edges { head: on(0, 90 * mm), tail: :over_tray(0) })
}

test "sheets that were removed as a double feed no longer cling" {
  var printer = loaded()
  printer.inject_double_feed(0, 10 * mm)
  printer.set_motor(0, 100)
  run_to(edit printer, 1000)
  printer.set_door(0, true)
  printer.remove_sheet(0)
  printer.set_door(0, false)

  printer.put_back(0, [1, 0], is_turned_over: false)
  run_to(edit printer, 2000)
  expect edges(printer).head == on(0, 100 * mm) and sheets_in(printer, 0) == [2, 1]
}

test "a pile can go in a tray that a sheet is leaving or about to land in" {
  var printer = printed()
  printer.put_back(0, [0], is_turned_over: false)
  printer.set_motor(0, 100)
  run_to(edit printer, 21_000)
  printer.put_back(0, [1], is_turned_over: true)
  run_to(edit printer, 24_970)
  printer.put_back(1, [2], is_turned_over: true)

  expect_landing_at(edit printer, 24_971)
  run_pass(edit printer)
  expect printer.stack(1) == [turned(2), as_loaded(0), turned(1)]
}

test "a pile needs a tray and sheets that exist, and an empty one changes nothing" {
  var printer = printed()
  is_turned_over = each(false, true)
  expect printer.put_back(each(2, -1), [0], is_turned_over) fails :no_such_tray
  expect printer.put_back(2, [], is_turned_over) fails :no_such_tray
  expect printer.put_back(0, [each(3, -1)], is_turned_over) fails :no_such_sheet
  printer.put_back(0, [], is_turned_over)
  expect printer.stack(0) == [] and printer == printed()
}

test "a pile that would put a sheet in two places is refused whole, for its first wrong sheet" {
  var printer = printed()
  printer.put_back(0, [1, 0], is_turned_over: false)
  printer.set_motor(0, 100)
  _ = printer.advance(1000)
  expect printer.locate(0) is :in_path(_) and printer.locate(1) == :in_tray(0)

  before = printer
  (tray, is_turned_over) = (each(0, 1), each(false, true))
  expect printer.put_back(tray, [2, each(0, 1), 3], is_turned_over) fails :not_removed
  expect printer.put_back(tray, [2, 2, 0], is_turned_over) fails :listed_twice
  expect printer.put_back(tray, [2, 3, 2], is_turned_over) fails :no_such_sheet
  expect printer == before
}
