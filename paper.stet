// Moves sheets through an imaginary printer, for a driver's tests in C. The caller describes a
// paper path, sends motor, gate and clutch commands, and lets time pass. Nothing here reads a clock
// or a random number, so the same calls always give the same results.
//
// Distances are in micrometers, times in milliseconds and speeds in millimeters a second.

part src/waits

import ./src/faults { Faults, Slip }
import ./src/feed { Jam }
import ./src/layout { BadLayout, Layout, max_count, max_length }
import ./src/mechanism { Mechanism, is_in_range }
import ./src/refusal { Refusal }
import ./src/signals { SensorChange, Signals, is_covered, is_in_order, reports }
import ./src/stock { Paper, Place, StackedSheet, Stock, min_sheet_length }

// A command that's refused changes nothing. Each one claims that, and says when it's refused.
pub type Printer {
  mechanism: Mechanism,
  stock: Stock,
  faults: Faults = Faults(),
  time: Int = 0,
  signals: Signals,
}
  claim @signals.reported.size == @mechanism.layout.sensors.size
  claim @stock.trays.size == @mechanism.layout.tray_count
  // Paper that hasn't jammed is held by just the rollers under it that aren't open.
  claim @stock.has_true_grips(@mechanism)
  // A double feed has no gap in it, so some sheet covers every spot between its two ends.
  claim @stock.has_no_gaps(@faults)
  // Paper that has hit a wall or a gate has an edge right at it, and none past it.
  claim @stock.has_jams_in_place(@mechanism.layout)
  // Paper that touches a jam is part of it.
  claim @stock.is_clear_of_jams()

// Whether a sensor is between the edges of any paper in the path.
spec fn Printer.is_covered(self, sensor: Int) -> Bool {
  spot = @mechanism.layout.sensors.get(sensor) else return false
  is_covered(@stock, spot)
}

// Builds a printer at time 0, with its trays empty, its motors stopped, its gates off and its
// clutches released. It keeps its own copy of the layout.
export fn Printer.new(layout: Layout) -> Printer fails BadLayout {
  mechanism = Mechanism(layout)
  Printer { mechanism, stock: Stock(layout.tray_count), signals: Signals(layout.sensors.size) }
}

// Puts from 1 to `max_count` new sheets on top of a tray, and returns the number of the uppermost.
// The ones below it have the next numbers, so they're picked in order.
export fn Printer.load(edit self, tray: Int, count: Int, paper: Paper) -> Int fails Refusal {
  claim if fails { identical(self, old self) }
  claim succeeds
    == (0 <= tray < @mechanism.layout.tray_count
      and 1 <= count <= max_count
      and min_sheet_length <= paper.length <= max_length
      and 0 <= 2 * paper.slack <= paper.length)

  claim if succeeds {
    result == old @stock.sheets.size and @stock.is_loaded_from(old @stock, tray, count, paper)
  }

  @stock.load(tray, count, paper)
}

// Tells a motor to run at a speed of up to `max_speed`, which is negative for reverse. It's refused
// if a ratio would take any of the motor's rollers beyond `max_speed`.
export fn Printer.set_motor(edit self, motor: Int, speed: Int) fails Refusal {
  claim if fails { identical(self, old self) }
  claim succeeds
    == (0 <= motor < @mechanism.layout.motors.size and is_in_range(@mechanism.layout, motor, speed))
  claim if succeeds {
    @mechanism.wanted_speeds() == (old @mechanism).wanted_speeds().with_item_at(motor, speed)
  }

  @mechanism.set_motor(motor, speed)
}

// Tells a gate to swing on or off.
export fn Printer.set_gate(edit self, gate: Int, is_on: Bool) fails Refusal {
  claim if fails { identical(self, old self) }
  claim succeeds == (0 <= gate < @mechanism.layout.gates.size)
  claim if succeeds {
    @mechanism.gate_settings() == (old @mechanism).gate_settings().with_item_at(gate, is_on)
  }

  @mechanism.set_gate(gate, is_on)
}

// Tells a clutch to engage or release. Given at time T, with a delay of D, it first acts in the
// millisecond that ends at T + D + 1. Repeating the command changes nothing, and the opposite one,
// given by T + D, cancels it.
export fn Printer.set_clutch(edit self, clutch: Int, is_engaged: Bool) fails Refusal {
  claim if fails { identical(self, old self) }
  claim succeeds == (0 <= clutch < @mechanism.layout.clutches.size)
  claim if succeeds {
    @mechanism.clutch_settings()
      == (old @mechanism).clutch_settings().with_item_at(clutch, is_engaged)
  }

  @mechanism.set_clutch(clutch, is_engaged)
}

// Makes a roller slip on a sheet, from the next time that it turns on that sheet. Slips for the
// same sheet and roller follow one another, so one of 0 percent delays the next.
export fn Printer.inject_slip(edit self, slip: Slip) fails Refusal {
  claim if fails { identical(self, old self) }
  claim succeeds
    == (0 <= slip.sheet < @stock.sheets.size
      and 0 <= slip.roller < @mechanism.layout.rollers.size
      and 0 <= slip.percent <= 100
      and slip.duration >= 0)

  if not @stock.has_sheet(slip.sheet) { fail :no_such_sheet }
  if not 0 <= slip.roller < @mechanism.layout.rollers.size { fail :no_such_roller }
  if not 0 <= slip.percent <= 100 { fail :bad_percent }
  if slip.duration < 0 { fail :bad_duration }

  @faults.add_slip(slip)
}

// Makes a sheet that's in a tray drag along the one below it, if there is one when it's next
// picked. That one's head will be `lag` behind its own, which is from 0 to less than its length.
// They cling together until they land, jam or are removed together. If the lower one has a double
// feed too, three sheets go.
export fn Printer.inject_double_feed(edit self, sheet: Int, lag: Int) fails Refusal {
  claim if fails { identical(self, old self) }
  claim succeeds
    == (@stock.trays.any(stack => stack.has(sheet))
      and @stock.sheets.get(sheet) is some(found)
      and 0 <= lag < found.length)

  if @stock.locate(sheet) is not :in_tray(_) { fail :not_in_tray }
  if not 0 <= lag < @stock.length_of(sheet) { fail :bad_lag }

  @faults.add_double_feed(sheet, lag)
}

// Lets some milliseconds pass, and returns the sensors' changes, in order of time and then of
// sensor. If one sheet leaves a sensor and a separate one covers it within a millisecond, it's
// reported clear and then blocked, both at that time. A jam isn't reported, since a driver has to
// notice that for itself.
export fn Printer.advance(edit self, duration: Int) -> List<SensorChange> fails Refusal {
  claim if fails { identical(self, old self) }
  claim succeeds == (duration >= 0)

  // A wait is just its milliseconds, one after another, and it returns what each of them changed.
  claim if succeeds { is_wait(old self, duration, self, result) }
  claim if succeeds { @time == old @time + duration }
  claim if succeeds {
    (every change in result { old @time < change.time <= @time }) and is_in_order(result)
  }

  // A driver that keeps each sensor's latest change knows which ones are covered.
  claim every sensor, was_blocked in old @signals.reported {
    if succeeds and duration > 0 { latest(result, sensor, was_blocked) == @is_covered(sensor) }
  }

  if duration < 0 { fail :bad_duration }

  var changes = List<SensorChange>()
  for done in 0..duration {
    // The claims above hold of the part of the wait that's done.
    invariant is_wait(old self, done, self, changes) and @time == old @time + done

    // Each millisecond's changes are later than all those before them.
    invariant (every change in changes { old @time < change.time <= @time })
      and is_in_order(changes)
    invariant every sensor, was_blocked in old @signals.reported {
      latest(changes, sensor, was_blocked) == @signals.reported[sensor]
        and if done > 0 { @signals.reported[sensor] == @is_covered(sensor) }
    }

    changes.append(@tick())
  }

  changes
}

// Lets one millisecond pass, and returns how the sensors changed.
fn Printer.tick(edit self) -> List<SensorChange> {
  claim every sensor, is_blocked in @signals.reported { is_blocked == @is_covered(sensor) }

  claim every change in result {
    change.time == @time and 0 <= change.sensor < @signals.reported.size
  }

  // A signal goes on just while it's the same paper, or paper that overlaps it.
  claim every sensor, was_blocked in old @signals.reported {
    reports(result, sensor, @mechanism.layout.sensors[sensor], was_blocked, old @stock, @stock)
  }

  claim is_in_order(result)

  // No motor or clutch moves a jammed sheet, or changes its jam.
  claim every feed in old @stock.path {
    if feed.jam is not none { @stock.path.has(feed) }
  }

  prove @stock.has_no_stray_grips(@mechanism.layout)
  @signals.trace(@stock)
  @time += 1
  if @mechanism.tick() { @stock.regrip(@mechanism) }
  @stock.tick(@mechanism, edit @faults, @time)
  @signals.read(@mechanism.layout.sensors, @stock, @time)
}

// Returns how many milliseconds have passed.
export fn Printer.now(self) -> Int { @time }

// Returns whether any sheet covers a sensor now.
export fn Printer.is_blocked(self, sensor: Int) -> Bool fails Refusal {
  claim fails == not 0 <= sensor < @mechanism.layout.sensors.size
  claim if succeeds { result == @is_covered(sensor) }

  spot = @mechanism.layout.sensors.get(sensor) else fail :no_such_sensor
  @stock.covers(spot.track, spot.at)
}

// Returns the sheets in a tray, from the bottom up.
export fn Printer.stack(self, tray: Int) -> List<StackedSheet> fails Refusal {
  claim succeeds == (0 <= tray < @mechanism.layout.tray_count)
  claim if succeeds { result.map(stacked => stacked.sheet) == @stock.trays[tray] }
  claim if succeeds {
    every stacked in result {
      @stock.sheets.get(stacked.sheet)?.is_turned_over == stacked.is_turned_over
    }
  }

  @stock.stack(tray)
}

// Returns the jams that are in the path, in the order that their sheets were picked.
export fn Printer.jams(self) -> List<Jam> {
  spec jammed = @stock.path.filter(feed => feed.jam is not none)
  claim result.size == jammed.size and every i, jam in result { jammed[i].jam == jam }

  // So each names a sheet that's in the path, and that can be given to `remove_sheet`.
  claim every jam in result {
    any feed in @stock.path { feed.jam == jam and feed.sheets.first() == jam.sheet }
  }

  @stock.path.filter_map(feed => feed.jam)
}

// Returns where a sheet is, and if it's in the path, where both of its edges are.
export fn Printer.locate(self, sheet: Int) -> Place fails Refusal { @stock.locate(sheet) }

// Returns the doors to open to clear every jam, in order. It includes any that are already open.
export fn Printer.doors_to_open(self) -> List<Int> {
  claim every door: Int {
    result.has(door) == any feed in @stock.path {
      feed.jam is not none and feed.ribbon.is_behind(@mechanism.layout, door)
    }
  }

  claim every i in 1..result.size { result[i - 1] < result[i] }

  var doors = Set<Int>()
  for done, feed in @stock.path {
    invariant every door: Int {
      doors.has(door) == any earlier in @stock.path[..done] {
        earlier.jam is not none and earlier.ribbon.is_behind(@mechanism.layout, door)
      }
    }

    if feed.jam is not none { doors.extend(feed.ribbon.doors(@mechanism.layout)) }
  }

  doors.keys().sorted()
}

// Returns the doors to open to remove one sheet from the path, jammed or not, in order.
export fn Printer.doors_over(self, sheet: Int) -> List<Int> fails Refusal {
  claim succeeds == (@stock.feed_of(sheet) is not none)
  claim if succeeds and @stock.feed_of(sheet) is some(held) {
    every door: Int {
      result.has(door) == held.ribbon.is_behind(@mechanism.layout, door)
    }
  }

  claim if succeeds {
    every i in 1..result.size { result[i - 1] < result[i] }
  }

  feed = @stock.path[@stock.find_feed(sheet)]
  Set.of(feed.ribbon.doors(@mechanism.layout)).keys().sorted()
}

// Opens or closes a door. The motors stand still while any door is open, and go back to the speeds
// that they were last given once all are closed.
export fn Printer.set_door(edit self, door: Int, is_open: Bool) fails Refusal {
  claim if fails { identical(self, old self) }
  claim succeeds == (0 <= door < @mechanism.layout.door_count)
  claim every other: Int {
    was_open = (old @mechanism).open_doors.has(other)
    @mechanism.open_doors.has(other) == if succeeds and other == door { is_open } else { was_open }
  }

  @mechanism.set_door(door, is_open)
}

// Takes a sheet out of the path by hand, along with any that cling to it. Every door over them has
// to be open. They're turned over if their heads point toward the start of every track that they
// lie on. A sensor that this clears is reported in the next millisecond, even if it's covered then.
export fn Printer.remove_sheet(edit self, sheet: Int) fails Refusal {
  claim if fails { identical(self, old self) }
  claim succeeds
    == ((old @stock).feed_of(sheet) is some(feed) and every door: Int {
      if feed.ribbon.is_behind(@mechanism.layout, door) { @mechanism.open_doors.has(door) }
    })

  claim if succeeds { @stock.is_removed[sheet] }

  // Only the sheets that cling to it come out too.
  claim if succeeds and (old @stock).feed_of(sheet) is some(feed) {
    @stock.has_removed_just(old @stock, feed.sheets) and @stock.trays == old @stock.trays
  }

  claim if succeeds { @stock.faces_as_removed(old @stock) }

  @stock.remove_sheet(@mechanism, sheet)
}

// Takes all the sheets out of a tray by hand, and any paper in the path that lies wholly over it,
// jammed or not. An edge right where a track meets the tray is over it. No door has to be open.
export fn Printer.empty_tray(edit self, tray: Int) fails Refusal {
  claim if fails { identical(self, old self) }
  claim succeeds == (0 <= tray < @mechanism.layout.tray_count)
  claim if succeeds {
    @stock.trays == (old @stock.trays).with_item_at(tray, [])
      and @stock.path == (old @stock.path).filter(feed => not feed.ribbon.is_wholly_over(tray))
  }

  claim if succeeds { @stock.faces_as_removed(old @stock) }

  @stock.empty_tray(tray)
}

// Puts a pile of removed sheets on top of any tray by hand. The pile is listed from the bottom up,
// with no sheet twice. Turning it over reverses its order, and each sheet's facing. A sheet keeps
// any double feed or rest of a slip that's still waiting for it.
export fn Printer.put_back(edit self, tray: Int, pile: [Int], is_turned_over: Bool) fails Refusal {
  claim if fails { identical(self, old self) }
  claim succeeds
    == (0 <= tray < @mechanism.layout.tray_count and every sheet in pile {
      (old @stock).is_removed.get(sheet) == true and pile.count_of(sheet) == 1
    })

  claim if succeeds {
    @stock.is_put_back_from(old @stock, tray, pile, is_turned_over)
  }

  claim if pile.is_empty() { identical(self, old self) }

  // No second side goes on the wrong sheet: one only changes ends of the pile if it has turned.
  claim if succeeds {
    every i, sheet in pile {
      has_turned = @stock.sheets[sheet].is_turned_over != (old @stock).sheets[sheet].is_turned_over
      above = if has_turned { i } else { pile.size - 1 - i }
      @stock.trays[tray].get(@stock.trays[tray].size - 1 - above) == sheet
    }
  }

  // No time passes, and no slip or double feed is lost.
  claim identical(self, Printer { ..old self, stock: @stock })

  @stock.put_back(tray, pile, is_turned_over)
}
