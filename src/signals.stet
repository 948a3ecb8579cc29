// Decides what the sensors report in each millisecond. A signal goes on while the paper over a
// sensor is the same, or touches what was there before. Any other paper begins a new one.

import ./feed { Feed }
import ./layout { Sensor }
import ./route { Leg, Span }
import ./stock { Stock }

// A sensor that became blocked or clear during the millisecond that ended at `time`.
pub data SensorChange { time: Int, sensor: Int, is_blocked: Bool }

// Some paper, and one of the tracks that it lay on. A double feed goes by its first sheet.
data Footprint { sheet: Int, span: Span, leg: Leg }

pub type Signals {
  // Whether each sensor was blocked, as of the last change that was returned for it.
  pub readonly reported: List<Bool>,
  // Where the paper lay when the millisecond began. It's one flat list that's used again each time,
  // since copying the path in every millisecond would cost much more.
  footprints: List<Footprint> = [],
}

pub fn Signals.new(sensor_count: Size) -> Signals {
  Signals { reported: List.filled(sensor_count, false) }
}

// Notes where the paper lies, before it moves.
pub fn Signals.trace(edit self, stock: Stock) {
  claim is_traced(stock.path, @footprints) and @reported == old @reported

  @footprints.clear()
  for feed in stock.path { add_footprints(edit @footprints, feed) }
}

fn add_footprints(edit prints: List<Footprint>, feed: Feed) {
  claim every print: Footprint {
    prints.has(print) == ((old prints).has(print) or print.is_left_by(feed))
  }

  for leg in feed.ribbon.route.legs {
    prints.push(Footprint { sheet: feed.sheets[0], span: feed.ribbon.span, leg })
  }
}

spec fn Footprint.is_left_by(self, feed: Feed) -> Bool {
  feed.sheets.first() == @sheet and feed.ribbon.span == @span and feed.ribbon.route.legs.has(@leg)
}

spec fn is_traced(path: [Feed], prints: [Footprint]) -> Bool {
  (every print in prints {
    any feed in path { print.is_left_by(feed) }
  })
    and every feed in path {
      every leg in feed.ribbon.route.legs {
        feed.sheets.first() is some(sheet)
          and prints.has(Footprint { sheet, span: feed.ribbon.span, leg })
      }
    }
}

// Reads the sensors once the paper has moved, and returns how they've changed since `trace`.
// It's inline since the call would add 2 percent to a millisecond's work.
pub inline fn Signals.read(
  edit self,
  sensors: [Sensor],
  stock: Stock,
  now: Int,
) -> List<SensorChange> {
  proved require sensors.size == @reported.size

  claim @reported.size == sensors.size
    and every sensor, is_blocked in @reported { is_blocked == is_covered(stock, sensors[sensor]) }

  claim every change in result { change.time == now and 0 <= change.sensor < sensors.size }
  claim is_in_order(result)
  claim every was: Stock {
    if is_traced(was.path, old @footprints) {
      every sensor, was_blocked in old @reported {
        reports(result, sensor, sensors[sensor], was_blocked, was, stock)
      }
    }
  }

  var changes = List<SensorChange>()
  for sensor, spot in sensors {
    invariant is_in_order(changes)
      and every change in changes { change.time == now and 0 <= change.sensor < sensor }
    invariant every other, was_blocked in old @reported {
      @reported[other]
        == if other < sensor { is_covered(stock, sensors[other]) } else { was_blocked }
    }

    invariant every was: Stock {
      if is_traced(was.path, @footprints) {
        every other, was_blocked in old @reported {
          if other < sensor {
            reports(changes, other, sensors[other], was_blocked, was, stock)
          }
        }
      }
    }

    if @reported[sensor] {
      if signal_goes_on(spot, @footprints, stock) { continue }
      changes.push(SensorChange { time: now, sensor, is_blocked: false })
    }

    @reported[sensor] = stock.covers(spot.track, spot.at)
    if @reported[sensor] {
      changes.push(SensorChange { time: now, sensor, is_blocked: true })
    }
  }

  changes
}

// Returns whether a sensor's signal has gone on since the paper left some footprints.
fn signal_goes_on(sensor: Sensor, prints: [Footprint], stock: Stock) -> Bool {
  claim every was: Stock {
    if is_traced(was.path, prints) { result == carries_signal(was, stock, sensor) }
  }

  stock.path.any(feed => {
    feed.ribbon.covers(sensor.track, sensor.at) and prints.any(print => {
      print.leg.covers(print.span, sensor.track, sensor.at)
        and are_joined(print.sheet, feed.sheets[0], prints, stock)
    })
  })
}

// Returns whether two feeds are the same one, touched as they left some footprints, or touch now.
fn are_joined(a: Int, b: Int, prints: [Footprint], stock: Stock) -> Bool {
  claim every was: Stock {
    if is_traced(was.path, prints) {
      result == (a == b or has_touching(was, a, b) or has_touching(stock, a, b))
    }
  }

  if a == b or were_touching(a, b, prints) { return true }

  stock.path.any(feed => {
    feed.sheets[0] == a
      and stock.path.any(other => other.sheets[0] == b and feed.ribbon.touches(other.ribbon))
  })
}

fn were_touching(sheet: Int, other: Int, prints: [Footprint]) -> Bool {
  claim result == any a in prints {
    a.sheet == sheet and any b in prints {
      b.sheet == other and a.leg.shares_a_spot(a.span, b.leg, b.span)
    }
  }

  prints.any(a => {
    a.sheet == sheet and prints.any(b => b.sheet == other and a.leg.overlaps(a.span, b.leg, b.span))
  })
}

// Whether a sensor is between the edges of any paper in the path.
pub spec fn is_covered(stock: Stock, sensor: Sensor) -> Bool {
  any feed in stock.path { feed.ribbon.lies_over(sensor) }
}

// Whether a millisecond's changes have a sensor clear just if its signal has ended, and blocked
// just if a new one has begun.
pub spec fn reports(
  changes: [SensorChange],
  sensor: Int,
  spot: Sensor,
  was_blocked: Bool,
  was: Stock,
  stock: Stock,
) -> Bool {
  goes_on = was_blocked and carries_signal(was, stock, spot)
  changes.any(change => change.sensor == sensor and not change.is_blocked)
      == (was_blocked and not goes_on)
    and changes.any(change => change.sensor == sensor and change.is_blocked)
      == (is_covered(stock, spot) and not goes_on)
}

// Whether any paper that covered a sensor in an earlier stock is, or touches, any that covers it in
// a later one. They may touch in either.
spec fn carries_signal(was: Stock, stock: Stock, sensor: Sensor) -> Bool {
  opaque

  any earlier in was.path {
    earlier.ribbon.lies_over(sensor) and any later in stock.path {
      (a, b) = (earlier.sheets.first(), later.sheets.first())
      later.ribbon.lies_over(sensor)
        and (a == b or has_touching(was, a, b) or has_touching(stock, a, b))
    }
  }
}

// Each feed is known by its first sheet.
spec fn has_touching(stock: Stock, a: Int?, b: Int?) -> Bool {
  any feed in stock.path {
    feed.sheets.first() == a and any other in stock.path {
      other.sheets.first() == b and feed.ribbon.shares_a_spot(other.ribbon)
    }
  }
}

pub spec fn is_in_order(changes: [SensorChange]) -> Bool {
  every i in 1..changes.size {
    (a, b) = (changes[i - 1], changes[i])
    is_gap = a.sensor == b.sensor and not a.is_blocked and b.is_blocked
    a.time < b.time or (a.time == b.time and (a.sensor < b.sensor or is_gap))
  }
}
