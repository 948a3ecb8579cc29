// Where the paper lay when a millisecond began, which decides whether a sensor's signal goes on.
// It's one flat list, since copying the path in every millisecond would cost much more.

import ./layout { Sensor }
import ./route { Leg, Span }

// Some paper, and one of the tracks that it lay on. A double feed goes by its first sheet.
pub data Footprint { sheet: Int, span: Span, leg: Leg }

pub fn Footprint.covers(self, sensor: Sensor) -> Bool {
  @leg.track == sensor.track and @span.tail <= @leg.to_line(sensor.at) <= @span.head
}

pub fn were_touching(prints: [Footprint], sheet: Int, other: Int) -> Bool {
  claim result == any a in prints {
    a.sheet == sheet and any b in prints {
      b.sheet == other and a.leg.shares_a_spot(a.span, b.leg, b.span)
    }
  }

  prints.any(a => {
    a.sheet == sheet and prints.any(b => b.sheet == other and a.leg.overlaps(a.span, b.leg, b.span))
  })
}
