// The sheets of one pick while they're in the path: which they are, their slips and their jam.

import ./blame { Cause }
import ./faults { Faults, Losses }
import ./mechanism { Mechanism }
import ./ribbon { Landing, Layer, Ribbon }

pub data Sheet { length: Size, slack: Size, is_turned_over: Bool = false }

// When and why paper jammed. A double feed has one jam, which names its first sheet.
pub data Jam { sheet: Int, time: Int, cause: Cause }

// What one pick has put in the path.
pub data Feed {
  // The sheet that was picked, and then any that it dragged along.
  sheets: List<Int>,
  // Where each of them lies in the ribbon.
  layers: List<Layer>,
  ribbon: Ribbon,
  jam: Jam? = none,
}

// Whether the ribbon reaches from the first sheet's head to the last tail, with the least of their
// slacks, and each sheet's layer is as long as that sheet.
pub spec fn Feed.is_made_of(self, all: [Sheet]) -> Bool {
  @layers.size == @sheets.size
    and @layers.first()?.head == 0
    and (any layer in @layers { layer.tail == @ribbon.length })
    and (any sheet in @sheets { all.get(sheet)?.slack == @ribbon.slack })
    and every i, layer in @layers {
      all.get(@sheets[i]) is some(sheet) and sheet.fits(layer, @ribbon.length, @ribbon.slack)
    }
}

pub spec fn Sheet.fits(self, layer: Layer, length: Int, slack: Int) -> Bool {
  layer.tail == layer.head + @length and layer.tail <= length and slack <= @slack
}

// Whether each sheet of a double feed begins under the one before.
pub spec fn all_overlap(layers: [Layer]) -> Bool {
  every i in 1..layers.size { layers[i - 1].head <= layers[i].head < layers[i - 1].tail }
}

// Whether this is the same paper a millisecond later, if no roller slipped.
pub spec fn Feed.follows(self, was: Feed, mechanism: Mechanism) -> Bool {
  @sheets == was.sheets
    and if was.ribbon.has_true_grips(mechanism) { @ribbon.follows(was.ribbon, mechanism, Map()) }
}

// Moves the paper for the millisecond that ends at `now`, unless it has jammed. Returns its landing
// if it has left the path.
pub fn Feed.advance(edit self, mechanism: Mechanism, edit faults: Faults, now: Int) -> Landing? {
  claim @sheets == old @sheets
  claim if old @jam is not none { self == old self and result is none }
  claim if @jam is none and (old @ribbon).has_true_grips(mechanism) {
    @ribbon.has_true_grips(mechanism)
  }

  claim if old @jam is none and (old @ribbon).has_true_grips(mechanism) {
    if @jam is some(jam) { @ribbon.lies_right_for(jam.cause, mechanism.layout) }
  }

  claim if old @jam is none { @ribbon.bears_out(@jam?.cause) }
  claim if old @jam is none and @jam is some(jam) {
    jam.time == now and @sheets.first() == jam.sheet
  }

  claim if not (old faults).has_slips() {
    not faults.has_slips() and (old @jam is not none or @follows(old self, mechanism))
  }

  if @jam is not none { return none }

  losses = @take_slips(mechanism, edit faults)
  @ribbon.advance(mechanism, losses) catch cause {
    @jam = Jam { sheet: @sheets[0], time: now, cause }
    none
  }
}

// Uses up a millisecond of each slip whose roller is turning on its sheet. That's only done once
// for a roller that the paper goes through twice, as it can in a ring.
fn Feed.take_slips(self, mechanism: Mechanism, edit faults: Faults) -> Losses {
  var losses: Losses = Map()
  if not faults.has_slips() { return losses }

  for grip in @ribbon.grips {
    speed = mechanism.driving_speed(grip.roller)
    if speed == 0 or losses.has(grip.roller) { continue }

    // If several sheets in the roller slip, the highest percent counts, and the first in a tie.
    for index, sheet in @sheets {
      if faults.has_slip(sheet, grip.roller) and @ribbon.is_in_roller(@layers[index], grip.roller) {
        loss = faults.take_slip(sheet, grip.roller, speed)
        edit worst = losses.get_or_insert(grip.roller, loss)
        if loss.percent > worst.percent { worst = loss }
      }
    }
  }

  losses
}

// Whether this paper has jammed, and touches the other.
pub spec fn Feed.stops(self, other: Feed) -> Bool {
  @jam is not none and @ribbon.shares_a_spot(other.ribbon)
}

// Whether this is `was` with a new jam if it was moving and touched jammed paper, and is otherwise
// the same. The jam names paper that it touched.
pub spec fn Feed.is_piled_up_from(self, was: Feed, path: [Feed], now: Int) -> Bool {
  is_stopped = was.jam is none and any other in path { other.stops(was) }
  if not is_stopped { return self == was }

  self == Feed { ..was, jam: @jam }
    and @jam is some(Jam { time, cause: :piled_up(named), .. })
    and time == now
    and any other in path { other.stops(was) and other.sheets.first() == named }
}
