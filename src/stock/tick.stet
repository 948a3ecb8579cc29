// What the printer itself does with the sheets in a millisecond: it picks them, moves them, lands
// them and piles them up.

part of stock

// Lets rollers open and close on the paper that hasn't jammed. Nothing moves until `tick`.
pub fn Stock.regrip(edit self, mechanism: Mechanism) {
  claim @path.size == old @path.size and every i, was in old @path {
    ribbon = @path[i].ribbon
    ribbon.span == was.ribbon.span
      and ribbon.route == was.ribbon.route
      and @path[i] == if was.jam is none { Feed { ..was, ribbon } } else { was }
  }

  claim if (old self).has_no_stray_grips(mechanism.layout) { @has_true_grips(mechanism) }

  for edit feed in @path {
    if feed.jam is none { feed.ribbon.regrip(mechanism) }
  }
}

// Runs the paper for the millisecond that ends at `now`.
pub fn Stock.tick(edit self, mechanism: Mechanism, edit faults: Faults, now: Int) {
  // Nothing that the motors do moves a jam.
  claim every feed in old @path {
    if feed.jam is not none { @path.has(feed) }
  }

  // And no paper goes on moving through one, however new that is.
  claim @is_clear_of_jams()

  claim if (old self).has_true_grips(mechanism) { @has_true_grips(mechanism) }
  claim if (old self).has_no_gaps(old faults) { @has_no_gaps(faults) }

  spec was_in_place =
    (old self).has_true_grips(mechanism) and (old self).has_jams_in_place(mechanism.layout)
  claim if was_in_place { @has_jams_in_place(mechanism.layout) }

  // All other paper is moved once, by the rollers' speeds.
  claim every was in old @path {
    if not (old faults).has_slips() { has_run(was, @path, @trays, mechanism) }
  }

  for number, roller in mechanism.layout.rollers {
    :pick(tray) = roller.kind else continue
    if mechanism.driving_speed(number) > 0 and not @covers(roller.track, roller.at) {
      @pick(mechanism, edit faults, tray, number)
    }
  }

  spec picked = @path
  prove (old @path).is_prefix_of(picked)
  var index = 0
  while index < @path.size {
    spec done = picked.size - (@path.size - index)

    invariant @path[index..] == picked[done..]
    invariant if (old self).has_true_grips(mechanism) { @has_true_grips(mechanism) }
    invariant if (old self).has_no_gaps(old faults) { @has_no_gaps(faults) }
    invariant if was_in_place { @has_jams_in_place(mechanism.layout) }
    invariant if not (old faults).has_slips() {
      not faults.has_slips()
        and every was in picked[..done] { has_run(was, @path[..index], @trays, mechanism) }
    }

    if @path[index].advance(mechanism, edit faults, now) is some(landing) {
      spec kept = @path[..index]
      spec trays = @trays
      @land(index, landing)

      // These keep the proof quick.
      prove @path[..index] == kept and @trays[landing.tray].has(picked[done].sheets[0])
      prove every tray, stack in trays {
        every sheet in stack { @trays[tray].has(sheet) }
      }
    } else {
      index += 1
    }
  }

  // Paper that piles up stops any that it touches in turn.
  spec moved = @path
  while @pile_up(now) {
    invariant if was_in_place { @has_jams_in_place(mechanism.layout) }
    invariant @path.size == moved.size and every i, was in moved {
      @path[i] == was or (was.jam is none and @path[i] == Feed { ..was, jam: @path[i].jam })
    }
  }
}

// Whether paper that was moving has had its millisecond, and is in this path or one of these trays.
spec fn has_run(was: Feed, path: [Feed], trays: [List<Int>], mechanism: Mechanism) -> Bool {
  was.jam is not none
    or (any feed in path { feed.follows(was, mechanism) })
    or any stack in trays { was.sheets.first() is some(sheet) and stack.has(sheet) }
}

// Moves a tray's top sheet into the path, with any that it drags along.
fn Stock.pick(edit self, mechanism: Mechanism, edit faults: Faults, tray: Int, roller: Int) {
  claim if (old self).has_no_gaps(old faults) { @has_no_gaps(faults) }

  stack = @trays[tray]
  top = stack.last() else return
  var layers = List<Layer>(), lag = 0, length = 0, slack = @sheets[top].slack
  for left, sheet in reverse stack {
    invariant layers.size == stack.size - left and (layers.first()?.head else lag) == 0
    invariant if layers.is_empty() { length == 0 } else { layers.any(at => at.tail == length) }
    invariant slack == @sheets[top].slack
      or stack[left..].any(at => @sheets.get(at)?.slack == slack)
    invariant every i, earlier in layers {
      @sheets.get(stack[stack.size - 1 - i]) is some(found) and found.fits(earlier, length, slack)
    }

    invariant if @has_no_gaps(old faults) {
      @has_no_gaps(faults)
        and all_overlap(layers)
        and if layers.last() is some(above) { above.head <= lag < above.tail }
    }

    layer = Layer { head: lag, tail: lag + @sheets[sheet].length }
    layers.push(layer)
    length = max(length, layer.tail)
    slack = min(slack, @sheets[sheet].slack)
    lag += faults.take_double_feed(sheet) else break
  }

  sheets = @trays[tray].split_off(stack.size - layers.size).reversed()
  @path.push(Feed { sheets, layers, ribbon: Ribbon(mechanism, tray, roller, length, slack) })
}

// Moves a feed from the path into a tray.
fn Stock.land(edit self, index: Int, landing: Landing) {
  spec landed = (old @path)[index].sheets

  claim @path == (old @path).without(index)

  // The sheets go on top of the stack, with the first that was picked lowest unless they're turned.
  claim @trays == (old @trays).with_item_at(
    landing.tray,
    (old @trays)[landing.tray] + if landing.is_turned_over { landed.reversed() } else { landed },
  )

  // No sheet passes through another. It only changes sides with them if it now faces the other way.
  claim every i, sheet in landed {
    has_turned = @sheets[sheet].is_turned_over != (old @sheets)[sheet].is_turned_over
    below = if has_turned { landed.size - 1 - i } else { i }
    @trays[landing.tray].get((old @trays)[landing.tray].size + below) == sheet
  }

  // A second turn undoes the first, and no other sheet is touched.
  claim every sheet, was in old @sheets {
    is_flipped = landing.is_turned_over and landed.has(sheet)
    @sheets[sheet] == Sheet { ..was, is_turned_over: was.is_turned_over != is_flipped }
  }

  feed = @path.remove(index)
  prove every sheet: Int { landed.count_of(sheet) <= 1 }
  @trays[landing.tray].extend(
    if landing.is_turned_over { feed.sheets.reversed() } else { feed.sheets }
  )
  if landing.is_turned_over { turn_over(edit @sheets, feed.sheets) }
}

// Sheets that are moving slide over each other, but a jammed one stops any that touches it.
// Returns whether any were stopped.
fn Stock.pile_up(edit self, now: Int) -> Bool {
  claim result or @is_clear_of_jams()
  claim @path.size == old @path.size
  claim every i, was in old @path { @path[i].is_piled_up_from(was, old @path, now) }

  var jammed = List<Size>()
  for index, feed in @path {
    invariant every at in jammed { at < index and @path[at].jam is not none }
    invariant every at in 0..index {
      if @path[at].jam is not none { jammed.has(at) }
    }

    if feed.jam is not none { jammed.push(index) }
  }

  var has_stopped_any = false
  for index in 0..@path.size {
    invariant has_stopped_any or @path == old @path
    invariant @path.size == old @path.size
    invariant every i, was in old @path {
      if i < index { @path[i].is_piled_up_from(was, old @path, now) } else { @path[i] == was }
    }

    if @path[index].jam is not none { continue }

    other = jammed.first_where(at => @path[at].ribbon.touches(@path[index].ribbon)) else continue
    cause = Cause.piled_up(@path[other].sheets[0])
    @path[index].jam = Jam { sheet: @path[index].sheets[0], time: now, cause }
    has_stopped_any = true
  }

  has_stopped_any
}
