// Keeps all the sheets, and is the only module that can take one from place to place. Sheets are
// numbered from 0 in the order that they were loaded. This file has where they are and what a hand
// does with them, and stock/tick.stet has what the printer does.

part stock/tick

import ./blame { Cause }
import ./faults { Faults }
import ./feed { Feed, Jam, Sheet, all_overlap }
import ./layout { Layout, max_count, max_length }
import ./mechanism { Mechanism }
import ./refusal { Refusal }
import ./ribbon { Landing, Layer, Ribbon }
import ./route { Spot }

// The shortest sheet. Even at its most bowed, it's longer than a millisecond's travel.
export const min_sheet_length = 20_000

// A kind of paper.
pub data Paper {
  length: Int,
  // How far rollers may push it together or pull it apart before it jams. It's at most half of the
  // length.
  slack: Int,
}

// A sheet in a stack.
pub data StackedSheet {
  sheet: Int,
  // Whether it has been turned over an odd number of times since it was loaded.
  is_turned_over: Bool,
}

// The head is the edge that led when the sheet was picked.
pub data Edges { head: Spot, tail: Spot }

// Where a sheet is. It's in the path from when it's picked until it has left the last roller.
pub type Place = in_tray(Int) | in_path(Edges) | removed

pub type Stock {
  pub readonly sheets: List<Sheet> = [],
  // Each tray's sheets, from the bottom up.
  pub readonly trays: List<List<Int>>,
  // In the order that they were picked.
  pub readonly path: List<Feed> = [],
  // Whether each sheet has been taken out by hand, and not put back.
  pub readonly is_removed: List<Bool> = [],
}
  claim @is_removed.size == @sheets.size
  // Every sheet is in exactly one tray, in the path or removed by hand, and no other sheet is.
  claim every sheet: Int {
    @trays.sum(stack => stack.count_of(sheet))
        + @path.sum(feed => feed.sheets.count_of(sheet))
        + (if @is_removed.get(sheet) == true { 1 } else { 0 })
      == if 0 <= sheet < @sheets.size { 1 } else { 0 }
  }
  // A jam names the first of the sheets that jammed.
  claim every feed in @path {
    not feed.sheets.is_empty() and if feed.jam is some(jam) { jam.sheet == feed.sheets[0] }
  }
  // Paper is crumpled or torn just when its rollers disagree, and the jam names the right two.
  claim every feed in @path { feed.ribbon.bears_out(feed.jam?.cause) }
  // Paper in the path has the length and the slack that its sheets were loaded with.
  claim every feed in @path { feed.is_made_of(@sheets) }
  // Only a hand takes a sheet out or puts it back, and only loading changes how many there are.
  claim every method except [load, remove_sheet, empty_tray, take_out, put_back] {
    @is_removed == old @is_removed
  }
  claim every method except [load] { @sheets.size == old @sheets.size }
  claim every method { @trays.size == old @trays.size }

pub spec fn Stock.has_true_grips(self, mechanism: Mechanism) -> Bool {
  every feed in @path {
    feed.jam is not none or feed.ribbon.has_true_grips(mechanism)
  }
}

pub spec fn Stock.has_no_stray_grips(self, layout: Layout) -> Bool {
  every feed in @path {
    feed.jam is not none or feed.ribbon.has_no_stray_grips(layout)
  }
}

pub spec fn Stock.has_jams_in_place(self, layout: Layout) -> Bool {
  every feed in @path {
    if feed.jam is some(jam) { feed.ribbon.lies_right_for(jam.cause, layout) }
  }
}

// Whether the paper that can still move touches none that has jammed.
pub spec fn Stock.is_clear_of_jams(self) -> Bool {
  every feed in @path {
    feed.jam is not none or every other in @path { not other.stops(feed) }
  }
}

// Whether each dragged sheet begins under the one before, in the path and in the feeds to come.
pub spec fn Stock.has_no_gaps(self, faults: Faults) -> Bool {
  (every sheet, lag in faults.double_feeds { 0 <= lag < (@sheets.get(sheet)?.length else 0) })
    and every feed in @path { all_overlap(feed.layers) }
}

// Whether the removed sheets are those of an earlier stock, and these.
pub spec fn Stock.has_removed_just(self, was: Stock, sheets: [Int]) -> Bool {
  every sheet, is_removed in @is_removed {
    is_removed == (was.is_removed.get(sheet) == true or sheets.has(sheet))
  }
}

// Whether the sheets are those of an earlier stock, and the only ones turned over have been removed
// from its path with their heads toward the start of every track that they lay on.
pub spec fn Stock.faces_as_removed(self, was: Stock) -> Bool {
  opaque

  every sheet, earlier in was.sheets {
    is_flipped = @is_removed.get(sheet) == true and any feed in was.path {
      feed.sheets.has(sheet) and every leg in feed.ribbon.route.legs { not leg.is_forward }
    }

    @sheets.get(sheet) == Sheet { ..earlier, is_turned_over: earlier.is_turned_over != is_flipped }
  }
}

// Whether the path is that of an earlier stock, less some paper that has been removed.
spec fn Stock.is_left_of(self, was: Stock) -> Bool {
  (every feed in @path { was.path.has(feed) }) and every feed in was.path {
    @path.has(feed) or every sheet in feed.sheets { @is_removed.get(sheet) == true }
  }
}

proof fn removals_add_up(first: Stock, second: Stock, third: Stock) {
  require second.is_left_of(first), second.faces_as_removed(first), third.faces_as_removed(second)
  require every sheet, is_removed in second.is_removed {
    if is_removed { third.is_removed.get(sheet) == true }
  }

  claim third.faces_as_removed(first)

  prove every feed in second.path {
    every sheet in feed.sheets { second.is_removed.get(sheet) != true }
  }
}

// A sheet that's in the path or a tray has been loaded, and it isn't in both.
proof fn has_one_place(stock: Stock, sheet: Int) {
  spec is_in_path = stock.path.any(feed => feed.sheets.has(sheet))
  spec is_in_tray = stock.trays.any(stack => stack.has(sheet))
  claim if is_in_path or is_in_tray { 0 <= sheet < stock.sheets.size }
  claim not (is_in_path and is_in_tray)

  prove if is_in_tray { stock.trays.sum(stack => stack.count_of(sheet)) >= 1 }
}

pub fn Stock.new(tray_count: Size) -> Stock { Stock { trays: List.filled(tray_count, []) } }

// Whether this is an earlier stock with new sheets on top of a tray, the first of them uppermost.
pub spec fn Stock.is_loaded_from(self, was: Stock, tray: Int, count: Int, paper: Paper) -> Bool {
  if not 0 <= tray < min(@trays.size, was.trays.size) { return false }

  first = was.sheets.size
  @trays[tray] == was.trays[tray] + range_list(first, first + count).reversed()
    and @trays == was.trays.with_item_at(tray, @trays[tray])
    and @sheets.size == first + count
    and was.sheets.is_prefix_of(@sheets)
    and @has_removed_just(was, [])
    and every sheet in @sheets[first..] {
      sheet.length == paper.length and sheet.slack == paper.slack and not sheet.is_turned_over
    }
}

// Puts new sheets on top of a tray, and returns the number of the uppermost.
pub fn Stock.load(edit self, tray: Int, count: Int, paper: Paper) -> Int fails Refusal {
  claim if succeeds {
    result == old @sheets.size and @is_loaded_from(old self, tray, count, paper)
  }

  if not 0 <= tray < @trays.size { fail :no_such_tray }
  if not 1 <= count <= max_count { fail :bad_count }
  if not min_sheet_length <= paper.length <= max_length { fail :bad_paper }
  if not 0 <= paper.slack <= paper.length / 2 { fail :bad_paper }

  first = @sheets.size
  @sheets.grow_by(count, Sheet { length: paper.length, slack: paper.slack })
  @is_removed.grow_by(count, false)
  for sheet in reverse first..first + count { @trays[tray].push(sheet) }
  first
}

pub fn Stock.has_sheet(self, sheet: Int) -> Bool { 0 <= sheet < @sheets.size }

pub fn Stock.length_of(self, sheet: Int) -> Int { @sheets[sheet].length }

pub fn Stock.stack(self, tray: Int) -> List<StackedSheet> fails Refusal {
  stack = @trays.get(tray) else fail :no_such_tray
  stack.map(sheet => StackedSheet { sheet, is_turned_over: @sheets[sheet].is_turned_over })
}

// Removes a tray's stack, and any paper in the path that's wholly over it.
pub fn Stock.empty_tray(edit self, tray: Int) fails Refusal {
  claim if succeeds {
    @path == (old @path).filter(feed => not feed.ribbon.is_wholly_over(tray))
  }

  claim if succeeds {
    @trays == (old @trays).with_item_at(tray, []) and @faces_as_removed(old self)
  }

  claim succeeds == (0 <= tray < @trays.size) and if fails { identical(self, old self) }

  if not 0 <= tray < @trays.size { fail :no_such_tray }
  set_removed(edit @is_removed, replace(edit @trays[tray], []), true)

  for index in reverse 0..@path.size {
    invariant @path
      == (old @path)[..index]
        + (old @path)[index..].filter(feed => not feed.ribbon.is_wholly_over(tray))

    invariant @faces_as_removed(old self) and @is_left_of(old self)

    if not @path[index].ribbon.is_wholly_over(tray) { continue }

    spec earlier = self
    @take_out(index)
    proof removals_add_up(old self, earlier, self)
  }
}

// Removes a feed from the path by hand.
fn Stock.take_out(edit self, index: Int) {
  claim @path == (old @path).without(index) and @trays == old @trays
  claim @has_removed_just(old self, (old @path)[index].sheets) and @faces_as_removed(old self)

  feed = @path.remove(index)
  prove every sheet: Int {
    feed.sheets.count_of(sheet) + @path.sum(other => other.sheets.count_of(sheet)) <= 1
  }

  prove every other in @path {
    every sheet in other.sheets { not feed.sheets.has(sheet) }
  }

  prove every other in @path {
    every sheet in other.sheets { @is_removed.get(sheet) != true }
  }

  set_removed(edit @is_removed, feed.sheets, true)
  if feed.ribbon.is_turned_over() { turn_over(edit @sheets, feed.sheets) }
}

fn turn_over(edit all: [Sheet], sheets: [Int]) {
  proved require every sheet: Int { sheets.count_of(sheet) <= 1 }

  claim every sheet, was in old all {
    all[sheet] == Sheet { ..was, is_turned_over: was.is_turned_over != sheets.has(sheet) }
  }

  for done, sheet in sheets {
    invariant every other, was in old all {
      all[other] == Sheet { ..was, is_turned_over: was.is_turned_over != sheets[..done].has(other) }
    }

    all[sheet].is_turned_over = not all[sheet].is_turned_over
  }
}

fn set_removed(edit flags: [Bool], sheets: [Int], is_removed: Bool) {
  claim every sheet, was in old flags {
    flags[sheet] == if sheets.has(sheet) { is_removed } else { was }
  }

  for sheet in sheets { flags[sheet] = is_removed }
}

// Whether this is an earlier stock with a pile on top of a tray, and with no other change.
pub spec fn Stock.is_put_back_from(
  self,
  was: Stock,
  tray: Int,
  pile: [Int],
  is_turned_over: Bool,
) -> Bool {
  below = was.trays.get(tray) else return false
  @trays
      == was.trays.with_item_at(tray, below + if is_turned_over { pile.reversed() } else { pile })
    and @path == was.path
    and @sheets.size == was.sheets.size
    and every sheet, earlier in was.sheets {
      is_flipped = is_turned_over and pile.has(sheet)
      @sheets[sheet] == Sheet { ..earlier, is_turned_over: earlier.is_turned_over != is_flipped }
        and @is_removed[sheet] == (was.is_removed[sheet] and not pile.has(sheet))
    }
}

// Puts a pile of removed sheets, which is listed from the bottom up, on top of a tray.
pub fn Stock.put_back(edit self, tray: Int, pile: [Int], is_turned_over: Bool) fails Refusal {
  claim if succeeds { @is_put_back_from(old self, tray, pile, is_turned_over) }

  if not 0 <= tray < @trays.size { fail :no_such_tray }
  @check_pile(pile)

  set_removed(edit @is_removed, pile, false)
  below = @trays[tray].size
  @trays[tray].extend(pile)
  if is_turned_over {
    @trays[tray][below..].reverse()
    turn_over(edit @sheets, pile)
  }
}

// Refuses a pile that would put a sheet in two places, or that has one that was never loaded.
fn Stock.check_pile(self, pile: [Int]) fails Refusal {
  claim succeeds
    == every sheet in pile { @is_removed.get(sheet) == true and pile.count_of(sheet) == 1 }

  var seen = Set<Int>()
  for done, sheet in pile {
    invariant every other: Int {
      pile[..done].count_of(other) == if seen.has(other) { 1 } else { 0 }
    }

    invariant every other in pile[..done] { @is_removed.get(other) == true }

    if not @has_sheet(sheet) { fail :no_such_sheet }
    if not @is_removed[sheet] { fail :not_removed }
    if not seen.add(sheet) { fail :listed_twice }
  }
}

pub fn Stock.locate(self, sheet: Int) -> Place fails Refusal {
  claim fails == not @has_sheet(sheet)
  claim if succeeds {
    match result {
      :in_tray(tray) => 0 <= tray < @trays.size and @trays[tray].has(sheet)
      :in_path(_) => @path.any(feed => feed.sheets.has(sheet))
      :removed => @is_removed[sheet]
    }
  }

  claim (succeeds and result is :in_tray(_)) == @trays.any(stack => stack.has(sheet))

  proof has_one_place(self, sheet)
  if not @has_sheet(sheet) { fail :no_such_sheet }

  for feed in @path {
    layer = feed.layers[feed.sheets.find(sheet) else continue]
    head = feed.ribbon.spot_at(layer.head)
    return :in_path(Edges { head, tail: feed.ribbon.spot_at(layer.tail) })
  }

  if @trays.find_where(stack => stack.has(sheet)) is some(tray) { :in_tray(tray) } else { :removed }
}

// The paper in the path that a sheet is part of.
pub spec fn Stock.feed_of(self, sheet: Int) -> Feed? {
  @path.first_where(feed => feed.sheets.has(sheet))
}

// Returns the position in the path of the feed that a sheet is in.
pub fn Stock.find_feed(self, sheet: Int) -> Size fails Refusal {
  claim succeeds == (@feed_of(sheet) is not none)
  claim if succeeds { @path.get(result) == @feed_of(sheet) }

  if not @has_sheet(sheet) { fail :no_such_sheet }
  @path.find_where(feed => feed.sheets.has(sheet)) else fail :not_in_path
}

pub fn Stock.remove_sheet(edit self, mechanism: Mechanism, sheet: Int) fails Refusal {
  // A sheet in the path comes out if the doors over it are open, and not otherwise.
  claim succeeds
    == ((old self).feed_of(sheet) is some(held) and every door: Int {
      if held.ribbon.is_behind(mechanism.layout, door) { mechanism.open_doors.has(door) }
    })

  claim if succeeds { @is_removed[sheet] }

  index = @find_feed(sheet)
  doors = @path[index].ribbon.doors(mechanism.layout)
  if doors.any(door => not mechanism.open_doors.has(door)) { fail :door_closed }
  @take_out(index)
}

// Returns whether any sheet is over a spot on a track.
pub fn Stock.covers(self, track: Int, at: Int) -> Bool {
  @path.any(feed => feed.ribbon.covers(track, at))
}
