// A slow, plain model of the whole printer, which uses the library's types and none of its code.
// It keeps paper as a row of points, half a millimeter apart, that each know where they are. So
// whatever lies under a sheet is found by looking at its points, and no roller can be missed. Every
// length and speed has to be a whole number of steps. Only a jam leaves an edge between two.
// twins.tests compares it with the library.

import /src/blame { Cause, RollerPair }
import /src/faults { Slip }
import /src/feed { Jam }
import /src/layout { Layout, Way }
import /src/route { Spot }
import /src/signals { SensorChange }
import /src/stock { Edges, Paper, Place, StackedSheet }
import ./helpers { on }

pub const step = 500

// At the end of a track there are two points with one position, one on each side of it.
type Point {
  // It grows toward the head.
  position: Int,
  spot: Spot,
  // It's 1 if the track runs toward the head, and otherwise -1. A tray goes by the track before it.
  facing: Int,
  // The direction in which the paper was growing when it got here.
  reached: Int,
  roller: Int? = none,
  // How far the roller has moved the paper toward its head, counted as the head's position.
  moved: Int = 0,
  is_coasting: Bool = false,
}

// A sheet, or the sheets of a double feed, each with how far its head is behind the first's.
type Strip {
  sheets: List<Int>,
  lags: List<Int>,
  paper: Paper,
  points: List<Point>,
  jam: Jam? = none,
}

fn Strip.tail(self) -> Int { @points[0].position }
fn Strip.head(self) -> Int { @points[@points.size - 1].position }
fn Strip.is_bowed(self) -> Bool { @head() - @tail() < @paper.length }
fn Strip.covers(self, spot: Spot) -> Bool { @points.any(point => point.spot == spot) }

fn Strip.touches(self, other: Strip) -> Bool {
  @points.any(point => point.spot is :on_track(_) and other.covers(point.spot))
}

// Where a track meets the tray, one of the two points is enough.
fn Strip.is_all_over(self, tray: Int) -> Bool {
  over = @points.filter(point => point.spot == :over_tray(tray)).map(point => point.position)
  @points.all(point => over.has(point.position))
}

// A track is preferred to a tray, and at a joint, the one that's toward the head.
fn Strip.point_at(self, position: Int) -> Point {
  exact = @points.last_where(point => point.position == position and point.spot is :on_track(_))
  point = exact else @points.first_where(point => point.position >= position) else panic("no paper")
  :on_track(spot) = point.spot else return point
  Point { ..point, spot: on(spot.track, spot.at - point.facing * (point.position - position)) }
}

// Goes by a distance along the paper from its head, with any bow spread evenly.
fn Strip.position_at(self, distance: Int) -> Int {
  behind = distance.mul_div(@head() - @tail(), @paper.length, :half_even) else panic("overflow")
  @head() - behind
}

fn Strip.spot_at(self, distance: Int) -> Spot { @point_at(@position_at(distance)).spot }

fn point_on(layout: Layout, track: Int, at: Int, position: Int, facing: Int) -> Point {
  roller = layout.rollers.find_where(roller => roller.track == track and roller.at == at)
  Point { position, spot: on(track, at), facing, reached: 0, roller }
}

// Where the tail is, going by the rollers from this one on. With the signs and the order reversed,
// it gives the head. An edge that a roller has fed out can't be pushed back past that roller.
fn edge(held: [(Int, Int)]) -> Int {
  (position, by_roller) = held[0]
  if held.size == 1 or by_roller < position { by_roller } else { max(position, edge(held[1..])) }
}

fn tail_by(held: [Point], length: Int) -> Int {
  edge(held.map(point => (point.position, point.moved - length)))
}

fn head_by(held: [Point]) -> Int {
  -edge(held.reversed().map(point => (-point.position, -point.moved)))
}

// The crumple or the tear, as README.md gives it, if these rollers disagree beyond the slack.
fn damage(held: [Point], slack: Int) -> Cause? {
  moves = held.map(point => point.moved)
  most = (try moves.max()) - (try moves.min())
  if most <= slack { return none }

  var worst = List<(Int, Int)>()
  for a in 0..held.size {
    for b in a + 1..held.size {
      if (moves[a] - moves[b]).abs() == most { worst.push((a, b)) }
    }
  }

  (a, b) = try worst.first_where(((a, b)) => not worst.any(((c, d)) => a < c < b or a < d < b))
  pair = RollerPair { tail_side: try held[a].roller, head_side: try held[b].roller }
  if moves[a] > moves[b] { :crumpled(pair) } else { :torn(pair) }
}

// What a test can ask whether its runs have reached.
pub type Event =
  | crumpled
  | torn
  | hit_wall
  | hit_gate
  | hit_by_tail
  | hit_by_both
  | tail_stopped_between_steps
  | head_stopped_between_steps
  | stranded
  | piled_up
  | landed_head_first
  | landed_tail_first
  | landed_together_head_first
  | landed_together_tail_first
  | turned_together_head_first
  | turned_together_tail_first
  | turned_over_again
  | waited_flat
  | waited_bowed
  | opened_on_bow
  | closed_on_bow
  | closed_on_bowed_joint
  | closed_on_loose_bow
  | turned_mixed_pile
  | head_caught
  | tail_caught
  | caught_leaving_last_roller
  | caught_as_other_edge_hit
  | pushed_into_stopped_roller
  | short_gap
  | gap_by_hand
  | joined_signals
  | emptied_behind
  | emptied_ahead
  | removed_turned
  | removed_half_turned

table event_of(cause: Cause) -> Event {
  :crumpled(_) => :crumpled
  :torn(_)     => :torn
  :hit_wall(_) => :hit_wall
  :hit_gate(_) => :hit_gate
  :stranded    => :stranded
  :piled_up(_) => :piled_up
}

table landing_together(reached: Int, facing: Int) -> Event {
  1 | 1 => :landed_together_head_first
  _ | 1 => :landed_together_tail_first
  1 | _ => :turned_together_head_first
  _ | _ => :turned_together_tail_first
}

// A command that a clutch hasn't acted on yet. It does in the millisecond that ends at `time`.
type Order { clutch: Int, is_engaged: Bool, time: Int }

pub type Model {
  pub readonly layout: Layout,
  // What the driver has asked for.
  pub wanted: List<Int>,
  pub is_on: List<Bool>,
  pub is_open: List<Bool>,
  // The faults that are still to come.
  pub slips: List<Slip> = [],
  pub double_feeds: Map<Int, Int> = Map(),
  // For each slip that has begun, the sum of its roller's speeds while it ran.
  slip_sums: Map<Int, Int> = Map(),
  speeds: List<Int>,
  // How far each gate has swung from off, in milliseconds.
  swung: List<Int>,
  is_engaged: List<Bool>,
  orders: List<Order> = [],
  // For each roller, the sum of its motor's speeds while it was engaged, and its own speed.
  sums: List<Int>,
  roller_speeds: List<Int>,
  pub readonly papers: List<Paper> = [],
  turns: List<Int> = [],
  trays: List<List<Int>>,
  path: List<Strip> = [],
  time: Int = 0,
  was_blocked: List<Bool>,
  pub readonly events: Set<Event> = Set(),
}

pub fn Model.new(layout: Layout) -> Model {
  Model {
    layout,
    wanted: layout.motors.map(_ => 0),
    is_on: layout.gates.map(_ => false),
    is_open: List.filled(layout.door_count, false),
    speeds: layout.motors.map(_ => 0),
    swung: layout.gates.map(_ => 0),
    is_engaged: layout.clutches.map(_ => false),
    sums: layout.rollers.map(_ => 0),
    roller_speeds: layout.rollers.map(_ => 0),
    trays: List.filled(layout.tray_count, []),
    was_blocked: layout.sensors.map(_ => false),
  }
}

pub fn Model.load(edit self, tray: Int, paper: Paper) {
  @trays[tray].push(@papers.size)
  @papers.push(paper)
  @turns.push(0)
}

pub fn Model.empty_tray(edit self, tray: Int) {
  @trays[tray].clear()
  for strip in @path.filter(strip => strip.is_all_over(tray)) {
    @events.add(
      if strip.points[0].spot is :over_tray(_) { :emptied_behind } else { :emptied_ahead }
    )
    @take_out(strip.sheets[0])
  }
}

fn Model.take_out(edit self, sheet: Int) {
  index = @path.find_where(strip => strip.sheets.has(sheet)) else panic("it's in the path")
  strip = @path.remove(index)
  facings = strip.points.filter(point => point.spot is :on_track(_)).map(point => point.facing)
  if facings.has(-1) {
    @events.add(if facings.has(1) { :removed_half_turned } else { :removed_turned })
  }

  if facings.has(1) { return }

  for turned in strip.sheets { @turns[turned] = 1 - @turns[turned] % 2 }
}

// Returns whether the pile went in. It's turned over by dealing its sheets off the top, one by one.
pub fn Model.put_back(edit self, tray: Int, take pile: List<Int>, is_turned_over: Bool) -> Bool {
  in_hand = List.filled_by(@papers.size, sheet => sheet).filter(sheet => @locate(sheet) is :removed)
  if in_hand.count(sheet => pile.has(sheet)) < pile.size { return false }

  is_mixed = 0 < pile.count(sheet => @turns[sheet] % 2 == 1) < pile.size
  if is_turned_over and is_mixed { @events.add(:turned_mixed_pile) }

  while not pile.is_empty() {
    sheet = pile.remove(if is_turned_over { pile.size - 1 } else { 0 })
    if is_turned_over { @turns[sheet] = 1 - @turns[sheet] % 2 }
    @trays[tray].push(sheet)
  }

  true
}

pub fn Model.set_clutch(edit self, clutch: Int, is_engaged: Bool) {
  @orders.retain(order => order.clutch != clutch or order.is_engaged == is_engaged)
  if @is_engaged[clutch] == is_engaged or @orders.any(order => order.clutch == clutch) { return }

  found = @layout.clutches[clutch]
  delay = if is_engaged { found.engage_time } else { found.release_time }
  @orders.push(Order { clutch, is_engaged, time: @time + delay + 1 })
}

// Returns whether the sheet came out.
pub fn Model.remove_sheet(edit self, sheet: Int) -> Bool {
  doors = @doors_over(sheet) else return false
  if not doors.all(door => @is_open[door]) { return false }

  @take_out(sheet)
  true
}

// Lets a millisecond pass.
pub fn Model.tick(edit self) -> List<SensorChange> {
  earlier = copy @path
  @time += 1
  for number, motor in @layout.motors {
    gap = @wanted[number] - @speeds[number]
    is_ramping = 0 < motor.acceleration < gap.abs()
    @speeds[number] += if is_ramping { gap.sign() * motor.acceleration } else { gap }
    if @is_open.has(true) { @speeds[number] = 0 }
  }

  for gate in 0..@swung.size { @swung[gate] += (@rest_of(gate) - @swung[gate]).sign() }

  // Rollers that open go first.
  for order in @orders.filter(order => order.time == @time).sorted_by(order => order.is_engaged) {
    @carry_out(order)
  }

  @orders.retain(order => order.time > @time)
  for number, roller in @layout.rollers {
    ratio = if roller.ratio == 0 { 1000 } else { roller.ratio }
    before = @sums[number] * ratio / 1000
    is_released = roller.clutch is some(clutch) and not @is_engaged[clutch]
    if not is_released { @sums[number] += @speeds[roller.motor] }
    @roller_speeds[number] = @sums[number] * ratio / 1000 - before
  }

  for number in 0..@layout.rollers.size {
    roller = @layout.rollers[number]
    is_empty = not @covers(on(roller.track, 0))
    if roller.kind is :pick(tray) and @roller_speeds[number] > 0 and is_empty {
      @pick(tray, roller.track)
    }
  }

  for strip in take replace(edit @path, []) { @run(strip) }

  // A jam can spread through all of the paper, a strip at a time.
  for _ in 1..@path.size { @pile_up() }
  for jam in @jams() { @events.add(event_of(jam.cause)) }

  var changes = List<SensorChange>()
  for sensor in 0..@layout.sensors.size {
    is_blocked = @is_blocked(sensor)
    if is_blocked and @was_blocked[sensor] and @has_seen_gap(sensor, earlier) {
      changes.push(SensorChange { time: @time, sensor, is_blocked: false })
      @was_blocked[sensor] = false
    }

    if is_blocked != @was_blocked[sensor] {
      changes.push(SensorChange { time: @time, sensor, is_blocked })
    }

    @was_blocked[sensor] = is_blocked
  }

  changes
}

// Whether the paper over a sensor has nothing to do with what was over it in an earlier path.
fn Model.has_seen_gap(edit self, sensor: Int, earlier: [Strip]) -> Bool {
  spot = on(@layout.sensors[sensor].track, @layout.sensors[sensor].at)
  (gone, come) = (sheets_over(earlier, spot), sheets_over(@path, spot))
  if gone.any(sheet => come.has(sheet)) { return false }

  is_joined = any_touch(earlier, gone, come) or any_touch(@path, gone, come)
  @events.add(
    if is_joined { :joined_signals } else if gone.is_empty() { :gap_by_hand } else { :short_gap }
  )
  not is_joined
}

fn sheets_over(path: [Strip], spot: Spot) -> List<Int> {
  path.filter_map(strip => if strip.covers(spot) { strip.sheets.first() } else { none })
}

fn any_touch(path: [Strip], these: [Int], those: [Int]) -> Bool {
  path.any(a => these.has(a.sheets[0]) and path.any(b => those.has(b.sheets[0]) and a.touches(b)))
}

// Whether there's a roller at a point, and it isn't open.
fn Model.holds(self, point: Point) -> Bool {
  number = point.roller else return false
  clutch = @layout.rollers[number].clutch else return true
  @is_engaged[clutch] or @layout.clutches[clutch].kind is :braking
}

fn Model.carry_out(edit self, order: Order) {
  for index in 0..@path.size {
    strip = copy @path[index]
    if strip.jam is not none or @layout.clutches[order.clutch].kind is :braking { continue }

    for i, point in strip.points {
      if @layout.rollers[point.roller else continue].clutch != order.clutch { continue }

      if order.is_engaged {
        next = strip.points[i + 1..].first_where(other => @holds(other))
        @path[index].points[i].moved = next?.moved else strip.head()
      }

      if strip.is_bowed() { @events.add(@event_on_bow(order, strip, point)) }
    }
  }

  @is_engaged[order.clutch] = order.is_engaged
}

fn Model.event_on_bow(self, order: Order, strip: Strip, point: Point) -> Event {
  held = strip.points.filter(other => @holds(other))
  if not order.is_engaged { return :opened_on_bow }
  if held.is_empty() { return :closed_on_loose_bow }
  if held.any(other => other.position == point.position) { return :closed_on_bowed_joint }
  :closed_on_bow
}

fn Model.pile_up(edit self) {
  jammed = @path.filter(strip => strip.jam is not none)
  for edit strip in @path {
    if strip.jam is not none { continue }

    other = jammed.first_where(other => strip.touches(other)) else continue
    strip.jam = Jam { sheet: strip.sheets[0], time: @time, cause: :piled_up(other.sheets[0]) }
  }
}

fn Model.rest_of(self, gate: Int) -> Int {
  if @is_on[gate] { @layout.gates[gate].swing_time } else { 0 }
}

fn Model.pick(edit self, tray: Int, track: Int) {
  var sheets = List<Int>(), lags = List<Int>(), lag = 0
  while @trays[tray].pop() is some(sheet) {
    sheets.push(sheet)
    lags.push(lag)
    lag += @double_feeds.swap_remove(sheet) else break
  }

  paper = Paper {
    length: List.filled_by(sheets.size, i => lags[i] + @papers[sheets[i]].length).max() else return,
    slack: sheets.map(sheet => @papers[sheet].slack).min() else return,
  }

  var points = List.filled_by(paper.length / step + 1, i => {
    Point { position: i * step - paper.length, spot: :over_tray(tray), facing: 1, reached: -1 }
  })

  points.push(point_on(@layout, track, 0, 0, 1))
  @path.push(Strip { sheets, lags, paper, points })
}

// Moves some paper, and puts it in a tray or back in the path.
fn Model.run(edit self, take strip: Strip) {
  if strip.jam is none and not strip.points.any(point => @holds(point)) {
    @events.add(if strip.is_bowed() { :waited_bowed } else { :waited_flat })
  } else if strip.jam is none {
    @move_paper(edit strip) catch cause {
      strip.jam = Jam { sheet: strip.sheets[0], time: @time, cause }
    }
  }

  if strip.jam is none and strip.points.all(point => point.roller is none) {
    middle = strip.point_at((strip.tail() + strip.head()) / 2)
    if middle.spot is :over_tray(tray) {
      for sheet in if middle.facing < 0 { strip.sheets.reversed() } else { strip.sheets } {
        @trays[tray].push(sheet)
        if middle.facing < 0 { @turns[sheet] += 1 }
        if @turns[sheet] > 1 { @events.add(:turned_over_again) }
      }

      @events.add(if middle.reached > 0 { :landed_head_first } else { :landed_tail_first })
      if strip.sheets.size > 1 { @events.add(landing_together(middle.reached, middle.facing)) }
      return
    }

    strip.jam = Jam { sheet: strip.sheets[0], time: @time, cause: :stranded }
  }

  @path.push(strip)
}

// Gives a millisecond to paper that some roller holds.
fn Model.move_paper(edit self, edit strip: Strip) fails Cause {
  Paper { length, slack } = strip.paper
  var held = strip.points.filter(point => @holds(point))
  @drive(edit held, strip)

  tail_goal = tail_by(held, length)
  held = still_held(held, tail_goal, 1, tail_goal + length)
  head_goal = head_by(held)
  held = still_held(held.reversed(), head_goal, -1, head_goal).reversed()

  if damage(held, slack) is some(cause) {
    fail damage(held.filter(point => not point.is_coasting), slack) else cause
  }

  var head = @set_out(edit strip.points, head_goal, 1, held, strip.paper)
  strip.points.reverse()
  var tail = @set_out(edit strip.points, tail_goal, -1, held, strip.paper)
  strip.points.reverse()

  keep_pace(edit tail, head)
  keep_pace(edit head, tail)
  @catch_edges(edit tail, edit head, held, length)
  strip.hand_over(held, tail, head)
  strip.cut_to(tail.stop, head.stop)

  @note_stops(tail, head)
  if (head.hit else tail.hit) is some(cause) { fail cause }
}

// An edge's travel in one millisecond.
type Trip {
  from: Int,
  // Where the rollers would put it.
  goal: Int,
  // Where it stops, as far as that has been worked out.
  stop: Int,
  // The wall or the gate that it hits.
  hit: Cause?,
  // The stopped roller that catches it, if it gets that far.
  catcher: Point?,
}

// Adds points after the last, along the way of the edge that's there, and looks at what's on them.
fn Model.set_out(
  edit self,
  edit points: List<Point>,
  goal: Int,
  outward: Int,
  held: List<Point>,
  paper: Paper,
) -> Trip {
  from = points[points.size - 1].position
  obstacle = @grow(edit points, goal, outward)
  end = points[points.size - 1].position

  way = points.filter(point => (point.position - from) * outward > 0)
  catcher = @find_catcher(way, if outward > 0 { 0 } else { paper.length }, held, paper.slack)
  hit = if (catcher?.position else end) == end { obstacle } else { none }
  Trip { from, goal, stop: if hit is none { goal } else { end }, hit, catcher }
}

// If only the other edge hits something, this one goes the same share of its way.
fn keep_pace(edit trip: Trip, other: Trip) {
  if trip.hit is not none or other.hit is none { return }

  (gone, whole) = ((other.stop - other.from).abs(), (other.goal - other.from).abs())
  trip.stop = crept(trip.from, trip.goal, gone, whole)
}

// Stops each edge at the roller that catches it, which then has its say in where the other is.
fn Model.catch_edges(edit self, edit tail: Trip, edit head: Trip, held: List<Point>, length: Int) {
  if head.catcher is some(catcher) and catcher.position < head.stop {
    head.stop = catcher.position
    shift = tail_by(held + [catcher], length) - tail.goal
    tail.stop += shift
    @events.add(if shift == 0 { :head_caught } else { :caught_leaving_last_roller })
  }

  if tail.catcher is some(catcher) and catcher.position > tail.stop {
    tail.stop = catcher.position
    shift = head_by([catcher] + held) - head.goal
    head.stop += shift
    @events.add(if shift == 0 { :tail_caught } else { :caught_leaving_last_roller })
  }
}

// Writes down how far each roller has moved the paper. A new one takes the edge as it finds it.
fn Strip.hand_over(edit self, take held: List<Point>, tail: Trip, head: Trip) {
  by_tail = tail.stop + @paper.length
  held = still_held(held, tail.stop, 1, by_tail)
  held = still_held(held.reversed(), head.stop, -1, head.stop)
  for edit point in @points {
    same = held.first_where(
      other => other.roller == point.roller
        and other.facing == point.facing
        and other.position == point.position
    )
    point.moved = same?.moved
      else if point.position > min(head.goal, head.from) { head.stop } else { by_tail }
  }
}

fn Model.note_stops(edit self, tail: Trip, head: Trip) {
  if tail.hit is not none {
    @events.add(if head.hit is none { :hit_by_tail } else { :hit_by_both })
  }

  if tail.stop % step != 0 { @events.add(:tail_stopped_between_steps) }
  if head.stop % step != 0 { @events.add(:head_stopped_between_steps) }
  for (one, other) in [(tail, head), (head, tail)] {
    if one.hit is none and one.catcher?.position == one.stop and other.hit is not none {
      @events.add(:caught_as_other_edge_hit)
    }
  }
}

// Returns the stopped roller that catches an edge on its way, if one does, as it would then hold
// the paper. The edge is at a distance along the paper from its head.
fn Model.find_catcher(
  edit self,
  way: [Point],
  distance: Int,
  held: List<Point>,
  slack: Int,
) -> Point? {
  stopped = try way.first_where(point => {
    @holds(point) and point.roller is some(number) and not @is_turning(number)
  })

  catcher = Point { ..stopped, moved: stopped.position + distance }
  if damage(held + [catcher], slack) is none { return catcher }

  @events.add(:pushed_into_stopped_roller)
  none
}

fn Model.is_turning(self, roller: Int) -> Bool {
  speed = @roller_speeds[roller]
  speed > 0 or (speed < 0 and @layout.rollers[roller].kind is :plain)
}

// Moves an edge a micrometer at a time, while it has gone no greater a share of its way than the
// other edge's `gone` is of `whole`.
fn crept(from: Int, to: Int, gone: Int, whole: Int) -> Int {
  var distance = 0
  while (distance + 1) * whole <= (to - from).abs() * gone { distance += 1 }
  from + (to - from).sign() * distance
}

// Drops the points beyond the edges. An edge that's between two gets a point of its own.
fn Strip.cut_to(edit self, tail: Int, head: Int) {
  var points = @points.filter(point => tail <= point.position <= head)
  if tail % step != 0 {
    points.insert(0, Point { ..@point_at(tail), position: tail, roller: none })
  }

  if head % step != 0 {
    points.push(Point { ..@point_at(head), position: head, roller: none })
  }

  @points = points
}

// Turns the rollers, and then lets them pull the paper through any one-way rollers.
fn Model.drive(edit self, edit held: List<Point>, strip: Strip) {
  for edit point in held { point.is_coasting = false }
  for number in 0..@layout.rollers.size {
    speed = @roller_speeds[number]
    if not @is_turning(number) or not held.any(point => point.roller == number) { continue }

    travel = @slip(strip, number, speed)
    for edit point in held {
      if point.roller == number { point.moved += point.facing * travel }
    }
  }

  rollers = held.map(point => @layout.rollers[point.roller else panic("it's held")])
  var is_settled = false
  while not is_settled {
    is_settled = true
    for i in 0..held.size {
      next = held.get(i + held[i].facing) else continue
      if rollers[i].kind is not :plain and (next.moved - held[i].moved) * held[i].facing > 0 {
        held[i] = Point { ..held[i], moved: next.moved, is_coasting: true }
        is_settled = false
      }
    }
  }
}

// Uses a millisecond of the next slip of each sheet in a roller, and returns how far it drives.
fn Model.slip(edit self, strip: Strip, roller: Int, speed: Int) -> Int {
  var running = List<Int>()
  for i, sheet in strip.sheets {
    head = strip.position_at(strip.lags[i])
    tail = strip.position_at(strip.lags[i] + @papers[sheet].length)
    if not strip.points.any(point => point.roller == roller and tail <= point.position <= head) {
      continue
    }

    index = @slips.find_where(slip => {
      slip.sheet == sheet and slip.roller == roller and slip.duration > 0
    }) else continue

    @slips[index].duration -= 1
    @slip_sums.get_or_insert(index, 0) += speed
    running.push(index)
  }

  worst = running.sorted_by(index => -@slips[index].percent).first() else return speed
  (sum, share) = (@slip_sums[worst], 100 - @slips[worst].percent)
  sum * share / 100 - (sum - speed) * share / 100
}

// Leaves out the rollers that an edge has passed, apart from the last. They're listed from that
// edge, and `inward` is the way from it. Those that it rests on have moved the paper no further.
fn still_held(take held: List<Point>, edge: Int, inward: Int, at_rest: Int) -> List<Point> {
  while held.size > 1 and (edge - held[0].position) * inward > 0 { held.remove(0) }
  for edit point in held {
    if point.position != edge or (point.moved - at_rest) * inward < 0 { break }
    point.moved = at_rest
  }

  held
}

// Adds points after the last, as far as an edge, and returns what stops that if anything does.
fn Model.grow(self, edit points: List<Point>, edge: Int, outward: Int) -> Cause? {
  while (edge - points[points.size - 1].position) * outward >= 0 {
    next = @beyond(points[points.size - 1], outward) catch cause { return cause }
    if (next.position - edge) * outward > 0 { break }
    points.push(Point { ..next, reached: outward })
  }

  none
}

fn Model.beyond(self, point: Point, outward: Int) -> Point fails Cause {
  position = point.position + outward * step
  :on_track(spot) = point.spot else return Point { ..point, position }

  track = @layout.tracks[spot.track]
  at = spot.at + outward * point.facing * step
  if 0 <= at <= track.length {
    return point_on(@layout, spot.track, at, position, point.facing)
  }

  var way: Way = if at < 0 { track.behind } else { track.ahead }
  if way is :gate(gate) {
    if @swung[gate] != @rest_of(gate) { fail :hit_gate(gate) }
    way = if @is_on[gate] { @layout.gates[gate].on } else { @layout.gates[gate].off }
  }

  match way {
    :into(next) => point_on(@layout, next, 0, point.position, outward)
    :back_into(next) =>
      point_on(@layout, next, @layout.tracks[next].length, point.position, -outward)
    :tray(tray) => Point { ..point, spot: :over_tray(tray), roller: none }
    :wall | :gate(_) => fail :hit_wall(spot.track)
  }
}

fn Model.covers(self, spot: Spot) -> Bool { @path.any(strip => strip.covers(spot)) }

pub fn Model.is_blocked(self, sensor: Int) -> Bool {
  @covers(on(@layout.sensors[sensor].track, @layout.sensors[sensor].at))
}

pub fn Model.jams(self) -> List<Jam> { @path.filter_map(strip => strip.jam) }

pub fn Model.stack(self, tray: Int) -> List<StackedSheet> {
  @trays[tray].map(sheet => StackedSheet { sheet, is_turned_over: @turns[sheet] % 2 == 1 })
}

pub fn Model.locate(self, sheet: Int) -> Place {
  if @trays.find_where(stack => stack.has(sheet)) is some(tray) { return :in_tray(tray) }

  strip = @path.first_where(strip => strip.sheets.has(sheet)) else return :removed
  lag = strip.lags[strip.sheets.find(sheet) else panic("it's in the strip")]
  :in_path(Edges { head: strip.spot_at(lag), tail: strip.spot_at(lag + @papers[sheet].length) })
}

// It's none if the sheet isn't in the path.
pub fn Model.doors_over(self, sheet: Int) -> List<Int>? {
  strip = try @path.first_where(strip => strip.sheets.has(sheet))
  List.filled_by(@layout.door_count, door => door).filter(door => {
    strip.points.any(
      point => point.spot is :on_track(spot) and @layout.tracks[spot.track].door == door
    )
  })
}

pub fn Model.doors_to_open(self) -> List<Int> {
  List.filled_by(@layout.door_count, door => door).filter(door => {
    @jams().any(jam => @doors_over(jam.sheet) is some(doors) and doors.has(door))
  })
}
