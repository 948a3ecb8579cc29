// Sends the same commands to a printer and to the plain model, and compares all that a caller sees.

import random { Rng }
import /paper { Printer }
import /src/faults { Slip }
import /src/layout { Clutch, Gate, Layout, Motor, Roller, RollerKind, Sensor, Track, Way }
import /src/signals { SensorChange }
import /src/stock { Paper }
import ./helpers { draw_layout, mm }
import ./model { Event, Model, step }

type Twins { printer: Printer, model: Model }

fn Twins.new(layout: Layout) -> Twins { Twins { printer: Printer(layout), model: Model(layout) } }

fn Twins.load(edit self, edit rng: Rng, tray: Int) {
  length = 20 * mm + rng.below(50) * step
  @load_paper(tray, Paper { length, slack: [0, 3 * mm, length / 2][rng.below(3)] })
}

fn Twins.load_paper(edit self, tray: Int, paper: Paper) {
  expect @printer.load(tray, 1, paper) == @model.papers.size
  @model.load(tray, paper)
}

fn Twins.set_motor(edit self, motor: Int, speed: Int) {
  @printer.set_motor(motor, speed)
  @model.wanted[motor] = speed
}

fn Twins.set_gate(edit self, gate: Int, is_on: Bool) {
  @printer.set_gate(gate, is_on)
  @model.is_on[gate] = is_on
}

fn Twins.set_clutch(edit self, clutch: Int, is_engaged: Bool) {
  @printer.set_clutch(clutch, is_engaged)
  @model.set_clutch(clutch, is_engaged)
}

// Gives some of the clutches a command, which is mostly to engage.
fn Twins.work_clutches(edit self, edit rng: Rng) {
  for clutch in 0..@model.layout.clutches.size {
    if rng.below(2) == 0 { @set_clutch(clutch, rng.below(3) > 0) }
  }
}

fn Twins.set_door(edit self, door: Int, is_open: Bool) {
  @printer.set_door(door, is_open)
  @model.is_open[door] = is_open
}

fn Twins.inject_slip(edit self, edit rng: Rng) {
  @add_slip(Slip {
    sheet: rng.below(@model.papers.size),
    roller: rng.below(@model.layout.rollers.size),
    percent: rng.below(3) * 50,
    duration: rng.below(9),
  })
}

fn Twins.add_slip(edit self, slip: Slip) {
  @printer.inject_slip(slip)
  @model.slips.push(slip)
}

fn Twins.inject_double_feed(edit self, edit rng: Rng) {
  sheet = rng.below(@model.papers.size)
  lag = rng.below(@model.papers[sheet].length / step) * step
  if @model.locate(sheet) is :in_tray(_) {
    @printer.inject_double_feed(sheet, lag)
    @model.double_feeds[sheet] = lag
  } else {
    expect @printer.inject_double_feed(sheet, lag) fails :not_in_tray
  }
}

fn Twins.remove_sheet(edit self, sheet: Int) {
  if @model.remove_sheet(sheet) {
    @printer.remove_sheet(sheet)
  } else {
    expect @printer.remove_sheet(sheet) fails :door_closed | :not_in_path
  }
}

fn Twins.empty_tray(edit self, tray: Int) {
  @printer.empty_tray(tray)
  @model.empty_tray(tray)
}

// Perhaps empties a tray, and then puts back most of the removed sheets, in any order. Now and then
// the pile has one more sheet, which may be anywhere or not exist.
fn Twins.move_pile(edit self, edit rng: Rng) {
  if rng.below(2) == 0 { @empty_tray(rng.below(@model.layout.tray_count)) }

  var pile = List<Int>()
  for sheet in 0..@model.papers.size {
    if @model.locate(sheet) is :removed and rng.below(4) > 0 { pile.push(sheet) }
  }

  if rng.below(4) == 0 { pile.push(rng.below(@model.papers.size + 2) - 1) }
  rng.shuffle(edit pile)

  tray = rng.below(@model.layout.tray_count)
  is_turned_over = rng.below(2) == 0
  if @model.put_back(tray, pile, is_turned_over) {
    @printer.put_back(tray, pile, is_turned_over)
  } else {
    expect @printer.put_back(tray, pile, is_turned_over) fails :no_such_sheet | :not_removed
      | :listed_twice
  }

  @expect_the_same()
}

fn Twins.wait(edit self, duration: Int) -> List<SensorChange> {
  var changes = List<SensorChange>()
  for _ in 0..duration { changes.append(@model.tick()) }
  expect @printer.advance(duration) == changes
  @expect_the_same()
  changes
}

fn Twins.expect_the_same(self) {
  expect @printer.jams() == @model.jams()
  expect @printer.doors_to_open() == @model.doors_to_open()
  for tray in 0..@model.layout.tray_count { expect @printer.stack(tray) == @model.stack(tray) }
  for sensor in 0..@model.layout.sensors.size {
    expect @printer.is_blocked(sensor) == @model.is_blocked(sensor)
  }

  for sheet in 0..@model.papers.size {
    expect @printer.locate(sheet) == @model.locate(sheet)
    if @model.doors_over(sheet) is some(doors) {
      expect @printer.doors_over(sheet) == doors
    } else {
      expect @printer.doors_over(sheet) fails :not_in_path
    }
  }
}

// Opens most of the listed doors, tries to take out the jams and one other sheet, and closes up.
fn Twins.clear_jams(edit self, edit rng: Rng) {
  doors = @model.doors_to_open()
  for door in doors { @set_door(door, rng.below(8) > 0) }
  _ = @wait(rng.below(2))
  for jam in @model.jams() { @remove_sheet(jam.sheet) }
  @remove_sheet(rng.below(@model.papers.size))
  for door in doors { @set_door(door, false) }
}

fn draw_motor(edit rng: Rng) -> Motor { Motor { acceleration: rng.below(3) * 1000 } }

fn draw_clutch(edit rng: Rng) -> Clutch {
  Clutch {
    engage_time: rng.below(4),
    release_time: rng.below(4),
    kind: if rng.below(4) == 0 { :braking } else { :opening },
  }
}

// A drawn path with ramps that suit the model, and more rollers that share a joint.
fn tangle(edit rng: Rng, has_clutches: Bool) -> Twins {
  var layout = draw_layout(edit rng)
  for edit motor in layout.motors { motor = draw_motor(edit rng) }
  for number, track in layout.tracks {
    is_free = not layout.rollers.any(roller => roller.track == number and roller.at == track.length)
    if is_free and rng.below(2) == 0 {
      layout.rollers.push(Roller { track: number, at: track.length, motor: 2 + rng.below(2) })
    }
  }

  if has_clutches {
    layout.clutches = List.filled_by(3, _ => draw_clutch(edit rng))
    for edit roller in layout.rollers {
      if rng.below(3) > 0 { roller.clutch = rng.below(3) }
      if rng.below(10) == 0 { roller.ratio = -1000 }
    }
  }

  var twins = Twins(layout)
  for sheet in 0..10 { twins.load(edit rng, sheet % 2) }
  twins
}

fn run_tangle(seed: u32, has_clutches: Bool = false, has_piles: Bool = false) -> Twins {
  var rng = random.new(seed), twins = tangle(edit rng, has_clutches)
  for _ in 0..60 {
    match rng.below(50) {
      0..=11 => {
        speed = [1000, 1000, 2000, 5000, -1000, -3000][rng.below(6)]
        for motor in 0..4 { twins.set_motor(motor, speed) }
      }
      12..=19 => twins.set_motor(rng.below(4), (rng.below(5) - 2) * 1000)
      20..=25 => twins.set_gate(rng.below(2), rng.below(2) == 0)
      26 => twins.empty_tray(rng.below(3))
      27..=29 => twins.load(edit rng, rng.below(2))
      30..=34 => twins.inject_double_feed(edit rng)
      35..=39 => for _ in 0..20 { twins.inject_slip(edit rng) }
      else => twins.clear_jams(edit rng)
    }

    if has_piles and rng.below(3) == 0 { twins.move_pile(edit rng) }
    twins.work_clutches(edit rng)
    _ = twins.wait(rng.below(12))
  }

  twins
}

test "any path does as the model does, whatever the commands" (seed: u32) { _ = run_tangle(seed) }

test "any path with clutches does as the model does" (seed: u32) {
  _ = run_tangle(seed, has_clutches: true)
}

test "sheets that are put back on any path do as the model does" (seed: u32, has_clutches: Bool) {
  _ = run_tangle(seed, has_clutches, has_piles: true)
}

// Few sheets get far in a tangle. So here is a duplex printer, and a careless driver for it.
// Track 5 feeds the output tray's sheets in again.
//
//   tray 0 -> 0 -> 1 -> gate -> 2 -> tray 1 -> 5 -> 1
//                  ^      \
//                  |       -> 3 -> tray 2
//                  \-- 4 <--/
const main_motor = 2
const spur_motor = 3
const spur_sensor = 3
const loop_sensor = 4

fn duplexer(edit rng: Rng) -> Twins {
  var layout = Layout {
    tracks: [
      Track { length: 20 * mm, ahead: :into(1), door: 3 },
      Track { length: 50 * mm, ahead: :gate(0), behind: :back_into(0), door: 1 },
      Track { length: 20 * mm, ahead: :tray(1), door: 0 },
      Track { length: 60 * mm, ahead: :tray(2), behind: :into(4), door: 1 },
      Track { length: 60 * mm, ahead: :into(1), door: 2 },
      Track { length: 20 * mm, ahead: :into(1), door: 4 },
    ],
    rollers: [
      Roller { track: 0, at: 0, motor: 0, kind: :pick(0) },
      Roller { track: 5, at: 0, motor: 1, kind: :pick(1) },
    ],
    motors: List.filled_by(4, _ => draw_motor(edit rng)),
    gates: [Gate { off: :into(2), on: :into(3), swing_time: rng.below(10) }],
    tray_count: 3,
    door_count: 5,
  }

  for track in 0..6 {
    layout.sensors.push(Sensor { track, at: 2 * mm })
    for at in 10 * mm..=layout.tracks[track].length by 10 * mm {
      kind = if track != 3 and rng.below(4) == 0 { RollerKind.one_way } else { :plain }
      motor = if track == 3 { spur_motor } else { main_motor }
      layout.rollers.push(Roller { track, at, motor, kind })
    }
  }

  var twins = Twins(layout)
  for _ in 0..8 { twins.load(edit rng, 0) }
  twins
}

fn run_duplexer(seed: u32) -> Twins {
  var rng = random.new(seed), twins = duplexer(edit rng)
  speed = (1 + rng.below(4)) * 1000
  for motor in [main_motor, spur_motor] { twins.set_motor(motor, speed) }

  for _ in 0..12 {
    twins.inject_double_feed(edit rng)
    for _ in 0..rng.below(4) { twins.inject_slip(edit rng) }
    twins.set_gate(0, rng.below(3) > 0)

    pick_motor = rng.below(2)
    twins.set_motor(pick_motor, speed)
    _ = twins.wait(15 * mm / speed)
    twins.set_motor(pick_motor, 0)

    for _ in 0..(60 + rng.below(400)) * mm / speed / 4 {
      if rng.below(100) == 0 { twins.set_gate(0, not twins.model.is_on[0]) }
      for change in twins.wait(4) {
        if change.is_blocked or rng.below(16) == 0 { continue }
        if change.sensor == loop_sensor { twins.set_motor(spur_motor, speed) }
        if change.sensor == spur_sensor and not twins.model.is_blocked(loop_sensor) {
          twins.set_gate(0, false)
          twins.set_motor(spur_motor, -speed)
        }
      }
    }

    if rng.below(4) > 0 {
      twins.clear_jams(edit rng)
      twins.set_motor(spur_motor, speed)
    }
  }

  twins
}

test "a duplex printer does as the model does" (seed: u32) { _ = run_duplexer(seed) }

// Paper is fed onto a siding by either end, and then goes on or backs out. It lands in the tray
// that it came from, so it's picked again whichever way it faces.
fn siding(edit rng: Rng, is_forward: Bool) -> Twins {
  var layout = Layout {
    tracks: [
      Track { length: 10 * mm, ahead: if is_forward { :into(1) } else { :back_into(1) } },
      Track { length: 120 * mm, ahead: :tray(0), behind: :tray(0) },
    ],
    rollers: [Roller { track: 0, at: 0, motor: 0, kind: :pick(0) }],
    motors: List.filled(2, Motor {}),
    tray_count: 1,
  }

  for at in 0..=120 * mm by 10 * mm { layout.rollers.push(Roller { track: 1, at, motor: 1 }) }

  var twins = Twins(layout)
  for _ in 0..4 { twins.load(edit rng, 0) }
  twins
}

fn run_siding(seed: u32, has_piles: Bool = false) -> Twins {
  var rng = random.new(seed)
  is_forward = rng.below(2) == 0
  var twins = siding(edit rng, is_forward)
  inward = if is_forward { 5000 } else { -5000 }
  for _ in 0..6 {
    for _ in 0..3 { twins.inject_double_feed(edit rng) }
    if has_piles { twins.move_pile(edit rng) }
    twins.set_motor(0, 5000)
    twins.set_motor(1, inward)
    _ = twins.wait(3)
    twins.set_motor(0, 0)
    _ = twins.wait(22)

    if rng.below(2) == 0 { twins.set_motor(1, -inward) }
    _ = twins.wait(40)
    twins.clear_jams(edit rng)
  }

  twins
}

test "paper that leaves a siding by either end does as the model does" (seed: u32) {
  _ = run_siding(seed)
}

test "sheets that are turned both by hand and by a siding do as the model does" (seed: u32) {
  _ = run_siding(seed, has_piles: true)
}

// A user keeps emptying the siding's tray and pulling sheets out while it runs, and puts them back.
fn run_meddler(seed: u32) -> Twins {
  var rng = random.new(seed)
  is_forward = rng.below(2) == 0
  var twins = siding(edit rng, is_forward)
  for _ in 0..80 {
    speed = (4 + rng.below(2)) * 1000
    twins.set_motor(0, speed)
    twins.set_motor(1, if is_forward { speed } else { -speed })
    _ = twins.wait(1)

    twins.empty_tray(0)
    if rng.below(8) == 0 {
      twins.set_door(0, true)
      twins.remove_sheet(rng.below(4))
      twins.set_door(0, false)
    }

    twins.move_pile(edit rng)
    twins.inject_double_feed(edit rng)
    if rng.below(8) == 0 {
      twins.add_slip(Slip { sheet: rng.below(4), roller: 0, percent: 100, duration: 1 })
    }
  }

  twins
}

test "paper that's taken out while the printer runs does as the model does" (seed: u32) {
  _ = run_meddler(seed)
}

// A sheet of 30 mm only just fits on track 1, and each of its edges has a motor of its own. Beyond
// each end is a wall or a gate, perhaps after a stub of track. Every step has a sensor. Any outer
// rollers are near the ends, and stop once the sheet is in.
fn cell(edit rng: Rng, is_forward: Bool, has_outer_rollers: Bool) -> Twins {
  ends =
    List.filled_by(4, i => [Way.wall, :gate(0), :into(2 + i)][rng.below(if i < 2 { 3 } else { 2 })])
  var layout = Layout {
    tracks: [
      Track { length: 10 * mm, ahead: if is_forward { :into(1) } else { :back_into(1) } },
      Track { length: 31 * mm + rng.below(6) * step, ahead: ends[0], behind: ends[1], door: 1 },
      Track { length: mm + rng.below(3) * step, ahead: ends[2], door: 2 },
      Track { length: mm + rng.below(3) * step, ahead: ends[3], door: 3 },
    ],
    rollers: [
      Roller { track: 0, at: 0, motor: 0, kind: :pick(0) },
      Roller { track: 1, at: 12 * mm, motor: 1 },
      Roller { track: 1, at: 20 * mm, motor: 2 },
    ],
    motors: List.filled(4, Motor {}),
    gates: [Gate { off: :tray(0), on: :wall, swing_time: rng.below(5) }],
    tray_count: 1,
    door_count: 4,
  }

  if has_outer_rollers {
    for at in [rng.below(3) * step, layout.tracks[1].length - rng.below(3) * step] {
      if rng.below(3) > 0 { layout.rollers.push(Roller { track: 1, at, motor: 3 }) }
    }
  }

  for track in 1..4 {
    for at in 0..=layout.tracks[track].length by step { layout.sensors.push(Sensor { track, at }) }
  }

  var twins = Twins(layout)
  twins.load_paper(0, Paper { length: 30 * mm, slack: 10 * mm })
  twins
}

fn run_cell(seed: u32, has_outer_rollers: Bool = false) -> Twins {
  var rng = random.new(seed)
  is_forward = rng.below(2) == 0
  var twins = cell(edit rng, is_forward, has_outer_rollers)
  twins.set_motor(0, 4500)
  for motor in [1, 2, 3] {
    twins.set_motor(motor, if is_forward { 4500 } else { -4500 })
  }

  _ = twins.wait(9)

  // The sheet is squeezed and then stretched, so that both edges go out at once.
  if has_outer_rollers {
    for inward in [2000, -4000] {
      twins.set_motor(1, inward)
      twins.set_motor(2, -inward + rng.below(3) * step)
      _ = twins.wait(1)
      twins.set_motor(3, 0)
    }
  }

  for _ in 0..6 {
    twins.set_gate(0, rng.below(2) == 0)
    for motor in [1, 2] { twins.set_motor(motor, (rng.below(21) - 10) * step) }
    _ = twins.wait(1)
  }

  twins
}

test "paper that's shaken between walls and gates does as the model does" (seed: u32) {
  _ = run_cell(seed)
}

test "paper that's shaken between stopped rollers does as the model does" (seed: u32) {
  _ = run_cell(seed, has_outer_rollers: true)
}

// Each track is about as long as the sheet, which so leaves one joint's rollers just as it comes to
// the next. The joints take turns at two motors.
fn run_relay(seed: u32) -> Twins {
  var rng = random.new(seed)
  var layout = Layout { tracks: [], rollers: [], motors: [Motor {}, Motor {}], tray_count: 2 }
  for track in 0..6 {
    length = 18 * mm + rng.below(6) * step
    ahead: Way = if track < 5 { :into(track + 1) } else { :tray(1) }
    behind: Way = if track > 0 { :back_into(track - 1) } else { :tray(0) }
    layout.tracks.push(Track { length, ahead, behind })
    layout.rollers.push(Roller { track, at: 0, motor: track % 2 })
    layout.rollers.push(Roller { track, at: length, motor: (track + 1) % 2 })
  }

  layout.rollers[0].kind = :pick(0)
  var twins = Twins(layout)
  twins.load_paper(0, Paper { length: 20 * mm, slack: [mm, 10 * mm][rng.below(2)] })
  for _ in 0..40 {
    speed = [5000, 3500, 3500, -4500][rng.below(4)]
    for motor in [0, 1] {
      twins.set_motor(motor, if rng.below(5) == 0 { 0 } else { speed })
    }

    _ = twins.wait(1)
  }

  twins
}

test "paper that only just reaches each roller does as the model does" (seed: u32) {
  _ = run_relay(seed)
}

// Sheets are fed back to back past a row of sensors. They close up or draw apart, since the rollers
// on each side of those have a motor of their own, and now and then one is taken out.
fn run_convoy(seed: u32) -> Twins {
  var rng = random.new(seed)
  var twins = Twins(Layout {
    tracks: [Track { length: 30 * mm, ahead: :tray(1) }],
    rollers: [
      Roller { track: 0, at: 0, motor: 0, kind: :pick(0) },
      Roller { track: 0, at: 12 * mm, motor: 0, kind: :one_way },
      Roller { track: 0, at: 30 * mm, motor: 1 },
    ],
    sensors: List.filled_by(16, i => Sensor { track: 0, at: i * 2 * mm }),
    motors: [Motor {}, Motor {}],
    tray_count: 2,
  })

  for _ in 0..8 {
    twins.load_paper(0, Paper { length: 20 * mm + rng.below(8) * step, slack: 10 * mm })
  }

  for _ in 0..50 {
    for motor in [0, 1] { twins.set_motor(motor, (3 - motor + rng.below(3)) * 1000) }
    _ = twins.wait(1)
    if rng.below(4) == 0 {
      twins.set_door(0, true)
      twins.remove_sheet(rng.below(8))
      twins.set_door(0, false)
    }
  }

  twins
}

test "sheets that follow each other closely do as the model does" (seed: u32) {
  _ = run_convoy(seed)
}

// One motor drives a row of short tracks, which face either way and have a roller at each end. Some
// are geared fast, and most have clutches, so they often open and close on a bow.
fn gearbox(edit rng: Rng) -> Twins {
  is_forward = List.filled_by(8, track => track == 0 or rng.below(3) > 0)
  var layout = Layout {
    tracks: [],
    rollers: [],
    motors: [draw_motor(edit rng)],
    tray_count: 2,
    clutches: List.filled_by(1 + rng.below(4), _ => draw_clutch(edit rng)),
  }

  for track, faces_on in is_forward {
    onward: Way = match is_forward.get(track + 1) {
      some(true) => :into(track + 1)
      some(false) => :back_into(track + 1)
      none => if rng.below(3) == 0 { :wall } else { :tray(1) }
    }

    back: Way = match is_forward.get(track - 1) {
      some(true) => :back_into(track - 1)
      some(false) => :into(track - 1)
      none => :wall
    }

    length = (2 + rng.below(12)) * mm
    (ahead, behind) = if faces_on { (onward, back) } else { (back, onward) }
    layout.tracks.push(Track { length, ahead, behind })
    layout.sensors.push(Sensor { track, at: mm })
    for at in [0, length] {
      layout.rollers.push(Roller {
        track,
        at,
        motor: 0,
        kind: if rng.below(12) == 0 { :one_way } else { :plain },
        ratio: (if rng.below(5) == 0 { 2000 } else { 1000 }) * if faces_on { 1 } else { -1 },
        clutch: if rng.below(8) == 0 { none } else { rng.below(layout.clutches.size) },
      })
    }
  }

  layout.rollers[0].kind = :pick(0)
  Twins(layout)
}

fn run_gearbox(seed: u32) -> Twins {
  var rng = random.new(seed), twins = gearbox(edit rng)
  for _ in 0..5 {
    twins.load_paper(0, Paper { length: 30 * mm, slack: 15 * mm })
    for _ in 0..4 { twins.inject_slip(edit rng) }
    for _ in 0..30 {
      twins.set_motor(0, [1000, 1000, 1000, 2000, 0, -1000][rng.below(6)])
      twins.work_clutches(edit rng)
      _ = twins.wait(rng.below(6))
    }

    twins.clear_jams(edit rng)
  }

  twins
}

test "gears and clutches on one motor do as the model does" (seed: u32) { _ = run_gearbox(seed) }

// The comparisons would pass without showing much if the paper always jammed at once.
test "the drawn runs reach every kind of jam and of landing" {
  var seen = Set<Event>()
  for seed in 0..u32(40) {
    seen.add_all(run_tangle(seed).model.events)
    seen.add_all(run_duplexer(seed).model.events)
    seen.add_all(run_siding(seed).model.events)
    seen.add_all(run_siding(seed, has_piles: true).model.events)
    seen.add_all(run_cell(seed).model.events)
    seen.add_all(run_cell(seed, has_outer_rollers: true).model.events)
    seen.add_all(run_relay(seed).model.events)
    seen.add_all(run_convoy(seed).model.events)
    seen.add_all(run_meddler(seed).model.events)
    seen.add_all(run_gearbox(seed).model.events)
  }

  expect Event.all.filter(event => not seen.has(event)) == []
}
