// Sends the same commands to a printer and to the plain model, and compares all that a caller sees.

import random { Rng }
import /paper { Printer, SensorChange }
import /src/faults { Slip }
import /src/layout { Layout, Motor, Roller }
import /src/stock { Paper }
import ./drawn { draw_layout }
import ./office { mm }
import ./plain { Model, step }

type Twins { printer: Printer, model: Model }

fn Twins.new(layout: Layout) -> Twins { Twins { printer: Printer(layout), model: Model(layout) } }

fn Twins.load(edit self, edit rng: Rng, tray: Int) {
  length = 20 * mm + rng.below(50) * step
  paper = Paper { length, slack: [0, 3 * mm, length / 2][rng.below(3)] }
  expect @printer.load(tray, 1, paper) == @model.papers.size
  @model.load(tray, paper)
}

fn Twins.set_motor(edit self, motor: Int, speed: Int) {
  @printer.set_motor(motor, speed)
  @model.wanted[motor] = speed
}

fn Twins.set_gate(edit self, gate: Int, is_on: Bool) {
  @printer.set_gate(gate, is_on)
  @model.is_on[gate] = is_on
}

fn Twins.set_door(edit self, door: Int, is_open: Bool) {
  @printer.set_door(door, is_open)
  @model.is_open[door] = is_open
}

fn Twins.inject_slip(edit self, edit rng: Rng) {
  slip = Slip {
    sheet: rng.below(@model.papers.size),
    roller: rng.below(@model.layout.rollers.size),
    percent: rng.below(3) * 50,
    duration: rng.below(9),
  }

  @printer.inject_slip(slip)
  @model.slips.push(slip)
}

fn Twins.inject_double_feed(edit self, edit rng: Rng) {
  sheet = rng.below(@model.papers.size)
  lag = rng.below(@model.papers[sheet].length / step) * step
  if @model.locate(sheet) is :in_tray(_) {
    @printer.inject_double_feed(sheet, lag)
    @model.double_feeds[sheet] = lag
  } else {
    expect @printer.inject_double_feed(sheet, lag) fails :not_in_tray
  }
}

fn Twins.remove_sheet(edit self, sheet: Int) {
  if @model.remove_sheet(sheet) {
    @printer.remove_sheet(sheet)
  } else {
    expect @printer.remove_sheet(sheet) fails :door_closed | :not_in_path
  }
}

fn Twins.wait(edit self, duration: Int) -> List<SensorChange> {
  var changes = List<SensorChange>()
  for _ in 0..duration { changes.append(@model.tick()) }
  expect @printer.advance(duration) == changes
  @expect_the_same()
  changes
}

fn Twins.expect_the_same(self) {
  expect @printer.jams() == @model.jams()
  expect @printer.doors_to_open() == @model.doors_to_open()
  for tray in 0..@model.layout.tray_count { expect @printer.stack(tray) == @model.stack(tray) }
  for sensor in 0..@model.layout.sensors.size {
    expect @printer.is_blocked(sensor) == @model.is_blocked(sensor)
  }

  for sheet in 0..@model.papers.size {
    expect @printer.locate(sheet) == @model.locate(sheet)
    if @model.doors_over(sheet) is some(doors) {
      expect @printer.doors_over(sheet) == doors
    } else {
      expect @printer.doors_over(sheet) fails :not_in_path
    }
  }
}

// Opens most of the listed doors, tries to take out the jams and one other sheet, and closes up.
fn Twins.clear_jams(edit self, edit rng: Rng) {
  doors = @model.doors_to_open()
  for door in doors { @set_door(door, rng.below(8) > 0) }
  _ = @wait(rng.below(2))
  for jam in @model.jams() { @remove_sheet(jam.sheet) }
  @remove_sheet(rng.below(@model.papers.size))
  for door in doors { @set_door(door, false) }
}

fn draw_motor(edit rng: Rng) -> Motor { Motor { acceleration: rng.below(3) * 1000 } }

// A drawn path with ramps that suit the model, and more rollers that share a joint.
fn tangle(edit rng: Rng) -> Twins {
  var layout = draw_layout(edit rng)
  for edit motor in layout.motors { motor = draw_motor(edit rng) }
  for number, track in layout.tracks {
    is_free = not layout.rollers.any(roller => roller.track == number and roller.at == track.length)
    if is_free and rng.below(2) == 0 {
      layout.rollers.push(Roller { track: number, at: track.length, motor: 2 + rng.below(2) })
    }
  }

  var twins = Twins(layout)
  for sheet in 0..10 { twins.load(edit rng, sheet % 2) }
  twins
}

fn run_tangle(seed: u32) {
  var rng = random.new(seed), twins = tangle(edit rng)
  for _ in 0..60 {
    match rng.below(50) {
      0..=11 => {
        speed = [1000, 1000, 2000, 5000, -1000, -3000][rng.below(6)]
        for motor in 0..4 { twins.set_motor(motor, speed) }
      }
      12..=19 => twins.set_motor(rng.below(4), (rng.below(5) - 2) * 1000)
      20..=25 => twins.set_gate(rng.below(2), rng.below(2) == 0)
      26 => {
        tray = rng.below(3)
        twins.printer.empty_tray(tray)
        twins.model.empty_tray(tray)
      }
      27..=29 => twins.load(edit rng, rng.below(2))
      30..=34 => twins.inject_double_feed(edit rng)
      35..=39 => for _ in 0..20 { twins.inject_slip(edit rng) }
      else => twins.clear_jams(edit rng)
    }

    _ = twins.wait(rng.below(12))
  }
}

test "any path does as the model does, whatever the commands" (seed: u32) { run_tangle(seed) }
