// The printer's moving parts, without the paper.

import ./layout { Layout, Roller, Way, direct_ratio }
import ./refusal { Refusal }

// The highest speed of a motor or a roller, in either direction. At this speed no sheet can pass a
// sensor or a roller within one millisecond, and so go unnoticed.
export const max_speed = 5000

type Speed = Int where -max_speed <= it <= max_speed
type Delay = Int where it >= 0

type MotorState { wanted: Speed = 0, speed: Speed = 0 }
type GateState { is_on: Bool = false, time_to_go: Int = 0 }

// `time_to_go` only counts while the clutch isn't as it's wanted.
type ClutchState { is_wanted: Bool = false, is_engaged: Bool = false, time_to_go: Delay = 0 }

// How many milliseconds it takes until the clutch is as it's wanted, with the one in which it acts.
spec fn ClutchState.acts_in(self) -> Int {
  if @is_engaged == @is_wanted { 0 } else { @time_to_go + 1 }
}

// A roller's speed is worked out from the totals since time 0, so that rounding loses no travel.
// The motor's travel only counts while the roller is engaged.
type GearState { motor_travel: Int = 0, travel: Int = 0, speed: Int = 0 }

pub type Mechanism {
  pub readonly layout: Layout,
  motors: List<MotorState>,
  gates: List<GateState>,
  clutches: List<ClutchState>,
  // One for each roller up to the last that has a ratio, so a layout with none spends no time here.
  gears: List<GearState>,
  pub readonly open_doors: Set<Int> = Set(),
}
  claim @motors.size == @layout.motors.size and @gates.size == @layout.gates.size
  claim @clutches.size == @layout.clutches.size
  claim @layout.is_sound()
  claim @gears.size <= @layout.rollers.size
    and every number, roller in @layout.rollers { number < @gears.size or roller.ratio == 0 }
  claim every number, state in @gears {
    state.travel == nanometers(@layout.rollers[number], state.motor_travel) / 1000
  }
  // So a geared roller is never as much as a micrometer from where its ratio would put it.
  claim every number, state in @gears {
    (1000 * state.travel - nanometers(@layout.rollers[number], state.motor_travel)).abs() < 1000
  }
  // A released roller drives nothing.
  claim every number, roller in @layout.rollers {
    if is_released(roller, @clutches) { @turning_speed(number) == 0 }
  }
  claim every method except [tick] { @gears == old @gears }
  claim every method except [tick, set_clutch] { @clutches == old @clutches }

spec fn is_released(roller: Roller, clutches: [ClutchState]) -> Bool {
  roller.clutch is some(clutch) and clutches.get(clutch)?.is_engaged == false
}

// How far a roller goes while its motor goes some micrometers, before rounding.
spec fn nanometers(roller: Roller, motor_travel: Int) -> Int {
  motor_travel * if roller.ratio == 0 { 1000 } else { roller.ratio }
}

// Whether a speed is in range for a motor, and for each of its rollers.
pub spec fn is_in_range(layout: Layout, motor: Int, speed: Int) -> Bool {
  speed.abs() <= max_speed and every roller in layout.rollers {
    if roller.motor == motor { nanometers(roller, speed).abs() <= 1000 * max_speed }
  }
}

pub fn Mechanism.new(take layout: Layout) -> Mechanism {
  layout.check()
  motors = List.filled(layout.motors.size, MotorState {})
  gates = List.filled(layout.gates.size, GateState {})
  clutches = List.filled(layout.clutches.size, ClutchState {})
  last_geared = layout.rollers.find_last_where(roller => roller.ratio != 0) else -1
  gears = List.filled(last_geared + 1, GearState {})
  Mechanism { layout, motors, gates, clutches, gears }
}

pub fn Mechanism.set_motor(edit self, motor: Int, speed: Int) fails Refusal {
  claim if succeeds {
    @motors
      == (old @motors).with_item_at(motor, MotorState { ..(old @motors)[motor], wanted: speed })
  }

  edit state = @motors.get(motor) else fail :no_such_motor
  wanted = Speed.of(speed) else fail :bad_speed
  if @layout.rollers.any(roller => roller.motor == motor and is_too_fast(roller, wanted)) {
    fail :bad_speed
  }

  state.wanted = wanted
}

fn is_too_fast(roller: Roller, motor_speed: Speed) -> Bool {
  (motor_speed * roller.gearing()).abs() > max_speed * direct_ratio
}

pub fn Mechanism.set_gate(edit self, gate: Int, is_on: Bool) fails Refusal {
  edit state = @gates.get(gate) else fail :no_such_gate
  if state.is_on == is_on { return }

  // A gate that turns back partway has only as far to go as it has come.
  state = GateState { is_on, time_to_go: @layout.gates[gate].swing_time - state.time_to_go }
}

pub fn Mechanism.set_clutch(edit self, clutch: Int, is_engaged: Bool) fails Refusal {
  // A new command takes its delay and a millisecond, unless it only cancels the opposite one.
  claim every other, was in old @clutches {
    (state, delays) = (@clutches[other], @layout.clutches[other])
    if other != clutch or was.is_wanted == is_engaged {
      state == was
    } else if was.is_engaged == is_engaged {
      state.acts_in() == 0
    } else {
      state.acts_in() == 1 + if is_engaged { delays.engage_time } else { delays.release_time }
    }
  }

  edit state = @clutches.get(clutch) else fail :no_such_clutch
  if state.is_wanted == is_engaged { return }

  delays = @layout.clutches[clutch]
  state.is_wanted = is_engaged
  state.time_to_go = if is_engaged { delays.engage_time } else { delays.release_time }
}

pub fn Mechanism.set_door(edit self, door: Int, is_open: Bool) fails Refusal {
  if not 0 <= door < @layout.door_count { fail :no_such_door }
  if is_open { @open_doors.add(door) } else { _ = @open_doors.swap_remove(door) }
}

// What the driver last asked of each motor, gate and clutch.
pub spec fn Mechanism.wanted_speeds(self) -> [Int] { @motors.map(state => Int(state.wanted)) }
pub spec fn Mechanism.gate_settings(self) -> [Bool] { @gates.map(state => state.is_on) }
pub spec fn Mechanism.clutch_settings(self) -> [Bool] { @clutches.map(state => state.is_wanted) }

// How fast a motor is turning.
pub spec fn Mechanism.motor_speed(self, motor: Int) -> Int { @motors.get(motor)?.speed else 0 }

// How fast a roller is turning, even if that's the way in which it doesn't drive.
pub spec fn Mechanism.turning_speed(self, number: Int) -> Int {
  roller = @layout.rollers.get(number) else return 0
  @gears.get(number)?.speed else @speed_while_engaged(roller)
}

spec fn Mechanism.speed_while_engaged(self, roller: Roller) -> Int {
  if is_released(roller, @clutches) { 0 } else { @motor_speed(roller.motor) }
}

// Runs the motors, gates, clutches and gears for a millisecond. An open door cuts the motors'
// power.
// Returns whether any rollers may have opened or closed.
pub fn Mechanism.tick(edit self) -> Bool {
  claim result or @open_rollers() == (old self).open_rollers()

  // A motor gets as near to the speed that it was given as its acceleration allows.
  claim every motor, was in old @motors {
    limit = @layout.motors[motor].acceleration
    speed = @motor_speed(motor)
    if not @open_doors.is_empty() {
      speed == 0
    } else if limit == 0 or (was.wanted - was.speed).abs() <= limit {
      speed == was.wanted
    } else {
      speed == was.speed + if was.wanted > was.speed { limit } else { -limit }
    }
  }

  claim every motor, was in old @motors { @motors[motor].wanted == was.wanted }

  // A clutch gets a millisecond nearer to acting, even if a door is open.
  claim every clutch, was in old @clutches {
    @clutches[clutch].is_wanted == was.is_wanted
      and @clutches[clutch].acts_in() == max(was.acts_in() - 1, 0)
  }

  // A roller's travel is its motor's times its ratio, rounded toward 0. Its speed is the change.
  claim every number, was in old @gears {
    (roller, state) = (@layout.rollers[number], @gears[number])
    state.motor_travel == was.motor_travel + @speed_while_engaged(roller)
      and state.travel == nanometers(roller, state.motor_travel) / 1000
      and @turning_speed(number) == state.travel - was.travel
  }

  for motor, edit state in @motors {
    limit = @layout.motors[motor].acceleration
    change = state.wanted - state.speed
    state.speed += if limit == 0 { change } else { change.clamp(-limit, limit) }
    if not @open_doors.is_empty() { state.speed = 0 }
  }

  for edit state in @gates {
    if state.time_to_go > 0 { state.time_to_go -= 1 }
  }

  var has_opened_or_closed = false
  for clutch, edit state in @clutches {
    if state.is_engaged == state.is_wanted { continue }

    if state.time_to_go > 0 {
      state.time_to_go -= 1
    } else {
      state.is_engaged = state.is_wanted
      if @layout.clutches[clutch].kind is :opening { has_opened_or_closed = true }
    }
  }

  for number, edit state in @gears {
    roller = @layout.rollers[number]
    state.turn(input_speed(roller, @motors, @clutches), roller.gearing())
  }

  has_opened_or_closed
}

// Returns the speed that reaches a roller's gear.
fn input_speed(roller: Roller, motors: [MotorState], clutches: [ClutchState]) -> Int {
  if roller.clutch is some(clutch) and not clutches[clutch].is_engaged { return 0 }
  motors[roller.motor].speed
}

fn GearState.turn(edit self, motor_speed: Int, ratio: Int) {
  claim @motor_travel == old @motor_travel + motor_speed
  claim @travel == @motor_travel * ratio / 1000 and @speed == @travel - old @travel

  @motor_travel += motor_speed

  // The plain product could overflow in a long run.
  travel =
    @motor_travel / direct_ratio * ratio + @motor_travel % direct_ratio * ratio / direct_ratio
  @speed = travel - @travel
  @travel = travel
}

// Returns how fast a roller drives paper toward the end of its track. That's its turning speed,
// except that a one-way or pick roller doesn't drive backward.
pub fn Mechanism.driving_speed(self, number: Int) -> Int {
  roller = @layout.rollers[number]
  speed = @gears.get(number)?.speed else input_speed(roller, @motors, @clutches)
  if roller.kind is :plain { speed } else { max(speed, 0) }
}

// Whether each roller is open.
pub spec fn Mechanism.open_rollers(self) -> [Bool] {
  @layout.rollers.map(roller => {
    is_released(roller, @clutches)
      and roller.clutch is some(clutch)
      and @layout.clutches.get(clutch)?.kind is some(:opening)
  })
}

pub fn Mechanism.is_open(self, roller: Int) -> Bool {
  claim result == @open_rollers()[roller]

  clutch = @layout.rollers[roller].clutch else return false
  @layout.clutches[clutch].kind is :opening and not @clutches[clutch].is_engaged
}

// Whether a roller has no driving speed. It may be open, or be a one-way roller that turns
// backward.
pub spec fn Mechanism.drives_nothing(self, number: Int) -> Bool {
  roller = @layout.rollers.get(number) else return false
  speed = @turning_speed(number)
  speed == 0 or (speed < 0 and roller.kind is :one_way | :pick(_))
}

// Returns whether a roller is closed and drives nothing, which README.md calls stopped. A slip
// makes no difference.
pub fn Mechanism.catches_edges(self, roller: Int) -> Bool {
  claim result == (@drives_nothing(roller) and not @open_rollers()[roller])

  @driving_speed(roller) == 0 and not @is_open(roller)
}

// Returns where a gate leads, or none while it's swinging.
pub fn Mechanism.way_through(self, gate: Int) -> Way? {
  state = @gates[gate]
  if state.time_to_go > 0 { return none }
  if state.is_on { @layout.gates[gate].on } else { @layout.gates[gate].off }
}
