// The printer's moving parts, without the paper.

import ./layout { Layout, Roller, Way }
import ./refusal { Refusal }

// The highest speed, in either direction. At this speed no sheet can pass a sensor or a roller
// within one millisecond, and so go unnoticed.
export const max_speed = 5000

type Speed = Int where -max_speed <= it <= max_speed

type MotorState { wanted: Speed = 0, speed: Speed = 0 }
type GateState { is_on: Bool = false, time_to_go: Int = 0 }

pub type Mechanism {
  pub readonly layout: Layout,
  motors: List<MotorState>,
  gates: List<GateState>,
  pub readonly open_doors: Set<Int> = Set(),
}
  claim @motors.size == @layout.motors.size and @gates.size == @layout.gates.size
  claim @layout.is_sound()

pub fn Mechanism.new(take layout: Layout) -> Mechanism {
  layout.check()
  motors = List.filled(layout.motors.size, MotorState {})
  gates = List.filled(layout.gates.size, GateState {})
  Mechanism { layout, motors, gates }
}

pub fn Mechanism.set_motor(edit self, motor: Int, speed: Int) fails Refusal {
  claim if succeeds {
    @motors
      == (old @motors).with_item_at(motor, MotorState { ..(old @motors)[motor], wanted: speed })
  }

  edit state = @motors.get(motor) else fail :no_such_motor
  state.wanted = Speed.of(speed) else fail :bad_speed
}

pub fn Mechanism.set_gate(edit self, gate: Int, is_on: Bool) fails Refusal {
  edit state = @gates.get(gate) else fail :no_such_gate
  if state.is_on == is_on { return }

  // A gate that turns back partway has only as far to go as it has come.
  state = GateState { is_on, time_to_go: @layout.gates[gate].swing_time - state.time_to_go }
}

pub fn Mechanism.set_door(edit self, door: Int, is_open: Bool) fails Refusal {
  if not 0 <= door < @layout.door_count { fail :no_such_door }
  if is_open { @open_doors.add(door) } else { _ = @open_doors.swap_remove(door) }
}

// What the driver last asked of each motor and gate.
pub spec fn Mechanism.wanted_speeds(self) -> [Int] { @motors.map(state => Int(state.wanted)) }
pub spec fn Mechanism.gate_settings(self) -> [Bool] { @gates.map(state => state.is_on) }

// How fast a motor is turning.
pub spec fn Mechanism.motor_speed(self, motor: Int) -> Int { @motors.get(motor)?.speed else 0 }

// Runs the motors and gates for a millisecond. An open door cuts the motors' power.
pub fn Mechanism.tick(edit self) {
  // A motor gets as near to the speed that it was given as its acceleration allows.
  claim every motor, was in old @motors {
    limit = @layout.motors[motor].acceleration
    speed = @motor_speed(motor)
    if not @open_doors.is_empty() {
      speed == 0
    } else if limit == 0 or (was.wanted - was.speed).abs() <= limit {
      speed == was.wanted
    } else {
      speed == was.speed + if was.wanted > was.speed { limit } else { -limit }
    }
  }

  claim every motor, was in old @motors { @motors[motor].wanted == was.wanted }

  for motor, edit state in @motors {
    limit = @layout.motors[motor].acceleration
    change = state.wanted - state.speed
    state.speed += if limit == 0 { change } else { change.clamp(-limit, limit) }
    if not @open_doors.is_empty() { state.speed = 0 }
  }

  for edit state in @gates {
    if state.time_to_go > 0 { state.time_to_go -= 1 }
  }
}

// Returns how fast a roller drives paper toward the end of its track.
pub fn Mechanism.speed_of(self, roller: Roller) -> Int {
  speed = @motors[roller.motor].speed
  if roller.kind is :plain { speed } else { max(speed, 0) }
}

// Returns where a gate leads, or none while it's swinging.
pub fn Mechanism.way_through(self, gate: Int) -> Way? {
  state = @gates[gate]
  if state.time_to_go > 0 { return none }
  if state.is_on { @layout.gates[gate].on } else { @layout.gates[gate].off }
}
