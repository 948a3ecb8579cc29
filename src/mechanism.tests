import ./layout { Gate, Motor, RollerKind, Track }

fn bench(
  acceleration: Int = 0,
  swing_time: Int = 0,
  kind: RollerKind = :plain,
  ratio: Int = 0,
) -> Mechanism {
  Mechanism(Layout {
    tracks: [Track { length: 1000, ahead: :gate(0) }],
    rollers: [Roller { track: 0, at: 0, motor: 0, kind, ratio }],
    motors: [Motor { acceleration }],
    gates: [Gate { off: :wall, on: :into(0), swing_time }],
    tray_count: 1,
  })
}

fn Mechanism.speeds(edit self, ticks: Size) -> List<Int> {
  List.filled_by(ticks, _ => {
    _ = @tick()
    @driving_speed(0)
  })
}

fn Mechanism.time_to_settle(edit self) -> Int {
  var ticks = 0
  while @way_through(0) is none {
    _ = @tick()
    ticks += 1
  }

  ticks
}

test "a motor ramps to its speed, and through zero when it's reversed" {
  var mechanism = bench(acceleration: 40)
  mechanism.set_motor(0, 100)
  expect mechanism.speeds(4) == [40, 80, 100, 100]
  mechanism.set_motor(0, -30)
  expect mechanism.speeds(5) == [60, 20, -20, -30, -30]
}

test "a motor with no ramp changes speed at once" {
  var mechanism = bench()
  mechanism.set_motor(0, -max_speed)
  expect mechanism.speeds(1) == [-max_speed]
}

test "one-way and pick rollers don't drive backward" {
  var mechanism = bench(kind: each(:one_way, :pick(0)))
  mechanism.set_motor(0, -100)
  _ = mechanism.tick()
  expect mechanism.driving_speed(0) == 0
}

test "a geared roller's total travel is rounded toward 0, on both sides of 0" {
  sign = each(-1, 1)
  var mechanism = bench(ratio: sign * 400)
  mechanism.set_motor(0, sign)
  expect mechanism.speeds(4) == [0, 0, 1, 0]
  mechanism.set_motor(0, -sign)
  expect mechanism.speeds(9) == [0, -1, 0, 0, 0, 0, -1, 0, -1]
}

type Ratio = Int where -10_000 <= it <= 10_000

test "rounding loses no travel" (ratio: Ratio, acceleration: u8, speeds: List<Speed>) {
  thousandths = if ratio == 0 { 1000 } else { ratio }
  var geared = bench(acceleration, ratio: ratio), direct = bench(acceleration)
  var travel = 0, motor_travel = 0
  for speed in speeds {
    if (speed * thousandths).abs() > 5_000_000 {
      expect geared.set_motor(0, speed) fails :bad_speed
      continue
    }

    geared.set_motor(0, speed)
    direct.set_motor(0, speed)
    travel += geared.speeds(7).sum()
    motor_travel += direct.speeds(7).sum()
    expect travel == motor_travel * thousandths / 1000
  }
}

test "a roller is still exact after a thousand years" {
  time = 1000 * 365 * 24 * 3600 * 1000
  var state = GearState { motor_travel: 4000 * time, travel: 4020 * time }
  for speed in [100, 101] {
    state.turn(100, 1005)
    expect state.speed == speed
  }
}

test "a gate leads nowhere while it swings, and repeating the command doesn't delay it" {
  var mechanism = bench(swing_time: 5)
  expect mechanism.way_through(0) == some(:wall)
  mechanism.set_gate(0, true)
  _ = mechanism.tick()
  mechanism.set_gate(0, true)
  expect mechanism.time_to_settle() == 4 and mechanism.way_through(0) == some(:into(0))
}

test "a gate that turns back takes as long as it had swung" {
  var mechanism = bench(swing_time: 5)
  mechanism.set_gate(0, true)
  for _ in 0..2 { _ = mechanism.tick() }
  mechanism.set_gate(0, false)
  expect mechanism.time_to_settle() == 2 and mechanism.way_through(0) == some(:wall)
}

test "bad commands are refused" {
  var mechanism = bench()
  expect mechanism.set_motor(1, 0) fails :no_such_motor
  expect mechanism.set_motor(0, each(-max_speed - 1, max_speed + 1)) fails :bad_speed
  expect mechanism.set_gate(-1, true) fails :no_such_gate
  expect mechanism == bench()
}
