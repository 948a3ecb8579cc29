import ./blame { RollerPair }
import ./layout { Motor, Roller, Track, Way }

// A ribbon of 100 mm, with 5 mm of slack, on a track of 200 mm. Each roller has its own motor.
type Bench { mechanism: Mechanism, ribbon: Ribbon }

fn Bench.new(rollers_mm: [Int], ahead: Way = :tray(1)) -> Bench {
  var rollers: List<Roller> = [Roller { track: 0, at: 0, motor: 0, kind: :pick(0) }]
  for i, mm in rollers_mm {
    rollers.push(Roller { track: 0, at: mm * 1000, motor: i + 1 })
  }

  layout = Layout {
    tracks: [Track { length: 200_000, ahead, behind: :tray(2) }],
    rollers,
    motors: rollers.map(_ => Motor {}),
    tray_count: 3,
  }

  mechanism = Mechanism(layout)
  Bench { mechanism, ribbon: Ribbon(mechanism, 0, 0, 100_000, 5000) }
}

fn Bench.run(edit self, speeds: [Int], ticks: Int) -> Landing? {
  for motor, speed in speeds {
    @mechanism.set_motor(motor, speed) catch _ { panic("refused") }
  }

  _ = @mechanism.tick()
  for _ in 0..ticks {
    if @ribbon.advance(@mechanism, Map()) is some(landing) { return landing }
  }

  none
}

test "paper is handed from roller to roller, and lands when its tail leaves the last" {
  var bench = Bench([120, 60, 190])
  expect bench.run([100, 100, 100, 100], 2900) is none
  expect bench.ribbon.span == Span { tail: 190_000, head: 290_000 }
  expect bench.run([], 1) == Landing { tray: 1, is_turned_over: false }
}

test "a stopped roller holds the head while the tail goes on, until the slack is used up" {
  var bench = Bench([60])
  expect bench.run([100, 0], 650) is none
  expect bench.ribbon.span == Span { tail: -35_000, head: 60_000 }
  expect bench.run([], 1) fails :crumpled(RollerPair { tail_side: 0, head_side: 1 })
  expect bench.ribbon.span == Span { tail: -35_000, head: 60_000 }
}

test "a faster roller tears paper out of a plain roller" {
  var bench = Bench([60, 120])
  expect bench.run([100, 100, 120], 1200 + 250) is none
  expect bench.run([], 1) fails :torn(RollerPair { tail_side: 1, head_side: 2 })
}

test "paper is pulled through a pick roller that has stopped" {
  var bench = Bench([60])
  _ = bench.run([100, 100], 600)
  expect bench.run([0, 200], 100) is none
  expect bench.ribbon.span == Span { tail: -20_000, head: 80_000 }
}

test "a bow is taken up before the tail leaves the roller that made it" {
  var bench = Bench([60, 120])
  _ = bench.run([100, 100, 0], 1240)  // This makes a bow of 4 mm.
  _ = bench.run([100, 100, 100], 400)
  expect bench.ribbon.span == Span { tail: 60_000, head: 160_000 }
  _ = bench.run([], 1)
  expect bench.ribbon.span == Span { tail: 60_100, head: 160_100 }
}

test "a roller takes the tail again when the paper reverses" {
  var bench = Bench([60, 120])
  _ = bench.run([100, 100, 100], 1700)
  expect bench.run([0, 0, -100], 100 + 50) is none
  expect bench.run([], 1) fails :crumpled(RollerPair { tail_side: 1, head_side: 2 })
}

test "paper that's too short for the next roller is stranded" {
  var bench = Bench([101])
  expect bench.run([100, 100], 1000) is none
  expect bench.run([], 1) fails :stranded
}

test "loose paper falls into a tray only if more than half of it is over the tray" {
  var short = Bench([60, 149]), long = Bench([60, 150])
  expect short.run([100, 100, 100], 9999) fails :stranded
  expect long.run([100, 100, 100], 9999) == Landing { tray: 1, is_turned_over: false }
}

test "paper goes right up to a wall" {
  var bench = Bench([60, 120], ahead: :wall)
  expect bench.run([100, 100, 100], 9999) fails :hit_wall(0)
  expect bench.ribbon.span.head == 200_000
}
