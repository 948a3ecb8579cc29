// Paths that nobody would build. They're drawn from a seed, since generated layouts would hardly
// ever be valid.

import random { Rng }
import /src/layout { Gate, Layout, Motor, Roller, RollerKind, Sensor, Track, Way }
import ./office { mm }

pub const track_count = 5
pub const tray_count = 3
pub const door_count = 3

fn draw_way(edit rng: Rng, has_gates: Bool = true) -> Way {
  match rng.below(if has_gates { 12 } else { 10 }) {
    0 => :wall
    1..=4 => :into(rng.below(track_count))
    5..=6 => :back_into(rng.below(track_count))
    7..=9 => :tray(rng.below(tray_count))
    else => :gate(rng.below(2))
  }
}

pub fn draw_layout(edit rng: Rng) -> Layout {
  var layout = Layout { tracks: [], rollers: [], motors: [], tray_count, door_count }
  for track in 0..track_count {
    length = (1 + rng.below(40)) * mm
    ahead = draw_way(edit rng)
    layout.tracks.push(Track {
      length,
      ahead,
      behind: draw_way(edit rng),
      door: rng.below(door_count),
    })

    layout.sensors.push(Sensor { track, at: rng.below(length / mm + 1) * mm })

    if track < 2 {
      layout.rollers.push(Roller { track, at: 0, motor: track, kind: :pick(track) })
    }

    var at = if track < 2 { mm } else { 0 }
    while at <= length {
      kind = if rng.below(8) == 0 { RollerKind.one_way } else { :plain }
      layout.rollers.push(Roller { track, at, motor: if rng.below(8) == 0 { 3 } else { 2 }, kind })
      at += (1 + rng.below(25)) * mm
    }
  }

  for _ in 0..4 {
    layout.motors.push(Motor { acceleration: rng.below(3) * 400 })
  }

  for _ in 0..2 {
    off = draw_way(edit rng, false)
    layout.gates.push(Gate { off, on: draw_way(edit rng, false), swing_time: rng.below(20) })
  }

  layout
}
