// Which two rollers a crumpled or torn sheet's jam names.

import random { Rng }
import /paper { Printer }
import /src/blame { Cause, RollerPair }
import /src/faults { Slip }
import /src/feed { Jam }
import /src/layout { Layout, Motor, Roller, RollerKind, Track }
import ./helpers { a4, crumpled_at, mm, run, torn_at }

// A printer with a motor for each roller, and a sheet of A4 in its tray.
fn with_own_motors(tracks: [Track], rollers: [Roller]) -> Printer {
  motors = rollers.map(_ => Motor {})
  var printer = Printer(Layout { tracks, rollers, motors, tray_count: 1 })
  _ = printer.load(0, 1, a4)
  printer
}

fn jams_at(take printer: Printer, speeds: [Int]) -> List<Jam> {
  _ = run(edit printer, speeds, 300)
  printer.jams()
}

// Rollers that are spread over the first 150 mm of track 0.
fn row(first: RollerKind, others: [RollerKind]) -> List<Roller> {
  List.filled_by(others.size + 1, i => {
    kind = if i == 0 { first } else { others[i - 1] }
    Roller { track: 0, at: i * 150 * mm / others.size, motor: i, kind }
  })
}

// A flat sheet, whose head has gone 200 mm along a row that begins with a pick roller.
fn head_first(kinds: [RollerKind]) -> Printer {
  rollers = row(:pick(0), kinds)
  var printer = with_own_motors([Track { length: 600 * mm, ahead: :wall }], rollers)
  _ = run(edit printer, rollers.map(_ => 100), 2000)
  printer
}

// The same for a sheet's tail, with a one-way roller in place of the pick roller. The sheet has
// backed out of a spur, and left the rollers that brought it.
fn tail_first(kinds: [RollerKind]) -> Printer {
  tracks = [
    Track { length: 600 * mm, ahead: :wall },
    Track { length: 10 * mm, ahead: :into(2) },
    Track { length: 400 * mm, ahead: :wall, behind: :into(3) },
    Track { length: 100 * mm, ahead: :into(0) },
  ]

  var rollers = row(:one_way, kinds)
  rollers.push(Roller { track: 1, at: 0, motor: rollers.size, kind: :pick(0) })
  rollers.push(Roller { track: 2, at: 10 * mm, motor: rollers.size })

  var printer = with_own_motors(tracks, rollers)
  _ = run(edit printer, rollers.map(_ => 1000), 10 + 297 + 3)  // The tail is 3 mm into the spur.
  printer.set_motor(rollers.size - 1, -1000)
  _ = printer.advance(3 + 100 + 200)
  _ = run(edit printer, rollers.map(_ => 0), 2000 - printer.now())
  printer
}

const all_plain: List<RollerKind> = [:plain, :plain, :plain]
const second_one_way: List<RollerKind> = [:plain, :one_way, :plain]

test "the rollers that disagree most are named, even if they aren't neighbors" {
  expect jams_at(head_first(all_plain), [120, 120, 110, 100]) == [crumpled_at(2251, 1, 3)]
  expect jams_at(tail_first(all_plain), [120, 120, 110, 100]) == [crumpled_at(2251, 3, 1)]
}

test "of pairs that disagree equally, the innermost is named" {
  expect jams_at(head_first(all_plain), [100, 100, 100, 0]) == [crumpled_at(2051, 2, 3)]
  expect jams_at(tail_first(all_plain), [100, 100, 0, 0]) == [crumpled_at(2051, 2, 1)]
}

test "of several innermost pairs, the one nearest the tail is named" {
  expect jams_at(head_first(all_plain), [100, 100, 0, 100]) == [crumpled_at(2051, 1, 2)]
  expect jams_at(tail_first(all_plain), [100, 100, 0, 100]) == [torn_at(2051, 3, 2)]
}

test "a one-way roller that coasts isn't named" {
  expect jams_at(head_first(second_one_way), [0, 0, 0, 100]) == [torn_at(2051, 1, 3)]
  expect jams_at(tail_first(second_one_way), [0, 0, 0, 100]) == [torn_at(2051, 3, 1)]
}

test "a one-way roller that drives is named" {
  expect jams_at(head_first(second_one_way), [0, 0, 100, 100]) == [torn_at(2051, 1, 2)]
  expect jams_at(tail_first(second_one_way), [0, 0, 100, 100]) == [torn_at(2051, 2, 1)]
}

test "a pick roller that drives is named" {
  expect jams_at(head_first(all_plain), [100, 0, 0, 0]) == [crumpled_at(2051, 0, 1)]
}

test "only the jam's own millisecond decides whether a roller is coasting" {
  (earlier, last, named) = each((0, 100, 2), (100, 99, 3))
  var printer = head_first(second_one_way)
  _ = run(edit printer, [0, 0, earlier, 100], 50)
  expect jams_at(printer, [0, 0, last, 100]) == [torn_at(2051, 1, named)]
}

test "rollers on the two sides of a joint between tracks are named in their order" {
  var printer = with_own_motors(
    [Track { length: 100 * mm, ahead: :into(1) }, Track { length: 500 * mm, ahead: :wall }],
    [
      Roller { track: 0, at: 0, motor: 0, kind: :pick(0) },
      Roller { track: 0, at: 100 * mm, motor: 1 },
      Roller { track: 1, at: 0, motor: 2 },
    ],
  )

  _ = run(edit printer, [100, 100, 100], 3000)  // The sheet has left the pick roller.
  expect jams_at(printer, [100, 100, 0]) == [crumpled_at(3051, 1, 2)]
  expect jams_at(printer, [0, 0, 100]) == [torn_at(3051, 1, 2)]
}

// Roller 2 is coasting, but only rollers 1 and 2 are left, so there is no other pair to name.
test "a sheet still jams if the roller that pulled it through a one-way roller has just let go" {
  var printer = with_own_motors(
    [Track { length: 600 * mm, ahead: :wall }],
    [
      Roller { track: 0, at: 0, motor: 0, kind: :pick(0) },
      Roller { track: 0, at: 50 * mm, motor: 1 },
      Roller { track: 0, at: 51 * mm, motor: 2, kind: :one_way },
      Roller { track: 0, at: 347 * mm, motor: 3 },
      Roller { track: 0, at: 348 * mm, motor: 4 },
    ],
  )

  _ = run(edit printer, [1000, 1000, 1000, 1000, 1000], 349)

  // This stretches the tail back into rollers 1 and 2.
  _ = run(edit printer, [0, 1, 1, -4000, 0], 1)

  // Roller 3 pulls the sheet through roller 2, and then the head springs back out of 4 and 3.
  expect jams_at(printer, [0, -5000, 0, 1000, -2000]) == [torn_at(351, 1, 2)]
}

// The rest is a plain model of a row of rollers, which uses none of the printer's code. Its lists
// are in the row's order, and `moved` is how far the sheet has gone forward through each roller.
type RowModel { kinds: List<RollerKind>, moved: List<Int>, is_coasting: List<Bool> }

fn RowModel.new(kinds: [RollerKind]) -> RowModel {
  RowModel { kinds, moved: kinds.map(_ => 0), is_coasting: kinds.map(_ => false) }
}

fn RowModel.tick(edit self, speeds: [Int]) {
  for i, kind in reverse @kinds {
    @moved[i] += if kind is :plain { speeds[i] } else { max(speeds[i], 0) }
    @is_coasting[i] = kind is not :plain and @moved.get(i + 1) is some(next) and next > @moved[i]
    if @is_coasting[i] { @moved[i] = @moved[i + 1] }
  }
}

fn RowModel.damage(self, is_head_first: Bool) -> Cause? {
  var rollers = List.filled_by(@kinds.size, i => i).filter(i => not @is_coasting[i])
  if not is_head_first { rollers.reverse() }
  toward_head = rollers.map(i => if is_head_first { @moved[i] } else { -@moved[i] })

  var pairs = List<(Int, Int, Int)>()
  for a in 0..rollers.size {
    for b in a + 1..rollers.size { pairs.push((a, b, (toward_head[a] - toward_head[b]).abs())) }
  }

  most = try pairs.map(((_, _, difference)) => difference).max()
  if most <= a4.slack { return none }

  worst = pairs.filter(((_, _, difference)) => difference == most)
  innermost = worst.filter(((a, b, _)) => not worst.any(((c, d, _)) => a < c < b or a < d < b))
  (tail_side, head_side, _) = innermost.min() else panic("some pair is innermost")
  pair = RollerPair { tail_side: rollers[tail_side], head_side: rollers[head_side] }
  if toward_head[tail_side] > toward_head[head_side] { :crumpled(pair) } else { :torn(pair) }
}

// There are few speeds, so that ties are common. In all, the sheet goes less than 50 mm, so it
// stays in every roller.
fn compare_with_model(edit rng: Rng, is_head_first: Bool) {
  var kinds = List<RollerKind>()
  for _ in 0..=rng.below(6) {
    kinds.push(if rng.below(2) == 0 { :one_way } else { :plain })
  }

  var printer = if is_head_first { head_first(kinds) } else { tail_first(kinds) }
  var model = RowModel([RollerKind.one_way] + kinds)
  for _ in 0..8 {
    duration = 1 + rng.below(30)
    var speeds = List<Int>()
    for roller in 0..=kinds.size {
      speed = (rng.below(4) - 1) * 100
      percent = if speed > 0 and rng.below(4) == 0 { 50 + rng.below(2) * 50 } else { 0 }
      printer.set_motor(roller, speed)
      if percent > 0 {
        printer.inject_slip(Slip { sheet: 0, roller, percent, duration })
      }

      speeds.push(speed - speed * percent / 100)
    }

    for _ in 0..duration {
      _ = printer.advance(1)
      model.tick(speeds)
      cause = model.damage(is_head_first)
      expect printer.jams().first()?.cause == cause
      if cause is not none { return }
    }
  }
}

test "a jam names the same rollers as a plain model, whichever edge leads" (seed: u32) {
  var rng = random.new(seed)
  for is_head_first in [true, false] { compare_with_model(edit rng, is_head_first) }
}
