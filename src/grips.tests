const length = 1000

// Plain rollers, from their positions and their accounts.
fn held(pairs: [(Int, Int)]) -> List<Grip> {
  List.filled_by(pairs.size, roller => Grip {
    roller,
    at: pairs[roller].0,
    account: pairs[roller].1,
  })
}

fn after_letting_go(pairs: [(Int, Int)]) -> List<(Int, Int)> {
  var grips = held(pairs)
  let_go(edit grips, length)
  grips.map(grip => (grip.at, grip.account))
}

test "a flat sheet is let go when its edge has passed the roller" {
  expect after_letting_go([(100, 100), (500, 100)]) == [(100, 100), (500, 100)]
  expect after_letting_go([(100, 101), (500, 101)]) == [(500, 101)]
  expect after_letting_go([(100, -500), (500, -500)]) == [(100, -500), (500, -500)]
  expect after_letting_go([(100, -501), (500, -501)]) == [(100, -501)]
}

test "a bowed sheet's edge rests on the roller that fed it out" {
  expect after_letting_go([(100, 105), (500, 80)]) == [(100, 100), (500, 80)]
  expect after_letting_go([(100, -480), (500, -505)]) == [(100, -480), (500, -500)]
}

test "a tight sheet's edge springs on as it's let go" {
  expect after_letting_go([(100, 100), (500, 120)]) == [(500, 120)]
  expect after_letting_go([(100, -520), (500, -500)]) == [(100, -520)]
}

test "two rollers on a joint keep an edge, or let go of it, together" {
  expect after_letting_go([(100, 100), (100, 105), (500, 80)])
    == [(100, 100), (100, 100), (500, 80)]
  expect after_letting_go([(100, 100), (100, 100), (500, 120)]) == [(500, 120)]
  expect after_letting_go([(100, -480), (500, -505), (500, -500)])
    == [(100, -480), (500, -500), (500, -500)]
  expect after_letting_go([(100, -520), (500, -500), (500, -500)]) == [(100, -520)]
}

type Place = Int where 0 <= it <= 3
type Account = Int where -1 <= it <= 4
type Row = List<(Place, Account)> where 1 <= it.size <= 6

// The same grips, with the sheet's head and tail exchanged.
fn turned_around(grips: [Grip]) -> List<Grip> {
  grips.reversed().map(grip => Grip { ..grip, at: -grip.at, account: -grip.account - length })
}

test "a head is let go just as a tail is" (row: Row) {
  var by_tail = held(row.map(((at, account)) => (Int(at), Int(account))).sorted_by(((at, _)) => at))
  var by_head = turned_around(by_tail)
  let_tail_go(edit by_tail)
  let_head_go(edit by_head, length)
  expect by_head == turned_around(by_tail)
}

test "one-way rollers are pulled forward, but not pushed or pulled back" {
  var grips = held([(100, 0), (200, 0), (300, 9), (400, 0), (500, -9)])
  for i in [0, 1, 3] { grips[i].is_one_way = true }

  // The same rollers, for a sheet that goes through them tail first.
  var mirrored =
    grips.reversed().map(grip => Grip { ..grip, account: -grip.account, is_forward: false })

  pull_through(edit grips)
  pull_through(edit mirrored)
  expect grips.map(grip => grip.account) == [9, 9, 9, 0, -9]
  expect mirrored.map(grip => grip.account) == [9, 0, -9, -9, -9]
}
