// Plain rollers in a row, from their accounts.
fn row(accounts: [Int]) -> List<Grip> {
  List.filled_by(accounts.size, roller => Grip {
    roller,
    at: 100 + 200 * roller,
    account: accounts[roller],
  })
}

test "rollers may differ by the slack, in either direction, and no more" {
  sign = each(-1, 1)
  expect find_damage(row([0, sign * 30]), 30) is none
  expect find_damage(row([0, sign * 31]), 30) is not none
}

test "a middle roller can disagree while the outer ones agree" {
  expect find_damage(row([0, 31, 0]), 30) == some(:torn(RollerPair { tail_side: 0, head_side: 1 }))
}

test "small differences add up along the sheet" {
  expect find_damage(row([40, 20, 0]), 30) is not none
}
