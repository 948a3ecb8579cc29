// How the rollers that hold one sheet share it. Each of them keeps its own account of how far it
// has moved the sheet, and any difference between two accounts is paper that has bowed, or been
// pulled tight, between them. Every list of grips is in order from the sheet's tail to its head.

import ./route { Span }

// One roller's hold on a sheet.
pub data Grip {
  roller: Int,
  // The roller's position on the sheet's route.
  at: Int,
  // How far it has moved the sheet, as where the tail would be if the sheet lay flat from here.
  account: Int,
  // Whether the roller's forward direction is toward the head.
  is_forward: Bool = true,
  is_one_way: Bool = false,
  // Whether the next roller pulled the sheet through this one in the last millisecond.
  is_coasting: Bool = false,
}

// A roller, as it lies on a sheet's route. One that the sheet goes through twice makes two nips.
pub spec data Nip { roller: Int, at: Int, is_forward: Bool, is_one_way: Bool }

pub spec fn Grip.nip(self) -> Nip {
  Nip { roller: @roller, at: @at, is_forward: @is_forward, is_one_way: @is_one_way }
}

fn Grip.is_same_nip(self, other: Grip) -> Bool {
  self == Grip { ..other, account: @account, is_coasting: @is_coasting }
}

pub spec fn holds(grips: [Grip], nip: Nip) -> Bool {
  any grip in grips { grip.nip() == nip }
}

pub spec fn is_in_order(grips: [Grip]) -> Bool {
  every j in 0..grips.size {
    every i in 0..j { grips[i].at <= grips[j].at }
  }
}

pub spec fn has_same_nips(grips: [Grip], others: [Grip]) -> Bool {
  grips.size == others.size and every i, grip in grips { grip.nip() == others[i].nip() }
}

// Puts a grip in its place, which is after any that share it.
pub fn add_grip(edit grips: List<Grip>, grip: Grip) {
  claim if is_in_order(old grips) { is_in_order(grips) }
  claim every other: Grip {
    grips.has(other) == ((old grips).has(other) or other == grip)
  }

  claim every nip: Nip {
    holds(grips, nip) == (holds(old grips, nip) or nip == grip.nip())
  }

  claim if is_in_order(old grips) {
    first = (old grips).first() else grip
    last = (old grips).last() else grip
    grips.first() == (if grip.at < first.at { grip } else { first })
      and grips.last() == if grip.at >= last.at { grip } else { last }
  }

  grips.insert(grips.find_where(other => other.at > grip.at) else grips.size, grip)
}

// Whether each grip is one from before, or agrees with the next toward the head. If there's none,
// its account is `by_head`.
pub spec fn start_in_agreement(grips: [Grip], before: [Grip], by_head: Int) -> Bool {
  every i, grip in grips {
    before.has(grip) or grip.account == (grips.get(i + 1)?.account else by_head)
  }
}

// Whether each account is `by_head`, or one that a grip had before.
pub spec fn has_no_new_account(grips: [Grip], before: [Grip], by_head: Int) -> Bool {
  every grip in grips {
    grip.account == by_head or any was in before { was.account == grip.account }
  }
}

// Closes a roller on the sheet, unless it already holds it. It takes the account of the next grip
// toward the head, and only keeps its own if there's none. If it shares a joint with another,
// `is_head_side` says which of the two it is.
pub fn close_grip(edit grips: List<Grip>, grip: Grip, is_head_side: Bool) {
  claim if is_in_order(old grips) { is_in_order(grips) }
  claim every was in old grips { grips.has(was) }
  claim every other in grips { (old grips).has(other) or other.nip() == grip.nip() }
  claim holds(grips, grip.nip())
  claim if is_in_order(old grips) and holds(old grips, grip.nip()) { grips == old grips }
  claim has_no_new_account(grips, old grips, grip.account)
  claim every before: List<Grip> {
    if start_in_agreement(old grips, before, grip.account) {
      start_in_agreement(grips, before, grip.account)
    }
  }

  from = grips.partition_point(other => other.at < grip.at)
  to = grips.partition_point(other => other.at <= grip.at)
  if grips[from..to].any(other => other.is_same_nip(grip)) { return }

  next = if is_head_side { to } else { from }
  grips.insert(next, Grip { ..grip, account: grips.get(next)?.account else grip.account })
}

// Each edge is where the roller that's nearest to it has put it.
pub spec fn places_edges(grips: [Grip], span: Span, length: Int) -> Bool {
  not grips.is_empty()
    and span.tail == grips[0].account
    and span.head == grips[grips.size - 1].account + length
}

pub fn span_of(grips: [Grip], length: Int) -> Span {
  require not grips.is_empty()

  Span { tail: grips[0].account, head: grips[grips.size - 1].account + length }
}

// What a grip's account becomes, given those of its neighbors.
spec fn pulled(was: Grip, grips: [Grip], index: Int) -> Int {
  next = grips.get(if was.is_forward { index + 1 } else { index - 1 }) else return was.account
  if not was.is_one_way { return was.account }
  if was.is_forward { max(was.account, next.account) } else { min(was.account, next.account) }
}

// Lets each one-way roller be dragged along by the next roller in its own forward direction.
pub fn pull_through(edit grips: [Grip]) {
  claim has_same_nips(grips, old grips)

  // A one-way roller never lags behind the next, and isn't dragged any further than that.
  claim every i, was in old grips { grips[i].account == pulled(was, grips, i) }

  // A roller coasts if it's dragged, and not otherwise.
  claim every i, grip in grips {
    dragged = grip.account - (old grips)[i].account
    if grip.is_coasting {
      grip.is_one_way and if grip.is_forward { dragged > 0 } else { dragged < 0 }
    } else {
      dragged == 0
    }
  }

  for edit grip in grips { grip.is_coasting = false }

  for i in reverse 1..grips.size {
    invariant every j, was in old grips {
      grips[j].account
        == if was.is_forward and j >= i - 1 { pulled(was, grips, j) } else { was.account }
    }

    if grips[i - 1].is_one_way
        and grips[i - 1].is_forward
        and grips[i].account > grips[i - 1].account {
      grips[i - 1].account = grips[i].account
      grips[i - 1].is_coasting = true
    }
  }

  for i in 1..grips.size {
    invariant every j, was in old grips {
      grips[j].account == if was.is_forward or j < i { pulled(was, grips, j) } else { was.account }
    }

    if grips[i].is_one_way and not grips[i].is_forward and grips[i - 1].account < grips[i].account {
      grips[i].account = grips[i - 1].account
      grips[i].is_coasting = true
    }
  }
}

// Whether this is the same grip, unless its roller has fed out an edge and now goes by that. The
// edges are at `tail` and `head`, and that one may be beyond the roller.
pub spec fn Grip.is_kept_from(self, was: Grip, tail: Int, head: Int, length: Int) -> Bool {
  self == Grip { ..was, account: @account }
    and (@account == was.account
      or (@account == tail and @at <= min(tail, was.account))
      or (@account + length == head and max(head, was.account + length) <= @at))
}

// Whether this is the same grip, unless its roller has fed out an edge that now rests right on it.
pub spec fn Grip.is_kept_or_rested_on(self, was: Grip, length: Int) -> Bool {
  self == Grip { ..was, account: @account }
    and (@account == was.account
      or (@account == @at and @at <= was.account)
      or (@account + length == @at and was.account + length <= @at))
}

// Whether this grip is as its roller drove it, or else has an edge resting on it, given that
// `earlier` was kept from that.
pub spec fn Grip.is_at_rest_from(self, earlier: Grip, tail: Int, head: Int, length: Int) -> Bool {
  every was: Grip {
    if earlier.is_kept_from(was, tail, head, length) { @is_kept_or_rested_on(was, length) }
  }
}

// Whether the grips all have one place and one account, as the last that an edge has passed do.
pub spec fn are_as_one(grips: [Grip]) -> Bool {
  every grip in grips { grip.at == grips[0].at and grip.account == grips[0].account }
}

// Whether an edge has passed both rollers of a joint, and this one just goes by the other.
pub spec fn is_outer_twin(grips: [Grip], index: Int, length: Int) -> Bool {
  grip = grips.get(index) else return false
  are_as_one(grips)
    and ((grip.at < grip.account and index < grips.size - 1)
      or (grip.account + length < grip.at and index > 0))
}

// Whether an edge has passed none of the grips, or else all of them together.
pub spec fn are_let_go(grips: [Grip], length: Int) -> Bool {
  if grips.is_empty() { return false }

  (first, last) = (grips[0], grips[grips.size - 1])
  is_in_order(grips)
    and (are_as_one(grips) or (first.account <= first.at and last.at <= last.account + length))
}

// Whether a position is under the sheet, or between it and the last grips that it has passed.
pub spec fn is_in_reach(position: Int, grips: [Grip], length: Int) -> Bool {
  if grips.is_empty() { return false }

  (first, last) = (grips[0], grips[grips.size - 1])
  min(first.account, first.at) <= position <= max(last.account + length, last.at)
}

// Drops the grips that an edge has passed, apart from the last, which still place the sheet.
// A bow presses the edge back against the roller that has just fed it out. So that roller stays,
// without feeding any more, until the next one has taken up the bow. If it shares a joint between
// tracks with another that has fed the edge out, they both stay.
pub fn let_go(edit grips: List<Grip>, length: Int) {
  claim grips.is_empty() == (old grips).is_empty()
  claim if is_in_order(old grips) {
    is_in_order(grips) and every nip: Nip {
      if holds(grips, nip) { holds(old grips, nip) }
    }
  }

  // No roller that's still under the sheet lets go.
  claim every grip in old grips {
    if is_in_order(old grips) and is_in_reach(grip.at, grips, length) { holds(grips, grip.nip()) }
  }

  // Those that an edge has passed do.
  claim if is_in_order(old grips) and not grips.is_empty() { are_let_go(grips, length) }

  // An account only changes if its roller has fed out an edge, and then it goes by that edge.
  claim every grip in grips {
    if is_in_order(old grips) {
      any was in old grips {
        grip.is_kept_from(was, grips[0].account, grips[grips.size - 1].account + length, length)
      }
    }
  }

  // That edge is right at the roller, too. The exception is an edge that has passed both rollers of
  // a joint, when they're the last on the sheet. Both stay, and the outer goes by the inner.
  claim every i, grip in grips {
    if is_in_order(old grips) and not is_outer_twin(grips, i, length) {
      any was in old grips { grip.is_kept_or_rested_on(was, length) }
    }
  }

  if grips.is_empty() { return }

  let_tail_go(edit grips)
  let_head_go(edit grips, length)
}

// This and `let_head_go` mirror each other, line for line.
fn let_tail_go(edit grips: List<Grip>) {
  require not grips.is_empty()

  claim 0 < grips.size <= old grips.size
    and has_same_nips(grips, (old grips)[old grips.size - grips.size..])
  claim grips.last() == (old grips).last()
  claim if is_in_order(old grips) {
    outer = grips[0]
    every i in 0..old grips.size - grips.size { (old grips)[i].at < min(outer.account, outer.at) }
  }

  claim if is_in_order(old grips) {
    outer = grips[0]
    (are_as_one(grips) or outer.account <= outer.at) and every i, grip in grips {
      was = (old grips)[old grips.size - grips.size + i]
      grip == was
        or (grip == Grip { ..was, account: outer.account }
          and was.at <= min(grip.account, was.account))
    }
  }

  // The holder is the nearest grip to the edge that hasn't fed it out, or else the furthest.
  holder = grips.find_where(grip => grip.account < grip.at) else (grips.size - 1)
  if holder == 0 { return }

  // The edge goes by the holder, unless it rests on the roller before that.
  tail = max(grips[holder - 1].at, grips[holder].account)
  set_accounts(edit grips[..holder], tail)

  kept_from = min(tail, grips[holder].at)
  first = grips.find_where(grip => grip.at >= kept_from) else holder
  grips.remove_range(0, first)
}

fn let_head_go(edit grips: List<Grip>, length: Int) {
  require not grips.is_empty()

  claim 0 < grips.size <= old grips.size and has_same_nips(grips, (old grips)[..grips.size])
  claim grips.first() == (old grips).first()
  claim if is_in_order(old grips) {
    outer = grips[grips.size - 1]
    every i in grips.size..old grips.size {
      (old grips)[i].at > max(outer.account + length, outer.at)
    }
  }

  claim if is_in_order(old grips) {
    outer = grips[grips.size - 1]
    (are_as_one(grips) or outer.account + length >= outer.at) and every i, grip in grips {
      was = (old grips)[i]
      grip == was
        or (grip == Grip { ..was, account: outer.account }
          and was.at >= max(grip.account, was.account) + length)
    }
  }

  holder = grips.find_last_where(grip => grip.account + length > grip.at) else 0
  prove every i in holder + 1..grips.size { grips[i].account + length <= grips[i].at }
  if holder == grips.size - 1 { return }

  head = min(grips[holder + 1].at, grips[holder].account + length)
  set_accounts(edit grips[holder + 1..], head - length)

  kept_to = max(head, grips[holder].at)
  last = grips.find_last_where(grip => grip.at <= kept_to) else holder
  grips.remove_range(last + 1, grips.size)
}

pub fn set_accounts(edit grips: [Grip], account: Int) {
  claim every i, was in old grips { grips[i] == Grip { ..was, account } }

  for edit grip in grips { grip.account = account }
}

// Whether the grips' accounts and the edges are all within the slack of each other.
pub spec fn agree(grips: [Grip], span: Span, length: Int, slack: Int) -> Bool {
  opaque

  (span.head - span.tail - length).abs() <= slack and every a in grips {
    (a.account - span.tail).abs() <= slack
      and (a.account + length - span.head).abs() <= slack
      and every b in grips { a.account - b.account <= slack }
  }
}
