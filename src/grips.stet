// How the rollers that hold one sheet share it. Each of them keeps its own account of how far it
// has moved the sheet, and any difference between two accounts is paper that has bowed, or been
// pulled tight, between them. Every list of grips is in order from the sheet's tail to its head.

import ./route { Span }

// One roller's hold on a sheet.
pub data Grip {
  roller: Int,
  // The roller's position on the sheet's route.
  at: Int,
  // Where the tail would be, if the sheet lay flat from this roller.
  tail: Int,
  // Whether the roller's forward direction is toward the head.
  is_forward: Bool = true,
  is_one_way: Bool = false,
}

// Each edge is where the roller that's nearest to it has put it.
pub fn span_of(grips: [Grip], length: Int) -> Span {
  require not grips.is_empty()

  Span { tail: grips[0].tail, head: grips[grips.size - 1].tail + length }
}

// Lets each one-way roller be dragged along by the next roller in its own forward direction.
pub fn pull_through(edit grips: [Grip]) {
  for i in reverse 1..grips.size {
    if grips[i - 1].is_one_way and grips[i - 1].is_forward {
      grips[i - 1].tail = max(grips[i - 1].tail, grips[i].tail)
    }
  }

  for i in 1..grips.size {
    if grips[i].is_one_way and not grips[i].is_forward {
      grips[i].tail = min(grips[i].tail, grips[i - 1].tail)
    }
  }
}

// Drops the grips that an edge has passed, apart from the last one, which still places the sheet.
// A bow presses the edge back against the roller that has just fed it out. So that roller stays,
// without feeding any more, until the next one has taken up the bow.
pub fn let_go(edit grips: List<Grip>, length: Int) {
  while grips.size > 1 and grips[0].tail >= grips[0].at {
    if grips[1].tail <= grips[0].at {
      grips[0].tail = grips[0].at
      break
    }

    grips.remove(0)
  }

  while grips.size > 1 {
    last = grips.size - 1
    limit = grips[last].at - length
    if grips[last].tail > limit { break }
    if grips[last - 1].tail >= limit {
      grips[last].tail = limit
      break
    }

    grips.remove(last)
  }
}

// Two rollers that disagree. One has moved the sheet further toward its head than the other has.
pub data Quarrel { faster: Grip, slower: Grip }

// Returns the two rollers that differ most, if that's by more than the slack.
pub fn find_quarrel(grips: [Grip], slack: Size) -> Quarrel? {
  claim (result is not none) == any a in grips {
    any b in grips { a.tail - b.tail > slack }
  }

  claim if result is some(found) {
    grips.has(found.faster)
      and grips.has(found.slower)
      and found.faster.tail - found.slower.tail > slack
  }

  faster = try grips.max_by(grip => grip.tail)
  slower = try grips.min_by(grip => grip.tail)
  if faster.tail - slower.tail > slack { Quarrel { faster, slower } } else { none }
}
