// The causes of a jam, and which two rollers a crumpled or torn sheet's jam names.

import ./grips { Grip }

// The two rollers that disagreed. The head is the edge that led when the sheet was picked, and the
// pair is chosen in the same way whichever edge leads now.
// 1. A one-way or pick roller is left out if it's coasting: in the jam's millisecond, the next
//    roller pulled the sheet through it further than it drove the sheet itself.
// 2. Of the other rollers that hold the sheet, these two disagree most.
// 3. Of pairs that disagree equally, this one has no roller of another between its two, and of
//    those it's the nearest to the tail.
// If step 1 leaves no two that disagree beyond the slack, it's skipped. That takes a roller that
// pulls the sheet through another and lets go of it in the same millisecond.
pub data RollerPair { tail_side: Int, head_side: Int }

// Why a sheet jammed.
pub type Cause =
  // Two rollers pushed more than its slack together.
  | crumpled(RollerPair)
  // Two rollers pulled it apart by more than its slack.
  | torn(RollerPair)
  // It reached a wall at an end of this track, and has an edge right at it.
  | hit_wall(Int)
  // It reached this gate while that was swinging, and has an edge right at it.
  | hit_gate(Int)
  // It left one roller without reaching another, and most of it wasn't over a tray.
  | stranded
  // It touched this sheet, which had already jammed.
  | piled_up(Int)

// Returns the crumple or the tear, if any rollers disagree by more than the slack.
pub fn find_damage(grips: [Grip], slack: Size) -> Cause? {
  claim (result is not none) == any a in grips {
    any b in grips { a.account - b.account > slack }
  }

  claim if result is some(cause) { blames_rightly(cause, grips, slack) }

  // A coasting roller has the same account as the one that pulled the sheet through it. So it's
  // only needed for a pair if that one has just let go.
  among_all = try worst_damage(grips, slack)
  worst_damage(grips.filter(grip => not grip.is_coasting), slack) else among_all
}

// Blames the two rollers that disagree most, if that's by more than the slack.
fn worst_damage(grips: [Grip], slack: Size) -> Cause? {
  claim if result is some(cause) { blames_worst_pair(cause, grips, slack) }

  fastest = try grips.find_max_by(grip => grip.account)
  slowest = try grips.find_min_by(grip => grip.account)
  if grips[fastest].account - grips[slowest].account <= slack { return none }

  // Each is the nearest to the tail of any that tie with it, so only the tail side can move inward.
  (first, second) = (min(fastest, slowest), max(fastest, slowest))
  closer = grips[first + 1..second].last_where(grip => grip.account == grips[first].account)
  pair = RollerPair {
    tail_side: (closer else grips[first]).roller,
    head_side: grips[second].roller,
  }

  if fastest < slowest { :crumpled(pair) } else { :torn(pair) }
}

// Whether a cause is the crumple or the tear that the comment on RollerPair calls for.
pub spec fn blames_rightly(cause: Cause, grips: [Grip], slack: Int) -> Bool {
  blames_worst_pair(cause, suspects(grips, slack), slack)
}

// Whether a cause names the worst pair, and they've pushed or pulled the paper beyond its slack.
spec fn blames_worst_pair(cause: Cause, grips: [Grip], slack: Int) -> Bool {
  any i, a in grips {
    any j, b in grips {
      pair = RollerPair { tail_side: a.roller, head_side: b.roller }
      is_worst_pair(grips, i, j)
        and ((cause == :crumpled(pair) and a.account - b.account > slack)
          or (cause == :torn(pair) and b.account - a.account > slack))
    }
  }
}

// The grips that a jam may name. Those that coast are left out, unless the rest all agree.
spec fn suspects(grips: [Grip], slack: Int) -> [Grip] {
  rest = grips.filter(grip => not grip.is_coasting)
  if rest.any(a => rest.any(b => a.account - b.account > slack)) { rest } else { grips }
}

spec fn disagreement(a: Grip, b: Grip) -> Int { (a.account - b.account).abs() }

// Whether no pair disagrees more than the one at these two indexes, and none that disagrees as much
// has a roller between them or is nearer the tail.
spec fn is_worst_pair(grips: [Grip], tail_side: Int, head_side: Int) -> Bool {
  if not 0 <= tail_side < head_side < grips.size { return false }

  most = disagreement(grips[tail_side], grips[head_side])
  every b in 0..grips.size {
    every a in 0..b {
      disagreement(grips[a], grips[b]) <= most
        and if disagreement(grips[a], grips[b]) == most {
          head_side <= b and not tail_side < a < head_side
        }
    }
  }
}
