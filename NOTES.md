# Notes

## What must always hold
1. Every sheet is in exactly one tray, in the path or removed by hand.
2. Rollers that disagree beyond a sheet's slack jam it, and rollers that stay within it don't. The
   rollers that hold a sheet are just those under it that aren't open, and all of them count.
3. A sensor is blocked exactly while paper covers it, so overlapping sheets give one unbroken
   signal. Separate sheets give separate signals, however short the gap.
4. The same commands at the same times give the same jam, however the waits are divided up.
5. A jammed sheet stays where it is, with the same jam, until it's removed, whatever the motors and
   clutches do. The listed doors are just those over jammed paper, and opening them is enough to
   remove it. Any sheet that touches it is jammed too.
6. A command that's refused changes nothing.
7. The two rollers that a jam names hold the sheet and disagree by more than its slack. Neither is
   coasting, unless every pair beyond the slack has a coasting roller. The sheet then still jams,
   and the pair is chosen from all the rollers that hold it. README.md says how.
8. Sheets that cling together change places in a stack only when they're turned over. They're
   stacked in the order of their pick, as single sheets are, unless that landing turns them.
9. A sheet that has hit a wall or a gate has an edge right at it, and none past it.
10. However long the run, a roller's total travel is within a micrometer of its ratio times its
    motor's travel while engaged, and a slip takes its percent to within a micrometer. A released
    roller drives nothing.
11. Earlier driver tests build unchanged, and their answers only change where a ticket calls for
    it. So a new field or constant goes after the old ones, and a field that C leaves as zero is
    left out.
12. A pile that's put back keeps its order and its sheets' facings, unless it's turned over, which
    reverses both. Each sheet keeps its number, length and slack, and any double feed or rest of a
    slip that's still waiting for it.
13. An edge goes no further than the first stopped roller that it comes to, if the slack can take
    that millisecond's bow. Being caught never damages a sheet in that millisecond.

## Other rules
- **Picks.** A sheet is in the path from the moment that it's picked, even if the pick roller slips
  and it doesn't move. A second double feed that's injected for a sheet replaces the first.
- **Junctions.** A gate that swings while a sheet lies across it doesn't disturb that sheet, and a
  sheet that's reversed before its tail is past a junction goes back the way that it came.
- **Springing edges.** A bowed sheet's trailing edge rests against the roller that fed it out until
  the bow is taken up. A tight sheet's edge springs toward the rest of the sheet as it's let go. An
  edge that springs goes all the way, through any rollers that turn, unless it's caught or hits a
  wall or a swinging gate. It does so after the rollers have opened and closed, so one that closes
  can take the bow over from one that opens in the same millisecond. When a roller closes on a bowed
  sheet that no other holds, the head stays and the tail springs out.
- **Caught edges.** The slack can take a caught edge's bow if the stopped roller would agree, to
  within it, with every other that holds the sheet. If not, the edge goes all its way, even through
  a second stopped one. A stopped roller that's right at a wall or a swinging gate doesn't keep an
  edge from hitting that.
- **Joints.** Of two rollers that share a joint between tracks, the one on the track nearer a
  sheet's head is toward the head. Both hold an edge that rests there, and once both have fed it
  out, they let go of it together.
- **Slips.** A slip keeps its sum when it's interrupted, even if its sheet is removed and put back,
  and adds to it while it runs but another counts. In a double feed, it only runs while its roller
  is between its own sheet's edges, as `locate` gives them, and it then slows all the sheets. If a
  sheet is in one roller twice, as it can be in a ring of tracks, a slip takes the same from both
  layers, and lasts no less long.
- **Gears.** A one-way or pick roller's total travel counts backward turns too, though they drive
  nothing. A roller that's geared so low that it has no speed in some millisecond neither picks nor
  uses up a slip in it.
- **Touching.** Sheets touch if some spot on a track is under both. One that has been removed by
  hand no longer counts as having covered a sensor, or as touching another.
- **Pile-ups.** A jam spreads along a row of overlapping sheets within its millisecond, and each
  names the one that stopped it. A sheet that's stopped by several at once names the one that was
  picked first.
- **Trays.** Trays never fill up. Sheets that land in one tray in the same millisecond are stacked
  in the order of their picks, and a sheet that lands in a tray with a pick roller can be picked
  again.
- **Doors.** Trays have no doors. A sheet is behind a track's door even if only an edge is at that
  track's very end.
- **Removed double feeds.** Their removal turns all of their sheets over or none, going by the
  tracks under the whole feed. The sheets then no longer cling, so they can be put back in any
  order.
- **Piles.** A pile that's put back doesn't disturb paper that hangs over its tray. If there's no
  such tray, it's refused for that, even if it's empty, and otherwise for the first wrong sheet
  that's listed.
