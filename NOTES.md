# Notes

## Open questions
- **Does slack limit pulling as well as pushing?** SPEC.md gives a sheet one slack, so it's used for
  both. If a pulled sheet had no give, the smallest difference in speed would jam it.
- **Does a jam stop the printer?** It doesn't here, since noticing a jam is the driver's job. The
  jammed sheet stays still, the motors run on, and a sheet that touches it jams too.
- **Does a slipping roller still hold the sheet?** It does here, so a long slip makes it disagree
  with its neighbors and jam, and a short one only makes the sheet late.

## What must always hold
1. Every sheet is in exactly one tray, in the path or removed by hand.
2. Rollers that disagree beyond a sheet's slack jam it, and rollers that stay within it don't.
3. A sensor is blocked while any sheet covers it, so overlapping sheets give one unbroken signal.
4. The same commands at the same times give the same jam, however the waits are divided up.
5. A jammed sheet stays where it is until it's removed, and opening the listed doors is enough to
   remove it.
6. A command that's refused changes nothing.

## Other rules
- A sheet is in the path from the moment that it's picked, even if the pick roller slips and it
  doesn't move.
- A gate that swings while a sheet lies across it doesn't disturb that sheet, and a sheet that's
  reversed before its tail is past a junction goes back the way that it came.
- Moving sheets slide over each other, and only jam if their own rollers disagree.
- An edge goes up to a millisecond's travel into a stopped roller before that holds it.
- A bowed sheet's trailing edge stays against the roller that fed it out until the bow is taken up.
  A tight sheet's springs forward.
- A double feed has the least slack of its sheets. If it lands tail first, its sheets are stacked in
  the opposite order. Injecting a second one for the same sheet replaces the first.
- Trays never fill up. A sheet that lands in a tray with a pick roller can be picked again.
- A sheet's doors are those of the tracks that it lies on, so trays have none.
