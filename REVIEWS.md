# Reviews

## 2027-01-08, at 144282f

No bug was found.

### What was tried
All of it went through the C interface, with the library from `stet build`.

- 30,000 random printers, with gates, rings, rollers on joints, ramps, odd ratios, clutches, slips,
  double feeds and piles, half of them measured to the micrometer. Each ran beside a twin that had
  every track cut in two and every wait cut into milliseconds. The two always agreed, no sheet was
  lost, every pile kept its order, and the listed doors cleared every jam. Every kind of jam came up.
- The least and greatest integers as arguments, empty piles, eight printers on eight threads, and
  README.md's first program. Valgrind found nothing in that program, or in 100 of the random runs.
- 100,000 sheets with slips and double feeds, which print in 0.6 s. They were then turned over by
  hand and printed again, and each came out in its place.
- An idle day takes 3 s, or 8 s with a jam in the path. A sheet of 100 m through 1,000 rollers and
  1,000 sensors takes 18 s.

### For the owner to decide
None of these breaks a written rule, but each could mislead a driver's test. Sheets are 297 mm long,
with 5 mm of slack. The straight printer is that of the tickets: 300 mm of track, a pick roller, and
rollers 1 and 2 at 100 mm and 200 mm.

1. **A sheet that's removed from the path forgets that the loop turned it over.** On the office
   printer, let the exit roller slip by 100 percent for 1000 ms, and print both sides. The sheet is
   crumpled at 8411 ms, after the loop, with an edge over the output tray. Clear the jam, and put it
   in that tray as it is. `is_turned_over` is false, and without the slip it's true. paper.h says
   "turned over an odd number of times since it was loaded", but only landings and turned piles
   count, and nothing says so. Should a removed sheet face as it lay in the path?
2. **Whether a sheet can back away from a stopped roller depends on rounding.** Take 700 mm of
   track, with a pick roller, roller 1 at 200 mm and a stopped roller 2 at 400 mm. Feed 402 mm, so
   that the sheet bows against roller 2, and reverse. At 100, 200 or 250 mm/s it backs away. At 150
   or 300 mm/s it's torn by rollers 1 and 2, since its head went 0.05 or 0.2 mm into the roller.
   NOTES.md gives the overshoot, but not the tear. Should a stopped roller stop an edge right at it?
3. **A small slip at a low speed takes much more than it says.** On the straight printer at 30 mm/s,
   a lasting slip of 1 percent on roller 2 crumples the sheet at 11,668 ms, as it takes 3.3 percent.
   With the same slip at 100 mm/s, or a ratio of 990 at 30 mm/s, the sheet lands. paper.h says that
   a slip is rounded toward 0. Should it keep its fractions, as a gear does?
4. **Any number of sheets can gather in an open roller with no jam.** On the straight printer, leave
   roller 2 open and feed 500 sheets. All stop in the same place. When it closes, they go through
   together and land. A driver that forgets that clutch sees only a sensor that stays blocked.
   Should a sheet jam when it runs into one that's standing still?
5. **A double feed crosses a gap that neither of its sheets could.** Take 400 mm of track, with a
   pick roller and one more at 350 mm. A single sheet is stranded at 2971 ms, at 100 mm/s, but a
   pair with a lag of 100 mm lands. README.md treats a double feed as one long sheet.

Two other limits that README.md names are as it says. A bow that's let go shoots through a stopped
roller, which the owner has settled, and a `kind` that isn't in the header aborts the process.

## 2027-01-08, a second review, at d18a67a

No bug was found.

### What was tried
The library came from README.md's `stet release` command, and was called from C and C++.

- 100,000 random printers, each beside a twin that describes the same printer in another way. The
  twin had its parts renumbered, some inner tracks pointing backward, some motors reversed through
  their ratios, a later start, each slip cut in two and each pile put back a sheet at a time. Their
  sensors, jams, edges, doors and stacks always agreed.
- Known answers. On 20,000 straight paths, the times of sensor changes, landings and strandings
  matched a formula. 5,000 feeds of one to three sheets went round a turnover loop up to four times,
  reversed by the exit roller while they hung over the tray. All had the right order and facing.
- Old drivers. The C demos and tests from before piles and before clutches build unchanged, and
  pass. 20,000 random runs gave the same answers as the library from before piles.
- A layout with no parts, a sheet bowed against a roller that turns backward, a tight sheet whose
  rollers all open, and one with exactly half of it over a tray.
- One sheet was jammed, removed and put back a million times, in 4 s and 3 MB. 100,000 sheets with a
  million slips, polled every millisecond, take 4 s.
- One slow case, on input that's too unlikely to count. 2,000 sheets that all cling as one double
  feed, with lags of 280 mm, print in 0.4 s. With a slip waiting on the last, they take 63 s.

### For the owner to decide
None of these breaks a rule in SPEC.md, README.md or NOTES.md, but each could mislead a driver's
test. The paper and the straight printer are as above, and motors run at 100 mm/s.

6. **A slip can put pages out of order, with no jam.** On the straight printer, load three sheets.
   Let roller 2 slip on sheet 0 by 0 percent for 2500 ms, and then by 100 percent for 10,000 ms.
   Sheet 0 stands in that roller while the others go through it, and tray 1 ends up with 1, 2, 0.
   Two sheets that meet head on, on one track, pass through each other too. NOTES.md says that
   moving sheets slide over each other. Should one be able to get right past another?
7. **A sheet that's stopped at a gate has already taken its way.** Take 200 mm of track, with a pick
   roller and one at 150 mm. It ends at a gate that takes 50 ms to swing, and leads to tray 1 when
   off and tray 2 when on. Stop the motor as soon as a sensor at 200 mm is blocked, which leaves the
   head at exactly 200 mm. Set the gate on, wait 1000 ms and go on. The sheet lands in tray 1, with
   no jam. So does one that's held by a stopped roller at 200 mm, but at 199.9 mm it lands in
   tray 2. Should an edge that hasn't passed a gate go by the new setting?
8. **A driver can't count sheets that are fed back to back, at most of the speeds tried.** On the
   straight printer, feed ten sheets past a sensor at 150 mm. It's blocked once at 100, 130, 200 or
   250 mm/s, as if they overlapped, and ten times at 700. README.md says that a short gap may not be
   seen, but not that a pick roller that keeps turning leaves such a gap. Should it say so, or
   should a pick leave a gap that a sensor always sees?
9. **A sheet that fails to feed blocks its tray, with no jam and no door to open.** On the straight
   printer, give the pick roller a lasting slip of 100 percent on sheet 0. At 5000 ms, empty tray 0
   and load new paper, as a user would. Sheet 0 never moved, but it's in the path, so it stays, and
   none of the new paper is fed. Should `empty_tray` take a sheet that's still wholly over its tray?
10. **A sheet that's never reversed can hit a wall behind it.** Track 0 is 104 mm long, and leads
    into track 1, of 400 mm, whose `behind` is left out. That has an engaged opening roller at 96 mm
    and a stopped roller at 296 mm. At 4030 ms the sheet has a bow of 3 mm. Open the first roller
    and start the second. The tail springs back to the joint that it has just crossed, and hits
    track 1's wall at 4031 ms. With `behind` leading `back_into` track 0, the sheet lands. Should
    README.md tell a printer with opening clutches to name each `behind`?
11. **Facing depends on how the way out is drawn.** Back a double feed into a tray that's straight
    behind its track, and it's stacked 0, 1, with neither turned over. Have `behind` lead `into` a
    chute of 1 mm that leads to the same tray, and it's stacked 1, 0, with both turned over. Only
    NOTES.md gives the rule for when a landing turns a sheet. Should README.md give it too?

paper.h says that a sensor that `remove_sheet` clears is reported in the next millisecond. It isn't
if a new sheet covers it in that millisecond, as happens to one at the pick roller when the motor is
still running. That's README.md's limit on short gaps.
