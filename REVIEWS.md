# Reviews

## 2027-01-08, at 144282f

No bug was found.

### What was tried
All of it went through the C interface, with the library from `stet build`.

- 30,000 random printers, with gates, rings, rollers on joints, ramps, odd ratios, clutches, slips,
  double feeds and piles, half of them measured to the micrometer. Each ran beside a twin that had
  every track cut in two and every wait cut into milliseconds. The two always agreed, no sheet was
  lost, every pile kept its order, and the listed doors cleared every jam. Every kind of jam came up.
- The least and greatest integers as arguments, empty piles, eight printers on eight threads, and
  README.md's first program. Valgrind found nothing in that program, or in 100 of the random runs.
- 100,000 sheets with slips and double feeds, which print in 0.6 s. They were then turned over by
  hand and printed again, and each came out in its place.
- An idle day takes 3 s, or 8 s with a jam in the path. A sheet of 100 m through 1,000 rollers and
  1,000 sensors takes 18 s.

### For the owner to decide
None of these breaks a written rule, but each could mislead a driver's test. Sheets are 297 mm long,
with 5 mm of slack. The straight printer is that of the tickets: 300 mm of track, a pick roller, and
rollers 1 and 2 at 100 mm and 200 mm.

1. **A sheet that's removed from the path forgets that the loop turned it over.** On the office
   printer, let the exit roller slip by 100 percent for 1000 ms, and print both sides. The sheet is
   crumpled at 8411 ms, after the loop, with an edge over the output tray. Clear the jam, and put it
   in that tray as it is. `is_turned_over` is false, and without the slip it's true. paper.h says
   "turned over an odd number of times since it was loaded", but only landings and turned piles
   count, and nothing says so. Should a removed sheet face as it lay in the path?
2. **Whether a sheet can back away from a stopped roller depends on rounding.** Take 700 mm of
   track, with a pick roller, roller 1 at 200 mm and a stopped roller 2 at 400 mm. Feed 402 mm, so
   that the sheet bows against roller 2, and reverse. At 100, 200 or 250 mm/s it backs away. At 150
   or 300 mm/s it's torn by rollers 1 and 2, since its head went 0.05 or 0.2 mm into the roller.
   NOTES.md gives the overshoot, but not the tear. Should a stopped roller stop an edge right at it?
3. **A small slip at a low speed takes much more than it says.** On the straight printer at 30 mm/s,
   a lasting slip of 1 percent on roller 2 crumples the sheet at 11,668 ms, as it takes 3.3 percent.
   With the same slip at 100 mm/s, or a ratio of 990 at 30 mm/s, the sheet lands. paper.h says that
   a slip is rounded toward 0. Should it keep its fractions, as a gear does?
4. **Any number of sheets can gather in an open roller with no jam.** On the straight printer, leave
   roller 2 open and feed 500 sheets. All stop in the same place. When it closes, they go through
   together and land. A driver that forgets that clutch sees only a sensor that stays blocked.
   Should a sheet jam when it runs into one that's standing still?
5. **A double feed crosses a gap that neither of its sheets could.** Take 400 mm of track, with a
   pick roller and one more at 350 mm. A single sheet is stranded at 2971 ms, at 100 mm/s, but a
   pair with a lag of 100 mm lands. README.md treats a double feed as one long sheet.

Two other limits that README.md names are as it says. A bow that's let go shoots through a stopped
roller, which the owner has settled, and a `kind` that isn't in the header aborts the process.
