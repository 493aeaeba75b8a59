# Reviews

## 2027-01-09, at 79f6fa7

I worked the built page in Chromium with mouse and keys: odd numbers in the editor, drags, Undo and
Redo, two tabs, links, reloads, Back, and storage that's full or damaged. I looked at endings in
desktop and phone windows. I also ran 6,000 random stars in random glades through the rules, built
as a native program. None panicked or leaned a radian, and every glade was read back from its code.
Sixty of them, with the longest steps and walks among them, gave the same figures and advice on the
page. I tried no other browser, and no touch.

The Walker is
`t1st1st1st1st1i-t1st1st1st1st1s-t1st1st1st1st1s-t1st1st1st1st1o-t1st1st1st1st1s-t1st1st1st1st1s`.
Each case starts in a fresh browser.

### Bugs, worst first

**1. Undo and Redo can throw away Your glade's winning star.**

- **Input:** In Your glade, build the Walker and skip to the end, for "Best: 980". Start from the
  Inchling. Open the editor, set patch 2's east to 220 and then its north to 300, and press Done.
  It's still "Best: 980", and a win. Now press Undo and Redo, or else Undo twice.
- **Right:** "Best: 980" and the win, either way. The glade is again one that the Walker won, and
  README.md says that "undoing an edit brings back the old best". The player never left the editor
  with the patch at (220, 45), and only stepped back through that glade.
- **Seen:** "Best: 580", with no win and no challenge. The Inchling is saved in the Walker's place,
  with no warning. If the page was reloaded before the edits, the Walker can't be had back at all.
  Setting Most segments to 24 and then back to 30 does the same.

**2. A reload puts an old Their glade back over a newer one, in every tab.**

- **Input:** Open
  `?star=t1s-t1s-t1s-t1s-t1s-t1s&glade=goal.500_dew.100.100.100.100.100_rain.6540.360_on.moss`. In a
  second tab, open the challenge `?glade=goal.900_dew.100.100.100.100.100_rain.6540.360_on.moss`.
  Both tabs now say "Goal: 900". Reload the first.
- **Right:** "Goal: 900". README.md says that Their glade "lasts through changes of star and
  reloads, in every tab, until another such link replaces it".
- **Seen:** Both tabs say "Goal: 500". The challenge has gone from the second tab's address too, so
  reloading that doesn't bring it back, and the player has to find the link again.

**3. A star that was in the clearing all through the rain is told that it wasn't.**

- **Input:** The Walker, in
  `?glade=goal.600_dew.100.100.100.100.100_rain.3240.100_rain.6120.90_rain.7320.90_moss.100.0.70_on.leaves`.
- **Right:** Advice that's true. By README.md, "the rain" is the longest spell, here Day 3, 06:00 to
  07:40. After it, the tally has 400 beyond the leaves and none lost. All 480 are lost in the two
  later showers, once the star has walked on.
- **Seen:** "It wasn't squarely in the clearing when the rain came. Barbs steer, and thin, long rays
  take bigger steps." But this star needs to be slower.

**4. A number that's refused by pressing Done gets no reason that can be read.**

- **Input:** In the editor, type 5 in Most segments, and click Done without pressing Enter.
- **Right:** It's "refused with the reason", as README.md says.
- **Seen:** The editor shuts as if all were well. The glade has no limit, and no reason is on show.

### For the owner to decide

- **Should a win be kept through a limit that's tried and taken back?** With the Walker as the best
  and the Inchling's ending on show, set Most segments to 24, press Done, and then Undo. The best is
  now the Inchling's 580, and the Walker's 980 is gone. It's the same if the editor stays open and a
  second tab skips to the end. README.md allows both, but nothing warns the player.
- **Should a star that needn't move be told to?** In
  `?glade=goal.800_dew.100.100.100.100.100_rain.6540.200_on.moss`, which has no leaves, the Bare bud
  scores 580 and still holds 420, since it opens too slowly. It's told "It hardly left the spot. Try
  a barb…". That's the order of advice that README.md gives.
- **May the clock hide the star at the end?** Under the oak at 360 × 740, the Walker turned twice
  ends with about half of it behind the clock and "Center open". Only the report and the map are
  promised to keep clear of it.
- **A knife edge could make a challenge unwinnable in another browser,** as README.md says. I found
  three stars, such as `u4st3i-u3ou5su2st5s-u4o-u1it1i-u4ou5iu5st4i-u2ou4ot3s`, that go elsewhere
  once they're turned. Each got the same figures in Chromium as in the native program, so I saw no
  harm from it.

## 2027-01-09, second review, at 9f756e7

The code is as it was above, and I don't repeat that review's findings. I looked where it didn't, in
Chromium: emulated touch, phones on their side, Ctrl+Z with the focus in each kind of control,
fractions, broken and oversized links, high contrast, a frozen tab, no clipboard API, and a
time-lapse played in real time. I also ran 5,000 random stars in the five glades natively, to check
the advice and the camera, and compared 2,400 more with their turned selves. Nothing panicked, no
star left the picture, and none changed its track when turned. I found no new way to lose a star or
a best. I tried no other browser, no real phone and no screen reader.

Each case starts in a fresh browser, and the Walker is as above.

### Bugs, worst first

**5. Ctrl+Z in one of the editor's fields can take back the wrong change.**

- **Input:** In the editor, type 120 in patch 1's radius and press Enter. Click in Most segments and
  press the down arrow, for 29. Press Ctrl+Z, and then Done.
- **Right:** No limit, and a radius of 120. The Undo button's tip gives Ctrl+Z as its key, and
  README.md says that Undo steps through changes "in one order".
- **Seen:** The limit stays at 29. The focus jumps to the radius, which goes back to 95 and is saved
  as a new change, so Redo is disabled.
- **Also:** Type 600 in Goal, press Enter, and then Ctrl+Z. The field says 800, but the glade still
  says "Goal: 600", and does after a reload. Click Undo in place of reloading, and it's still 600.

**6. A star whose center was open all through the rain is told that a ray covered it.**

- **Input:** The Walker, in
  `?glade=goal.800_dew.100.100.100.100.100_rain.1680.120_rain.3720.40_rain.5160.40_on.moss`.
- **Right:** Advice that's true. By README.md, "the rain" is the longest spell, here Day 2, 04:00 to
  06:00. The page says "Center open" at all 24 of its steps, and each frees 20 spores. The star is
  shut only in the two short showers on later afternoons.
- **Seen:** 640 spores, and "A ray stayed over the center through the rain. Make it thinner or
  shorter." Every segment is already the thinnest. This is like bug 3, but in another piece of advice.

**7. In high contrast, the workbench doesn't show what's chosen, or any thickness.**

- **Input:** Open the page with `forced-colors: active`, which is what Windows' contrast themes set.
  I emulated it.
- **Right:** Each segment's side, thickness and barb can be seen and chosen, as SPEC.md asks.
- **Seen:** The Thickness column is blank. Top and Under look alike whichever is chosen, and so do
  None, Pull and Push. The chart's legend has no colors either.

**8. A number with a fraction is dropped with no reason.**

- **Input:** In the editor, type 30.5 in Most segments, 2.5 in a night's dew, or 62.5 in a radius,
  and press Enter.
- **Right:** It's "refused with the reason", as README.md says, or else the 62.5 is rounded. The
  first two break a limit, and the editor doesn't say that numbers have to be whole.
- **Seen:** The field goes on showing the number as if it were taken, but the glade is unchanged and
  no reason appears. The old number comes back when the field is left. Most segments ignores 12.0 too.

### For the owner to decide

- **Should a center that's plainly bare count as covered?** README.md says that a lid counts however
  the star leans. In `?star=t3i-u2su1st1su1o-t2st2st4su1o-t5i-t2st1st4su1st1s-u4st4o&glade=showers`
  at Day 2, 14:40, rain falls on a pore that's in full view, and the page says "Center covered". This
  star sits out all the early showers with nothing straight above its pore. Of 800 stars with six
  random rays, 130 were spared at least one drop there in this way. SPEC.md allows it, but it could
  puzzle a player.
- **Should "Slow it" be said under the oak?** There's no far side to its moss.
  `?star=t1st1st1i-t1st1it1st1ot1o-t1st3st1st1i-t1st5st1it1st1i-t1st4st1st1st1i-t1st1st1st1st1s&glade=oak`
  is only at the edge of the leaves when the rain comes, and scores 640 as it walks on out. It's told
  "Slow it, or aim it elsewhere". Two of 1,000 random stars there were.
- **May the report lie over the track and the spores?** SPEC.md has the time-lapse end with both, and
  README.md keeps the report off only the star and the clearing. At 667 × 375, the tests' `strider`
  wins the beech gap with its first day's track behind the report. At 844 × 390, it also covers some
  of the spores that score near the start of a glade that was made.
- **Should scrolling on a phone wind the time-lapse?** At 390 × 800, a swipe up that starts on the
  chart scrolls the page, and also jumps the trial to wherever the finger landed.
