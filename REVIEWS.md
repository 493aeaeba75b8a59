# Reviews

## 2027-01-09, at 79f6fa7

I worked the built page in Chromium with mouse and keys: odd numbers in the editor, drags, Undo and
Redo, two tabs, links, reloads, Back, and storage that's full or damaged. I looked at endings in
desktop and phone windows. I also ran 6,000 random stars in random glades through the rules, built
as a native program. None panicked or leaned a radian, and every glade was read back from its code.
Sixty of them, with the longest steps and walks among them, gave the same figures and advice on the
page. I tried no other browser, and no touch.

The Walker is
`t1st1st1st1st1i-t1st1st1st1st1s-t1st1st1st1st1s-t1st1st1st1st1o-t1st1st1st1st1s-t1st1st1st1st1s`.
Each case starts in a fresh browser.

### Bugs, worst first

**1. Undo and Redo can throw away Your glade's winning star.**

- **Input:** In Your glade, build the Walker and skip to the end, for "Best: 980". Start from the
  Inchling. Open the editor, set patch 2's east to 220 and then its north to 300, and press Done.
  It's still "Best: 980", and a win. Now press Undo and Redo, or else Undo twice.
- **Right:** "Best: 980" and the win, either way. The glade is again one that the Walker won, and
  README.md says that "undoing an edit brings back the old best". The player never left the editor
  with the patch at (220, 45), and only stepped back through that glade.
- **Seen:** "Best: 580", with no win and no challenge. The Inchling is saved in the Walker's place,
  with no warning. If the page was reloaded before the edits, the Walker can't be had back at all.
  Setting Most segments to 24 and then back to 30 does the same.

**2. A reload puts an old Their glade back over a newer one, in every tab.**

- **Input:** Open
  `?star=t1s-t1s-t1s-t1s-t1s-t1s&glade=goal.500_dew.100.100.100.100.100_rain.6540.360_on.moss`. In a
  second tab, open the challenge `?glade=goal.900_dew.100.100.100.100.100_rain.6540.360_on.moss`.
  Both tabs now say "Goal: 900". Reload the first.
- **Right:** "Goal: 900". README.md says that Their glade "lasts through changes of star and
  reloads, in every tab, until another such link replaces it".
- **Seen:** Both tabs say "Goal: 500". The challenge has gone from the second tab's address too, so
  reloading that doesn't bring it back, and the player has to find the link again.

**3. A star that was in the clearing all through the rain is told that it wasn't.**

- **Input:** The Walker, in
  `?glade=goal.600_dew.100.100.100.100.100_rain.3240.100_rain.6120.90_rain.7320.90_moss.100.0.70_on.leaves`.
- **Right:** Advice that's true. By README.md, "the rain" is the longest spell, here Day 3, 06:00 to
  07:40. After it, the tally has 400 beyond the leaves and none lost. All 480 are lost in the two
  later showers, once the star has walked on.
- **Seen:** "It wasn't squarely in the clearing when the rain came. Barbs steer, and thin, long rays
  take bigger steps." But this star needs to be slower.

**4. A number that's refused by pressing Done gets no reason that can be read.**

- **Input:** In the editor, type 5 in Most segments, and click Done without pressing Enter.
- **Right:** It's "refused with the reason", as README.md says.
- **Seen:** The editor shuts as if all were well. The glade has no limit, and no reason is on show.

### For the owner to decide

- **Should a win be kept through a limit that's tried and taken back?** With the Walker as the best
  and the Inchling's ending on show, set Most segments to 24, press Done, and then Undo. The best is
  now the Inchling's 580, and the Walker's 980 is gone. It's the same if the editor stays open and a
  second tab skips to the end. README.md allows both, but nothing warns the player.
- **Should a star that needn't move be told to?** In
  `?glade=goal.800_dew.100.100.100.100.100_rain.6540.200_on.moss`, which has no leaves, the Bare bud
  scores 580 and still holds 420, since it opens too slowly. It's told "It hardly left the spot. Try
  a barb…". That's the order of advice that README.md gives.
- **May the clock hide the star at the end?** Under the oak at 360 × 740, the Walker turned twice
  ends with about half of it behind the clock and "Center open". Only the report and the map are
  promised to keep clear of it.
- **A knife edge could make a challenge unwinnable in another browser,** as README.md says. I found
  three stars, such as `u4st3i-u3ou5su2st5s-u4o-u1it1i-u4ou5iu5st4i-u2ou4ot3s`, that go elsewhere
  once they're turned. Each got the same figures in Chromium as in the native program, so I saw no
  harm from it.
