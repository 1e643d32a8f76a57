# Reviews

## 2027-01-09, at 4250751 (after pouring)
No bug found.

### For the owner to decide
**A wait on the way home can lose a safe game, with no warning before `y`.** NOTES.md says that the
estimate supposes no waiting, so this breaks no rule. But README.md and the help don't say so, and
while the margin is on the screen, the wait's dialog doesn't say what it will become.

On route 28, the test player is at Camp 5 on the way home on day 19, in a storm, with 35 drums aboard
and "about 1 fuel to spare". If it drives on, it gets home and scores 153. If it presses `w` and `y`,
the line becomes "about 2 fuel short", and it's stranded at Camp 4. One wait, at the station or
later, stranded that player on 7 of the 999 routes. Should the dialog show the margin after the wait?

### What I tried
- **Whole games.** I played 107 games on random routes in the built program, about 136,000 keys, with
  random hitching, pouring, depots, second trips, waits and deliveries. After each few moves, the
  sleds, loads, limits, burns, cost, depots, fuel totals and forecast were compared with a separate
  model, and so was the score. They never differed. 87 crews got home and 11 were stranded. In the
  other 9 games, my script found no move and stopped.
- **Depots poured to the `←` figure** at every camp, on all 999 routes. Every crew that left the
  station with nothing short got home, both in its real weather and with a storm on every day beyond
  the forecast. Scores ran from 98 to 218, with a median of 170, and 879 were within 140 to 200.
- **The time that it takes to decide that a crew is stranded.** I swept the fuel past the last drum
  that's needed, on every snow and slope, both ways, calm and stormy, with the food on one to three
  sleds. I also sampled up to 720 drums on one to nine sleds. The slowest took 0.54 s.
- **The terminal.** Enter pressed over and over, a pasted `y`, Ctrl-Y, Escape and `y` together, unknown
  keys, Ctrl-Z and `fg` over an open dialog, Ctrl-C, windows from 1 by 1 to 131 by 41, no terminal,
  and route numbers that don't exist. None drove a leg or gave up a journey unasked, except Ctrl-C,
  as README.md says.
