# Reviews

## 2027-01-09, at 4250751 (after pouring)
No bug found.

### For the owner to decide
**A wait on the way home can lose a safe game, with no warning before `y`.** NOTES.md says that the
estimate supposes no waiting, so this breaks no rule. But README.md and the help don't say so, and
while the margin is on the screen, the wait's dialog doesn't say what it will become.

On route 28, the test player is at Camp 5 on the way home on day 19, in a storm, with 35 drums aboard
and "about 1 fuel to spare". If it drives on, it gets home and scores 153. If it presses `w` and `y`,
the line becomes "about 2 fuel short", and it's stranded at Camp 4. One wait, at the station or
later, stranded that player on 7 of the 999 routes. Should the dialog show the margin after the wait?

Settled: the owner asked for it, and the dialog now does.

### What I tried
- **Whole games.** I played 107 games on random routes in the built program, about 136,000 keys, with
  random hitching, pouring, depots, second trips, waits and deliveries. After each few moves, the
  sleds, loads, limits, burns, cost, depots, fuel totals and forecast were compared with a separate
  model, and so was the score. They never differed. 87 crews got home and 11 were stranded. In the
  other 9 games, my script found no move and stopped.
- **Depots poured to the `←` figure** at every camp, on all 999 routes. Every crew that left the
  station with nothing short got home, both in its real weather and with a storm on every day beyond
  the forecast. Scores ran from 98 to 218, with a median of 170, and 879 were within 140 to 200.
- **The time that it takes to decide that a crew is stranded.** I swept the fuel past the last drum
  that's needed, on every snow and slope, both ways, calm and stormy, with the food on one to three
  sleds. I also sampled up to 720 drums on one to nine sleds. The slowest took 0.54 s.
- **The terminal.** Enter pressed over and over, a pasted `y`, Ctrl-Y, Escape and `y` together, unknown
  keys, Ctrl-Z and `fg` over an open dialog, Ctrl-C, windows from 1 by 1 to 131 by 41, no terminal,
  and route numbers that don't exist. None drove a leg or gave up a journey unasked, except Ctrl-C,
  as README.md says.

## 2027-01-09, at 528ebec (a second look, where the first didn't)
No bug found, and no new question. The one about waiting, above, was still open.

### What I tried
The first three called the game's own code, from a scratch caller that set up each camp.
- **Whether a crew is stranded.** I compared the verdict with a separate exact solver in 313,550
  camps, most of them within 3 drums of the least that's needed. They had one to nine fuel sleds and
  one to three of food, and took in the hut, storms, the station's 24 crates and its tank. Whether
  the crew could drive, could only wait or was stranded never differed. The slowest took 0.63 s.
- **The margins, with awkward packing.** I loaded 566,921 crews, at the station or on the way home,
  with just enough fuel and food for the cautious margin. They had food on up to three sleds, up to
  seven fuel sleds in depots with as little as a drum on each, any order, and sometimes a second trip
  on the next leg. In a separate model, every one got home with a storm on each day beyond the
  forecast. So did 245,598 crews loaded to the `if calm` margin, when those days were calm. With 8
  drums fewer, the model did strand crews.
- **Every route's weather**, for 90 days. Calms last 4 to 8 days and storms 1 to 3, and each day's
  forecast agrees with the earlier ones.
- **Every route's chart**, by pressing `n` and `x` from route 1 round to route 1 in the built program.
  Each has the same distances, snows and slopes, and no two have them in the same order. The solver
  and the model above took their ground from those screens.
- **Starting again.** A restart after random moves gave the first screen again. A stranded game,
  replayed after `r`, gave the same dialogs and ending. No move works on the ending page, and `x`
  there goes from route 999 to route 1.
- **Fast typing.** 60 runs of 120 random keys ended on the same screen, colors included, whether they
  came one by one or all at once. 20,000 pours in one burst took 4 s.
- **The terminal.** Clicks and the wheel do nothing in camp, on the help or in any dialog. The cursor
  still shows with `NO_COLOR`, and with `TERM` unset or `dumb`. Windows up to 1000 by 500 center the
  game. SIGTERM, SIGHUP, SIGINT and SIGQUIT put the terminal back, and closing it ends the program.
