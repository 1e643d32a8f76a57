# Sled Trains South

This is a turn-based terminal game of hitching sleds behind polar tractors, where the fuel being
delivered is also the fuel being burned.

Three tractors haul 720 drums of fuel, 90 crates of food and a hut over six legs to an inland
station, and then drive home. Your score is the fuel that you deliver, if the crew gets home.

## Building and starting
You need the Stet toolchain, and a terminal of at least 80 by 24. Run these in the project's folder.

    stet build
    tmp/main

That starts route 1. To choose another, run `tmp/main --route 42` or `tmp/main -r 42`. There are 999
routes, and a number always gives the same ground and weather. Nothing is saved.

## A first leg
Start route 1, and press Enter to close the help. The Ox is overloaded, so put two of its sleds on a
second trip. Press Left, `t`, Left, `t`, and you'll see this screen.
```
 SLED TRAINS SOUTH  Route 1  Day 1: calm, then calm calm calm calm STORM
                                                                            ⌂
   ▪▪►                                                   ▁▁▁▂▂▃▃▃▄▄▅▅▆▆▆▇▇██████
~~~~▂▂▂▂▂▂▂▂▂▂▂▂▂▂▂▂▂▂▂▂▂▂▂▂▂▃▃▃▃▃▃▄▄▄▄▄▄▅▅▅▅▅▅▆▆▆▆▆▆▇▇█████████████████████████
  Coast      Camp 1      Camp 2      Camp 3      Camp 4      Camp 5      Station
     40 km flat  70 km flat  50 km hill  90 km hill  60 km steep 80 km steep
      soft ←16    soft ←29   drifted ←19 drifted ←36  deep ←29    hard ←31

─ To Camp 1: 51 fuel, 8 food, 4 days ───────────────────────────────────────────
 1 Ox  ▄▟█▀█▌ /⌂⌂\ [80] [80] ┊ [80] [80]
 leads (oooo)─╚══╝─╚══╝─╚══╝ ┊ ╚══╝ ╚══╝
       ━━━━━━━━·· 280/337 burns 19        2nd trip ━━━······· 180/588 burns 13
 2 Elk  ▄▟▀█  [80] [80] [80] (30) (30)
       (ooo)──╚══╝─╚══╝─╚══╝─╚══╝─╚══╝
       ━━━━━━━━·· 350/401 burns 12
 3 Fox  ▗▟▀▌  [80] [80] (30)
        (oo)──╚══╝─╚══╝─╚══╝
       ━━━━━━━··· 220/294 burns 7
 d Depot      nothing left here

 Ready to drive. Pour a drum off a sled with u, or onto it with l (U, L for 10).
 [Fuel] 720 aboard, 0 in depots, 0 delivered, 0 burned  (Food) 90 aboard
 ← Way home: about 160 fuel from the station. 14 food to spare.
 ←↑↓→ pick  1-3 move  d leave  t 2nd  Enter drive  w wait  n new  ? help  q quit
```
The top line is the forecast, and below it is the route. `[80]` is a fuel sled, `(30)` is a food
sled and `/⌂⌂\` is the hut. Each gauge shows a tractor's load and its limit.

Press Enter to see what the leg costs, and `y` to drive it. You reach Camp 1 on day 5, with 51 drums
burned.

| Key | What it does |
|-|-|
| Arrows | Pick a sled or a tractor. |
| `1` `2` `3` | Hitch the sled to that tractor, or move the tractor to that place in the convoy. |
| `d` | Leave the sled as a depot, or deliver it at the station. |
| `t` | Haul the sled on a second trip, or on the first again. |
| `u` `U` `l` `L` | Move 1 or 10 drums off the sled (`u` `U`) or onto it (`l` `L`). |
| Enter, then `y` | See the leg's cost, and drive it. |
| `w`, then `y` | See what a day in camp costs and leaves for the way home, and wait it out. |
| `n` `?` `q` | Start a new game, show the help, or quit. |

## What a first game needs
### Winning and losing
The hut goes all the way south, and stays at the station with 24 crates of food. The crew eats from
the same sleds, so keep enough for both. You can't turn back before the station, leave a tractor
behind, or undo a leg or a wait.

At the station, `d` delivers a whole sled, and `u` and `U` deliver drums into the tank. Until you
leave, you can hitch a sled again, or take drums back with `l` and `L`. Fuel that's brought home or
left in a depot scores nothing.

A crew is stranded, and scores nothing, when no moves in its camp would let it either drive or wait.

A test player that lays depots, but neither pours nor waits, scores 140 to 200 on most routes.
Scores compare only on the same route, so there's no par.

### Driving a leg
A leg takes 2 days, and the crew eats 2 crates a day. Its fuel and food come from the hitched sleds,
the emptiest first. Weight burns fuel, so drop sleds once they're empty.

No tractor may pull more than its limit. The leader meets all of the snow, and packs it for the
rest. The Fox suffers least in front, but the Ox leaves the best trail. The climb south lowers
limits. On the way home, a slope raises limits.

A second trip brings up the sleds that were too much for the first. It burns more fuel, and if any
tractor makes one, the leg takes 4 days and twice the food.

### Storms
Spells of 4 to 8 calm days and 1 to 3 days of storm take turns. The top line forecasts today and the
next five days. A leg's days begin with today, and a storm on any of them adds 60 to the snow's
drag, where deep snow's is 100. So a second trip can run a calm leg into a storm.

If there's a storm today or in the next three days, you can wait a day for 3 drums and 2 crates from
the hitched sleds.

### The way home
Leave fuel and food in depots on the way south, so that you needn't haul them to the station and
back. The figures marked `←` estimate what the way home will take. They're cautious, and suppose a
storm on every day beyond the forecast.

From the station on, the screen shows the fuel that you have to spare, and a second margin marked
`if calm`, which supposes that those days are calm. That one is a gamble, and only the cautious
margin is a promise.

## Finer points
### The ground
Every route has the same distances, snows and slopes in another order, and its first leg is flat.
Neither a storm nor your own trail changes the snow that a later leg meets.

### Pouring
Away from the station, `u` and `l` pour fuel between sleds, so that you can leave just the fuel that
you want to. The picked sled may be hitched or in this camp's depot. `u` fills the other hitched
fuel sleds, the fullest first, and `l` drains them, the emptiest first. Of equal sleds, they choose
the one that a leg would draw from first.

Pouring is free, but it can overload a tractor. At the station, fuel only goes from sled to sled
through the tank. Food can't be moved from sled to sled anywhere.

### What a wait does to the way home
Every margin supposes no further waiting. A wait can help or hurt by much more than its 3 drums,
since it moves every leg to other days. So its dialog gives the way home as it would be a day later,
with the convoy as it's hitched and the wait's fuel and food taken. A shortage there is marked, but
`y` still waits.

Those figures go by today's forecast alone. The day that tomorrow's will add counts as a storm in
the cautious ones, and as calm in the `If it's calm` line. So after the wait, the cautious fuel
figure is as it was shown or better, and the food margin is the same. The gamble may be worse.

## What's proved
`stet prove` checks these. They hold for every route and every sequence of moves. They're about the
moves themselves. Which move a key makes, on which sled, and what the screen shows are only tested.
The proofs also don't rule out that a bug stops a move before it's made.
- The fuel aboard, in depots, delivered and burned always adds up to the 720 drums of the start.
- No leg is driven with a tractor over its limit, on either trip. The load counts every sled behind
  it and all that's on them.
- A leg takes exactly the fuel and food that were worked out for it beforehand, and no later move
  changes that cost. It counts every tractor's burn on both trips, and 2 crates a day. The station
  takes its 24 crates once.
- The forecast is never wrong. A leg is stormy if any of its days has a storm, and calm otherwise,
  and its limits and burns are those of its own ground in that weather.
- You can wait if there's a storm today or in the next three days and the hitched sleds hold enough,
  and at no other time. A wait takes a day, 3 drums and 2 crates, and leaves the hitching, the
  depots and the station's tank as they were.
- Asking to wait changes nothing in the game. Waiting leaves exactly the sleds and the next leg that
  were worked out for it beforehand, and the same forecast but for its new day. The margins that are
  estimated from those are only tested.
- You can drive if the loads, hut, fuel and food allow it, and at no other time. The reason for
  refusing a leg is a true one.
- A refused leg, wait or pour changes nothing.
- A sled that was left in another camp can't be picked or changed. Driving takes nothing from a
  depot, and loses no hitched sled.
- Between legs, a sled stays in its camp and keeps its load, except for what a wait takes and fuel
  that's poured or goes through the station's tank. No sled is ever overfilled.
- Away from the station, pouring never makes, loses or delivers a drum, takes no time, and moves no
  sled. A drum poured off a sled goes to the fullest other hitched fuel sled with room. One poured
  onto it comes from the emptiest that has any. A pour is only refused if there's no such sled, or
  if this one can't give or take a drum.
- At the station, a drum that's delivered or taken back goes between one sled and the tank, and no
  other sled changes.
- Behind others, a tractor's limit is never lower than it would be in front, and its first trip
  never burns more. More weight never burns less, and softer snow or a steeper climb never raises a
  limit. A storm never raises a limit or lowers a burn.
- Against the same snow on the flat, a slope lowers every limit going south, and raises it going
  home.
- The game only decides that a crew can't drive today if no moves in that camp would let it. That
  includes every way of sharing fuel between sleds, by pouring or through the station's tank. The
  crew is only stranded if no moves would let it wait either.

## What's only tested
`stet test --scripts` checks these.
- The figures themselves are only tested. That's how snow, storms, slope and order set the effort
  from which a limit and a burn are worked out, and how a route's number sets its ground and the
  lengths of its calms and storms. The proofs take those as they are.
- The screen shows the game truly. Each 80 by 24 screen of a camp, a departure, a wait or an ending
  that the tests draw is read back, and its figures are compared with the game's. Most colors aren't
  checked.
- With random keys on random routes, only `y` in a dialog costs anything, and it takes the fuel,
  food and days that were shown.
- The screen gives away no weather beyond the forecast. It's compared across routes whose weather
  only differs later, with a wait's dialog open too. The compiler also checks that the code that
  draws or estimates can't ask for another day's forecast directly.
- The help, and the rules above, say truly which way a slope changes limits. The picture above is
  the game's own screen.
- A journey that's under way isn't given up without a question, except by Ctrl-C.
- A crew that can't go on is told so, and one that's told that it can only wait really can. The
  search is compared with trying every arrangement of a few sleds, and every way of sharing fuel
  between two.
- The estimate of the way home can be trusted. A test player that goes by it, and knows only the
  forecast, wins all 999 routes without pouring or waiting. It scores 140 to 200 on over 900 of
  them. It also gets home with just enough fuel by the cautious margin, spread over its sleds and
  depots at random, even if every day beyond the forecast is a storm.
- After a wait, the cautious fuel figure is never worse than its dialog showed, and the food margin
  is the same. That's tried in thousands of random camps.
- A leg or a wait draws from the emptiest sled first, and pouring breaks a tie the same way.
- Each key moves the right number of drums, and gives the right reason when it can't.

## What's checked as the game runs
A leg or a wait is only accepted while the convoy isn't home and it's allowed. An arrow key checks
that the cursor is on something that it can step from. A key that fails either check changes
nothing, and the screen says that a bug stopped it.
