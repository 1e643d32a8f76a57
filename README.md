# Sled Trains South

A turn-based terminal game of hitching sleds behind polar tractors, where the fuel being delivered
is also the fuel being burned.

Three tractors haul 720 drums of fuel, 90 crates of food and a hut over six legs to an inland
station, and then drive home. Your score is the fuel that you deliver. About 200 is a good game.

    stet build
    tmp/main
    tmp/main --route 42

It needs a terminal of at least 80 by 24. There are 999 routes, and a number always gives the same
one. Nothing is saved.

## Playing
```
─ To Camp 1: 51 fuel, 8 food, 4 days ───────────────────────────────────────────
 1 Ox  ▄▟█▀█▌ /⌂⌂\ [80] [80] ┊ [80] [80]
 leads (oooo)─╚══╝─╚══╝─╚══╝ ┊ ╚══╝ ╚══╝
       ━━━━━━━━·· 280/337 burns 19        2nd trip ━━━······· 180/588 burns 13
 2 Elk  ▄▟▀█  [80] [80] [80] (30) (30)
       (ooo)──╚══╝─╚══╝─╚══╝─╚══╝─╚══╝
       ━━━━━━━━·· 350/401 burns 12
```
`[80]` is a fuel sled, `(30)` a food sled and `/⌂⌂\` the hut. Each gauge shows a load and its limit.

| Key | What it does |
|-|-|
| Arrows | Pick a sled or a tractor |
| `1` `2` `3` | Hitch the sled to that tractor, or move the tractor to that place in the convoy |
| `d` | Leave the sled as a depot, or deliver it at the station |
| `t` | Haul the sled on a second trip, or on the first again |
| `u` `U` `l` `L` | At the station, unload or load 1 or 10 drums |
| Enter, then `y` | See the leg's cost, and drive it |
| `n` `?` `q` | New game, help, quit |

- The leader meets all of the snow, and packs it for the rest. The Fox suffers least in front, but
  the Ox leaves the best trail.
- A slope lowers every limit. A second trip gets the rest up, for more fuel and twice the food.
- Weight burns fuel. Drop empty sleds, and leave fuel and food in depots for the way home. The
  figures marked `←` estimate what that will take.
- The hut goes all the way south, and stays at the station with 24 crates of food.
- A crew that can't make its next leg is stranded, and scores nothing.

## What's proved
- The fuel aboard, in depots, delivered and burned always adds up to the 720 drums of the start.
- No leg is driven with a tractor over its limit, on either trip. The load counts every sled behind
  it and all that's on them.
- A leg takes exactly the fuel and food that were worked out for it beforehand, and no later move
  changes that record. A leg that's refused changes nothing.
- No move changes a sled that was left in another camp, and driving takes nothing from a parked one.
- A tractor's limit behind others is never lower than it would be in front.

## What's only tested
- The figures themselves: how snow, slope and order set a limit and a burn, and which stretch of the
  route each leg crosses.
- The screen and the keys, including that the cost on the screen is the one that's charged.
- Following never burns more than leading.
- All 999 routes can be won, by a test player who trusts the estimate of the way home.
- The crew is only called stranded if no way of hitching could go on. That search is compared with
  trying every arrangement of a few sleds.

That a move only names a sled in the convoy's own camp is checked as the game runs.
