# Notes

## Open questions
- **Does fuel count if the crew doesn't get home?** The spec only says that the score is the fuel
  delivered. Here a stranded crew scores nothing, since otherwise nobody would lay a depot.
- **Are the hut and the food cargo for the station, or the crew's own?** Here they're both. The crew
  lives in the hut on the way south and leaves it at the station, and it eats from the same sleds
  that carry the station's food.
- **Should scores on different routes be comparable?** Here every route has the same verdicts, and
  200 is called a good game, but the order of the ground matters. The test player scores from 153 to
  234, and under 200 on about a third of the routes. Each route could have a par of its own.

## Rules that must always hold
1. Every drum of fuel is aboard, in a depot, delivered or burned. None appears, and none vanishes.
2. No tractor pulls more than its limit for that snow and slope, on either trip.
3. A leg costs what I was shown before I committed, and that cost never changes afterward.
4. What I leave in a depot stays there, untouched, until I come back for it.
5. Following a packed trail is never harder than breaking it.
6. Every route can be won, and I'm never told that I'm stranded while I could still drive on.
7. If I leave the station with nothing shown as short, I can get home.

## Other rules
- The convoy can't turn back before the station, and no tractor can be left behind.
- A leg's fuel and food come from hitched sleds only, the emptiest first. Loads are weighed at the
  start of the leg, and each tractor's burn is rounded up to whole drums.
- A leg takes 2 days, or 4 if any tractor makes a second trip. The crew eats 2 crates a day.
- A second trip runs on the trail that all three tractors have packed, and pays for the empty drive
  back too. There's no third trip. On arrival, each tractor's sleds form one train again.
- The trail has drifted over by the way home, so the snow is as it was. Slopes help on the way down.
- Fuel can't be moved from sled to sled, except through the station's tank. Delivered fuel can be
  taken back until the convoy leaves the station.
- A crew is stranded when it arrives where no moves could make the next leg drivable, counting those
  through the station's tank. A crew that can make that leg plays on, even if it can't get home.
- Fuel that's brought home or left in a depot scores nothing.
- Every route has the same distances, snows and slopes in another order, and its first leg is flat.
- The estimate of the way home is cautious by about a drum a leg. It supposes the best order, no
  second trips, and that empty sleds are dropped. It counts the sleds that the fuel is really on.
- A leg that has been driven can't be undone. In a window under 80 by 24, the game takes no moves.
- Once a leg has been driven, `q` asks before giving up the journey, in any window. Ctrl-C doesn't ask.
