# Notes

## Open questions
- **Does fuel count if the crew doesn't get home?** The spec only says that the score is the fuel
  delivered. Here a stranded crew scores nothing, since otherwise nobody would lay a depot.
- **Are the hut and the food cargo for the station, or the crew's own?** Here they're both. The crew
  lives in the hut on the way south and leaves it at the station, and it eats from the same sleds
  that carry the station's food.

## Rules that must always hold
1. Every drum of fuel is aboard, in a depot, delivered or burned. None appears, and none vanishes.
2. No tractor pulls more than its limit for that snow and slope, on either trip.
3. A leg costs what I was shown before I committed, and that cost never changes afterward.
4. What I leave in a depot stays there, untouched, until I come back for it.
5. Following a packed trail is never harder than breaking it.
6. Every route can be won, and I'm never told that I'm stranded while I could still drive on.
