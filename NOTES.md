# Notes

## Open questions
None.

## Rules that must always hold
1. Every drum of fuel is aboard, in a depot, delivered or burned. None appears, and none vanishes.
   Pouring delivers none, and no sled ever holds more than 80.
2. No tractor pulls more than its limit for that snow, slope and weather, on either trip.
3. A leg or a wait costs exactly what I was shown before I committed, and that cost never changes
   afterward. Looking at one changes nothing.
4. What I leave in a depot stays there, untouched, until I come back for it.
5. Following a packed trail is never harder than breaking it.
6. Every route can be won knowing only the forecast, and I'm never told that I'm stranded while I
   could still drive on or wait.
7. The cautious margins are a promise. If I leave the station with nothing short by them, I can get
   home whatever the weather. After a wait, the cautious fuel figure is never worse than its dialog
   showed, and the food margin is exactly what it showed.
8. The forecast is never wrong, and nothing on the screen gives away the weather beyond it.

## Other rules
- Loads are weighed at the start of a leg, and each tractor's burn is rounded up to whole drums.
- A second trip runs on the trail that all three tractors have packed, and pays for the empty drive
  back too. On a stormy leg, both trips and that drive are stormy. There's no third trip. On
  arrival, each tractor's sleds form one train again.
- A wait's fuel counts as burned. Overloads and an unhitched hut don't stop a wait.
- A refused wait gives the first reason that applies: no storm, too little fuel, or too little food.
- So does a refused pour: no sled is picked, it isn't a fuel sled, it's empty (for `u`) or full (for
  `l`), or no other hitched sled has room or fuel. `U` and `L` move what they can, and are only
  refused if that's nothing.
- Whether a crew is stranded is decided after every leg and every wait. One that can drive or wait
  plays on, even if it can't get home, and one that can only wait is told so.
- The estimate of the way home takes the next leg as it's hitched. It takes each later leg on the
  days when it would then be driven. For those it supposes the best order, no second trips, and that
  empty sleds are dropped, and it allows about a drum a leg extra. It counts the sleds that the fuel
  is really on, and supposes no more pouring.
- A wait's dialog leaves the forecast and today's estimate in view.
- The ending marks the stormy legs, and totals any waiting. The top three verdicts begin at 130, 170
  and 200.
- In a window under 80 by 24, the game takes no moves.
- Once a leg has been driven, `q` asks before giving up the journey, in any window. It doesn't ask
  on the ending.
