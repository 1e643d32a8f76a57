# Notes

## Open questions
None.

## Rules that must always hold
1. Every drum of fuel is aboard, in a depot, delivered or burned. None appears, and none vanishes.
2. No tractor pulls more than its limit for that snow, slope and weather, on either trip.
3. A leg or a wait costs exactly what I was shown before I committed, and that cost never changes
   afterward. Looking at one changes nothing.
4. What I leave in a depot stays there, untouched, until I come back for it.
5. Following a packed trail is never harder than breaking it.
6. Every route can be won knowing only the forecast, and I'm never told that I'm stranded while I
   could still drive on or wait.
7. If I leave the station with nothing short by the cautious margins, I can get home whatever the
   weather.
8. The forecast is never wrong, and nothing on the screen gives away the weather beyond it.
9. Pouring never makes, loses or delivers a drum, and never puts more than 80 on a sled.
10. After a wait, the cautious fuel figure is never worse than its dialog showed, and the food margin
    is exactly what it showed.

## Other rules
- The convoy can't turn back before the station, and no tractor can be left behind.
- The fuel and food for a leg or a wait come from hitched sleds only, the emptiest first. Loads are
  weighed at the start of the leg, and each tractor's burn is rounded up to whole drums.
- A leg takes 2 days, or 4 if any tractor makes a second trip. The crew eats 2 crates a day.
- A second trip runs on the trail that all three tractors have packed, and pays for the empty drive
  back too. There's no third trip. On arrival, each tractor's sleds form one train again.
- A leg's days begin with today. If any of them has a storm, both trips and the empty drive back are
  stormy. A storm leaves nothing behind.
- A wait's fuel counts as burned. It leaves the depots, the station's tank and the hitching as they
  are, and overloads and an unhitched hut don't matter to it.
- A wait is refused if there's no storm today or in the next three days, or else if the hitched
  sleds hold too little fuel, or else too little food.
- The trail has drifted over by the way home, so the snow is as it was.
- Away from the station, fuel is poured between the picked sled, which may be in this camp's depot,
  and the other hitched fuel sleds. The fullest with room is filled first, and the emptiest with any
  is drained first. Of equal sleds, it's the one that a leg would draw from first.
- Pouring is free, moves no sled, and may overload a tractor. Food can't be moved from sled to sled.
- A pour is refused if no sled is picked, or else if it isn't a fuel sled, or else if it's empty (for
  `u`) or full (for `l`), or else if no other hitched sled has room or fuel. `U` and `L` move what
  they can, and are only refused if that's nothing.
- At the station, fuel only goes from sled to sled through the tank. Delivered fuel can be taken back
  until the convoy leaves the station.
- A crew is stranded when no moves in its camp, counting pouring and the station's tank, would let it
  either drive or wait. That's decided after every leg and every wait. A crew that can do either plays
  on, even if it can't get home, and one that can only wait is told so.
- The crew eats from the same sleds that carry the station's 24 crates.
- Fuel that's brought home or left in a depot scores nothing.
- Every route has the same distances, snows and slopes in another order, and its first leg is flat.
- The estimate of the way home supposes no waiting, and takes the next leg as it's hitched. It takes
  each later leg on the days when it would then be driven, as stormy unless the forecast shows all of
  them calm. For those it supposes the best order, no second trips, and that empty sleds are dropped,
  and it allows about a drum a leg extra. It counts the sleds that the fuel is really on, and
  supposes no more pouring.
- A wait's dialog gives that estimate a day later, with the wait's fuel and food taken from the sleds
  that would pay them. The day that tomorrow's forecast will add is still beyond the forecast. A
  shortage there is marked, but doesn't stop the wait. The dialog leaves the forecast and today's
  estimate in view.
- The ending marks the stormy legs, and totals any waiting. The top three verdicts begin at 130, 170
  and 200.
- A leg or a wait can't be undone. In a window under 80 by 24, the game takes no moves.
- Once a leg has been driven, `q` asks before giving up the journey, in any window. Ctrl-C doesn't ask.
