// The sleds: what each one carries, where it is, and which one is drawn from or filled next.
import ./route { Camp }
import ./tractors { Tractor, Trip }

pub const sled_count = 13
pub const empty_weight = 10

// A drum of fuel and a crate of food each weigh 1. The hut's amount is just its weight.
pub table Cargo | capacity: Amount {
  hut           | 90
  fuel          | 80
  food          | 30
}

pub type Amount = Int where 0 <= it <= 90

// A position in the list of sleds, which never changes its order.
pub type SledId = Int where 0 <= it < sled_count

pub type Place = hitched(Tractor, Trip) | parked(Camp)

pub data Sled { cargo: Cargo, amount: Amount, place: Place }

pub fn Sled.full(cargo: Cargo, place: Place) -> Sled {
  Sled { cargo, amount: cargo.capacity, place }
}

pub fn Sled.is_hitched(self) -> Bool { @place is :hitched(_, _) }

// Whether the crew can reach this sled while the convoy is at `camp`.
pub fn Sled.is_at(self, camp: Camp) -> Bool { @is_hitched() or @place == :parked(camp) }

pub fn Sled.holds(self, cargo: Cargo) -> Amount {
  if @cargo == cargo { @amount } else { 0 }
}

// The weight that a tractor pulls on a trip.
pub fn load(sleds: [Sled], tractor: Tractor, trip: Trip) -> Size {
  // Every sled behind it counts, with all that's on it.
  claim result
    == sleds.filter(sled => sled.place == :hitched(tractor, trip)).sum(sled => 10 + sled.amount)

  sleds.sum(sled => if sled.place == :hitched(tractor, trip) {
    empty_weight + sled.amount
  } else {
    0
  })
}

pub fn aboard(sleds: [Sled], cargo: Cargo) -> Size {
  sleds.sum(sled => if sled.is_hitched() { sled.holds(cargo) } else { 0 })
}

pub fn parked_at(sleds: [Sled], camp: Camp, cargo: Cargo) -> Size {
  sleds.sum(sled => if sled.place == :parked(camp) { sled.holds(cargo) } else { 0 })
}

pub fn in_reach(sleds: [Sled], camp: Camp, cargo: Cargo) -> Size {
  aboard(sleds, cargo) + parked_at(sleds, camp, cargo)
}

pub spec fn total(sleds: [Sled], cargo: Cargo) -> Int { sleds.sum(sled => sled.holds(cargo)) }

// Each sled that was in reach still is, with the same load unless it's fuel. The others are as they
// were.
pub spec fn are_rearranged(sleds: [Sled], before: [Sled], camp: Camp) -> Bool {
  sleds.size == before.size and every id, was in before {
    if was.is_at(camp) {
      sleds[id].is_at(camp)
        and sleds[id].cargo == was.cargo
        and (sleds[id].amount == was.amount or was.cargo is :fuel)
    } else {
      sleds[id] == was
    }
  }
}

// One drum has gone from one fuel sled to another, and nothing else has changed.
pub spec fn is_poured(sleds: [Sled], before: [Sled], from: Int, to: Int) -> Bool {
  from != to and sleds.size == before.size and every id, was in before {
    gain = if id == to { 1 } else if id == from { -1 } else { 0 }
    sleds[id].cargo == was.cargo
      and sleds[id].place == was.place
      and sleds[id].amount == was.amount + gain
      and (gain == 0 or was.cargo is :fuel)
  }
}

spec fn can_give(sleds: [Sled], id: Int, cargo: Cargo, except: SledId?) -> Bool {
  sleds.get(id) is some(sled) and id != except and sled.is_hitched() and sled.holds(cargo) > 0
}

spec fn can_take(sleds: [Sled], id: Int, except: SledId) -> Bool {
  sled = sleds.get(id) else return false
  id != except and sled.is_hitched() and sled.cargo is :fuel and sled.amount < 80
}

// Takes `wanted` from the hitched sleds. The emptiest goes first, so that sleds run dry one at a
// time and can be dropped.
pub fn draw(edit sleds: [Sled], cargo: Cargo, wanted: Size) {
  proved require wanted <= aboard(sleds, cargo)
  claim every kind: Cargo {
    total(sleds, kind) == total(old sleds, kind) - if kind == cargo { wanted } else { 0 }
  }

  claim every kind: Cargo {
    aboard(sleds, kind) == aboard(old sleds, kind) - if kind == cargo { wanted } else { 0 }
  }

  claim every id, was in old sleds {
    if was.is_hitched() { sleds[id].place == was.place } else { sleds[id] == was }
  }

  claim every id, was in old sleds {
    sleds[id].cargo == was.cargo and sleds[id].amount <= was.amount
  }

  for _ in 0..wanted {
    id = emptiest_aboard(sleds, cargo) else panic("there's enough aboard")
    sleds[id].amount -= 1
  }
}

// The hitched sled that's drawn from next. Of equal ones, it's the first.
pub fn emptiest_aboard(sleds: [Sled], cargo: Cargo, except: SledId? = none) -> Size? {
  claim if result is some(best) { best < sleds.size and can_give(sleds, best, cargo, except) }
  claim every id, sled in sleds {
    if can_give(sleds, id, cargo, except) {
      result is some(best) and (sleds[best].amount, best) <= (sled.amount, id)
    }
  }

  var emptiest: Size? = none
  for id, sled in sleds {
    if id == except or not sled.is_hitched() or sled.holds(cargo) == 0 { continue }
    if emptiest is some(best) and sleds[best].amount <= sled.amount { continue }
    emptiest = id
  }

  emptiest
}

// The hitched sled that fuel is poured onto next. Of equal ones, it's the first.
pub fn fullest_with_room(sleds: [Sled], except: SledId) -> Size? {
  claim if result is some(best) { best < sleds.size and can_take(sleds, best, except) }
  claim every id, sled in sleds {
    if can_take(sleds, id, except) {
      result is some(best) and (sled.amount, best) <= (sleds[best].amount, id)
    }
  }

  var fullest: Size? = none
  for id, sled in sleds {
    has_room = sled.cargo is :fuel and sled.amount < Cargo.fuel.capacity
    if id == except or not sled.is_hitched() or not has_room { continue }
    if fullest is some(best) and sleds[best].amount >= sled.amount { continue }
    fullest = id
  }

  fullest
}
