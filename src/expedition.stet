// One journey to the station and back. Every move of the game is a method here.
import ./plan { Cost, Plan }
import ./route { Camp, Route, RouteNumber, Stage }
import ./sleds { Place, Sled, SledId }
import ./tractors { Order, Position, Tractor, Trip }
import ./waiting
import ./weather { Day, Forecast }

pub const starting_fuel = 720

// The crates that the station takes when the convoy arrives.
pub const station_food = 24

// `log` has what each leg cost, and `in_tank` is the drums in the station's tank.
pub type Expedition {
  pub readonly route: Route,
  pub readonly order: Order,
  pub readonly sleds: List<Sled>,
  pub readonly log: List<Cost> = [],
  pub readonly in_tank: Size = 0,
  pub readonly days_waited: Size = 0,
}
  claim @sleds.size == sleds.sled_count and @log.size <= route.last_stage
  claim every sled in @sleds { sled.amount <= sled.cargo.capacity }
  // No fuel appears or vanishes.
  claim sleds.total(@sleds, :fuel) + @in_tank + @log.sum(cost => cost.fuel) + 3 * @days_waited
    == starting_fuel
  // Nothing changes what a leg or a wait has cost.
  claim every pub method except [drive] { @log == old @log }
  claim every pub method except [wait] { @days_waited == old @days_waited }
  // The ground never changes, and fuel only goes into or out of the tank at the station.
  claim every pub method {
    @route == old @route and ((old self).camp() == route.station or @in_tank == old @in_tank)
  }
  // Nothing touches a depot at another camp.
  claim every pub method {
    every id, was in old @sleds { was.is_at((old self).camp()) or @sleds[id] == was }
  }
  // Until time passes, things only move about within the camp.
  claim every pub method except [drive, wait] { @is_rearranged_from(old self) }

pub spec fn Expedition.is_rearranged_from(self, before: Expedition) -> Bool {
  @route == before.route
    and @log == before.log
    and @days_waited == before.days_waited
    and (before.camp() == route.station or @in_tank == before.in_tank)
    and sleds.are_rearranged(@sleds, before.sleds, before.camp())
}

// So that holds after any number of moves.
pub proof fn rearrangements_add_up(first: Expedition, second: Expedition, third: Expedition) {
  require second.is_rearranged_from(first), third.is_rearranged_from(second)
  claim third.is_rearranged_from(first)
}

// Where the fuel is. What's on a sled that's parked at the station counts as delivered.
pub data Ledger { aboard: Int, in_depots: Int, delivered: Int, burned: Int }

// Why a drum can't be moved off a sled or onto it.
pub type FuelRefusal = not_fuel | sled_empty | sled_full | tank_empty | others_full | others_empty

pub fn Expedition.new(number: RouteNumber) -> Expedition {
  Expedition {
    route: Route.new(number),
    order: tractors.heaviest_first,
    sleds: [
      Sled.full(:hut, :hitched(:ox, :first)),
      Sled.full(:fuel, :hitched(:ox, :first)),
      Sled.full(:fuel, :hitched(:ox, :first)),
      Sled.full(:fuel, :hitched(:ox, :first)),
      Sled.full(:fuel, :hitched(:ox, :first)),
      Sled.full(:fuel, :hitched(:elk, :first)),
      Sled.full(:fuel, :hitched(:elk, :first)),
      Sled.full(:fuel, :hitched(:elk, :first)),
      Sled.full(:fuel, :hitched(:fox, :first)),
      Sled.full(:fuel, :hitched(:fox, :first)),
      Sled.full(:food, :hitched(:elk, :first)),
      Sled.full(:food, :hitched(:elk, :first)),
      Sled.full(:food, :hitched(:fox, :first)),
    ],
  }
}

pub fn Expedition.stage(self) -> Stage { @log.size }

pub fn Expedition.camp(self) -> Camp { route.camp_at(@stage()) }

pub fn Expedition.is_at_station(self) -> Bool { @camp() == route.station }

pub fn Expedition.is_home(self) -> Bool { @stage() == route.last_stage }

pub fn Expedition.day(self) -> Day { 1 + @log.sum(cost => cost.days) + @days_waited }

pub fn Expedition.forecast(self) -> Forecast {
  // It moves on with the days, and nothing else that the crew does changes it.
  claim result == weather.forecast(@route.number, @day())

  weather.forecast(@route.number, @day())
}

pub fn Expedition.ledger(self) -> Ledger {
  claim result.aboard + result.in_depots + result.delivered + result.burned == starting_fuel
  claim result.aboard == sleds.aboard(@sleds, :fuel)
  claim result.delivered == @in_tank + sleds.parked_at(@sleds, route.station, :fuel)
  claim result.burned == @log.sum(cost => cost.fuel) + 3 * @days_waited

  Ledger {
    aboard: sleds.aboard(@sleds, :fuel),
    in_depots: @sleds.sum(sled => {
      if sled.place is :parked(camp) and camp != route.station { sled.holds(:fuel) } else { 0 }
    }),
    delivered: @in_tank + sleds.parked_at(@sleds, route.station, :fuel),
    burned: @log.sum(cost => cost.fuel) + waiting.cost_of(@days_waited).fuel,
  }
}

// The drums that the crew could hitch up in this camp. At the station that includes the tank's,
// which can go back on the sleds that brought them.
pub fn Expedition.fuel_in_reach(self) -> Size {
  sleds.in_reach(@sleds, @camp(), :fuel) + if @is_at_station() { @in_tank } else { 0 }
}

// The next leg as it's hitched now, or none once the convoy is home.
pub fn Expedition.plan(self) -> Plan? {
  claim (result is none) == @is_home()
  claim if result is some(next) {
    @route.leg_at(@stage()) == next.leg and next.order == @order and next.sleds == @sleds
  }

  claim if result is some(next) { next.forecast == @forecast() }

  // The station takes its food once, from the leg that arrives there.
  claim if result is some(next) {
    next.handover == if route.camp_at(@stage() + 1) == route.station { station_food } else { 0 }
  }

  leg = try @route.leg_at(@stage())
  handover = if @stage() + 1 == route.leg_count { station_food } else { 0 }
  Plan { leg, order: @order, sleds: @sleds, handover, forecast: @forecast() }
}

pub fn Expedition.hitch(edit self, id: SledId, tractor: Tractor, trip: Trip = :first) {
  require @sleds[id].is_at(@camp())
  proved require @sleds[id].is_at(@camp())
  claim @sleds
    == (old @sleds).with_item_at(id, Sled { ..(old @sleds)[id], place: :hitched(tractor, trip) })

  @sleds[id].place = :hitched(tractor, trip)
}

pub fn Expedition.park(edit self, id: SledId) {
  require @sleds[id].is_at(@camp())
  proved require @sleds[id].is_at(@camp())
  claim @sleds
    == (old @sleds).with_item_at(id, Sled { ..(old @sleds)[id], place: :parked(@camp()) })

  @sleds[id].place = :parked(@camp())
}

pub fn Expedition.move_tractor(edit self, tractor: Tractor, position: Position) {
  claim @order[position] == tractor and @sleds == old @sleds

  @order = tractors.swapped(@order, tractor, position)
}

// At the station, moves one drum off a sled and into the tank.
pub fn Expedition.deliver_drum(edit self, id: SledId) {
  require @is_at_station(), @sleds[id].is_at(@camp())
  proved require @is_at_station(), @sleds[id].is_at(@camp())
  claim succeeds == ((old @sleds)[id].holds(:fuel) > 0)
  claim if fails { identical(self, old self) }
  claim if succeeds { @in_tank == old @in_tank + 1 }
  claim every other, was in old @sleds { other == id or @sleds[other] == was }

  check_can_give(@sleds[id])
  @sleds[id].amount -= 1
  @in_tank += 1
}

// At the station, moves one drum out of the tank and onto a sled.
pub fn Expedition.take_back_drum(edit self, id: SledId) {
  require @is_at_station(), @sleds[id].is_at(@camp())
  proved require @is_at_station(), @sleds[id].is_at(@camp())
  spec sled = (old @sleds)[id]
  claim succeeds == (old @in_tank > 0 and sled.cargo is :fuel and sled.amount < 80)
  claim if fails { identical(self, old self) }
  claim if succeeds { @in_tank == old @in_tank - 1 }
  claim every other, was in old @sleds { other == id or @sleds[other] == was }

  check_can_take(@sleds[id])
  if @in_tank == 0 { fail FuelRefusal.tank_empty }
  @in_tank -= 1
  @sleds[id].amount += 1
}

// Away from the station, pours one drum off a sled, onto the fullest other hitched sled with room.
pub fn Expedition.pour_off(edit self, id: SledId) {
  require not @is_at_station(), @sleds[id].is_at(@camp())
  proved require not @is_at_station(), @sleds[id].is_at(@camp())
  spec taker = sleds.fullest_with_room(old @sleds, except: id)
  claim succeeds == (taker is not none and (old @sleds)[id].holds(:fuel) > 0)
  claim if fails { identical(self, old self) }
  claim if succeeds {
    taker is some(to) and sleds.is_poured(@sleds, old @sleds, id, to)
  }

  claim @in_tank == old @in_tank and @ledger().delivered == (old self).ledger().delivered

  check_can_give(@sleds[id])
  to = sleds.fullest_with_room(@sleds, except: id) else fail FuelRefusal.others_full
  @sleds[to].amount += 1
  @sleds[id].amount -= 1
}

// Away from the station, pours one drum onto a sled, from the emptiest other hitched sled with any.
pub fn Expedition.pour_onto(edit self, id: SledId) {
  require not @is_at_station(), @sleds[id].is_at(@camp())
  proved require not @is_at_station(), @sleds[id].is_at(@camp())
  spec giver = sleds.emptiest_aboard(old @sleds, :fuel, except: id)
  spec sled = (old @sleds)[id]
  claim succeeds == (giver is not none and sled.cargo is :fuel and sled.amount < 80)
  claim if fails { identical(self, old self) }
  claim if succeeds {
    giver is some(from) and sleds.is_poured(@sleds, old @sleds, from, id)
  }

  claim @in_tank == old @in_tank and @ledger().delivered == (old self).ledger().delivered

  check_can_take(@sleds[id])
  from = sleds.emptiest_aboard(@sleds, :fuel, except: id) else fail FuelRefusal.others_empty
  @sleds[from].amount -= 1
  @sleds[id].amount += 1
}

fn check_can_give(sled: Sled) {
  claim succeeds == (sled.cargo is :fuel and sled.amount > 0)

  if sled.cargo is not :fuel { fail FuelRefusal.not_fuel }
  if sled.amount == 0 { fail FuelRefusal.sled_empty }
}

fn check_can_take(sled: Sled) {
  claim succeeds == (sled.cargo is :fuel and sled.amount < 80)

  if sled.cargo is not :fuel { fail FuelRefusal.not_fuel }
  if sled.amount >= sleds.Cargo.fuel.capacity { fail FuelRefusal.sled_full }
}

// Drives the next leg, or fails with the plan's refusal.
pub fn Expedition.drive(edit self) {
  require not @is_home()
  claim (old self).plan() is some(shown) and succeeds == shown.is_allowed()
  claim if fails { identical(self, old self) }

  // It costs exactly what the plan said.
  claim if succeeds and (old self).plan() is some(shown) { @log == old @log + [shown.cost()] }
  claim if succeeds and (old self).plan() is some(shown) {
    sleds.total(@sleds, :food)
      == sleds.total(old @sleds, :food) - shown.cost().food - shown.handover
  }

  claim if succeeds and (old self).plan() is some(shown) {
    @day() == (old self).day() + shown.cost().days
  }

  // That fuel comes off the sleds, and none of it out of the station's tank.
  claim @in_tank == old @in_tank

  // No tractor is overloaded.
  claim if succeeds and (old self).plan() is some(shown) {
    every tractor: Tractor {
      every trip: Trip {
        sleds.load(old @sleds, tractor, trip)
          <= tractors.limit(shown.leg, shown.sky(), old @order, tractor, trip)
      }
    }
  }

  // What's left behind isn't touched, even in the camp that the convoy leaves.
  claim every id, was in old @sleds { was.is_hitched() or @sleds[id] == was }

  // No sled is lost on the way, and none gains anything.
  claim if succeeds {
    every id, was in old @sleds {
      @sleds[id].cargo == was.cargo
        and @sleds[id].amount <= was.amount
        and @sleds[id].place == place_on_arrival(was, @camp())
    }
  }

  next = @plan() else panic("the convoy isn't home yet")
  if next.refusal() is some(refusal) { fail refusal }
  cost = next.cost()
  arrival = route.camp_at(@stage() + 1)
  sleds.draw(edit @sleds, :fuel, cost.fuel)
  sleds.draw(edit @sleds, :food, cost.food + next.handover)
  arrive(edit @sleds, arrival)
  @log.push(cost)
}

// Returns why the crew can't wait as it's hitched now, or none if it can.
pub fn Expedition.wait_refusal(self) -> waiting.Refusal? {
  waiting.refusal(@forecast(), sleds.aboard(@sleds, :fuel), sleds.aboard(@sleds, :food))
}

// Spends a day in camp, or fails with the reason that it can't.
pub fn Expedition.wait(edit self) {
  require not @is_home()
  claim succeeds == waiting.is_allowed((old self).forecast(), old @sleds)
  claim if fails { identical(self, old self) }

  // It takes a day, 3 drums and 2 crates, and none of it from the station's tank.
  claim if succeeds {
    @day() == (old self).day() + 1
      and sleds.total(@sleds, :fuel) == sleds.total(old @sleds, :fuel) - 3
      and sleds.total(@sleds, :food) == sleds.total(old @sleds, :food) - 2
      and sleds.total(@sleds, :hut) == sleds.total(old @sleds, :hut)
  }

  claim @in_tank == old @in_tank and @order == old @order

  // Every sled stays as it's hitched, none gains anything, and no parked one is touched.
  claim every id, was in old @sleds {
    @sleds[id] == Sled { ..was, amount: @sleds[id].amount }
      and @sleds[id].amount <= was.amount
      and (was.is_hitched() or @sleds[id] == was)
  }

  // It leaves just the plan that was worked out beforehand, but for the forecast's new day.
  claim if succeeds and (old self).plan() is some(next) {
    @plan() == waiting.plan_after(next, unseen: @forecast()[5])
  }

  if @wait_refusal() is some(refusal) { fail refusal }
  waiting.pay(edit @sleds)
  @days_waited += 1
}

// Each tractor's sleds are coupled into one train again, and the hut stays at the station.
spec fn place_on_arrival(sled: Sled, camp: Camp) -> Place {
  match sled.place {
    :parked(_) => sled.place
    :hitched(_, _) if sled.cargo is :hut and camp == route.station => :parked(camp)
    :hitched(tractor, _) => :hitched(tractor, :first)
  }
}

fn arrive(edit train: [Sled], camp: Camp) {
  claim sleds.total(train, :fuel) == sleds.total(old train, :fuel)
  claim sleds.total(train, :food) == sleds.total(old train, :food)
  claim every id, was in old train {
    train[id] == Sled { ..was, place: place_on_arrival(was, camp) }
  }

  for id in 0..train.size {
    :hitched(tractor, _) = train[id].place else continue
    stays = train[id].cargo is :hut and camp == route.station
    train[id].place = if stays { :parked(camp) } else { :hitched(tractor, :first) }
  }
}
