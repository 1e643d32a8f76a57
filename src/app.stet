// The state of the interface, and what the player can do to it. It knows nothing about the screen.
import ./expedition { Expedition, FuelRefusal }
import ./route { RouteNumber }
import ./sleds { Place, SledId }
import ./stranding { Prospect }
import ./tractors { Position, Tractor }
import ./waiting

// In `App.rows`, the depot comes after the three trains.
const cursor_row_of_depot = 3

// What the cursor is on.
pub type Pick = tractor(Tractor) | sled(SledId)

// Why the last key did nothing.
pub type Notice =
  | pick_a_sled
  | hitch_it_first
  | cant_move_fuel(FuelRefusal)
  | cant_wait(waiting.Refusal)

pub type Dialog = departure | wait | help | new_game | quit

// Which way fuel goes, for the picked sled.
pub type Direction = off | onto

pub type App {
  pub readonly journey: Expedition,
  pub readonly pick: Pick,
  pub readonly prospect: Prospect = :free,
  pub notice: Notice? = none,
  pub dialog: Dialog? = none,
}
  // A crew that could drive on is never told that it can't.
  claim if @prospect is not :free { stranding.has_no_way_on(@journey) }
  // Nor is the game ended for one that could wait.
  claim if @prospect is :stranded { stranding.has_no_way_to_wait(@journey) }
  // The cursor is never on a sled in another camp.
  claim is_in_camp(@pick, @journey)
  // Only driving, waiting or starting again changes more than where things are in this camp.
  claim every pub method except [drive, wait, restart, start_next_route] {
    @journey.is_rearranged_from(old @journey)
  }

spec fn is_in_camp(pick: Pick, journey: Expedition) -> Bool {
  :sled(id) = pick else return true
  journey.sleds.get(id) is some(sled) and sled.is_at(journey.camp())
}

pub fn App.new(number: RouteNumber) -> App {
  journey = Expedition.new(number)
  App { pick: :tractor(journey.order[0]), journey }
}

pub fn App.is_stranded(self) -> Bool { @prospect is :stranded }

pub fn App.is_over(self) -> Bool { @is_stranded() or @journey.is_home() }

pub fn App.restart(edit self) { self = App.new(@journey.route.number) }

// The first route follows the last.
pub fn App.start_next_route(edit self) {
  self = App.new(@journey.route.number % route.route_count + 1)
}

pub fn App.sleds_in(self, place: Place) -> List<SledId> {
  claim every id in result { @journey.sleds[id].place == place }

  var found = List<SledId>()
  for id, sled in @journey.sleds {
    if sled.place == place { found.push(id) }
  }

  found
}

// All that can be picked, as it's laid out: a row for each train, and then the depot if there's
// one.
fn App.rows(self) -> List<List<Pick>> {
  claim every row in result {
    every pick in row { is_in_camp(pick, @journey) }
  }

  var rows = @journey.order.map(tractor => {
    train = @sleds_in(:hitched(tractor, :first)) + @sleds_in(:hitched(tractor, :second))
    var row: List<Pick> = [:tractor(tractor)]
    for id in train { row.push(:sled(id)) }
    row
  })

  depot = @sleds_in(:parked(@journey.camp()))
  if not depot.is_empty() { rows.push(depot.map(id => Pick.sled(id))) }
  rows
}

// Moves the cursor, which wraps around at the edges.
pub fn App.move_cursor(edit self, right: Int, down: Int) {
  rows = @rows()
  from = rows.find_where(row => row.has(@pick)) else panic("the pick is in this camp")
  column = rows[from].find(@pick) else panic("the pick is in this row")
  to = (from + down).floor_mod(rows.size)

  // The depot has no tractor, so its first sled is under the trains' second column.
  shift = if from == to {
    0
  } else if from == cursor_row_of_depot {
    1
  } else if to == cursor_row_of_depot {
    -1
  } else {
    0
  }

  nearest = (column + shift).clamp(0, rows[to].size - 1)
  @pick = rows[to][(nearest + right).floor_mod(rows[to].size)]
}

// Hitches the picked sled to the tractor at this position, or moves the picked tractor there.
pub fn App.send_to(edit self, position: Position) {
  match @pick {
    :tractor(tractor) => @journey.move_tractor(tractor, position)
    :sled(id) => @journey.hitch(id, @journey.order[position])
  }
}

pub fn App.park(edit self) {
  id = @picked_sled() else return
  @journey.park(id)
}

pub fn App.switch_trip(edit self) {
  id = @picked_sled() else return
  match @journey.sleds[id].place {
    :hitched(tractor, :first) => @journey.hitch(id, tractor, :second)
    :hitched(tractor, :second) => @journey.hitch(id, tractor, :first)
    :parked(_) => @notice = :hitch_it_first
  }
}

// Moves up to `count` drums between the picked sled and the station's tank, or in any other camp
// the other hitched sleds.
pub fn App.move_fuel(edit self, direction: Direction, count: Size) {
  id = @picked_sled() else return
  for moved in 0..count {
    {
      match direction {
        :off if @journey.is_at_station() => @journey.deliver_drum(id)
        :onto if @journey.is_at_station() => @journey.take_back_drum(id)
        :off => @journey.pour_off(id)
        :onto => @journey.pour_onto(id)
      }
    } catch e {
      if moved == 0 { @notice = :cant_move_fuel(e) }
      return
    }
  }
}

// Shows the leg's cost for the player to accept, if the leg can be driven.
pub fn App.ask_to_drive(edit self) {
  if @journey.plan() is some(next) and next.refusal() is none { @dialog = :departure }
}

pub fn App.drive(edit self) {
  @journey.drive() catch _ {
    panic("the departure dialog only opens for a plan that's allowed")
  }

  @pick = :tractor(@journey.order[0])
  @dialog = none
  @prospect = stranding.prospect(@journey)
}

// Shows what a day in camp would cost and leave, for the player to accept, or else why the crew
// can't wait.
pub fn App.ask_to_wait(edit self) {
  claim identical(self, App { ..old self, notice: @notice, dialog: @dialog })

  if @journey.wait_refusal() is some(reason) {
    @notice = :cant_wait(reason)
  } else {
    @dialog = :wait
  }
}

pub fn App.wait(edit self) {
  @journey.wait() catch _ {
    panic("the wait dialog only opens for a wait that's allowed")
  }

  @dialog = none
  @prospect = stranding.prospect(@journey)
}

// If the cursor is on a tractor, this tells the player to pick a sled.
fn App.picked_sled(edit self) -> SledId? {
  if @pick is :sled(id) { return id }
  @notice = :pick_a_sled
  none
}
