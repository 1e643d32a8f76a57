// What a tractor can pull and what it burns, given the ground, the weather and its place in the
// convoy. Weights are counted in drums of fuel.
import ./route { Distance, Leg }
import ./weather { Sky }

// `pull` is its limit on hard, flat ice. It feels `sinks` percent of the snow's drag, and removes
// `packs` percent of that drag for whoever follows. So a light leader suffers least, but a heavy
// one leaves the best trail.
pub table Tractor | title: Str | pull: Int | weight: Int | sinks: Int | packs: Int {
  ox              | "Ox"       | 600       | 170         | 130        | 80
  elk             | "Elk"      | 450       | 110         | 100        | 60
  fox             | "Fox"      | 300       | 60          | 70         | 40
}

// A tractor that makes a second trip drives back empty, and hauls the rest of its sleds.
pub type Trip = first | second

// A place in the convoy. The leader's is 0.
pub type Position = Int where 0 <= it <= 2

pub type Order = [Tractor; 3] where it[0] != it[1] and it[0] != it[2] and it[1] != it[2]

pub const heaviest_first: Order = [:ox, :elk, :fox]

pub const all_orders: [Order; 6] = [
  [:ox, :elk, :fox],
  [:ox, :fox, :elk],
  [:elk, :ox, :fox],
  [:elk, :fox, :ox],
  [:fox, :ox, :elk],
  [:fox, :elk, :ox],
]

// How hard the going is, in percent of hard, flat ice.
type Effort = Int where 85 <= it <= 378
type SnowDrag = Int where 0 <= it <= 160

// On hard, flat ice, one drum moves this much weight for a kilometer.
const weight_km_per_drum = 1750

pub fn position_of(order: Order, tractor: Tractor) -> Position {
  claim order[result] == tractor

  if order[0] == tractor { 0 } else if order[1] == tractor { 1 } else { 2 }
}

// Returns the order in which `tractor` has traded places with whichever is at `position`.
pub fn swapped(order: Order, tractor: Tractor, position: Position) -> Order {
  claim result[position] == tractor

  var traded: [Tractor; 3] = order
  traded.swap(position_of(order, tractor), position)
  traded
}

fn packed_by(tractor: Tractor, drag: SnowDrag) -> SnowDrag { drag * (100 - tractor.packs) / 100 }

// Second trips start once the whole convoy has passed.
fn snow_drag(leg: Leg, sky: Sky, order: Order, tractor: Tractor, trip: Trip) -> SnowDrag {
  unbroken = leg.snow.drag + sky.drag
  behind_one = packed_by(order[0], unbroken)
  behind_two = packed_by(order[1], behind_one)
  if trip is :second { return packed_by(order[2], behind_two) }
  [unbroken, behind_one, behind_two][position_of(order, tractor)]
}

fn effort(leg: Leg, sky: Sky, order: Order, tractor: Tractor, trip: Trip) -> Effort {
  100 + leg.slope_drag() + snow_drag(leg, sky, order, tractor, trip) * tractor.sinks / 100
}

// The heaviest load that the tractor may pull.
pub fn limit(leg: Leg, sky: Sky, order: Order, tractor: Tractor, trip: Trip) -> Int {
  // It's the largest load that takes no more than the tractor's pull.
  claim result * effort(leg, sky, order, tractor, trip) <= tractor.pull * 100
  claim (result + 1) * effort(leg, sky, order, tractor, trip) > tractor.pull * 100

  tractor.pull * 100 / effort(leg, sky, order, tractor, trip)
}

// The fuel that the tractor burns on a trip. It makes no second trip without a load.
pub fn burn(leg: Leg, sky: Sky, order: Order, tractor: Tractor, trip: Trip, load: Size) -> Size {
  // Nobody drives for free.
  claim if trip is :first or load > 0 { result > 0 }
  claim result == exact_burn(leg, sky, order, tractor, trip, load)

  hauling = drums(leg.km, tractor.weight + load, effort(leg, sky, order, tractor, trip))
  match trip {
    :first => hauling
    :second if load == 0 => 0
    :second =>
      hauling + drums(leg.km, tractor.weight, effort(leg.reversed(), sky, order, tractor, trip))
  }
}

// The same rule for claims to use, whose arithmetic can't overflow.
pub spec fn exact_burn(
  leg: Leg,
  sky: Sky,
  order: Order,
  tractor: Tractor,
  trip: Trip,
  load: Int,
) -> Int {
  there = leg.km * (tractor.weight + load) * effort(leg, sky, order, tractor, trip)
  back = leg.km * tractor.weight * effort(leg.reversed(), sky, order, tractor, trip)
  if trip is :first { return there.ceil_div(175_000) }
  if load == 0 { 0 } else { there.ceil_div(175_000) + back.ceil_div(175_000) }
}

fn drums(km: Distance, weight: Int, going: Effort) -> Int {
  (km * weight * going).ceil_div(100 * weight_km_per_drum)
}

// Whatever the order, a tractor can pull at least as much as it could if it were leading.
pub proof fn a_trail_never_hurts(leg: Leg, sky: Sky, order: Order, leading: Order, trip: Trip) {
  claim limit(leg, sky, order, leading[0], trip) >= limit(leg, sky, leading, leading[0], :first)
}

// And it burns no more than it would leading, with the same load.
pub proof fn a_trail_never_costs_fuel(leg: Leg, sky: Sky, order: Order, leading: Order, load: u32) {
  claim burn(leg, sky, order, leading[0], :first, load)
    <= burn(leg, sky, leading, leading[0], :first, load)
}

// Nothing is gained by hauling more.
pub proof fn weight_never_saves_fuel(
  leg: Leg,
  sky: Sky,
  order: Order,
  tractor: Tractor,
  trip: Trip,
  lighter: Size,
  heavier: Size,
) {
  require lighter <= heavier
  claim exact_burn(leg, sky, order, tractor, trip, lighter)
    <= exact_burn(leg, sky, order, tractor, trip, heavier)
}

// Whatever the order, a tractor never pulls more than its rating on the way south, and worse snow
// or a steeper climb never lets it pull more.
pub proof fn worse_ground_never_helps(
  leg: Leg,
  worse: Leg,
  sky: Sky,
  order: Order,
  tractor: Tractor,
  trip: Trip,
) {
  require worse.snow.drag >= leg.snow.drag, worse.slope_drag() >= leg.slope_drag()
  claim limit(worse, sky, order, tractor, trip) <= limit(leg, sky, order, tractor, trip)
  claim if leg.heading is :south { limit(leg, sky, order, tractor, trip) <= tractor.pull }
}

// Against the same snow on the flat, a slope lowers every limit going south, and raises it going
// home.
pub proof fn only_the_climb_lowers_limits(
  leg: Leg,
  sky: Sky,
  order: Order,
  tractor: Tractor,
  trip: Trip,
) {
  require leg.slope is not :flat

  spec on_slope = limit(leg, sky, order, tractor, trip)
  spec on_flat = limit(Leg { ..leg, slope: :flat }, sky, order, tractor, trip)
  claim if leg.heading is :south { on_slope < on_flat } else { on_slope > on_flat }
}

// A storm never lets a tractor pull more, or burn less.
pub proof fn a_storm_never_helps(leg: Leg, order: Order, tractor: Tractor, trip: Trip, load: Size) {
  claim limit(leg, :storm, order, tractor, trip) <= limit(leg, :calm, order, tractor, trip)
  claim exact_burn(leg, :storm, order, tractor, trip, load)
    >= exact_burn(leg, :calm, order, tractor, trip, load)
}
