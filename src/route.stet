// The ground between the coast and the station. All of it is known before the game starts.
import random

pub const leg_count = 6
pub const route_count = 999

// Camps are numbered from the coast.
pub type Camp = Int where 0 <= it <= leg_count
pub const coast: Camp = 0
pub const station: Camp = leg_count

// How many legs have been driven. The way south comes first, and then the way home.
pub type Stage = Int where 0 <= it <= last_stage
pub const last_stage = 2 * leg_count

pub type RouteNumber = Int where 1 <= it <= route_count
pub type Distance = Int where 1 <= it <= 99

// Drag is in percent, on top of the effort of crossing hard, flat ice.
pub table Snow | drag: Int {
  hard         | 0
  drifted      | 30
  soft         | 60
  deep         | 100
}

// The ice rises toward the station.
pub table Slope | drag_up: Int | drag_down: Int {
  flat          | 0            | 0
  hill          | 20           | -5
  steep         | 70           | -15
}

pub type Heading = south | home

pub data Leg { km: Distance, snow: Snow, slope: Slope, heading: Heading = :south }

pub fn Leg.slope_drag(self) -> Int {
  match @heading {
    :south => @slope.drag_up
    :home => @slope.drag_down
  }
}

pub fn Leg.reversed(self) -> Leg {
  Leg { ..self, heading: if @heading is :south { :home } else { :south } }
}

// `legs[camp]` leads south from that camp.
pub data Route { number: RouteNumber, legs: [Leg; leg_count] }

// Every route has the same distances, snows and slopes in another order. The first leg crosses the
// ice shelf, and is always flat.
pub fn Route.new(number: RouteNumber) -> Route {
  var distances: [Distance; leg_count] = [40, 50, 60, 70, 80, 90]
  var snows: [Snow; leg_count] = [:hard, :drifted, :drifted, :soft, :soft, :deep]
  var slopes: [Slope; leg_count] = [:flat, :flat, :hill, :hill, :steep, :steep]
  var rng = random.new(number)
  rng.shuffle(edit distances)
  rng.shuffle(edit snows)
  rng.shuffle(edit slopes[1..])

  var legs = [Leg { km: distances[0], snow: snows[0], slope: slopes[0] }; leg_count]
  for at in 1..leg_count {
    legs[at] = Leg { km: distances[at], snow: snows[at], slope: slopes[at] }
  }

  Route { number, legs }
}

// Returns the leg that's driven at this stage, or none once the convoy is home.
pub fn Route.leg_at(self, stage: Stage) -> Leg? {
  claim (result is none) == (stage == last_stage)

  // It's the ground between this camp and the next, crossed the way that the convoy is going.
  claim if result is some(leg) {
    (from, to) = (camp_at(stage), camp_at(stage + 1))
    ground = @legs[min(from, to)]
    (to - from).abs() == 1
      and Leg { ..leg, heading: ground.heading } == ground
      and (leg.heading == ground.heading) == (to > from)
  }

  if stage < leg_count { return @legs[stage] }
  if stage < last_stage { return @legs[camp_at(stage + 1)].reversed() }
  none
}

pub fn camp_at(stage: Stage) -> Camp { min(stage, last_stage - stage) }

pub fn camp_name(camp: Camp) -> Text {
  if camp == coast { "Coast" } else if camp == station { "Station" } else { "Camp {camp}" }
}
