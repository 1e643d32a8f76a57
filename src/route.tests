test "every route has the same ground in some order, and starts on the flat" {
  for number in 1..=route_count {
    legs = Route.new(number).legs
    expect legs.map(leg => Int(leg.km)).sorted() == [40, 50, 60, 70, 80, 90]
    expect legs.map(leg => leg.snow.drag).sorted() == [0, 30, 30, 60, 60, 100]
    expect legs.map(leg => leg.slope_drag()).sorted() == [0, 0, 20, 20, 70, 70]
    expect legs[0].slope is :flat
  }
}

test "a route's number decides its ground" {
  expect Route.new(7) == Route.new(7)
  expect Route.new(7).legs != Route.new(8).legs
}

test "the way home crosses the same legs backward" (number: RouteNumber) {
  route = Route.new(number)
  for stage in 0..6 {
    expect route.leg_at(stage) == route.legs[stage]
    expect route.leg_at(11 - stage) == Leg { ..route.legs[stage], heading: :home }
  }

  expect route.leg_at(12) is none
}

test "the convoy turns around at the station" {
  expect List.filled_by(13, stage => Int(camp_at(stage))) == [0, 1, 2, 3, 4, 5, 6, 5, 4, 3, 2, 1, 0]
  expect camp_name(0) == "Coast" and camp_name(3) == "Camp 3" and camp_name(6) == "Station"
}
