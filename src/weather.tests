// The lengths of the first spells, which begin with a calm one.
fn spells(number: RouteNumber) -> List<Int> {
  var lengths: List<Int> = [0], sky = Sky.calm
  for day in 1..=150 {
    if sky_on(number, day) != sky { lengths.push(0) }
    sky = sky_on(number, day)
    lengths[lengths.size - 1] += 1
  }

  lengths[..20]
}

test "4 to 8 calm days and 1 to 3 of storm take turns, in varying lengths, on every route" {
  var calms = Set<Int>(), storms = Set<Int>(), climates = Set<List<Int>>()
  for number in 1..=route.route_count {
    lengths = spells(number)
    for at, days in lengths {
      if at % 2 == 0 { calms.add(days) } else { storms.add(days) }
    }

    expect lengths[2..] != lengths[..18]
    climates.add(lengths)
  }

  expect calms == Set.of([4, 5, 6, 7, 8]) and storms == Set.of([1, 2, 3])
  expect climates.size == route.route_count
}

test "the storms never stop coming" {
  expect List.filled_by(9, ahead => sky_on(7, 100_000 + ahead)).has(:storm)
}

test "a route's weather is the same whenever it's played" {
  expect spells(1)[..8] == [5, 3, 8, 1, 6, 3, 4, 3]
}

test "each day turns out as it was forecast" (number: RouteNumber, days_gone: u8) {
  today = 1 + Int(days_gone)
  for ahead, sky in forecast(number, today) { expect forecast(number, today + ahead)[0] == sky }
}
