import ./samples { boiler, heat_pump, loft, school, school_with, walls }

fn Forecast.uses(self) -> List<Int> { @stages.map(stage => stage.end.use_kwh()) }

test "savings start in their year, and build on earlier work" {
  forecast = school_with([(heat_pump, 2), (walls, 1), (loft, 0)])
  expect forecast.uses() == [100_000, 50_000, 10_000, 10_000]
  expect forecast.stages.map(stage => stage.spent) == [10_000, 30_000, 42_500, 0]
  expect forecast.bookings().map(booking => booking.measure) == [loft, walls, heat_pump]
}

test "heating is sized after its own year's insulation, and not a later year's" {
  expect school_with([(boiler, 1), (walls, 1)]).stages[1].jobs[1].work == :install(0, 50)
  expect school_with([(boiler, 0), (walls, 1)]).stages[0].jobs[0].work == :install(0, 100)
}

test "a small heat pump can't come before the insulation that it relies on" {
  expect school_with([(heat_pump, 0), (walls, 1)]) fails :too_small
}

test "insulation that's booked again is moved, and heating is bought again" {
  expect school_with([(loft, 0), (loft, 2)]).uses() == [125_000, 125_000, 100_000, 100_000]
  expect school_with([(boiler, 0), (boiler, 2)]).bookings().size == 2
}

test "a canceled job leaves no trace" {
  booking = Booking { measure: each(loft, boiler), year: 1 }
  var schedule = Schedule.empty(school(), 4)
  schedule.book(booking)
  schedule.cancel(booking)
  expect schedule == Schedule.empty(school(), 4)
}

test "the score counts fuel, a share of each job and each year on worn-out heating" {
  // That's fuel of 12,500 and then 3 * 10,000, and 3 of the loft's 20 years.
  expect school_with([(loft, 1)]).score
    == Score { worn_out_years: 2, cost_cents: (42_500 + 1500) * 100, job_count: 1 }
  expect school_with([(boiler, 2)]).score
    == Score { cost_cents: (50_000 + 2000) * 100, job_count: 1 }
}

test "insulation that's outlived goes on saving and costing its share, with no job or spending" {
  var building = school(), schedule = Schedule.empty(school(), 4)
  building.insulation[0].life_years = 2
  schedule.book(Booking { measure: loft, year: 0 })
  forecast = Forecast(Frozen.of(building), schedule)
  expect forecast.uses() == [100_000, 100_000, 100_000, 100_000]
  expect forecast.stages.map(stage => stage.spent) == [10_000, 0, 0, 0]

  // Each year has 10,000 of fuel, and half of the loft's cost.
  expect forecast.score == Score { worn_out_years: 2, cost_cents: 4 * 15_000 * 100, job_count: 1 }
}
