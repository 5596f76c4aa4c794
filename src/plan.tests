import ./samples { boiler, loft, portfolio_of, school, school_with }

test "buildings share a year's budget, down to the cent" {
  var plan = Plan(portfolio_of([school(), school()], [20_000, 19_999.99, 0, 0]))
  for building_index in 0..2 { _ = plan.exchange(building_index, school_with([(loft, 0)])) }
  expect plan.spent == [20_000, 0, 0, 0] and plan.overspent_year() is none

  // What the first year leaves unspent doesn't carry over.
  for building_index in 0..2 { _ = plan.exchange(building_index, school_with([(loft, 1)])) }
  expect plan.overspent_year() == 1
  expect plan.use_kwh == [250_000, 200_000, 200_000, 200_000]
}

test "a year under its target doesn't make up for one that's over" {
  var portfolio = portfolio_of([school()], [0, 0, 0, 0])
  for year, target in [200_000, 125_000, 124_999] { portfolio.years[year].target_kwh = target }
  plan = Plan(portfolio)
  expect List.filled_by(4, year => plan.excess_kwh(year)) == [0, 0, 1, 0]
  expect plan.score().excess_kwh == 1
}

test "exchanging a forecast back restores the totals" {
  idle = Plan(portfolio_of([school(), school()], [0, 0, 0, 0]))
  var plan = copy idle
  previous = plan.exchange(1, school_with([(loft, 0), (boiler, 2)]))
  expect plan.score().worn_out_years == 2 and plan.score().job_count == 2

  _ = plan.exchange(1, previous)
  expect plan.score() == idle.score() and plan.spent == idle.spent and plan.use_kwh == idle.use_kwh
}
