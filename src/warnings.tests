import ./samples { boiler, portfolio_of, school, school_with }

test "a target is missed by one kWh, and heating is worn out from its first year too many" {
  var portfolio = portfolio_of([school(), school(), school()], [0, 0, 0, 0])
  for year, target in [375_000, 374_999] { portfolio.years[year].target_kwh = target }
  var plan = Plan(portfolio)
  _ = plan.exchange(0, school_with([(boiler, 2)]))
  _ = plan.exchange(2, school_with([(boiler, 3)]))
  expect warnings(plan) == [
    :missed_target(1, 1),
    :worn_out(1, Period { first: 2, last: 3 }),
    :worn_out(2, Period { first: 2, last: 2 }),
  ]
}

test "two buildings' years on worn-out heating aren't joined" {
  var late = school()
  late.today.equipment.worn_out_from = 3
  var plan = Plan(portfolio_of([school(), late], [0, 0, 0, 0]))
  _ = plan.exchange(0, school_with([(boiler, 3)]))
  expect warnings(plan)
    == [:worn_out(0, Period { first: 2, last: 2 }), :worn_out(1, Period { first: 3, last: 3 })]
}
