import ./portfolio { Amount, Portfolio }
import ./samples { boiler, heat_pump, loft, portfolio_of, school, walls }
import ./search { best_plan }

fn purposes(portfolio: Portfolio) -> List<Purpose> {
  var plan = best_plan(portfolio)
  bookings = plan.forecasts[0].bookings()
  bookings.map(booking => purpose(edit plan, 0, booking))
}

test "a job pays, replaces old heating or is for the target" {
  var portfolio = portfolio_of([school()], [99_000, 99_000, 99_000])
  expect purposes(portfolio) == [:pays, :pays, :replacement]

  portfolio.years.truncate(2)
  portfolio.years[1].target_kwh = 20_000
  expect purposes(portfolio) == [:pays, :pays, :target]
}

test "insulation can be there so that heating fits its budget, or its largest size" {
  var building = school()
  for edit insulation in building.insulation { insulation.payback_years = 1 }
  if each(true, false) {
    building.heating[0].cost_per_kw = 300
  } else {
    building.heating[0].max_kw = 50
  }

  expect purposes(portfolio_of([building], [0, 30_000, 20_000])) == [:smaller_heating, :replacement]
}

fn omission_from_school(measure: Measure, budgets: [Amount]) -> Omission {
  var plan = best_plan(portfolio_of([school()], budgets))
  omission(edit plan, 0, measure)
}

test omission_from_school {
  walls, [99_000]                     => :never_vacant
  heat_pump, [99_000]                 => :too_small
  boiler, [99_000]                    => :does_not_pay
  boiler, [0]                         => :does_not_pay
  heat_pump, [99_000, 99_000, 99_000] => :other_heating
  walls, [99_000, 29_999.99]          => :no_budget
  boiler, [0, 0, 0]                   => :no_budget
}
