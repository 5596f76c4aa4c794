import ./change { Change }
import ./decisions { Decisions }
import ./draw
import ./explore { Reach }
import ./model
import ./portfolio { Amount, Building, Insulation, Measure }
import ./samples {
  all_bookings, boiler, booking_in, decided_school, heat_pump, jobs_of, loft, portfolio_of, school,
  walls,
}
import ./schedule { BuildingBooking }

fn jobs_for(building: Building, budgets: [Amount]) -> List<(Measure, Size)> {
  jobs_of(best_plan(portfolio_of([building], budgets)))
}

test "with plenty of money, insulation comes as soon as it can, and the boiler when it's due" {
  expect jobs_for(school(), [99_000, 99_000, 99_000, 99_000])
    == [(loft, 0), (walls, 1), (boiler, 2)]
}

test "a job fits a budget that's exactly its cost, and not one that's a cent less" {
  expect jobs_for(school(), [10_000]) == [(loft, 0)]
  expect jobs_for(school(), [9999.99]) == []
}

test "insulation is done if only the smaller boiler is affordable, even though it doesn't pay" {
  var building = school()
  for edit insulation in building.insulation { insulation.life_years = 1 }
  expect jobs_for(building, [0, 30_000, 15_000]) == [(boiler, 2)]

  building.heating[0].cost_per_kw = 300
  expect jobs_for(building, [0, 30_000, 20_000]) == [(walls, 1), (boiler, 2)]
}

// These walls save no fuel, and can only be done in year 1. They take 5,000 off the boiler.
test "insulation that's done long before the plan's last boiler only pays in a longer plan" {
  var building = school()
  building.today.equipment.worn_out_from = 7
  building.insulation = [Insulation { ..building.insulation[1], cost: 4000, heat_saving: 0 }]
  building.heating.truncate(1)
  expect jobs_for(building, List.filled(8, Amount(99_000))) == [(boiler, 7)]
  expect jobs_for(building, List.filled(15, Amount(99_000))) == [(:insulation(0), 1), (boiler, 7)]
}

test "thirty heat pumps each get the five measures that they need in order to fit" {
  set_time_limit(120s)
  var building = school()
  (building.insulation[0].peak_saving, building.insulation[0].life_years) = (15, 1)
  building.insulation = List.filled(5, building.insulation[0])
  building.heating = [building.heating[1]]
  plan = best_plan(portfolio_of(List.filled(30, building), List.filled(3, Amount(9_000_000))))
  expect plan.score().worn_out_years == 0
}

test "worn-out heating comes before a job that pays" {
  expect jobs_for(school(), [0, 0, 15_000]) == [(boiler, 2)]
}

test "a boiler is replaced early if its own year has no money" {
  expect jobs_for(school(), [0, 15_000, 0]) == [(boiler, 1)]
}

test "heating that wears out during the plan is replaced again" {
  var building = Building { ..school(), insulation: [] }
  building.heating[0].life_years = 2
  expect jobs_for(building, List.filled(6, Amount(15_000))) == [(boiler, 2), (boiler, 4)]
}

test "a target brings in a job that doesn't pay" {
  var portfolio = portfolio_of([school()], [99_000, 99_000, 99_000])
  portfolio.years[2].target_kwh = 20_000
  expect jobs_of(best_plan(portfolio)) == [(loft, 0), (walls, 1), (heat_pump, 2)]
}

test "a job that's free and does nothing isn't planned" {
  var building = school()
  edit free = building.insulation[0]
  (free.cost, free.heat_saving, free.peak_saving) = (0, 0, 0)
  expect jobs_for(building, [0]) == []
}

test "there may be nothing to plan" {
  expect best_plan(portfolio_of([], [100])).spent == [0]
  expect jobs_for(school(), []) == []
  expect jobs_for(Building { ..school(), insulation: [], heating: [] }, [100]) == []
}

test "a fixed job is done in its year, though it would be better in another" {
  building = decided_school(Decisions { fixed: [booking_in(2, loft)] })
  expect jobs_for(building, [99_000, 99_000, 99_000]) == [(walls, 1), (loft, 2), (boiler, 2)]

  // It keeps its place even if worn-out heating needs the money.
  expect jobs_for(building, [0, 0, 15_000]) == [(loft, 2)]
}

test "a measure that's ruled out isn't planned, even to replace worn-out heating" {
  building = decided_school(Decisions { ruled_out: [walls, boiler] })
  expect jobs_for(building, [99_000, 99_000, 99_000]) == [(loft, 0)]
}

test "past insulation isn't done again, even so that heating would fit" {
  building = decided_school(Decisions { done: [walls], ruled_out: [boiler] })
  expect jobs_for(building, [99_000, 99_000, 99_000]) == [(loft, 0)]
}

test "an agreed job is kept if it fits, and otherwise moved or dropped" {
  building = decided_school(Decisions { agreed: [booking_in(1, loft)], ruled_out: [walls] })
  expect jobs_for(building, [10_000, 10_000]) == [(loft, 1)]
  expect jobs_for(building, [10_000, 9999.99]) == [(loft, 0)]
  expect jobs_for(building, [0, 9999.99]) == []
}

test "an agreed job gives way to worn-out heating, but not to a target" {
  building = decided_school(Decisions { agreed: [booking_in(2, loft)] })
  expect jobs_for(building, [0, 0, 15_000]) == [(boiler, 2)]

  var portfolio =
    portfolio_of([decided_school(Decisions { agreed: [booking_in(1, loft)] })], [0, 30_000])
  portfolio.years[1].target_kwh = 70_000
  expect jobs_of(best_plan(portfolio)) == [(loft, 1)]
}

// Year 1's money buys either the walls that are agreed for building 1, or all twenty lofts, which
// save far more.
fn walls_against_lofts() -> Portfolio {
  var building = Building { ..school(), heating: [] }
  (building.insulation[0].cost, building.insulation[1].cost) = (100, 2000)
  var buildings = List.filled(20, building)
  buildings[1].decisions.agreed = [booking_in(1, walls)]
  portfolio_of(buildings, [0, 2000])
}

test "a large agreed job gets its money back from many small new ones" {
  portfolio = walls_against_lofts()
  var start = Plan(portfolio), rng = random.new(each(0..5))
  for building_index in 0..20 {
    start = Change { building_index, book: booking_in(1, loft) }.applied_to(start)
  }

  expect start.spent == [0, 2000] and start.broken_agreements() == 1

  // A whole search would give the walls their money before any loft had it, so this is one walk.
  plan = explore(start, 100, each(Reach.all), edit rng)
  expect jobs_of(plan, 1) == [(walls, 1)] and plan.score().job_count == 1
}

test "a large agreed job is kept when others can't be, whether or not the search starts from it" {
  // Walls in year 0 have lost their vacant year. Two lofts then overspend it, even if one goes.
  (lost, building_indexes, jobs_at_start): (Measure, List<Size>, Int) =
    each((walls, [0], 1), (loft, [0, 2], 0))
  var portfolio = walls_against_lofts()
  for building_index in building_indexes {
    portfolio.buildings[building_index].edit_value(each => {
      each.decisions.agreed = [booking_in(0, lost)]
    })
  }

  expect starting_plan(portfolio).score().job_count == jobs_at_start
  plan = search(portfolio, each(0..5), Effort(100))
  expect jobs_of(plan, 1) == [(walls, 1)] and plan.score().job_count == 1
}

test "no boiler is bought a year before the one that was decided on" {
  (later, budgets) = ([booking_in(3, boiler)], List.filled(4, Amount(15_000)))
  var building = Building { ..decided_school(Decisions { agreed: later }), insulation: [] }
  expect jobs_for(building, budgets) == [(boiler, 2)]

  building.decisions = Decisions { fixed: later }
  expect jobs_for(building, budgets) == [(boiler, 3)]

  // One that lasts a year fills the gap exactly.
  building.heating[0].life_years = 1
  expect jobs_for(building, budgets) == [(boiler, 2), (boiler, 3)]
}

test "kept heating is only replaced once it has worn out, unless that was agreed too" {
  var building = Building {
    ..decided_school(Decisions { fixed: [booking_in(1, boiler)] }),
    insulation: [],
  }

  building.heating[0].life_years = 2
  expect jobs_for(building, [0, 15_000, 15_000, 15_000]) == [(boiler, 1), (boiler, 3)]
  expect jobs_for(building, [0, 15_000, 15_000, 0]) == [(boiler, 1)]

  building.decisions.agreed = [booking_in(2, boiler)]
  expect jobs_for(building, [0, 15_000, 15_000, 15_000]) == [(boiler, 1), (boiler, 2)]
}

// Works the plan's jobs through the model, checks the plan's totals, and returns the model's rank.
fn rank_by_model(plan: Plan, portfolio: Portfolio) -> model.Rank? {
  total = try model.total_of(portfolio, all_bookings(plan))
  expect plan.spent.map(spent => spent.units) == total.cents and plan.use_kwh == total.kwh
  expect plan.score().cost_cents == total.cost and plan.score().worn_out_years == total.worn
  expect plan.score().broken_agreements == total.broken
  model.rank(total, portfolio.years)
}

fn expect_best_plan(portfolio: Portfolio) {
  rank = rank_by_model(best_plan(portfolio), portfolio)
  expect rank is not none and rank == model.best_rank(portfolio)
}

test "a small portfolio gets the best plan that there is" {
  set_time_limit(120s)
  (building_count, year_count) = each((1, 5), (2, 3), (3, 2))
  expect_best_plan(draw.random_portfolio(each(0..20), building_count, year_count))
}

test "so does a small portfolio with decisions" {
  set_time_limit(120s)
  ((building_count, year_count), seed) = (each((1, 5), (2, 3), (3, 2)), each(0..20))
  portfolio = draw.random_portfolio(seed, building_count, year_count)
  expect_best_plan(draw.with_decisions(portfolio, seed))
}

test "portfolios that a shorter search got wrong" {
  (seed, building_count, year_count) = each((97, 1, 5), (27, 3, 2), (644, 3, 2), (933, 3, 2))
  expect_best_plan(draw.random_portfolio(seed, building_count, year_count))
}

// The walk is a tenth of its usual length, which stands in for a larger portfolio.
test "no heating is left worn out if half of each budget could replace it all" {
  set_time_limit(120s)
  (building_count, year_count) = each((3, 8), (8, 5), (15, 3))
  seed = each(0..5)
  portfolio = draw.well_funded_portfolio(seed, building_count, year_count)
  expect rank_by_model(search(portfolio, seed, Effort(200)), portfolio) is some((0, _, _, _, _))
}

// Makes the plan's jobs the agreed ones, in the buildings that pass a test.
fn approve(edit portfolio: Portfolio, plan: Plan, is_included: fn(Building) -> Bool) {
  for building_index, edit building in portfolio.buildings {
    if not is_included(building.value) { continue }
    building.edit_value(each => {
      each.decisions.agreed = plan.forecasts[building_index].bookings()
    })
  }
}

// This is one search of the four, with the least effort that they ever have.
test "sound houses never cost a hall its heating, even if their jobs were agreed" (
  seed: u32,
  halls: draw.HallCount,
  houses: draw.BuildingCount,
) {
  set_time_limit(120s)
  var portfolio = draw.crowded_portfolio(seed, halls, houses)
  if each(false, true) {
    (approved, last_year) = (search(portfolio, seed, Effort(2)), portfolio.years.size - 1)
    approve(edit portfolio, approved, building => not building.today.is_worn_out(last_year))
  }

  expect rank_by_model(search(portfolio, seed, Effort(2000)), portfolio) is some((0, _, _, _, _))
}

fn expect_every_job_worthwhile(plan: Plan, portfolio: Portfolio) {
  rank = rank_by_model(plan, portfolio) else panic("the model refuses the plan")
  for building_index, bookings in all_bookings(plan) {
    for dropped in 0..bookings.size {
      var fewer = all_bookings(plan)
      _ = fewer[building_index].remove(dropped)
      total = model.total_of(portfolio, fewer) else continue
      if model.rank(total, portfolio.years) is some(without) { expect without > rank }
    }
  }
}

test "any plan keeps to the budgets, and would be worse without any one of its jobs" (seed: u32) {
  set_time_limit(120s)
  portfolio = draw.random_portfolio(seed, 4, 5)
  expect_every_job_worthwhile(best_plan(portfolio), portfolio)
}

// The walk is short, so that `settle` is left with work to do.
test "so does a hasty plan for up to thirty odd buildings" (
  seed: u32,
  buildings: draw.BuildingCount,
  years: draw.YearCount,
) {
  set_time_limit(120s)
  var portfolio = draw.odd_portfolio(seed, buildings, years)
  if each(false, true) { portfolio = draw.with_decisions(portfolio, seed) }
  expect_every_job_worthwhile(search(portfolio, seed, Effort(5)), portfolio)
}

test "an approved plan that still fits is kept, unless that would leave more heating worn out" (
  seed: u32,
  buildings: draw.BuildingCount,
  years: draw.YearCount,
) {
  set_time_limit(120s)
  var portfolio = draw.odd_portfolio(seed, buildings, years)
  approved = search(portfolio, seed, Effort(2))
  approve(edit portfolio, approved, _ => true)
  for edit year in portfolio.years { year.budget += 100 }

  revised = search(portfolio, seed + 1, Effort(2))
  expect revised.score().worn_out_years < approved.score().worn_out_years
    or every building_index, bookings in all_bookings(approved) {
      bookings.all(booking => revised.forecasts[building_index].bookings().has(booking))
    }
}

// The model's worn-out years and broken agreements for the decided jobs less these, if they fit.
fn concerns_without(portfolio: Portfolio, is_dropped: fn(BuildingBooking) -> Bool) -> (Int, Int)? {
  bookings = List.filled_by(
    portfolio.buildings.size,
    building_index => model.decided_bookings(portfolio.buildings[building_index].decisions)
      .filter(booking => not is_dropped(BuildingBooking { building_index, booking })),
  )
  rank = try model.rank(try model.total_of(portfolio, bookings), portfolio.years)
  (rank.0, rank.1)
}

test "when vacant years or money are lost, no more agreed jobs change than would have to go" (
  seed: u32,
  buildings: draw.BuildingCount,
  years: draw.YearCount,
) {
  set_time_limit(120s)
  var portfolio = draw.odd_portfolio(seed, buildings, years), rng = random.new(seed)
  approved = search(portfolio, seed, Effort(2))
  approve(edit portfolio, approved, _ => true)
  loses_vacancy = each(true, false)
  if loses_vacancy {
    for edit building in portfolio.buildings {
      if rng.chance(0.5) {
        building.edit_value(each => { each.vacant_years = Set() })
      }
    }
  } else {
    year = rng.below(years)
    portfolio.years[year].budget = Amount.units(approved.spent[year].units * 9 / 10)
  }

  score = search(portfolio, seed + 1, Effort(2)).score()
  var limits: List<(Int, Int)?> = [
    concerns_without(portfolio, each => {
      building = portfolio.buildings[each.building_index].value
      building.needs_vacancy(each.booking.measure)
        and not building.vacant_years.has(each.booking.year)
    }),
  ]

  for building_index, building in portfolio.buildings {
    for booking in building.decisions.agreed {
      dropped = BuildingBooking { building_index, booking }
      limits.push(concerns_without(portfolio, each => each == dropped))
    }
  }

  for limit in limits {
    expect (score.worn_out_years, score.broken_agreements) <= (limit else continue)
  }
}
