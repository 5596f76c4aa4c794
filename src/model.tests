// A slow, plain version of the rules, which tries every plan. It calls none of the planner's code.
import ./decisions { Decisions }
import ./portfolio { Building, Equipment, Portfolio, Year }
import ./schedule { Booking }

pub data Outcome {
  cents: List<Int>,
  kwh: List<Int>,
  fuel: Int = 0,
  worn: Int = 0,
  broken: Int = 0,
  cost: Int = 0,
  jobs: Int = 0,
}

fn nothing(years: Size) -> Outcome {
  Outcome { cents: List.filled(years, 0), kwh: List.filled(years, 0) }
}

fn together(a: Outcome, b: Outcome) -> Outcome {
  Outcome {
    cents: List.filled_by(a.cents.size, year => a.cents[year] + b.cents[year]),
    kwh: List.filled_by(a.kwh.size, year => a.kwh[year] + b.kwh[year]),
    fuel: a.fuel + b.fuel,
    worn: a.worn + b.worn,
    broken: a.broken + b.broken,
    cost: a.cost + b.cost,
    jobs: a.jobs + b.jobs,
  }
}

// The years that new heating lasts. Insulation has none here.
fn years_of_life(building: Building, booking: Booking) -> List<Int> {
  :heating(index) = booking.measure else return []
  List.filled_by(building.heating[index].life_years, age => booking.year + age)
}

pub fn breaks_a_decision(building: Building, bookings: [Booking]) -> Bool {
  decided = decided_bookings(building.decisions)
  taken = bookings
    .filter(booking => decided.has(booking))
    .flat_map(booking => years_of_life(building, booking))
  building.decisions.fixed.any(fixed => not bookings.has(fixed))
    or bookings.any(booking => building.decisions.ruled_out.has(booking.measure))
    or bookings.any(booking => building.decisions.done.has(booking.measure))
    or bookings.any(
      booking => not decided.has(booking)
        and years_of_life(building, booking).any(year => taken.has(year))
    )
}

// What comes of doing these jobs in these years, or none if that can't be done.
pub fn outcome_of(building: Building, bookings: [Booking], years: Size) -> Outcome? {
  if breaks_a_decision(building, bookings) { return none }

  var heat: Int = building.today.heat_kwh, watts = building.today.peak_kw.units
  var equipment = building.today.equipment
  var outcome = Outcome { ..nothing(years), jobs: bookings.size }
  outcome.broken = building.decisions.agreed.count(booking => not bookings.has(booking))
  for year in 0..years {
    for index, offer in building.insulation {
      if not bookings.has(Booking { measure: :insulation(index), year }) { continue }
      if offer.needs_vacancy and not building.vacant_years.has(year) { return none }
      heat = (heat * (10_000 - offer.heat_saving.units) + 9999) / 10_000
      watts = (watts * (10_000 - offer.peak_saving.units) + 9999) / 10_000
      outcome.cents[year] += offer.cost.units
      outcome.cost += offer.cost.units * (years - year) / offer.life_years
    }

    for index, offer in building.heating {
      if not bookings.has(Booking { measure: :heating(index), year }) { continue }
      if offer.needs_vacancy and not building.vacant_years.has(year) { return none }
      var kw = (watts + 999) / 1000
      while kw * 8760 < heat { kw += 1 }
      if offer.max_kw is some(limit) and limit < kw { return none }
      price = offer.fixed_cost.units + offer.cost_per_kw.units * kw
      outcome.cents[year] += price
      is_scrapped = bookings.any(booking => booking.measure is :heating(_) and booking.year > year)
      share = min(price, price * (years - year) / offer.life_years)
      outcome.cost += if is_scrapped { price } else { share }
      equipment = Equipment {
        efficiency: offer.efficiency,
        fuel_price: offer.fuel_price,
        worn_out_from: year + offer.life_years,
      }
    }

    outcome.kwh[year] = (heat * 10_000).ceil_div(equipment.efficiency.units)
    bill = (outcome.kwh[year] * equipment.fuel_price.units + 50) / 100
    outcome.fuel += bill
    outcome.cost += bill
    if equipment.worn_out_from <= year { outcome.worn += 1 }
  }

  outcome
}

// The same for a list of jobs in each building.
pub fn total_of(portfolio: Portfolio, bookings: [List<Booking>]) -> Outcome? {
  var total = nothing(portfolio.years.size)
  for building_index, building in portfolio.buildings {
    outcome = try outcome_of(building.value, bookings[building_index], portfolio.years.size)
    total = together(total, outcome)
  }

  total
}

// All the money that's really paid out, with nothing spread over later years.
pub fn paid_out(outcome: Outcome) -> Int { outcome.cents.sum() + outcome.fuel }

pub fn is_overspent(outcome: Outcome, years: [Year]) -> Bool {
  any at, year in years { outcome.cents[at] > year.budget.units }
}

pub fn excess(outcome: Outcome, years: [Year]) -> Int {
  var total = 0
  for at, year in years {
    if year.target_kwh is some(target) and outcome.kwh[at] > target {
      total += outcome.kwh[at] - target
    }
  }

  total
}

// Worn-out years, agreed jobs that are moved or dropped, kWh over target, cost and jobs.
pub type Rank = (Int, Int, Int, Int, Int)

pub fn merit(outcome: Outcome, years: [Year]) -> Rank {
  (outcome.worn, outcome.broken, excess(outcome, years), outcome.cost, outcome.jobs)
}

// The same, or none if a year is overspent.
pub fn rank(outcome: Outcome, years: [Year]) -> Rank? {
  if is_overspent(outcome, years) { none } else { merit(outcome, years) }
}

fn every_outcome(building: Building, years: Size) -> List<Outcome> {
  // A plan has at most one job from each group.
  var groups = List<List<Booking>>()
  for index in 0..building.insulation.size {
    groups.push(List.filled_by(years, year => Booking { measure: :insulation(index), year }))
  }

  for year in 0..years {
    groups.push(List.filled_by(building.heating.size, index => Booking {
      measure: :heating(index),
      year,
    }))
  }

  var plans: List<List<Booking>> = [[]]
  for group in groups {
    plans += plans.flat_map(bookings => group.map(booking => bookings + [booking]))
  }

  plans.filter_map(bookings => outcome_of(building, bookings, years))
}

pub fn best_rank(portfolio: Portfolio) -> Rank? {
  var totals: List<Outcome> = [nothing(portfolio.years.size)]
  for building in portfolio.buildings {
    outcomes = every_outcome(building.value, portfolio.years.size)
    totals = totals.flat_map(total => outcomes.map(outcome => together(total, outcome)))
    totals.retain(total => rank(total, portfolio.years) is not none)
  }

  totals.filter_map(total => rank(total, portfolio.years)).min()
}

pub fn decided_bookings(decisions: Decisions) -> List<Booking> {
  decisions.fixed + decisions.agreed
}

pub fn bookings_from(
  portfolio: Portfolio,
  choose: fn(Decisions) -> List<Booking>,
) -> List<List<Booking>> {
  portfolio.buildings.map(building => choose(building.decisions))
}

pub fn can_afford(portfolio: Portfolio, bookings: [List<Booking>]) -> Bool {
  total_of(portfolio, bookings) is some(total) and not is_overspent(total, portfolio.years)
}
