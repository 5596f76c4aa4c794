// A slow, plain version of the rules, which tries every plan. It calls none of the planner's code.
import random { Rng }
import ./decisions { Decisions }
import ./portfolio {
  Building, Condition, Equipment, Heating, Insulation, Kw, Measure, Money, Percent, Portfolio, Rate,
  Year,
}
import ./schedule { Booking }

pub data Outcome {
  cents: List<Int>,
  kwh: List<Int>,
  fuel: Int = 0,
  worn: Int = 0,
  broken: Int = 0,
  cost: Int = 0,
  jobs: Int = 0,
}

fn nothing(years: Size) -> Outcome {
  Outcome { cents: List.filled(years, 0), kwh: List.filled(years, 0) }
}

fn together(a: Outcome, b: Outcome) -> Outcome {
  Outcome {
    cents: List.filled_by(a.cents.size, year => a.cents[year] + b.cents[year]),
    kwh: List.filled_by(a.kwh.size, year => a.kwh[year] + b.kwh[year]),
    fuel: a.fuel + b.fuel,
    worn: a.worn + b.worn,
    broken: a.broken + b.broken,
    cost: a.cost + b.cost,
    jobs: a.jobs + b.jobs,
  }
}

pub fn has_job(bookings: [Booking], job: (Measure, Size)) -> Bool {
  bookings.any(booking => (booking.measure, booking.year) == job)
}

// The years that new heating lasts. Insulation has none here.
fn years_of_life(building: Building, job: (Measure, Size)) -> List<Int> {
  :heating(index) = job.0 else return []
  List.filled_by(building.heating[index].life_years, age => job.1 + age)
}

pub fn breaks_a_decision(building: Building, jobs: [(Measure, Size)]) -> Bool {
  decided = decided_jobs(building.decisions)
  taken = jobs.filter(job => has_job(decided, job)).flat_map(job => years_of_life(building, job))
  building.decisions.fixed.any(fixed => not jobs.has((fixed.measure, fixed.year)))
    or jobs.any(job => building.decisions.ruled_out.has(job.0))
    or jobs.any(job => building.decisions.done.has(job.0))
    or jobs.any(
      job => not has_job(decided, job) and years_of_life(building, job).any(year => taken.has(year))
    )
}

// What comes of doing these jobs in these years, or none if that can't be done.
fn outcome_of(building: Building, jobs: [(Measure, Size)], years: Size) -> Outcome? {
  if breaks_a_decision(building, jobs) { return none }

  var heat: Int = building.today.heat_kwh, watts = building.today.peak_kw.units
  var equipment = building.today.equipment, outcome = Outcome { ..nothing(years), jobs: jobs.size }
  outcome.broken = building.decisions.agreed.count(job => not jobs.has((job.measure, job.year)))
  for year in 0..years {
    for index, offer in building.insulation {
      if not jobs.has((:insulation(index), year)) { continue }
      if offer.needs_vacancy and not building.vacant_years.has(year) { return none }
      heat = (heat * (10_000 - offer.heat_saving.units) + 9999) / 10_000
      watts = (watts * (10_000 - offer.peak_saving.units) + 9999) / 10_000
      outcome.cents[year] += offer.cost.units
      outcome.cost += offer.cost.units * (years - year) / offer.life_years
    }

    for index, offer in building.heating {
      if not jobs.has((:heating(index), year)) { continue }
      if offer.needs_vacancy and not building.vacant_years.has(year) { return none }
      var kw = (watts + 999) / 1000
      while kw * 8760 < heat { kw += 1 }
      if offer.max_kw is some(limit) and limit < kw { return none }
      price = offer.fixed_cost.units + offer.cost_per_kw.units * kw
      outcome.cents[year] += price
      is_scrapped = jobs.any(job => job.0 is :heating(_) and job.1 > year)
      share = min(price, price * (years - year) / offer.life_years)
      outcome.cost += if is_scrapped { price } else { share }
      equipment = Equipment {
        efficiency: offer.efficiency,
        fuel_price: offer.fuel_price,
        worn_out_from: year + offer.life_years,
      }
    }

    outcome.kwh[year] = (heat * 10_000).ceil_div(equipment.efficiency.units)
    bill = (outcome.kwh[year] * equipment.fuel_price.units + 50) / 100
    outcome.fuel += bill
    outcome.cost += bill
    if equipment.worn_out_from <= year { outcome.worn += 1 }
  }

  outcome
}

// The same for a list of jobs in each building.
pub fn total_of(portfolio: Portfolio, jobs: [List<(Measure, Size)>]) -> Outcome? {
  var total = nothing(portfolio.years.size)
  for at, building in portfolio.buildings {
    total = together(total, try outcome_of(building.value, jobs[at], portfolio.years.size))
  }

  total
}

// All the money that's really paid out, with nothing spread over later years.
pub fn paid_out(outcome: Outcome) -> Int { outcome.cents.sum() + outcome.fuel }

pub fn is_overspent(outcome: Outcome, years: [Year]) -> Bool {
  any at, year in years { outcome.cents[at] > year.budget.units }
}

pub fn excess(outcome: Outcome, years: [Year]) -> Int {
  var total = 0
  for at, year in years {
    if year.target_kwh is some(target) and outcome.kwh[at] > target {
      total += outcome.kwh[at] - target
    }
  }

  total
}

// Worn-out years, agreed jobs that are moved or dropped, kWh over target, cost and jobs.
pub type Rank = (Int, Int, Int, Int, Int)

pub fn merit(outcome: Outcome, years: [Year]) -> Rank {
  (outcome.worn, outcome.broken, excess(outcome, years), outcome.cost, outcome.jobs)
}

// The same, or none if a year is overspent.
pub fn rank(outcome: Outcome, years: [Year]) -> Rank? {
  if is_overspent(outcome, years) { none } else { merit(outcome, years) }
}

fn every_outcome(building: Building, years: Size) -> List<Outcome> {
  // A plan has at most one job from each group.
  var groups = List<List<(Measure, Size)>>()
  for index in 0..building.insulation.size {
    groups.push(List.filled_by(years, year => (Measure.insulation(index), Size(year))))
  }

  for year in 0..years {
    groups.push(
      List.filled_by(building.heating.size, index => (Measure.heating(index), Size(year)))
    )
  }

  var plans: List<List<(Measure, Size)>> = [[]]
  for group in groups {
    plans += plans.flat_map(jobs => group.map(job => jobs + [job]))
  }

  plans.filter_map(jobs => outcome_of(building, jobs, years))
}

pub fn best_rank(portfolio: Portfolio) -> Rank? {
  var totals: List<Outcome> = [nothing(portfolio.years.size)]
  for building in portfolio.buildings {
    outcomes = every_outcome(building.value, portfolio.years.size)
    totals = totals.flat_map(total => outcomes.map(outcome => together(total, outcome)))
    totals.retain(total => rank(total, portfolio.years) is not none)
  }

  totals.filter_map(total => rank(total, portfolio.years)).min()
}

fn random_building(edit rng: Rng, years: Size) -> Building {
  Building {
    name: "Any",
    today: Condition {
      heat_kwh: rng.between(50_000, 200_000),
      peak_kw: Kw.units(rng.between(30_000, 100_000)),
      equipment: Equipment {
        efficiency: Percent(rng.between(65, 95)),
        fuel_price: 0.08,
        worn_out_from: rng.between(-1, years + 2),
      },
    },
    vacant_years: Set.of([rng.below(years + 1)]),
    insulation: List.filled_by(2, _ => Insulation {
      name: "Insulation",
      cost: Money.units(rng.below(3_000_000)),
      heat_saving: Percent.units(rng.below(4000)),
      peak_saving: Percent.units(rng.below(4000)),
      life_years: rng.between(1, 30),
      needs_vacancy: rng.chance(0.3),
    }),
    heating: List.filled_by(2, kind => Heating {
      name: "Heating",
      fixed_cost: Money.units(rng.below(1_000_000)),
      cost_per_kw: Money.units(rng.below(20_000) + kind * 30_000),
      max_kw: if rng.chance(0.4) { Size(rng.between(20, 80)) } else { none },
      efficiency: Percent(rng.between(80, 98) + kind * 220),
      fuel_price: Rate.units(800 + kind * rng.below(2500)),
      life_years: if rng.chance(0.2) { rng.between(1, 2) } else { 20 },
      needs_vacancy: rng.chance(0.2),
    }),
  }
}

// Budgets are tight, and some targets are out of reach.
pub fn random_portfolio(seed: Int, building_count: Size, year_count: Size) -> Portfolio {
  var rng = random.new(seed)
  buildings = List.filled_by(building_count, _ => Frozen.of(random_building(edit rng, year_count)))
  years = List.filled_by(year_count, at => Year {
    number: 2027 + at,
    budget: Money.units(rng.below(8_000_000 * building_count / year_count)),
    target_kwh: if rng.chance(0.4) {
      Size(rng.between(50_000, 150_000) * building_count)
    } else {
      none
    },
  })

  Portfolio { years, buildings }
}

// Here a job may be free or useless, a saving total, and new heating short-lived or wasteful.
fn odd_building(edit rng: Rng, name: Str, years: Size) -> Building {
  var building = Building { ..random_building(edit rng, years), name }
  for index, edit offer in building.insulation {
    offer.name = "Insulation {index}"
    if rng.chance(0.1) { offer.cost = 0 }
    if rng.chance(0.2) { offer.heat_saving = Percent(rng.below(3) * 50) }
    if rng.chance(0.4) { offer.peak_saving = Percent(rng.between(5, 10) * 10) }
    if rng.chance(0.4) { offer.life_years = 1 }
  }

  for index, edit offer in building.heating {
    offer.name = "Heating {index}"
    if rng.chance(0.3) {
      (offer.efficiency, offer.fuel_price) = (Percent(rng.between(40, 80)), 0.01)
    }

    if rng.chance(0.3) { offer.life_years = rng.between(1, 3) }
  }

  building.insulation.truncate(rng.between(0, 5))
  building.heating.truncate(rng.between(0, 5))
  building
}

pub type BuildingCount = Int where 1 <= it <= 30
pub type YearCount = Int where 1 <= it <= 10

// Like random_portfolio, with odd buildings, and some years that have no money at all.
pub fn odd_portfolio(seed: Int, building_count: Size, year_count: Size) -> Portfolio {
  var rng = random.new(seed), years = random_portfolio(seed, building_count, year_count).years
  for edit year in years {
    if rng.chance(0.2) { year.budget = 0 }
  }

  buildings = List.filled_by(
    building_count,
    at => Frozen.of(odd_building(edit rng, "Building {at}", year_count)),
  )
  Portfolio { years, buildings }
}

// A building, and jobs that replace its heating in time. The heating on offer is only just large
// enough after that insulation, little of which pays.
fn rescued_building(edit rng: Rng, years: Size) -> (Building, List<(Measure, Size)>) {
  var building = random_building(edit rng, years)
  due = rng.below(years)
  building.today.equipment.worn_out_from = due
  building.vacant_years = Set.of([rng.between(0, due)])
  building.insulation = List.filled_by(rng.between(2, 8), _ => Insulation {
    name: "Insulation",
    cost: Money(rng.between(5000, 30_000)),
    heat_saving: Percent(rng.between(0, 10)),
    peak_saving: Percent(rng.between(5, 20)),
    life_years: rng.between(1, 15),
    needs_vacancy: rng.chance(0.3),
  })

  var jobs: List<(Measure, Size)> = [(:heating(0), due)]
  for index, offer in building.insulation {
    year = if offer.needs_vacancy { building.vacant_years.keys()[0] } else { rng.between(0, due) }
    if rng.chance(0.8) { jobs.push((:insulation(index), year)) }
  }

  building.heating = [Heating { ..building.heating[1], life_years: 20, needs_vacancy: false }]
  for max_kw in 0..=100 {
    building.heating[0].max_kw = max_kw
    if outcome_of(building, jobs, years) is not none { return (building, jobs) }
  }

  panic("no drawn peak is above 100 kW")
}

// Each year has twice the money that a plan with no worn-out heating needs in it.
pub fn rescuable_portfolio(seed: Int, building_count: Size, year_count: Size) -> Portfolio {
  var rng = random.new(seed), portfolio = random_portfolio(seed, building_count, year_count)
  rescues = List.filled_by(building_count, _ => rescued_building(edit rng, year_count))
  portfolio.buildings = rescues.map(rescue => Frozen.of(rescue.0))
  known = total_of(portfolio, rescues.map(rescue => rescue.1)) else panic("each job is possible")
  expect known.worn == 0
  for at, edit year in portfolio.years { year.budget = Money.units(2 * known.cents[at]) }

  portfolio
}

// A hall, and jobs that replace its heating as it wears out in year `due`. The insulation takes
// most of the budget in each year from `first`, and the heating only just fits one after all of it.
fn dear_hall(
  edit rng: Rng,
  first: Size,
  due: Size,
  budget: Int,
) -> (Building, List<(Measure, Size)>) {
  var hall = Building { ..random_building(edit rng, due), insulation: [] }
  var jobs: List<(Measure, Size)> = [(:heating(0), due)], watts = rng.between(150_000, 400_000)
  (hall.today.peak_kw, hall.today.equipment.worn_out_from) = (Kw.units(watts), due)
  for year in first..due {
    count = rng.between(1, 2)
    for _ in 0..count {
      percent = rng.between(8, 20)
      watts = (watts * (100 - percent)).ceil_div(100)
      jobs.push((:insulation(hall.insulation.size), year))
      hall.insulation.push(Insulation {
        name: "Insulation",
        cost: Money(rng.between(budget * 7 / 10, budget) / count),
        heat_saving: Percent(rng.between(0, percent)),
        peak_saving: Percent(percent),
        life_years: 25,
      })
    }
  }

  hall.heating = [
    Heating {
      name: "Heating",
      fixed_cost: 0,
      cost_per_kw: Money(budget / watts.ceil_div(1000)),
      efficiency: 320,
      fuel_price: 0.26,
      life_years: 30,
    },
  ]

  (hall, jobs)
}

pub type HallCount = Int where 1 <= it <= 3

// Halls whose heating can all be replaced in time, in no order among houses whose heating is sound.
pub fn crowded_portfolio(seed: Int, hall_count: Size, house_count: Size) -> Portfolio {
  var rng = random.new(seed), year_count = 0, known = List<(Building, List<(Measure, Size)>)>()
  budget = rng.between(50_000, 200_000)
  for _ in 0..hall_count {
    due = year_count + rng.between(2, 3)
    known.push(dear_hall(edit rng, year_count, due, budget))
    year_count = due + rng.between(1, 2)
  }

  for _ in 0..house_count {
    var house = random_building(edit rng, year_count)
    house.today.equipment.worn_out_from = year_count
    known.push((house, []))
  }

  rng.shuffle(edit known)
  var portfolio = random_portfolio(seed, known.size, year_count)
  portfolio.buildings = known.map(each => Frozen.of(each.0))
  has_targets = rng.chance(0.5)
  for edit year in portfolio.years {
    year.budget = Money(budget)
    if not has_targets { year.target_kwh = none }
  }

  total = total_of(portfolio, known.map(each => each.1)) else panic("each job is possible")
  expect rank(total, portfolio.years) is some((0, _, _, _, _))
  portfolio
}

// Draws decisions that wouldn't be refused, with no thought for whether they're wise.
pub fn with_decisions(take portfolio: Portfolio, seed: Int) -> Portfolio {
  var rng = random.new(seed)
  for at in 0..portfolio.buildings.size {
    measures = portfolio.buildings[at].value.measures()
    for _ in 0..rng.between(0, 4) {
      measure = rng.choice(measures) else continue
      job = Booking { measure, year: rng.below(portfolio.years.size) }
      var decisions = portfolio.buildings[at].decisions, decided = copy portfolio
      if (decisions.ruled_out + decisions.done).has(measure) or clashes(job, decisions) { continue }

      if rng.chance(0.5) {
        decisions.agreed.push(job)
      } else if rng.chance(0.5) {
        decisions.fixed.push(job)
      } else if not decided_jobs(decisions).any(other => other.measure == measure) {
        is_done = measure is :insulation(_) and rng.chance(0.5)
        if is_done { decisions.done.push(measure) } else { decisions.ruled_out.push(measure) }
      }

      decided.buildings[at].edit_value(building => { building.decisions = decisions })
      if can_afford(decided, jobs_from(decided, each => each.fixed)) { portfolio = decided }
    }
  }

  portfolio
}

pub fn decided_jobs(decisions: Decisions) -> List<Booking> { decisions.fixed + decisions.agreed }

fn clashes(job: Booking, decisions: Decisions) -> Bool {
  decided_jobs(decisions).any(other => match job.measure {
    :insulation(_) => other.measure == job.measure
    :heating(_) => other.measure is :heating(_) and other.year == job.year
  })
}

pub fn jobs_from(
  portfolio: Portfolio,
  choose: fn(Decisions) -> List<Booking>,
) -> List<List<(Measure, Size)>> {
  portfolio.buildings.map(
    building => choose(building.decisions).map(job => (job.measure, job.year))
  )
}

pub fn can_afford(portfolio: Portfolio, jobs: [List<(Measure, Size)>]) -> Bool {
  total_of(portfolio, jobs) is some(total) and not is_overspent(total, portfolio.years)
}
