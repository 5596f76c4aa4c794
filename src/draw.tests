// Draws portfolios from a seed. The model checks those that are meant to have a good plan.
import random { Rng }
import ./decisions { Decisions }
import ./model { bookings_from, can_afford, decided_bookings, outcome_of, rank, total_of }
import ./portfolio {
  Building, Condition, Equipment, Heating, Insulation, Kw, Money, Percent, Portfolio, Rate, Year,
}
import ./schedule { Booking }

fn random_building(edit rng: Rng, years: Size) -> Building {
  Building {
    name: "Any",
    today: Condition {
      heat_kwh: rng.between(50_000, 200_000),
      peak_kw: Kw.units(rng.between(30_000, 100_000)),
      equipment: Equipment {
        efficiency: Percent(rng.between(65, 95)),
        fuel_price: 0.08,
        worn_out_from: rng.between(-1, years + 2),
      },
    },
    vacant_years: Set.of([rng.below(years + 1)]),
    insulation: List.filled_by(2, _ => Insulation {
      name: "Insulation",
      cost: Money.units(rng.below(3_000_000)),
      heat_saving: Percent.units(rng.below(4000)),
      peak_saving: Percent.units(rng.below(4000)),
      life_years: rng.between(1, 30),
      needs_vacancy: rng.chance(0.3),
    }),
    heating: List.filled_by(2, kind => Heating {
      name: "Heating",
      fixed_cost: Money.units(rng.below(1_000_000)),
      cost_per_kw: Money.units(rng.below(20_000) + kind * 30_000),
      max_kw: if rng.chance(0.4) { Size(rng.between(20, 80)) } else { none },
      efficiency: Percent(rng.between(80, 98) + kind * 220),
      fuel_price: Rate.units(800 + kind * rng.below(2500)),
      life_years: if rng.chance(0.2) { rng.between(1, 2) } else { 20 },
      needs_vacancy: rng.chance(0.2),
    }),
  }
}

// Budgets are tight, and some targets are out of reach.
pub fn random_portfolio(seed: Int, building_count: Size, year_count: Size) -> Portfolio {
  var rng = random.new(seed)
  buildings = List.filled_by(building_count, _ => Frozen.of(random_building(edit rng, year_count)))
  years = List.filled_by(year_count, at => Year {
    number: 2027 + at,
    budget: Money.units(rng.below(8_000_000 * building_count / year_count)),
    target_kwh: if rng.chance(0.4) {
      Size(rng.between(50_000, 150_000) * building_count)
    } else {
      none
    },
  })

  Portfolio { years, buildings }
}

// Here a job may be free or useless, a saving total, and new heating short-lived or wasteful.
fn odd_building(edit rng: Rng, name: Str, years: Size) -> Building {
  var building = Building { ..random_building(edit rng, years), name }
  for index, edit offer in building.insulation {
    offer.name = "Insulation {index}"
    if rng.chance(0.1) { offer.cost = 0 }
    if rng.chance(0.2) { offer.heat_saving = Percent(rng.below(3) * 50) }
    if rng.chance(0.4) { offer.peak_saving = Percent(rng.between(5, 10) * 10) }
    if rng.chance(0.4) { offer.life_years = 1 }
  }

  for index, edit offer in building.heating {
    offer.name = "Heating {index}"
    if rng.chance(0.3) {
      (offer.efficiency, offer.fuel_price) = (Percent(rng.between(40, 80)), 0.01)
    }

    if rng.chance(0.3) { offer.life_years = rng.between(1, 3) }
  }

  building.insulation.truncate(rng.between(0, 5))
  building.heating.truncate(rng.between(0, 5))
  building
}

pub type BuildingCount = Int where 1 <= it <= 30
pub type YearCount = Int where 1 <= it <= 10

// Like random_portfolio, with odd buildings, and some years that have no money at all.
pub fn odd_portfolio(seed: Int, building_count: Size, year_count: Size) -> Portfolio {
  var rng = random.new(seed), years = random_portfolio(seed, building_count, year_count).years
  for edit year in years {
    if rng.chance(0.2) { year.budget = 0 }
  }

  buildings = List.filled_by(
    building_count,
    building_index => Frozen.of(odd_building(edit rng, "Building {building_index}", year_count)),
  )
  Portfolio { years, buildings }
}

// A building, and jobs that replace its heating in time. The heating on offer is only just large
// enough after that insulation, little of which pays.
fn building_with_small_heating(edit rng: Rng, years: Size) -> (Building, List<Booking>) {
  var building = random_building(edit rng, years)
  due = rng.below(years)
  building.today.equipment.worn_out_from = due
  building.vacant_years = Set.of([rng.between(0, due)])
  building.insulation = List.filled_by(rng.between(2, 8), _ => Insulation {
    name: "Insulation",
    cost: Money(rng.between(5000, 30_000)),
    heat_saving: Percent(rng.between(0, 10)),
    peak_saving: Percent(rng.between(5, 20)),
    life_years: rng.between(1, 15),
    needs_vacancy: rng.chance(0.3),
  })

  var bookings: List<Booking> = [Booking { measure: :heating(0), year: due }]
  for index, offer in building.insulation {
    year = if offer.needs_vacancy { building.vacant_years.keys()[0] } else { rng.between(0, due) }
    if rng.chance(0.8) { bookings.push(Booking { measure: :insulation(index), year }) }
  }

  building.heating = [Heating { ..building.heating[1], life_years: 20, needs_vacancy: false }]
  for max_kw in 0..=100 {
    building.heating[0].max_kw = max_kw
    if outcome_of(building, bookings, years) is not none { return (building, bookings) }
  }

  panic("no drawn peak is above 100 kW")
}

// Each year has twice the money that a plan with no worn-out heating needs in it.
pub fn well_funded_portfolio(seed: Int, building_count: Size, year_count: Size) -> Portfolio {
  var rng = random.new(seed), portfolio = random_portfolio(seed, building_count, year_count)
  drawn = List.filled_by(building_count, _ => building_with_small_heating(edit rng, year_count))
  portfolio.buildings = drawn.map(each => Frozen.of(each.0))
  known = total_of(portfolio, drawn.map(each => each.1)) else panic("each job is possible")
  expect known.worn == 0
  for at, edit year in portfolio.years { year.budget = Money.units(2 * known.cents[at]) }

  portfolio
}

// A hall, and jobs that replace its heating as it wears out in year `due`. The insulation takes
// most of the budget in each year from `first`, and the heating only just fits one after all of it.
fn dear_hall(edit rng: Rng, first: Size, due: Size, budget: Int) -> (Building, List<Booking>) {
  var hall = Building { ..random_building(edit rng, due), insulation: [] }
  var bookings: List<Booking> = [Booking { measure: :heating(0), year: due }]
  var watts = rng.between(150_000, 400_000)
  (hall.today.peak_kw, hall.today.equipment.worn_out_from) = (Kw.units(watts), due)
  for year in first..due {
    count = rng.between(1, 2)
    for _ in 0..count {
      percent = rng.between(8, 20)
      watts = (watts * (100 - percent)).ceil_div(100)
      bookings.push(Booking { measure: :insulation(hall.insulation.size), year })
      hall.insulation.push(Insulation {
        name: "Insulation",
        cost: Money(rng.between(budget * 7 / 10, budget) / count),
        heat_saving: Percent(rng.between(0, percent)),
        peak_saving: Percent(percent),
        life_years: 25,
      })
    }
  }

  hall.heating = [
    Heating {
      name: "Heating",
      fixed_cost: 0,
      cost_per_kw: Money(budget / watts.ceil_div(1000)),
      efficiency: 320,
      fuel_price: 0.26,
      life_years: 30,
    },
  ]

  (hall, bookings)
}

pub type HallCount = Int where 1 <= it <= 3

// Halls whose heating can all be replaced in time, in no order among houses whose heating is sound.
pub fn crowded_portfolio(seed: Int, hall_count: Size, house_count: Size) -> Portfolio {
  var rng = random.new(seed), year_count = 0, known = List<(Building, List<Booking>)>()
  budget = rng.between(50_000, 200_000)
  for _ in 0..hall_count {
    due = year_count + rng.between(2, 3)
    known.push(dear_hall(edit rng, year_count, due, budget))
    year_count = due + rng.between(1, 2)
  }

  for _ in 0..house_count {
    var house = random_building(edit rng, year_count)
    house.today.equipment.worn_out_from = year_count
    known.push((house, []))
  }

  rng.shuffle(edit known)
  var portfolio = random_portfolio(seed, known.size, year_count)
  portfolio.buildings = known.map(each => Frozen.of(each.0))
  has_targets = rng.chance(0.5)
  for edit year in portfolio.years {
    year.budget = Money(budget)
    if not has_targets { year.target_kwh = none }
  }

  total = total_of(portfolio, known.map(each => each.1)) else panic("each job is possible")
  expect rank(total, portfolio.years) is some((0, _, _, _, _))
  portfolio
}

// Draws decisions that wouldn't be refused, with no thought for whether they're wise.
pub fn with_decisions(take portfolio: Portfolio, seed: Int) -> Portfolio {
  var rng = random.new(seed)
  for building_index in 0..portfolio.buildings.size {
    measures = portfolio.buildings[building_index].value.measures()
    for _ in 0..rng.between(0, 4) {
      measure = rng.choice(measures) else continue
      booking = Booking { measure, year: rng.below(portfolio.years.size) }
      var decisions = portfolio.buildings[building_index].decisions, decided = copy portfolio
      if (decisions.ruled_out + decisions.done).has(measure) or clashes(booking, decisions) {
        continue
      }

      if rng.chance(0.5) {
        decisions.agreed.push(booking)
      } else if rng.chance(0.5) {
        decisions.fixed.push(booking)
      } else if not decided_bookings(decisions).any(other => other.measure == measure) {
        is_done = measure is :insulation(_) and rng.chance(0.5)
        if is_done { decisions.done.push(measure) } else { decisions.ruled_out.push(measure) }
      }

      decided.buildings[building_index].edit_value(building => { building.decisions = decisions })
      if can_afford(decided, bookings_from(decided, each => each.fixed)) { portfolio = decided }
    }
  }

  portfolio
}

fn clashes(booking: Booking, decisions: Decisions) -> Bool {
  decided_bookings(decisions).any(other => match booking.measure {
    :insulation(_) => other.measure == booking.measure
    :heating(_) => other.measure is :heating(_) and other.year == booking.year
  })
}
