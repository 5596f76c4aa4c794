// Where the search starts: with the jobs that were decided on, or as many of them as still fit.
import ./forecast { Forecast }
import ./plan { Plan, can_afford_fixed_jobs }
import ./portfolio { Building, Portfolio }
import ./schedule { Booking, BuildingBooking, Schedule, are_compatible }

// The search returns nothing worse than this. It could seldom find its way back to the agreed jobs
// from a plan without them, since each heating job's year depends on the one before it.
pub fn starting_plan(portfolio: Portfolio) -> Plan {
  proved require can_afford_fixed_jobs(portfolio)
  claim result.is_for(portfolio) and result.is_within_budget()
  claim keeps_what_fits(result, portfolio)

  var best = Plan(portfolio)
  prefer_remaining(edit best, portfolio, none)
  for building_index, building in portfolio.buildings {
    for booking in building.decisions.agreed {
      prefer_remaining(edit best, portfolio, BuildingBooking { building_index, booking })
    }
  }

  best
}

fn prefer_remaining(edit best: Plan, portfolio: Portfolio, dropped: BuildingBooking?) {
  proved require best.is_for(portfolio) and best.is_within_budget()
  claim best.is_for(portfolio) and best.is_within_budget()
  claim best.first_concerns() <= (old best).first_concerns()
  claim is_no_worse_than_dropping(best, portfolio, dropped)

  remaining = remaining_plan(portfolio, dropped) catch _ { return }
  if remaining.overspent_year() is none and remaining.score() < best.score() { best = remaining }
}

// The fixed and agreed jobs that remain without those that have lost their vacant year, and without
// any one that's `dropped`. It has no others. Fails with a job.Obstacle if they can't all be done.
pub fn remaining_plan(portfolio: Portfolio, dropped: BuildingBooking?) -> Plan {
  claim if succeeds { result.is_for(portfolio) }
  claim if succeeds {
    every building_index, forecast in result.forecasts {
      has_just_the_remaining_bookings(forecast, building_index, dropped)
    }
  }

  var plan = Plan(portfolio)
  for building_index, building in portfolio.buildings {
    bookings = building.decisions.bookings().filter(
      booking => dropped != BuildingBooking { building_index, booking }
        and building.value.vacancy_allows(booking.measure, booking.year)
    )
    schedule = Schedule.of(building.value, portfolio.years.size, bookings)
    _ = plan.exchange(building_index, Forecast(building, schedule))
  }

  plan
}

pub spec fn lacks_vacancy(booking: Booking, building: Building) -> Bool {
  not building.vacant_years.has(booking.year) and match booking.measure {
    :insulation(index) => building.insulation.get(index) is some(offer) and offer.needs_vacancy
    :heating(index) => building.heating.get(index) is some(offer) and offer.needs_vacancy
  }
}

spec fn has_just_the_remaining_bookings(
  forecast: Forecast,
  building_index: Size,
  dropped: BuildingBooking?,
) -> Bool {
  building = forecast.building.value
  every booking: Booking {
    is_left = building.decisions.has_booking(booking)
      and not lacks_vacancy(booking, building)
      and dropped != BuildingBooking { building_index, booking }
    if forecast.schedule.has(booking.measure, booking.year) {
      is_left
    } else {
      not is_left or not are_compatible(building.decisions.fixed + building.decisions.agreed)
    }
  }
}

// If that plan is within budget, this one moves or drops no more agreed jobs, and leaves no more
// heating worn out. Or else it has fewer worn-out years.
spec fn is_no_worse_than_dropping(
  plan: Plan,
  portfolio: Portfolio,
  dropped: BuildingBooking?,
) -> Bool {
  if remaining_plan(portfolio, dropped) returns rest and rest.is_within_budget() {
    plan.first_concerns() <= rest.first_concerns()
  } else {
    true
  }
}

pub spec fn keeps_what_fits(plan: Plan, portfolio: Portfolio) -> Bool {
  is_no_worse_than_dropping(plan, portfolio, none)
    and every building_index, building in portfolio.buildings {
      every booking in building.decisions.agreed {
        is_no_worse_than_dropping(plan, portfolio, BuildingBooking { building_index, booking })
      }
    }
}
