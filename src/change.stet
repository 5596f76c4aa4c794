// The smallest steps from one plan to another.
import ./forecast { Forecast, one_job_fewer }
import ./plan { Plan }
import ./schedule { Booking, Schedule, displaces }

// Drops a job, adds one, or both, which can move a job or put another in its place.
pub data Change { building_index: Size, cancel: Booking? = none, book: Booking? = none }

// The building's schedule after this change.
pub fn Change.schedule(self, plan: Plan) -> Schedule {
  var schedule = plan.forecasts[@building_index].schedule
  if @cancel is some(booking) { schedule.cancel(booking) }
  if @book is some(booking) { schedule.book(booking) }
  schedule
}

// The building's forecast after this change. Fails with a job.Obstacle if it can't be carried out.
pub fn Change.forecast(self, plan: Plan) -> Forecast {
  claim if succeeds {
    identical(result.building, plan.forecasts[@building_index].building)
  }

  Forecast(plan.forecasts[@building_index].building, @schedule(plan))
}

// The plan after this change, for claims to speak of. The search edits one plan, and copies none.
pub fn Change.applied_to(self, plan: Plan) -> Plan {
  var changed = copy plan
  _ = changed.exchange(@building_index, @forecast(plan))
  changed
}

// The change can be carried out, keeps within every budget, and gives a better plan.
pub spec fn Change.improves(self, plan: Plan) -> Bool {
  @applied_to(plan) returns other and other.is_within_budget() and other.score() < plan.score()
}

// The change drops one of the plan's jobs, or adds one of a building's measures in some year.
pub spec fn Change.is_single(self, plan: Plan) -> Bool {
  forecast = plan.forecasts.get(@building_index) else return false
  match (@cancel, @book) {
    (some(dropped), none) => forecast.has(dropped)
    (none, some(added)) =>
      forecast.building.value.offers(added.measure) and added.year < plan.years.size
    else => false
  }
}

// No job can be dropped, and none added, to give a better plan within the budgets.
pub spec fn is_settled(plan: Plan) -> Bool {
  every change: Change {
    if change.is_single(plan) { not change.improves(plan) }
  }
}

// Without any one of its jobs, a settled plan is overspent or worse, if it can be carried out.
pub proof fn every_job_is_worthwhile(plan: Plan, building_index: Size, booking: Booking) {
  require is_settled(plan),
    building_index < plan.forecasts.size,
    plan.forecasts[building_index].has(booking)

  spec drop = Change { building_index, cancel: booking }
  claim if drop.applied_to(plan) returns without {
    not without.is_within_budget() or without.score() > plan.score()
  }

  // The two scores can't tie, since they count different numbers of jobs.
  dropping_a_job_counts(plan, building_index, booking)
}

pub proof fn dropping_a_job_counts(plan: Plan, building_index: Size, booking: Booking) {
  require building_index < plan.forecasts.size, plan.forecasts[building_index].has(booking)

  spec drop = Change { building_index, cancel: booking }
  claim if drop.applied_to(plan) returns without {
    without.score().job_count == plan.score().job_count - 1
  }

  if drop.forecast(plan) returns fewer {
    forecast = plan.forecasts[building_index]
    prove forecast.schedule.has(booking.measure, booking.year)
    prove every year in 0..forecast.stages.size {
      fewer.schedule.job_count(year)
        == forecast.schedule.job_count(year) - if year == booking.year { 1 } else { 0 }
    }

    one_job_fewer(forecast, fewer, booking.year)
    if drop.applied_to(plan) returns without {
      prove identical(without.forecasts, plan.forecasts.with_item_at(building_index, fewer))
    }
  }
}

// The plan without a job has all of the others, in the same years.
pub proof fn dropping_a_job_leaves_the_rest(plan: Plan, building_index: Size, booking: Booking) {
  require building_index < plan.forecasts.size, plan.forecasts[building_index].has(booking)
  claim if (Change { building_index, cancel: booking }).applied_to(plan) returns without {
    without.has_portfolio_of(plan) and every other_index, forecast in plan.forecasts {
      every other: Booking {
        without.forecasts[other_index].schedule.has(other.measure, other.year)
          == (forecast.schedule.has(other.measure, other.year)
            and (other_index != building_index or other != booking))
      }
    }
  }
}

// The plan with one more job has it in that year. It has all of the others too, except that
// insulation is moved if it was already booked, and heating takes the place of any in its year.
pub proof fn adding_a_job_leaves_the_rest(plan: Plan, building_index: Size, booking: Booking) {
  spec add = Change { building_index, book: booking }

  require add.is_single(plan)

  claim if add.applied_to(plan) returns more {
    more.has_portfolio_of(plan) and every other_index, forecast in plan.forecasts {
      every other: Booking {
        more.forecasts[other_index].schedule.has(other.measure, other.year)
          == if other_index == building_index and displaces(booking, other) {
            other == booking
          } else {
            forecast.schedule.has(other.measure, other.year)
          }
      }
    }
  }
}
