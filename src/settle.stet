// The end of the search, which tries each small change in turn and leaves nothing to chance.
import ./change { Change, is_settled }
import ./plan { Plan }
import ./portfolio { Measure }
import ./schedule { Booking }

// Makes single changes until none helps. After that, every job that's left is worthwhile.
pub fn settle(edit plan: Plan) {
  proved require plan.is_within_budget()
  claim plan.has_portfolio_of(old plan) and plan.is_within_budget()
  claim is_settled(plan) and plan.first_concerns() <= (old plan).first_concerns()

  loop {
    spec before = plan
    var is_changed = false
    for building_index in 0..plan.forecasts.size {
      invariant is_changed
        or (identical(plan, before) and every change: Change {
          if change.building_index < building_index and change.is_single(before) {
            not change.improves(before)
          }
        })

      if improve_building(edit plan, building_index) { is_changed = true }
    }

    if not is_changed { return }
  }
}

// Makes the first change to this building that helps, and says whether there was one.
fn improve_building(edit plan: Plan, building_index: Size) -> Bool {
  proved require plan.is_within_budget()
  claim plan.has_portfolio_of(old plan) and plan.is_within_budget()
  claim plan.first_concerns() <= (old plan).first_concerns()
  claim result or identical(plan, old plan)
  claim result or every change: Change {
    if change.building_index == building_index and change.is_single(old plan) {
      not change.improves(old plan)
    }
  }

  changes = changes_to(plan, building_index)
  for change in changes {
    if improve(edit plan, change) { return true }
  }

  false
}

// Makes the change only if it lowers the score within the budgets, and says whether it did.
fn improve(edit plan: Plan, change: Change) -> Bool {
  proved require plan.is_within_budget()
  claim plan.has_portfolio_of(old plan) and plan.is_within_budget()
  claim plan.first_concerns() <= (old plan).first_concerns()
  claim if not result { identical(plan, old plan) and not change.improves(old plan) }

  score = plan.score()
  forecast = change.forecast(plan) catch _ { return false }
  previous = plan.exchange(change.building_index, forecast)
  if plan.overspent_year() is none and plan.score() < score { return true }

  _ = plan.exchange(change.building_index, previous)
  false
}

fn changes_to(plan: Plan, building_index: Size) -> List<Change> {
  claim every change: Change {
    if change.building_index == building_index and change.is_single(plan) { result.has(change) }
  }

  forecast = plan.forecasts[building_index]
  booked = forecast.bookings()
  var changes = booked.map(cancel => Change { building_index, cancel })
  measures = forecast.building.value.measures()
  for at, measure in measures {
    invariant every cancel in booked { changes.has(Change { building_index, cancel }) }
    invariant every done in measures[..at] {
      every year in 0..plan.years.size {
        changes.has(Change { building_index, book: Booking { measure: done, year } })
      }
    }

    changes += changes_that_book(building_index, measure, plan.years.size, booked)
  }

  changes
}

// Books the measure in each year, both by itself and in place of each job.
fn changes_that_book(
  building_index: Size,
  measure: Measure,
  year_count: Size,
  booked: [Booking],
) -> List<Change> {
  claim every year in 0..year_count {
    result.has(Change { building_index, book: Booking { measure, year } })
  }

  var changes = List<Change>()
  for year in 0..year_count {
    book = Booking { measure, year }
    changes.push(Change { building_index, book })
    changes += booked.map(cancel => Change { building_index, cancel, book })
  }

  changes
}
