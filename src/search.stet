// Looks for the plan with the lowest score.
import random
import ./change { Change }
import ./explore { explore }
import ./plan { Plan }
import ./portfolio { Portfolio }
import ./schedule { Booking }

const min_memory = 100

pub fn best_plan(portfolio: Portfolio) -> Plan {
  claim result.is_for(portfolio) and result.is_within_budget()

  var rng = random.new(0)  // A fixed seed gives the same plan on every run.
  choices =
    portfolio.years.size * portfolio.buildings.sum(building => building.value.measures().size)
  var plan = explore(Plan(portfolio), min_memory + choices, edit rng)
  settle(edit plan)
  plan
}

// Makes single changes until none helps. After that, every job that's left is worthwhile.
fn settle(edit plan: Plan) {
  proved require plan.is_within_budget()
  claim plan.has_portfolio_of(old plan) and plan.is_within_budget()

  var is_settled = false
  while not is_settled {
    is_settled = true
    for building in 0..plan.forecasts.size {
      for change in changes_to(plan, building) {
        if improve(edit plan, change) {
          is_settled = false
          break  // The rest were changes to a schedule that the building no longer has.
        }
      }
    }
  }
}

// Makes the change only if it lowers the score within the budgets, and says whether it did.
fn improve(edit plan: Plan, change: Change) -> Bool {
  proved require plan.is_within_budget()
  claim plan.has_portfolio_of(old plan) and plan.is_within_budget()

  score = plan.score()
  forecast = change.forecast(plan) catch _ { return false }
  previous = plan.exchange(change.building, forecast)
  if plan.overspent_year() is none and plan.score() < score { return true }

  _ = plan.exchange(change.building, previous)
  false
}

fn changes_to(plan: Plan, building: Size) -> List<Change> {
  forecast = plan.forecasts[building]
  booked = forecast.bookings()
  var changes = booked.map(cancel => Change { building, cancel })
  for measure in forecast.building.value.measures() {
    for year in 0..plan.years.size {
      book = Booking { measure, year }
      changes.push(Change { building, book })
      for cancel in booked { changes.push(Change { building, cancel, book }) }
    }
  }

  changes
}
