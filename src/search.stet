// Looks for the plan with the lowest score.
import parallel
import random
import ./change { Change }
import ./explore { explore }
import ./plan { Plan }
import ./portfolio { Portfolio }
import ./schedule { Booking }

// One walk can end in a poor plan, so there are several. Fixed seeds give the same plan every time.
const seeds = [1, 2, 3, 4]

pub fn best_plan(portfolio: Portfolio) -> Plan {
  claim result.is_for(portfolio) and result.is_within_budget()

  plans = parallel.map(seeds, seed => search(portfolio, seed))
  plans.min_by(plan => plan.score()) else panic("there's a plan for each seed")
}

fn search(portfolio: Portfolio, seed: Int) -> Plan {
  claim result.is_for(portfolio) and result.is_within_budget()

  var rng = random.new(seed)
  var plan = explore(Plan(portfolio), memory_for(portfolio), edit rng)
  settle(edit plan)
  plan
}

// More choices need a longer memory, but a walk's time grows with the product of the two. So well
// past thirty buildings and ten years, the memory shrinks again. The numbers come from trials.
fn memory_for(portfolio: Portfolio) -> Size {
  measures = portfolio.buildings.sum(building => building.value.measures().size)
  choices = measures * portfolio.years.size
  2000 + min(choices, 8_000_000 / (choices + 1))
}

// Makes single changes until none helps. After that, every job that's left is worthwhile.
fn settle(edit plan: Plan) {
  proved require plan.is_within_budget()
  claim plan.has_portfolio_of(old plan) and plan.is_within_budget()

  var is_settled = false
  while not is_settled {
    is_settled = true
    for building in 0..plan.forecasts.size {
      for change in changes_to(plan, building) {
        if improve(edit plan, change) {
          is_settled = false
          break  // The rest were changes to a schedule that the building no longer has.
        }
      }
    }
  }
}

// Makes the change only if it lowers the score within the budgets, and says whether it did.
fn improve(edit plan: Plan, change: Change) -> Bool {
  proved require plan.is_within_budget()
  claim plan.has_portfolio_of(old plan) and plan.is_within_budget()

  score = plan.score()
  forecast = change.forecast(plan) catch _ { return false }
  previous = plan.exchange(change.building, forecast)
  if plan.overspent_year() is none and plan.score() < score { return true }

  _ = plan.exchange(change.building, previous)
  false
}

fn changes_to(plan: Plan, building: Size) -> List<Change> {
  forecast = plan.forecasts[building]
  booked = forecast.bookings()
  var changes = booked.map(cancel => Change { building, cancel })
  for measure in forecast.building.value.measures() {
    for year in 0..plan.years.size {
      book = Booking { measure, year }
      changes.push(Change { building, book })
      for cancel in booked { changes.push(Change { building, cancel, book }) }
    }
  }

  changes
}
