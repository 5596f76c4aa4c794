// A random walk among plans, which finds jobs that only help together, and trades of one building's
// place in a budget for another's. The method is late acceptance hill climbing (Burke and Bykov).
// It only compares scores, so it needs no exchange rate between worn-out years, kWh and money.
import random { Rng }
import ./change { Change }
import ./forecast { Forecast }
import ./plan { Plan }
import ./portfolio { Measure }
import ./schedule { Booking }
import ./score { Score }

const max_changes_per_step = 6
const patience = 10  // The walk ends when it has gained nothing in this many lengths of its memory.

// Returns the best plan that it passes. A step is kept if it's no worse than the last one, or
// better than the one `memory` steps ago, so a longer memory gives a longer and more careful walk.
pub fn explore(take plan: Plan, memory: Size, edit rng: Rng) -> Plan {
  require memory > 0
  proved require plan.is_within_budget()
  claim result.has_portfolio_of(old plan) and result.is_within_budget()

  if plan.forecasts.is_empty() or plan.years.is_empty() { return plan }

  var best = copy plan, best_score = plan.score(), current = plan.score()
  var history: List<Score?> = List.filled(memory, none), step = 0, last_progress = 0
  while step - last_progress < patience * memory {
    edit earlier = history[step % memory]
    var replaced = take_step(edit plan, edit rng)
    score = plan.score()
    if plan.overspent_year() is none and (score <= current or beats(score, earlier)) {
      current = score
      if score < best_score { (best, best_score) = (plan, score) }
    } else {
      while replaced.pop() is some((building, forecast)) { _ = plan.exchange(building, forecast) }
    }

    if beats(current, earlier) { (earlier, last_progress) = (current, step) }
    step += 1
  }

  best
}

fn beats(score: Score, other: Score?) -> Bool { score < (other else return true) }

// Makes a random change, and then more to clear room for it in any year that it overspends.
// Returns the forecasts that it replaced, so that the step can be undone.
fn take_step(edit plan: Plan, edit rng: Rng) -> List<(Size, Forecast)> {
  claim plan.has_portfolio_of(old plan)
  claim every each in result { plan.is_place_for(each.0, each.1) }

  var replaced = List<(Size, Forecast)>()
  for count in 0..max_changes_per_step {
    change = if plan.overspent_year() is some(year) {
      eviction(plan, year, edit rng)
    } else if count == 0 or rng.below(3) == 0 {
      random_change(plan, edit rng)
    } else {
      break
    }

    forecast = change.forecast(plan) catch obstacle {
      if obstacle is not :too_small { continue }
      insulated_to_fit(plan, change, edit rng) else continue
    }

    replaced.push((change.building, plan.exchange(change.building, forecast)))
  }

  replaced
}

// Makes a change that books heating which is too small, along with enough insulation for it to fit.
// That may take several jobs, and if none helps by itself, a walk would hardly ever make them all.
fn insulated_to_fit(plan: Plan, change: Change, edit rng: Rng) -> Forecast? {
  claim if result is some(forecast) {
    identical(forecast.building, plan.forecasts[change.building].building)
  }

  some(Booking { measure: :heating(_), year: due }) = change.book else return none
  building = plan.forecasts[change.building].building
  var schedule = change.schedule(plan)
  var order = List.filled_by(building.insulation.size, index => Size(index))
  rng.shuffle(edit order)
  for index in order {
    if schedule.insulation_years[index] is some(booked) and booked <= due { continue }

    years = List
      .filled_by(due + 1, year => Size(year))
      .filter(
        year => building.vacant_years.has(year) or not building.insulation[index].needs_vacancy
      )
    schedule.book(Booking { measure: :insulation(index), year: rng.choice(years) else continue })
    return Forecast(building, copy schedule) catch _ { continue }
  }

  none
}

fn random_change(plan: Plan, edit rng: Rng) -> Change {
  building = rng.below(plan.forecasts.size)
  if rng.below(3) > 0 and rng.choice(plan.forecasts[building].bookings()) is some(booking) {
    return rearrangement(plan, building, booking, edit rng)
  }

  Change { building, book: random_booking(plan, building, rng.below(plan.years.size), edit rng) }
}

// Rearranges one of an overspent year's jobs. The fixed ones fit by themselves, and other jobs can
// only make them cheaper, so there's one that isn't fixed.
fn eviction(plan: Plan, year: Size, edit rng: Rng) -> Change {
  var jobs = List<(Size, Measure)>()
  for at, forecast in plan.forecasts {
    for job in forecast.stages[year].jobs {
      measure = job.measure()
      if not forecast.building.decisions.fixed.has(Booking { measure, year }) {
        jobs.push((at, measure))
      }
    }
  }

  (building, measure) = rng.choice(jobs) else panic("an overspent year has a job that can move")
  rearrangement(plan, building, Booking { measure, year }, edit rng)
}

// Drops a job, puts another in its place, or moves it to a nearby year or to any year.
fn rearrangement(plan: Plan, building: Size, cancel: Booking, edit rng: Rng) -> Change {
  last_year = plan.years.size - 1
  book: Booking? = match rng.below(6) {
    0 => none
    1 => random_booking(plan, building, cancel.year, edit rng)
    2 if cancel.year > 0 => Booking { ..cancel, year: cancel.year - 1 }
    3 if cancel.year < last_year => Booking { ..cancel, year: cancel.year + 1 }
    else => Booking { ..cancel, year: rng.between(0, last_year) }
  }

  Change { building, cancel, book }
}

// This is none for a building that has no measures.
fn random_booking(plan: Plan, building: Size, year: Size, edit rng: Rng) -> Booking? {
  Booking { measure: try rng.choice(plan.forecasts[building].building.value.measures()), year }
}
