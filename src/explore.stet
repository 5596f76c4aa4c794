// A random walk among plans, which finds jobs that only help together, and trades of one building's
// place in a budget for another's. The method is late acceptance hill climbing (Burke and Bykov).
// It only compares scores, so it needs no exchange rate between worn-out years, kWh and money.
import random { Rng }
import ./change { Change }
import ./moves { bookings_in, eviction, forecast_after, random_change, restoration }
import ./plan { Plan }
import ./schedule { BuildingBooking }
import ./score { Score }
import ./step { Step }

const max_changes_per_step = 6
const steps_per_restoration = 40  // In trials, more restorations left more heating worn out.
const patience = 10  // The walk ends when it has gained nothing in this many lengths of its memory.

pub type Reach =
  | far   // The walk's first steps may go anywhere.
  | near  // It never goes to a plan that's worse than its start.

// Returns the best plan that it passes. A step is kept if it's no worse than the last one, or
// better than the one `memory` steps ago, so a longer memory gives a longer and more careful walk.
pub fn explore(take plan: Plan, memory: Size, reach: Reach, edit rng: Rng) -> Plan {
  require memory > 0
  proved require plan.is_within_budget()
  claim result.has_portfolio_of(old plan) and result.is_within_budget()
  claim result.first_concerns() <= (old plan).first_concerns()

  if plan.forecasts.is_empty() or plan.years.is_empty() { return plan }

  var best = copy plan, best_score = plan.score(), current = plan.score()
  ceiling: Score? = if reach is :near { current } else { none }
  var history: List<Score?> = List.filled(memory, ceiling), step_count = 0, last_progress = 0
  while step_count - last_progress < patience * memory {
    invariant plan.has_portfolio_of(old plan) and best.has_portfolio_of(old plan)
    invariant (best_score.worn_out_years, best_score.broken_agreements) == best.first_concerns()

    edit earlier = history[step_count % memory]
    step = step_and_make_room(edit plan, edit rng)
    score = plan.score()
    if plan.overspent_year() is none and (score <= current or beats(score, earlier)) {
      current = score
      if score < best_score { (best, best_score) = (plan, score) }
    } else {
      step.undo(edit plan)
    }

    if beats(current, earlier) { (earlier, last_progress) = (current, step_count) }
    step_count += 1
  }

  best
}

fn beats(score: Score, other: Score?) -> Bool { score < (other else return true) }

// Makes a random change or restores an agreed job, and then makes more changes to clear room in any
// year that's overspent.
fn step_and_make_room(edit plan: Plan, edit rng: Rng) -> Step {
  claim plan.has_portfolio_of(old plan) and result.can_be_undone_in(plan)

  var step = Step()
  if plan.broken_agreements() > 0 and rng.below(steps_per_restoration) == 0 {
    step = restore_agreed_job(edit plan, edit rng)
  }

  is_restoration = not step.is_empty()
  for count in 0..max_changes_per_step {
    change = if plan.overspent_year() is some(year) {
      eviction(plan, year, edit rng)
    } else if (count == 0 and not is_restoration) or rng.below(3) == 0 {
      random_change(plan, rng.below(plan.forecasts.size), edit rng)
    } else {
      break
    }

    forecast = forecast_after(plan, change, edit rng) else continue
    step.apply(edit plan, change.building_index, forecast)
  }

  step
}

// Puts a moved or dropped job back in its agreed year, and drops new jobs to make room. Chance
// alone would seldom do that, once many small jobs have taken a large one's money.
fn restore_agreed_job(edit plan: Plan, edit rng: Rng) -> Step {
  claim plan.has_portfolio_of(old plan) and result.can_be_undone_in(plan)

  var step = Step()
  BuildingBooking { building_index, booking } =
    rng.choice(unkept_bookings(plan)) else panic("a broken agreement has a job")
  restored =
    forecast_after(plan, restoration(plan, building_index, booking), edit rng) else return step
  step.apply(edit plan, building_index, restored)

  var rivals =
    bookings_in(plan, booking.year, (decisions, other) => not decisions.has_booking(other))
  rng.shuffle(edit rivals)
  for rival in rivals {
    if plan.spent[booking.year] <= plan.years[booking.year].budget { break }

    drop = Change { building_index: rival.building_index, cancel: rival.booking }
    without = drop.forecast(plan) catch _ { continue }
    if without.score.worn_out_years > plan.forecasts[rival.building_index].score.worn_out_years {
      continue
    }

    step.apply(edit plan, rival.building_index, without)
  }

  step
}

// The agreed jobs that the plan moves or drops, each with its building.
fn unkept_bookings(plan: Plan) -> List<BuildingBooking> {
  var bookings = List<BuildingBooking>()
  for building_index, forecast in plan.forecasts {
    for booking in forecast.building.decisions.agreed {
      if not forecast.schedule.has(booking.measure, booking.year) {
        bookings.push(BuildingBooking { building_index, booking })
      }
    }
  }

  bookings
}
