// A random walk among plans, which finds jobs that only help together, and trades of one building's
// place in a budget for another's. The method is late acceptance hill climbing (Burke and Bykov).
// It only compares scores, so it needs no exchange rate between worn-out years, kWh and money.
import random { Rng }
import ./change { Change }
import ./decisions { Decisions, lives_overlap }
import ./forecast { Forecast }
import ./plan { Plan }
import ./schedule { Booking }
import ./score { Score }

const max_changes_per_step = 6
const steps_per_restoration = 40  // In trials, more restorations left more heating worn out.
const patience = 10  // The walk ends when it has gained nothing in this many lengths of its memory.

pub type Reach =
  | far   // The walk's first steps may go anywhere.
  | near  // It never goes to a plan that's worse than its start.

// Returns the best plan that it passes. A step is kept if it's no worse than the last one, or
// better than the one `memory` steps ago, so a longer memory gives a longer and more careful walk.
pub fn explore(take plan: Plan, memory: Size, reach: Reach, edit rng: Rng) -> Plan {
  require memory > 0
  proved require plan.is_within_budget()
  claim result.has_portfolio_of(old plan) and result.is_within_budget()
  claim result.first_concerns() <= (old plan).first_concerns()

  if plan.forecasts.is_empty() or plan.years.is_empty() { return plan }

  var best = copy plan, best_score = plan.score(), current = plan.score()
  ceiling: Score? = if reach is :near { current } else { none }
  var history: List<Score?> = List.filled(memory, ceiling), step = 0, last_progress = 0
  while step - last_progress < patience * memory {
    invariant plan.has_portfolio_of(old plan) and best.has_portfolio_of(old plan)
    invariant (best_score.worn_out_years, best_score.broken_agreements) == best.first_concerns()

    edit earlier = history[step % memory]
    replaced = take_step(edit plan, edit rng)
    score = plan.score()
    if plan.overspent_year() is none and (score <= current or beats(score, earlier)) {
      current = score
      if score < best_score { (best, best_score) = (plan, score) }
    } else {
      undo(edit plan, replaced)
    }

    if beats(current, earlier) { (earlier, last_progress) = (current, step) }
    step += 1
  }

  best
}

pub fn undo(edit plan: Plan, take replaced: List<(Size, Forecast)>) {
  proved require every each in replaced { plan.is_place_for(each.0, each.1) }
  claim plan.has_portfolio_of(old plan)

  while replaced.pop() is some((building, forecast)) { _ = plan.exchange(building, forecast) }
}

fn beats(score: Score, other: Score?) -> Bool { score < (other else return true) }

// Makes a random change or restores an agreed job, and then makes more changes to clear room in any
// year that's overspent. Returns the forecasts that it replaced, so that the step can be undone.
fn take_step(edit plan: Plan, edit rng: Rng) -> List<(Size, Forecast)> {
  claim plan.has_portfolio_of(old plan)
  claim every each in result { plan.is_place_for(each.0, each.1) }

  var replaced = List<(Size, Forecast)>()
  if plan.broken_agreements() > 0 and rng.below(steps_per_restoration) == 0 {
    replaced = restore_agreed_job(edit plan, edit rng)
  }

  is_restoration = not replaced.is_empty()
  for count in 0..max_changes_per_step {
    change = if plan.overspent_year() is some(year) {
      eviction(plan, year, edit rng)
    } else if (count == 0 and not is_restoration) or rng.below(3) == 0 {
      random_change(plan, rng.below(plan.forecasts.size), edit rng)
    } else {
      break
    }

    forecast = forecast_after(plan, change, edit rng) else continue
    replaced.push((change.building, plan.exchange(change.building, forecast)))
  }

  replaced
}

// Puts a moved or dropped job back in its agreed year, and drops new jobs to make room. Chance
// alone would seldom do that, once many small jobs have taken a large one's money.
fn restore_agreed_job(edit plan: Plan, edit rng: Rng) -> List<(Size, Forecast)> {
  claim plan.has_portfolio_of(old plan)
  claim every each in result { plan.is_place_for(each.0, each.1) }

  (owner, job) = rng.choice(broken_agreements(plan)) else panic("a broken agreement has a job")
  restored = forecast_after(plan, restoration(plan, owner, job), edit rng) else return []
  var replaced: List<(Size, Forecast)> = [(owner, plan.exchange(owner, restored))]
  var rivals = jobs_in(plan, job.year, (decisions, other) => not decisions.has_job(other))
  rng.shuffle(edit rivals)
  for (building, cancel) in rivals {
    if plan.spent[job.year] <= plan.years[job.year].budget { break }

    without = Change { building, cancel }.forecast(plan) catch _ { continue }
    if without.score.worn_out_years > plan.forecasts[building].score.worn_out_years { continue }
    replaced.push((building, plan.exchange(building, without)))
  }

  replaced
}

// Books an agreed job in its year, in place of any new heating that would overlap it.
pub fn restoration(plan: Plan, owner: Size, job: Booking) -> Change {
  now = plan.forecasts[owner]
  substitute = now.bookings().first_where(
    other => lives_overlap(job, other, now.building.value)
      and not now.building.decisions.has_job(other)
  )
  Change { building: owner, cancel: substitute, book: job }
}

// The agreed jobs that the plan moves or drops, each with its building.
fn broken_agreements(plan: Plan) -> List<(Size, Booking)> {
  var jobs = List<(Size, Booking)>()
  for at, forecast in plan.forecasts {
    for job in forecast.building.decisions.agreed {
      if not forecast.schedule.has(job.measure, job.year) { jobs.push((at, job)) }
    }
  }

  jobs
}

// The year's jobs that pass a test, each with its building.
fn jobs_in(
  plan: Plan,
  year: Size,
  is_wanted: fn(Decisions, Booking) -> Bool,
) -> List<(Size, Booking)> {
  var jobs = List<(Size, Booking)>()
  jobs.reserve(plan.forecasts.size)
  for at, forecast in plan.forecasts {
    for job in forecast.stages[year].jobs {
      booking = Booking { measure: job.measure(), year }
      if is_wanted(forecast.building.decisions, booking) { jobs.push((at, booking)) }
    }
  }

  jobs
}

pub fn forecast_after(plan: Plan, change: Change, edit rng: Rng) -> Forecast? {
  claim if result is some(forecast) {
    identical(forecast.building, plan.forecasts[change.building].building)
  }

  change.forecast(plan) catch obstacle {
    return if obstacle is :too_small { insulated_to_fit(plan, change, edit rng) } else { none }
  }
}

// Makes a change that books heating which is too small, along with enough insulation for it to fit.
// That may take several jobs, and if none helps by itself, a walk would hardly ever make them all.
fn insulated_to_fit(plan: Plan, change: Change, edit rng: Rng) -> Forecast? {
  claim if result is some(forecast) {
    identical(forecast.building, plan.forecasts[change.building].building)
  }

  some(Booking { measure: :heating(_), year: due }) = change.book else return none
  building = plan.forecasts[change.building].building
  var schedule = change.schedule(plan)
  var order = List.filled_by(building.insulation.size, index => Size(index))
  rng.shuffle(edit order)
  for index in order {
    if schedule.insulation_years[index] is some(booked) and booked <= due { continue }

    years = List
      .filled_by(due + 1, year => Size(year))
      .filter(
        year => building.vacant_years.has(year) or not building.insulation[index].needs_vacancy
      )
    schedule.book(Booking { measure: :insulation(index), year: rng.choice(years) else continue })
    return Forecast(building, copy schedule) catch _ { continue }
  }

  none
}

pub fn random_change(plan: Plan, building: Size, edit rng: Rng) -> Change {
  if rng.below(3) > 0 and rng.choice(plan.forecasts[building].bookings()) is some(booking) {
    return rearrangement(plan, building, booking, edit rng)
  }

  Change { building, book: random_booking(plan, building, rng.below(plan.years.size), edit rng) }
}

// Rearranges one of an overspent year's jobs. The fixed ones fit by themselves, and other jobs can
// only make them cheaper, so there's one that isn't fixed.
pub fn eviction(plan: Plan, year: Size, edit rng: Rng) -> Change {
  jobs = jobs_in(plan, year, (decisions, job) => not decisions.fixed.has(job))
  (building, job) = rng.choice(jobs) else panic("an overspent year has a job that can move")
  rearrangement(plan, building, job, edit rng)
}

// Drops a job, puts another in its place, or moves it to a nearby year or to any year.
fn rearrangement(plan: Plan, building: Size, cancel: Booking, edit rng: Rng) -> Change {
  last_year = plan.years.size - 1
  book: Booking? = match rng.below(6) {
    0 => none
    1 => random_booking(plan, building, cancel.year, edit rng)
    2 if cancel.year > 0 => Booking { ..cancel, year: cancel.year - 1 }
    3 if cancel.year < last_year => Booking { ..cancel, year: cancel.year + 1 }
    else => Booking { ..cancel, year: rng.between(0, last_year) }
  }

  Change { building, cancel, book }
}

// This is none for a building that has no measures.
fn random_booking(plan: Plan, building: Size, year: Size, edit rng: Rng) -> Booking? {
  Booking { measure: try rng.choice(plan.forecasts[building].building.value.measures()), year }
}
