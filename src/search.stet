// Looks for the plan with the lowest score.
import parallel
import random
import ./change { Change, is_settled }
import ./explore { explore }
import ./forecast { Forecast }
import ./plan { Plan, can_afford_fixed_jobs, no_agreement_is_broken_unseen }
import ./portfolio { Building, Measure, Portfolio }
import ./rescue { rescue }
import ./schedule { Booking, Schedule, are_compatible }

// One walk can end in a poor plan, so there are several. Fixed seeds give the same plan every time.
const seeds = [1, 2, 3, 4]

pub fn best_plan(portfolio: Portfolio) -> Plan {
  proved require can_afford_fixed_jobs(portfolio)
  claim result.is_for(portfolio) and result.is_within_budget() and is_settled(result)
  claim keeps_what_fits(result, portfolio)

  memory = memory_for(portfolio)
  plans = parallel.map(seeds, seed => search(portfolio, seed, memory))
  plans.min_by(plan => plan.score()) else panic("there's a plan for each seed")
}

// A short memory soon gives a poorer plan, which keeps all of the same rules.
pub fn search(portfolio: Portfolio, seed: Int, memory: Size) -> Plan {
  proved require can_afford_fixed_jobs(portfolio)
  claim result.is_for(portfolio) and result.is_within_budget() and is_settled(result)
  claim keeps_what_fits(result, portfolio)

  has_agreed_jobs = portfolio.buildings.any(building => not building.decisions.agreed.is_empty())
  var rng = random.new(seed), plan = starting_plan(portfolio)
  if has_agreed_jobs { plan = rescue(plan, :heating_and_agreed_jobs, memory, seed) }
  plan = explore(plan, memory, :far, edit rng)

  // This starts from the fixed jobs alone, so that no other work is in the heating's way.
  var is_rescued = false
  if plan.worn_out_years() > 0 {
    rescued = rescue(Plan(portfolio), :heating, memory, seed)
    if rescued.worn_out_years() < plan.worn_out_years() { (plan, is_rescued) = (rescued, true) }
  }

  // A rescued plan has little but heating. And a walk may pass its best plan while many agreed jobs
  // are astray, and never come back to it.
  if is_rescued or has_agreed_jobs { plan = explore(plan, memory, :near, edit rng) }

  settle(edit plan)
  plan
}

// The fixed and agreed jobs, with no others, less those that have lost their vacant year and any
// one that's `dropped`. Fails with a job.Obstacle if they can't all be done.
pub fn decided_plan(portfolio: Portfolio, dropped: (Size, Booking)?) -> Plan {
  claim if succeeds { result.is_for(portfolio) }
  claim if succeeds {
    every at, forecast in result.forecasts { has_just_the_jobs_left(forecast, at, dropped) }
  }

  var plan = Plan(portfolio)
  for at, building in portfolio.buildings {
    jobs = building.decisions.jobs().filter(
      job => dropped != (at, job)
        and (building.vacant_years.has(job.year) or not building.value.needs_vacancy(job.measure))
    )
    schedule = Schedule.of(building.value, portfolio.years.size, jobs)
    _ = plan.exchange(at, Forecast(building, schedule))
  }

  plan
}

spec fn lacks_vacancy(job: Booking, building: Building) -> Bool {
  not building.vacant_years.has(job.year) and match job.measure {
    :insulation(index) => building.insulation.get(index) is some(offer) and offer.needs_vacancy
    :heating(index) => building.heating.get(index) is some(offer) and offer.needs_vacancy
  }
}

spec fn has_just_the_jobs_left(forecast: Forecast, at: Size, dropped: (Size, Booking)?) -> Bool {
  building = forecast.building.value
  every job: Booking {
    is_left =
      building.decisions.has_job(job) and not lacks_vacancy(job, building) and dropped != (at, job)
    if forecast.schedule.has(job.measure, job.year) {
      is_left
    } else {
      not is_left or not are_compatible(building.decisions.fixed + building.decisions.agreed)
    }
  }
}

// If that plan is within budget, this one moves or drops no more agreed jobs, and leaves no more
// heating worn out. Or else it has fewer worn-out years.
spec fn is_no_worse_than_dropping(
  plan: Plan,
  portfolio: Portfolio,
  dropped: (Size, Booking)?,
) -> Bool {
  if decided_plan(portfolio, dropped) returns rest and rest.is_within_budget() {
    plan.first_concerns() <= rest.first_concerns()
  } else {
    true
  }
}

spec fn keeps_what_fits(plan: Plan, portfolio: Portfolio) -> Bool {
  is_no_worse_than_dropping(plan, portfolio, none) and every at, building in portfolio.buildings {
    every job in building.decisions.agreed { is_no_worse_than_dropping(plan, portfolio, (at, job)) }
  }
}

// The search returns nothing worse than this. It could seldom find its way back to the agreed jobs
// from a plan without them, since each heating job's year depends on the one before it.
fn starting_plan(portfolio: Portfolio) -> Plan {
  proved require can_afford_fixed_jobs(portfolio)
  claim result.is_for(portfolio) and result.is_within_budget()
  claim keeps_what_fits(result, portfolio)

  var best = Plan(portfolio)
  prefer_decided(edit best, portfolio, none)
  for at, building in portfolio.buildings {
    for job in building.decisions.agreed { prefer_decided(edit best, portfolio, (at, job)) }
  }

  best
}

fn prefer_decided(edit best: Plan, portfolio: Portfolio, dropped: (Size, Booking)?) {
  proved require best.is_for(portfolio) and best.is_within_budget()
  claim best.is_for(portfolio) and best.is_within_budget()
  claim best.first_concerns() <= (old best).first_concerns()
  claim is_no_worse_than_dropping(best, portfolio, dropped)

  decided = decided_plan(portfolio, dropped) catch _ { return }
  if decided.overspent_year() is none and decided.score() < best.score() { best = decided }
}

// More choices need a longer memory, but a walk's time grows with the product of the two. So well
// past thirty buildings and ten years, the memory shrinks again. The numbers come from trials.
fn memory_for(portfolio: Portfolio) -> Size {
  measures = portfolio.buildings.sum(building => building.value.measures().size)
  choices = measures * portfolio.years.size
  2000 + min(choices, 8_000_000 / (choices + 1))
}

// Makes single changes until none helps. After that, every job that's left is worthwhile.
fn settle(edit plan: Plan) {
  proved require plan.is_within_budget()
  claim plan.has_portfolio_of(old plan) and plan.is_within_budget()
  claim is_settled(plan) and plan.first_concerns() <= (old plan).first_concerns()

  loop {
    spec before = plan
    var is_changed = false
    for building in 0..plan.forecasts.size {
      invariant is_changed
        or (identical(plan, before) and every change: Change {
          if change.building < building and change.is_single(before) { not change.improves(before) }
        })

      if improve_building(edit plan, building) { is_changed = true }
    }

    if not is_changed { return }
  }
}

// Makes the first change to this building that helps, and says whether there was one.
fn improve_building(edit plan: Plan, building: Size) -> Bool {
  proved require plan.is_within_budget()
  claim plan.has_portfolio_of(old plan) and plan.is_within_budget()
  claim plan.first_concerns() <= (old plan).first_concerns()
  claim result or identical(plan, old plan)
  claim result or every change: Change {
    if change.building == building and change.is_single(old plan) { not change.improves(old plan) }
  }

  changes = changes_to(plan, building)
  for change in changes {
    if improve(edit plan, change) { return true }
  }

  false
}

// Makes the change only if it lowers the score within the budgets, and says whether it did.
fn improve(edit plan: Plan, change: Change) -> Bool {
  proved require plan.is_within_budget()
  claim plan.has_portfolio_of(old plan) and plan.is_within_budget()
  claim plan.first_concerns() <= (old plan).first_concerns()
  claim if not result { identical(plan, old plan) and not change.improves(old plan) }

  score = plan.score()
  forecast = change.forecast(plan) catch _ { return false }
  previous = plan.exchange(change.building, forecast)
  if plan.overspent_year() is none and plan.score() < score { return true }

  _ = plan.exchange(change.building, previous)
  false
}

fn changes_to(plan: Plan, building: Size) -> List<Change> {
  claim every change: Change {
    if change.building == building and change.is_single(plan) { result.has(change) }
  }

  forecast = plan.forecasts[building]
  booked = forecast.bookings()
  var changes = booked.map(cancel => Change { building, cancel })
  measures = forecast.building.value.measures()
  for at, measure in measures {
    invariant every cancel in booked { changes.has(Change { building, cancel }) }
    invariant every done in measures[..at] {
      every year in 0..plan.years.size {
        changes.has(Change { building, book: Booking { measure: done, year } })
      }
    }

    changes += changes_that_book(building, measure, plan.years.size, booked)
  }

  changes
}

// Books the measure in each year, both by itself and in place of each job.
fn changes_that_book(
  building: Size,
  measure: Measure,
  year_count: Size,
  booked: [Booking],
) -> List<Change> {
  claim every year in 0..year_count {
    result.has(Change { building, book: Booking { measure, year } })
  }

  var changes = List<Change>()
  for year in 0..year_count {
    book = Booking { measure, year }
    changes.push(Change { building, book })
    changes += booked.map(cancel => Change { building, cancel, book })
  }

  changes
}

// If the fixed and agreed jobs all still fit, every one is kept, unless less heating is worn out.
pub proof fn agreed_jobs_that_fit_are_kept(portfolio: Portfolio) {
  require can_afford_fixed_jobs(portfolio)
  require every building in portfolio.buildings {
    are_compatible(building.decisions.fixed + building.decisions.agreed)
  }

  require every building in portfolio.buildings {
    every job in building.decisions.agreed { not lacks_vacancy(job, building.value) }
  }

  claim if decided_plan(portfolio, none) returns decided and decided.is_within_budget() {
    if best_plan(portfolio) returns best {
      best.keeps_agreed_jobs() or best.first_concerns().0 < decided.first_concerns().0
    }
  }

  if decided_plan(portfolio, none) returns decided {
    prove decided.keeps_agreed_jobs()
    no_agreement_is_broken_unseen(decided)
    if best_plan(portfolio) returns best { no_agreement_is_broken_unseen(best) }
  }
}
