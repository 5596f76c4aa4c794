// A walk that only looks for less worn-out heating and fewer broken agreements, and may overspend
// on the way.
//
// Heating may only fit a budget after several insulation jobs, none of which helps by itself. A
// walk that stays within budget gets no hint of that. This one books the heating anyway, and then
// each of those jobs helps by cutting the overspending. The method is simulated annealing, with a
// penalty for each year that rises until the year fits.
import random { Rng }
import ./change { Change }
import ./forecast { Forecast }
import ./moves { eviction, forecast_after, random_change, restoration }
import ./plan { Plan }
import ./portfolio { Amount }
import ./schedule { Booking }
import ./score { Score }
import ./step { Step }

// These numbers come from trials. A step that adds 1 to the penalty is taken about a third of the
// time.
const worn_out_year_penalty = 40.0
const broken_agreement_penalty = 10.0
const job_penalty = 1.0  // This clears away jobs that only take up room.

const choices_per_step = 2  // A round has a step for every two ways to book a job.
const max_steps_per_round = 300
const rate_factor_if_overspent = 1.05
const rate_factor_if_all_fit = 0.7

const max_changes_per_step = 3
const restoration_chance = 0.2   // A step begins by putting an agreed job back.
const overspending_chance = 0.3  // It leaves a year overspent, and evicts nothing more.
const swap_chance = 0.5          // An evicted job goes to the year that the step's first job left.

pub type Aim =
  | heating  // Agreed jobs count for nothing, so they can't hold heating back.
  | heating_and_agreed_jobs

// The worn-out years, and the broken agreements if they count.
fn Aim.concerns(self, score: Score) -> (Int, Int) {
  (score.worn_out_years, if self is :heating { 0 } else { score.broken_agreements })
}

fn Aim.involves(self, forecast: Forecast) -> Bool {
  forecast.score.worn_out_years > 0
    or (self is :heating_and_agreed_jobs and not forecast.building.decisions.agreed.is_empty())
}

// Returns the plan within budget that comes closest to the aim, of those that it passes.
pub fn rescue(take plan: Plan, aim: Aim, rounds: Size, seed: Int) -> Plan {
  proved require plan.is_within_budget()
  claim result.has_portfolio_of(old plan) and result.is_within_budget()
  claim aim is :heating or result.first_concerns() <= (old plan).first_concerns()

  involved = List
    .filled_by(plan.forecasts.size, building_index => Size(building_index))
    .filter(building_index => aim.involves(plan.forecasts[building_index]))
  measures =
    involved.sum(building_index => plan.forecasts[building_index].building.value.measures().size)
  choices = measures * plan.years.size
  var best = copy plan, rng = random.new(seed)
  var rates = List.filled(plan.years.size, 1.0)  // For each year, the penalty for a cent too much.
  for _ in 0..rounds {
    invariant plan.has_portfolio_of(old plan) and best.has_portfolio_of(old plan)
    invariant aim is :heating or best.first_concerns() <= (old plan).first_concerns()

    if aim.concerns(best.score()) == (0, 0) { break }

    var current = penalty(plan, aim, rates)
    for _ in 0..min(choices.ceil_div(choices_per_step), max_steps_per_round) {
      step = step_that_may_overspend(edit plan, involved[rng.below(involved.size)], aim, edit rng)
      next = penalty(plan, aim, rates)
      if next > current and not rng.chance((current - next).exp()) {
        step.undo(edit plan)
        continue
      }

      current = next
      if plan.overspent_year() is none and aim.concerns(plan.score()) < aim.concerns(best.score()) {
        best = plan
      }
    }

    adjust_rates(edit rates, plan)
  }

  best
}

fn penalty(plan: Plan, aim: Aim, rates: [F64]) -> F64 {
  score = plan.score()
  (worn_out_years, broken_agreements) = aim.concerns(score)
  var total = F64(worn_out_years) * worn_out_year_penalty
    + F64(broken_agreements) * broken_agreement_penalty
    + F64(score.job_count) * job_penalty
  for at, year in plan.years {
    // However low the rate, the walk mustn't book so much that a year's total could overflow.
    excess = Amount.of(max(plan.spent[at] - year.budget, 0)) else return F64.infinity()
    total += F64(excess.units) * rates[at]
  }

  total
}

// Once every year fits, the rates fall quickly, so that the walk tries more heating than it can
// afford.
fn adjust_rates(edit rates: [F64], plan: Plan) {
  all_fit = plan.overspent_year() is none
  for at, year in plan.years {
    if all_fit { rates[at] *= rate_factor_if_all_fit }
    if plan.spent[at] > year.budget { rates[at] *= rate_factor_if_overspent }
  }
}

// Makes a random change to the building, or restores one of its agreed jobs. If that overspends a
// year, it may move others out of it, often to the year that the first job left.
fn step_that_may_overspend(edit plan: Plan, building_index: Size, aim: Aim, edit rng: Rng) -> Step {
  claim plan.has_portfolio_of(old plan) and result.can_be_undone_in(plan)

  var step = Step(), change = random_change(plan, building_index, edit rng)
  agreed = plan.forecasts[building_index].building.decisions.agreed
  if aim is :heating_and_agreed_jobs
      and rng.chance(restoration_chance)
      and rng.choice(agreed) is some(booking) {
    change = restoration(plan, building_index, booking)
  }

  freed_year = change.cancel?.year
  for _ in 0..max_changes_per_step {
    forecast = forecast_after(plan, change, edit rng) else break
    step.apply(edit plan, change.building_index, forecast)
    year = change.book?.year else break
    if plan.spent[year] <= plan.years[year].budget or rng.chance(overspending_chance) { break }

    change = eviction(plan, year, edit rng)
    if (freed_year, change.cancel) is (some(to), some(booking)) and rng.chance(swap_chance) {
      change.book = Booking { ..booking, year: to }
    }
  }

  step
}
