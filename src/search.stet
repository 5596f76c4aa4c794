// Looks for the plan with the lowest score, by two kinds of random walk. `explore` stays within
// budget and works on the whole score. `rescue` may overspend on its way, and works only on
// worn-out heating and broken agreements.
import parallel
import random
import ./change { is_settled }
import ./explore { explore }
import ./plan { Plan, can_afford_fixed_jobs, no_agreement_is_broken_unseen }
import ./portfolio { Portfolio }
import ./rescue { rescue }
import ./schedule { are_compatible }
import ./settle { settle }
import ./start { keeps_what_fits, lacks_vacancy, remaining_plan, starting_plan }

// One walk can end in a poor plan, so there are several. Fixed seeds give the same plan every time.
const seeds = [1, 2, 3, 4]

// How long the walks go on. Less effort gives a poorer plan, which keeps all of the same rules.
pub data Effort {
  memory: Size,         // How many steps back `explore` looks.
  rescue_rounds: Size,  // How many times `rescue` may adjust its penalties.
}

// The two have only been tuned together.
pub fn Effort.new(length: Size) -> Effort { Effort { memory: length, rescue_rounds: length } }

pub fn best_plan(portfolio: Portfolio) -> Plan {
  proved require can_afford_fixed_jobs(portfolio)
  claim result.is_for(portfolio) and result.is_within_budget() and is_settled(result)
  claim keeps_what_fits(result, portfolio)

  plans = parallel.map(seeds, seed => search(portfolio, seed, effort_for(portfolio)))
  plans.min_by(plan => plan.score()) else panic("there's a plan for each seed")
}

// More choices need a longer memory, but a walk's time grows with the product of the two. So well
// past thirty buildings and ten years, the effort shrinks again. The numbers come from trials.
fn effort_for(portfolio: Portfolio) -> Effort {
  measures = portfolio.buildings.sum(building => building.value.measures().size)
  choices = measures * portfolio.years.size
  Effort(2000 + min(choices, 8_000_000 / (choices + 1)))
}

pub fn search(portfolio: Portfolio, seed: Int, effort: Effort) -> Plan {
  proved require can_afford_fixed_jobs(portfolio)
  claim result.is_for(portfolio) and result.is_within_budget() and is_settled(result)
  claim keeps_what_fits(result, portfolio)

  start = starting_plan(portfolio)
  var plan = if portfolio.buildings.all(building => building.decisions.agreed.is_empty()) {
    plan_afresh(start, portfolio, seed, effort)
  } else {
    plan_around_agreed_jobs(start, portfolio, seed, effort)
  }

  settle(edit plan)
  plan
}

// The plan is within budget, and has lost no ground on worn-out heating and then agreed jobs.
spec fn is_progress_from(plan: Plan, start: Plan) -> Bool {
  plan.has_portfolio_of(start)
    and plan.is_within_budget()
    and plan.first_concerns() <= start.first_concerns()
}

fn plan_afresh(start: Plan, portfolio: Portfolio, seed: Int, effort: Effort) -> Plan {
  proved require can_afford_fixed_jobs(portfolio)
  proved require start.is_for(portfolio) and start.is_within_budget()
  claim is_progress_from(result, start)

  var rng = random.new(seed)
  explored = explore(start, effort.memory, :far, edit rng)
  rescued = plan_with_less_wear(explored, portfolio, seed, effort) else return explored

  // A rescued plan has little but heating, so the rest is built around it.
  explore(rescued, effort.memory, :near, edit rng)
}

fn plan_around_agreed_jobs(start: Plan, portfolio: Portfolio, seed: Int, effort: Effort) -> Plan {
  proved require can_afford_fixed_jobs(portfolio)
  proved require start.is_for(portfolio) and start.is_within_budget()
  claim is_progress_from(result, start)

  // The start may need another boiler, or lack every agreed job because two of them overspend. That
  // is mended first, since the far walk would leave the agreed jobs behind before it got to it.
  mended = rescue(start, :heating_and_agreed_jobs, effort.rescue_rounds, seed)
  var rng = random.new(seed)
  explored = explore(mended, effort.memory, :far, edit rng)
  best = plan_with_less_wear(explored, portfolio, seed, effort) else explored

  // Even if there was no rescue to build around, the far walk may have passed its best plan while
  // many agreed jobs were astray, and never come back to it.
  explore(best, effort.memory, :near, edit rng)
}

// Looks for a plan that leaves less heating worn out than this one. It starts from the fixed jobs
// alone, so that no other work is in the heating's way.
fn plan_with_less_wear(plan: Plan, portfolio: Portfolio, seed: Int, effort: Effort) -> Plan? {
  proved require can_afford_fixed_jobs(portfolio) and plan.is_for(portfolio)
  claim if result is some(rescued) { is_progress_from(rescued, plan) }

  if plan.worn_out_years() == 0 { return none }

  rescued = rescue(Plan(portfolio), :heating, effort.rescue_rounds, seed)
  if rescued.worn_out_years() < plan.worn_out_years() { rescued } else { none }
}

// If the fixed and agreed jobs all still fit, every one is kept, unless less heating is worn out.
pub proof fn agreed_jobs_that_fit_are_kept(portfolio: Portfolio) {
  require can_afford_fixed_jobs(portfolio)
  require every building in portfolio.buildings {
    are_compatible(building.decisions.fixed + building.decisions.agreed)
  }

  require every building in portfolio.buildings {
    every booking in building.decisions.agreed { not lacks_vacancy(booking, building.value) }
  }

  claim if remaining_plan(portfolio, none) returns remaining and remaining.is_within_budget() {
    if best_plan(portfolio) returns best {
      best.keeps_agreed_jobs() or best.first_concerns().0 < remaining.first_concerns().0
    }
  }

  if remaining_plan(portfolio, none) returns remaining {
    prove remaining.keeps_agreed_jobs()
    no_agreement_is_broken_unseen(remaining)
    if best_plan(portfolio) returns best { no_agreement_is_broken_unseen(best) }
  }
}
