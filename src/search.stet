// Looks for the plan with the lowest score.
import parallel
import random
import ./change { is_settled }
import ./explore { explore }
import ./plan { Plan, can_afford_fixed_jobs, no_agreement_is_broken_unseen }
import ./portfolio { Portfolio }
import ./rescue { rescue }
import ./schedule { are_compatible }
import ./settle { settle }
import ./start { keeps_what_fits, lacks_vacancy, remaining_plan, starting_plan }

// One walk can end in a poor plan, so there are several. Fixed seeds give the same plan every time.
const seeds = [1, 2, 3, 4]

pub fn best_plan(portfolio: Portfolio) -> Plan {
  proved require can_afford_fixed_jobs(portfolio)
  claim result.is_for(portfolio) and result.is_within_budget() and is_settled(result)
  claim keeps_what_fits(result, portfolio)

  memory = memory_for(portfolio)
  plans = parallel.map(seeds, seed => search(portfolio, seed, memory))
  plans.min_by(plan => plan.score()) else panic("there's a plan for each seed")
}

// A short memory soon gives a poorer plan, which keeps all of the same rules.
pub fn search(portfolio: Portfolio, seed: Int, memory: Size) -> Plan {
  proved require can_afford_fixed_jobs(portfolio)
  claim result.is_for(portfolio) and result.is_within_budget() and is_settled(result)
  claim keeps_what_fits(result, portfolio)

  has_agreed_jobs = portfolio.buildings.any(building => not building.decisions.agreed.is_empty())
  var rng = random.new(seed), plan = starting_plan(portfolio)
  if has_agreed_jobs { plan = rescue(plan, :heating_and_agreed_jobs, memory, seed) }
  plan = explore(plan, memory, :far, edit rng)

  // This starts from the fixed jobs alone, so that no other work is in the heating's way.
  var is_rescued = false
  if plan.worn_out_years() > 0 {
    rescued = rescue(Plan(portfolio), :heating, memory, seed)
    if rescued.worn_out_years() < plan.worn_out_years() { (plan, is_rescued) = (rescued, true) }
  }

  // A rescued plan has little but heating. And a walk may pass its best plan while many agreed jobs
  // are astray, and never come back to it.
  if is_rescued or has_agreed_jobs { plan = explore(plan, memory, :near, edit rng) }

  settle(edit plan)
  plan
}

// More choices need a longer memory, but a walk's time grows with the product of the two. So well
// past thirty buildings and ten years, the memory shrinks again. The numbers come from trials.
fn memory_for(portfolio: Portfolio) -> Size {
  measures = portfolio.buildings.sum(building => building.value.measures().size)
  choices = measures * portfolio.years.size
  2000 + min(choices, 8_000_000 / (choices + 1))
}

// If the fixed and agreed jobs all still fit, every one is kept, unless less heating is worn out.
pub proof fn agreed_jobs_that_fit_are_kept(portfolio: Portfolio) {
  require can_afford_fixed_jobs(portfolio)
  require every building in portfolio.buildings {
    are_compatible(building.decisions.fixed + building.decisions.agreed)
  }

  require every building in portfolio.buildings {
    every job in building.decisions.agreed { not lacks_vacancy(job, building.value) }
  }

  claim if remaining_plan(portfolio, none) returns remaining and remaining.is_within_budget() {
    if best_plan(portfolio) returns best {
      best.keeps_agreed_jobs() or best.first_concerns().0 < remaining.first_concerns().0
    }
  }

  if remaining_plan(portfolio, none) returns remaining {
    prove remaining.keeps_agreed_jobs()
    no_agreement_is_broken_unseen(remaining)
    if best_plan(portfolio) returns best { no_agreement_is_broken_unseen(best) }
  }
}
