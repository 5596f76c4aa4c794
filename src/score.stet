// How plans are compared.
import ./job { Job }
import ./portfolio { Building, Condition }
import ./schedule { Schedule }

// Lower is better, and a field only counts when those above it are equal.
pub data Score {
  worn_out_years: Int = 0,     // One for each year that each building spends with worn-out heating.
  broken_agreements: Int = 0,  // The agreed jobs that are moved or dropped.
  excess_kwh: Int = 0,         // The energy above target, in the years that miss theirs.
  cost_cents: i128 = 0,        // The fuel, and the plan's share of each job.
  job_count: Int = 0,
}

pub Score is Ordered

pub fn Score.plus(self, other: Score) -> Score {
  Score {
    worn_out_years: @worn_out_years + other.worn_out_years,
    broken_agreements: @broken_agreements + other.broken_agreements,
    excess_kwh: @excess_kwh + other.excess_kwh,
    cost_cents: @cost_cents + other.cost_cents,
    job_count: @job_count + other.job_count,
  }
}

pub fn Score.minus(self, other: Score) -> Score {
  Score {
    worn_out_years: @worn_out_years - other.worn_out_years,
    broken_agreements: @broken_agreements - other.broken_agreements,
    excess_kwh: @excess_kwh - other.excess_kwh,
    cost_cents: @cost_cents - other.cost_cents,
    job_count: @job_count - other.job_count,
  }
}

pub fn Score.add_year(edit self, condition: Condition, year: Int) {
  @worn_out_years += Int(condition.is_worn_out(year))
  @cost_cents += condition.fuel_bill().units
}

// The part of a job's cost that the plan bears, if it's done in this year, down to the cent.
pub spec fn share_of_cost(job: Job, building: Building, schedule: Schedule, year: Int) -> Int {
  (cents, years_left) = (job.cost.units, schedule.heating_by_year.size - year)
  match job.work {
    :insulate(index) => cents * years_left / (building.insulation.get(index)?.life_years else 1)
    :install(index, _) => {
      life = building.heating.get(index)?.life_years else 1
      is_used_up = years_left >= life or schedule.has_heating_after(year)
      if is_used_up { cents } else { cents * years_left / life }
    }
  }
}

// A job's cost is spread evenly over its years, and only those in the plan count. Otherwise a job
// near the plan's end would bear all of its cost and get little of its saving.
pub fn Score.add_job(edit self, job: Job, building: Building, schedule: Schedule, year: Size) {
  claim @cost_cents == old @cost_cents + share_of_cost(job, building, schedule, year)

  years_left = schedule.heating_by_year.size - year
  (counted, spread_over) = match job.work {
    // Insulation is taken to be renewed, so its yearly share goes on as long as its saving does.
    :insulate(index) => (years_left, building.insulation[index].life_years)
    // Heating that the plan replaces has no later years to bear any of its cost.
    :install(index, _) => {
      life = building.heating[index].life_years
      is_replaced = schedule.last_heating_year() is some(last) and last > year
      (if is_replaced { life } else { min(years_left, life) }, life)
    }
  }

  @cost_cents += i128(job.cost.units) * counted / spread_over
  @job_count += 1
}

// The order comes from that of the fields, so this stops them from being rearranged by mistake.
pub proof fn heating_comes_first_then_agreements_then_targets_then_cost(a: Score, b: Score) {
  claim (a < b)
    == ((a.worn_out_years, a.broken_agreements, a.excess_kwh, a.cost_cents, a.job_count)
      < (b.worn_out_years, b.broken_agreements, b.excess_kwh, b.cost_cents, b.job_count))
}

expect Score { excess_kwh: 1_000_000 } < Score { worn_out_years: 1 }
expect Score { broken_agreements: 100 } < Score { worn_out_years: 1 }
expect Score { excess_kwh: 1_000_000 } < Score { broken_agreements: 1 }
expect Score { cost_cents: 1_000_000 } < Score { excess_kwh: 1 }
expect Score { job_count: 100 } < Score { cost_cents: 1 }
