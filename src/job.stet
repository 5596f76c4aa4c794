// One measure carried out on a building: what it costs, and the condition that it leaves.
import ./portfolio {
  Building, Condition, Equipment, Heating, Insulation, Kw, Measure, Money, Percent, Saving,
}

pub data Job { work: Work, cost: Money, before: Condition, after: Condition }

pub type Work = insulate(index: Size) | install(index: Size, size_kw: Size)

// This is negative if new heating is less efficient than the old.
pub fn Job.saved_kwh(self) -> Int { @before.use_kwh() - @after.use_kwh() }

pub fn Job.measure(self) -> Measure {
  match @work {
    :insulate(index) => :insulation(index)
    :install(index, _) => :heating(index)
  }
}

// The saving is its percentage of the demand that was left, less under one unit for rounding.
spec fn saves_its_share(before: Int, after: Int, saving: Saving) -> Bool {
  0 <= (before - after) * 10_000 <= before * saving.units < (before - after + 1) * 10_000
}

spec fn is_insulating(job: Job, offer: Insulation) -> Bool {
  job.cost == offer.cost
    and saves_its_share(job.before.heat_kwh, job.after.heat_kwh, offer.heat_saving)
    and saves_its_share(job.before.peak_kw.units, job.after.peak_kw.units, offer.peak_saving)
    and job.after.equipment == job.before.equipment
}

spec fn is_installing(job: Job, offer: Heating, size_kw: Int, year: Int) -> Bool {
  job.after.is_covered_by(size_kw)
    and not job.after.is_covered_by(size_kw - 1)
    and size_kw <= (offer.max_kw else size_kw)
    and job.cost.units == offer.fixed_cost.units + offer.cost_per_kw.units * size_kw
    and job.after.heat_kwh == job.before.heat_kwh
    and job.after.peak_kw == job.before.peak_kw
    and job.after.equipment.efficiency == offer.efficiency
    and job.after.equipment.fuel_price == offer.fuel_price
    and job.after.equipment.worn_out_from == year + offer.life_years
}

// The job is one of the building's measures, with the cost and effect that were supplied for it,
// and the building is vacant that year if it has to be.
pub spec fn is_as_offered(job: Job, building: Building, year: Int) -> Bool {
  is_vacant = building.vacant_years.has(year)
  match job.work {
    :insulate(index) => building.insulation.get(index) is some(offer)
      and is_insulating(job, offer)
      and (is_vacant or not offer.needs_vacancy)
    :install(index, size_kw) => building.heating.get(index) is some(offer)
      and is_installing(job, offer, size_kw, year)
      and (is_vacant or not offer.needs_vacancy)
  }
}

// Any of the building's insulation jobs, if it's done first, leaves a peak that can deliver the
// year's heat in 365 days. That includes a job that could never be planned.
pub spec fn has_possible_peak_savings(building: Building) -> Bool {
  every offer in building.insulation {
    every job: Job {
      if job.before == building.today and is_insulating(job, offer) {
        job.after.peak_kw.units * 24 * 365 >= job.after.heat_kwh * 1000
      }
    }
  }
}

pub type Obstacle = occupied | too_small | against_decisions

// A saving is rounded down, so the demand that's left is never understated.
fn demand_left(demand: Size, saving: Saving) -> Int {
  claim 0 <= result <= demand and saves_its_share(demand, result, saving)

  demand - demand * saving.units / Percent(100).units
}

pub fn after_insulating(before: Condition, offer: Insulation) -> Condition {
  Condition {
    ..before,
    heat_kwh: demand_left(before.heat_kwh, offer.heat_saving),
    peak_kw: Kw.units(demand_left(before.peak_kw.units, offer.peak_saving)),
  }
}

pub fn insulate(building: Building, index: Size, year: Size, before: Condition) -> Job {
  claim if succeeds {
    is_as_offered(result, building, year) and result.before == before
  }

  claim if succeeds { result.work == :insulate(index) }
  claim (fails :occupied)
    == (building.insulation[index].needs_vacancy and not building.vacant_years.has(year))
  claim never fails :too_small

  if not building.vacancy_allows(:insulation(index), year) { fail Obstacle.occupied }

  offer = building.insulation[index]
  Job { work: :insulate(index), cost: offer.cost, before, after: after_insulating(before, offer) }
}

// Replaces the heating with equipment that is sized for the building as it is now.
pub fn install(building: Building, index: Size, year: Size, before: Condition) -> Job {
  claim if succeeds {
    is_as_offered(result, building, year) and result.before == before
  }

  claim if succeeds { result.measure() == :heating(index) }
  claim (fails :occupied)
    == (building.heating[index].needs_vacancy and not building.vacant_years.has(year))
  claim if fails :too_small {
    building.heating[index].max_kw is some(max_kw) and not before.is_covered_by(max_kw)
  }

  if not building.vacancy_allows(:heating(index), year) { fail Obstacle.occupied }

  offer = building.heating[index]
  size_kw = before.size_kw()
  if offer.max_kw is some(max_kw) and size_kw > max_kw { fail Obstacle.too_small }

  equipment = Equipment {
    efficiency: offer.efficiency,
    fuel_price: offer.fuel_price,
    worn_out_from: year + offer.life_years,
  }

  Job {
    work: :install(index, size_kw),
    cost: offer.fixed_cost + offer.cost_per_kw * size_kw,
    before,
    after: Condition { ..before, equipment },
  }
}
