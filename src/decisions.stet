// What the manager has already decided about one building's measures.
import ./portfolio { Building, Measure }
import ./schedule { Booking, Schedule }

pub data Decisions {
  fixed: List<Booking> = [],
  agreed: List<Booking> = [],  // These are kept if possible, and otherwise moved or dropped.
  ruled_out: List<Measure> = [],
}

pub fn Decisions.jobs(self) -> List<Booking> { @fixed + @agreed }

pub fn Decisions.has_job(self, job: Booking) -> Bool { @fixed.has(job) or @agreed.has(job) }

// How many agreed jobs the schedule moves or drops.
pub fn Decisions.broken_by(self, schedule: Schedule) -> Size {
  @agreed.count(job => not schedule.has(job.measure, job.year))
}

pub fn respects_decisions(schedule: Schedule, building: Building) -> Bool {
  decisions = building.decisions
  decisions.fixed.all(job => schedule.has(job.measure, job.year))
    and not decisions.ruled_out.any(measure => schedule.has_in_any_year(measure))
    and not decisions.fixed.any(job => is_overlapped(job, schedule, building))
    and not decisions.agreed.any(job => is_overlapped(job, schedule, building))
}

// The job is heating that the schedule keeps, and new or moved heating would share a year of its
// life.
fn is_overlapped(job: Booking, schedule: Schedule, building: Building) -> Bool {
  if job.measure is :insulation(_) or not schedule.has(job.measure, job.year) { return false }

  for year, booked in schedule.heating_by_year {
    other = Booking { measure: :heating(booked else continue), year }
    if lives_overlap(job, other, building) and not building.decisions.has_job(other) { return true }
  }

  false
}

// Both jobs are heating, and neither is worn out by the time that the other is installed.
pub fn lives_overlap(job: Booking, other: Booking, building: Building) -> Bool {
  (:heating(index), :heating(other_index)) = (job.measure, other.measure) else return false
  other.year < job.year + building.heating[index].life_years
    and job.year < other.year + building.heating[other_index].life_years
}
