// What the manager has already decided about one building's measures.
import ./portfolio { Measure }
import ./schedule { Booking, Schedule }

pub data Decisions { fixed: List<Booking> = [], ruled_out: List<Measure> = [] }

pub fn Decisions.allow(self, schedule: Schedule) -> Bool {
  @fixed.all(job => schedule.has(job.measure, job.year))
    and not @ruled_out.any(measure => schedule.has_in_any_year(measure))
}
