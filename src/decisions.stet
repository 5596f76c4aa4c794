// What the manager has already decided about one building's measures.
import ./portfolio { Building, Measure }
import ./schedule { Booking, Schedule }

pub data Decisions {
  fixed: List<Booking> = [],
  agreed: List<Booking> = [],  // These are kept if possible, and otherwise moved or dropped.
  ruled_out: List<Measure> = [],
  done: List<Measure> = [],  // Past insulation, whose saving is already in today's demand.
}

pub fn Decisions.bookings(self) -> List<Booking> { @fixed + @agreed }

pub fn Decisions.has_booking(self, booking: Booking) -> Bool {
  @fixed.has(booking) or @agreed.has(booking)
}

// How many agreed jobs the schedule moves or drops.
pub fn Decisions.broken_by(self, schedule: Schedule) -> Size {
  @agreed.count(booking => not schedule.has(booking.measure, booking.year))
}

// Heating that's installed by this job hasn't worn out by that year.
pub spec fn is_in_service(booking: Booking, building: Building, year: Int) -> Bool {
  booking.measure is :heating(index)
    and building.heating.get(index) is some(offer)
    and booking.year <= year < booking.year + offer.life_years
}

pub spec fn is_as_decided(schedule: Schedule, building: Building) -> Bool {
  decisions = building.decisions
  (every booking in decisions.fixed { schedule.has(booking.measure, booking.year) })
    and (every measure in decisions.ruled_out { not schedule.has_in_any_year(measure) })
    and (every measure in decisions.done { not schedule.has_in_any_year(measure) })
    and every kept: Booking {
      if decisions.has_booking(kept) and schedule.has(kept.measure, kept.year) {
        has_its_life_to_itself(kept, schedule, building)
      }
    }
}

// No job that wasn't decided on is in service with this one. Two lives that meet do so as the later
// begins.
pub spec fn has_its_life_to_itself(kept: Booking, schedule: Schedule, building: Building) -> Bool {
  every other: Booking {
    later = max(kept.year, other.year)
    if schedule.has(other.measure, other.year) and not building.decisions.has_booking(other) {
      not (is_in_service(kept, building, later) and is_in_service(other, building, later))
    }
  }
}

pub fn respects_decisions(schedule: Schedule, building: Building) -> Bool {
  claim result == is_as_decided(schedule, building)

  decisions = building.decisions
  decisions.fixed.all(booking => schedule.has(booking.measure, booking.year))
    and not decisions.ruled_out.any(measure => schedule.has_in_any_year(measure))
    and not decisions.done.any(measure => schedule.has_in_any_year(measure))
    and not decisions.fixed.any(booking => is_overlapped(booking, schedule, building))
    and not decisions.agreed.any(booking => is_overlapped(booking, schedule, building))
}

// The job is heating that the schedule keeps, and new or moved heating would share a year of its
// life.
fn is_overlapped(booking: Booking, schedule: Schedule, building: Building) -> Bool {
  claim result
    == (schedule.has(booking.measure, booking.year)
      and not has_its_life_to_itself(booking, schedule, building))

  if booking.measure is :insulation(_) or not schedule.has(booking.measure, booking.year) {
    return false
  }

  for year, booked in schedule.heating_by_year {
    other = Booking { measure: :heating(booked else continue), year }
    if lives_overlap(booking, other, building) and not building.decisions.has_booking(other) {
      return true
    }
  }

  false
}

// Both jobs are heating, and neither is worn out by the time that the other is installed.
pub fn lives_overlap(booking: Booking, other: Booking, building: Building) -> Bool {
  (:heating(index), :heating(other_index)) = (booking.measure, other.measure) else return false
  other.year < booking.year + building.heating[index].life_years
    and booking.year < other.year + building.heating[other_index].life_years
}
