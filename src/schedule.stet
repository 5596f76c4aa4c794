// The choice of a year for some of one building's measures.
import ./portfolio { Building, Measure }

// A job as it's scheduled. Once a forecast has worked out its cost and effect, it's a Job.
pub data Booking { measure: Measure, year: Size }

// A booking among those of all the buildings.
pub data BuildingBooking { building_index: Size, booking: Booking }

pub spec fn displaces(booking: Booking, other: Booking) -> Bool {
  match booking.measure {
    :insulation(_) => other.measure == booking.measure
    :heating(_) => other.measure is :heating(_) and other.year == booking.year
  }
}

// One schedule can hold them all.
pub spec fn are_compatible(bookings: [Booking]) -> Bool {
  every booking in bookings {
    every other in bookings { other == booking or not displaces(booking, other) }
  }
}

// Insulation is done at most once, but heating can be replaced again when it wears out.
pub data Schedule {
  insulation_years: List<Size?>,  // For each insulation measure, its year.
  heating_by_year: List<Size?>,   // For each year, the heating that's installed in it.
}

pub fn Schedule.empty(building: Building, year_count: Size) -> Schedule {
  Schedule {
    insulation_years: List.filled(building.insulation.size, none),
    heating_by_year: List.filled(year_count, none),
  }
}

pub fn Schedule.of(building: Building, year_count: Size, bookings: [Booking]) -> Schedule {
  claim result.is_of(bookings)

  var schedule = Schedule.empty(building, year_count)
  for booking in bookings { schedule.book(booking) }
  schedule
}

// It has no jobs but these, and all of them if it can.
pub spec fn Schedule.is_of(self, bookings: [Booking]) -> Bool {
  (every booking: Booking {
    if @has(booking.measure, booking.year) { bookings.has(booking) }
  })
    and if are_compatible(bookings) {
      every booking in bookings { @has(booking.measure, booking.year) }
    } else {
      true
    }
}

pub spec fn Schedule.is_empty(self) -> Bool {
  @insulation_years.all(year => year is none) and @heating_by_year.all(index => index is none)
}

pub fn Schedule.has(self, measure: Measure, year: Int) -> Bool {
  match measure {
    :insulation(index) => @insulation_years.get(index) is some(some(booked)) and booked == year
    :heating(index) => @heating_by_year.get(year) is some(some(booked)) and booked == index
  }
}

pub fn Schedule.has_in_any_year(self, measure: Measure) -> Bool {
  match measure {
    :insulation(index) => @insulation_years.get(index) is some(some(_))
    :heating(index) => @heating_by_year.has(index)
  }
}

pub spec fn Schedule.job_count(self, year: Int) -> Int {
  @insulation_years.count(booked => booked is some(at) and at == year)
    + if @heating_by_year.get(year) is some(some(_)) { 1 } else { 0 }
}

pub spec fn Schedule.has_heating_after(self, year: Int) -> Bool {
  any later, index in @heating_by_year { later > year and index is not none }
}

pub fn Schedule.last_heating_year(self) -> Size? {
  claim every year: Size {
    @has_heating_after(year) == (result is some(last) and last > year)
  }

  @heating_by_year.find_last_where(index => index is not none)
}

// Insulation that's already booked is moved, and heating takes the place of any other in its year.
pub fn Schedule.book(edit self, booking: Booking) {
  match booking.measure {
    :insulation(index) => @insulation_years[index] = booking.year
    :heating(index) => @heating_by_year[booking.year] = index
  }
}

pub fn Schedule.cancel(edit self, booking: Booking) {
  match booking.measure {
    :insulation(index) => @insulation_years[index] = none
    :heating(_) => @heating_by_year[booking.year] = none
  }
}
