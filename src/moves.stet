// The random changes that both walks draw from. A walk makes a few at a time, as a Step.
import random { Rng }
import ./change { Change }
import ./decisions { Decisions, lives_overlap }
import ./forecast { Forecast }
import ./plan { Plan }
import ./portfolio { Measure }
import ./schedule { Booking, BuildingBooking }

// Rearranges one of the building's jobs, or less often books another.
pub fn random_change(plan: Plan, building_index: Size, edit rng: Rng) -> Change {
  if rng.below(3) > 0 and rng.choice(plan.forecasts[building_index].bookings()) is some(booking) {
    return rearrangement(plan, building_index, booking, edit rng)
  }

  year = rng.below(plan.years.size)
  Change { building_index, book: random_booking(plan, building_index, year, edit rng) }
}

// Rearranges one of an overspent year's jobs. The fixed ones fit by themselves, and other jobs can
// only make them cheaper, so there's one that isn't fixed.
pub fn eviction(plan: Plan, year: Size, edit rng: Rng) -> Change {
  bookings = bookings_in(plan, year, (decisions, booking) => not decisions.fixed.has(booking))
  evicted = rng.choice(bookings) else panic("an overspent year has a job that can move")
  rearrangement(plan, evicted.building_index, evicted.booking, edit rng)
}

// Drops a job, puts another in its place, or moves it to a nearby year or to any year.
fn rearrangement(plan: Plan, building_index: Size, cancel: Booking, edit rng: Rng) -> Change {
  last_year = plan.years.size - 1
  book: Booking? = match rng.below(6) {
    0 => none
    1 => random_booking(plan, building_index, cancel.year, edit rng)
    2 if cancel.year > 0 => Booking { ..cancel, year: cancel.year - 1 }
    3 if cancel.year < last_year => Booking { ..cancel, year: cancel.year + 1 }
    else => Booking { ..cancel, year: rng.between(0, last_year) }
  }

  Change { building_index, cancel, book }
}

// This is none for a building that has no measures.
fn random_booking(plan: Plan, building_index: Size, year: Size, edit rng: Rng) -> Booking? {
  measures = plan.forecasts[building_index].building.value.measures()
  Booking { measure: try rng.choice(measures), year }
}

// Books an agreed job in its year, in place of any new heating that would overlap it.
pub fn restoration(plan: Plan, building_index: Size, booking: Booking) -> Change {
  now = plan.forecasts[building_index]
  substitute = now.bookings().first_where(
    other => lives_overlap(booking, other, now.building.value)
      and not now.building.decisions.has_booking(other)
  )
  Change { building_index, cancel: substitute, book: booking }
}

// The year's jobs that pass a test, each with its building.
pub fn bookings_in(
  plan: Plan,
  year: Size,
  is_wanted: fn(Decisions, Booking) -> Bool,
) -> List<BuildingBooking> {
  var bookings = List<BuildingBooking>()
  bookings.reserve(plan.forecasts.size)
  for building_index, forecast in plan.forecasts {
    for job in forecast.stages[year].jobs {
      booking = Booking { measure: job.measure(), year }
      if is_wanted(forecast.building.decisions, booking) {
        bookings.push(BuildingBooking { building_index, booking })
      }
    }
  }

  bookings
}

// The building's forecast after the change, or none if it can't be carried out.
pub fn forecast_after(plan: Plan, change: Change, edit rng: Rng) -> Forecast? {
  claim if result is some(forecast) {
    identical(forecast.building, plan.forecasts[change.building_index].building)
  }

  change.forecast(plan) catch obstacle {
    return if obstacle is :too_small { insulated_to_fit(plan, change, edit rng) } else { none }
  }
}

// Makes a change that books heating which is too small, along with enough insulation for it to fit.
// That may take several jobs, and if none helps by itself, a walk would hardly ever make them all.
fn insulated_to_fit(plan: Plan, change: Change, edit rng: Rng) -> Forecast? {
  claim if result is some(forecast) {
    identical(forecast.building, plan.forecasts[change.building_index].building)
  }

  some(Booking { measure: :heating(_), year: due }) = change.book else return none
  building = plan.forecasts[change.building_index].building
  var schedule = change.schedule(plan)
  var order = List.filled_by(building.insulation.size, index => Size(index))
  rng.shuffle(edit order)
  for index in order {
    if schedule.insulation_years[index] is some(booked) and booked <= due { continue }

    measure = Measure.insulation(index)
    years = List
      .filled_by(due + 1, year => Size(year))
      .filter(year => building.value.vacancy_allows(measure, year))
    schedule.book(Booking { measure, year: rng.choice(years) else continue })
    return Forecast(building, copy schedule) catch _ { continue }
  }

  none
}
