// Explains a finished plan, by trying it without each job and with each measure that it left out.
import ./change { Change }
import ./forecast { Forecast }
import ./plan { Plan }
import ./portfolio { Measure }
import ./schedule { Booking }
import ./score { Score }

pub table Purpose | text: Str {
  replacement     | "old heating wears out"
  pays            | "pays for itself"
  target          | "for the target"
  smaller_heating | "for smaller heating"
}

// A measure can have a different one in each year. The last in this order came closest, and is
// given.
pub table Omission | text: Str {
  never_vacant     | "the building is never vacant"
  too_small        | "too small for the building"
  does_not_pay     | "doesn't pay for itself"
  wears_out_sooner | "would wear out sooner"
  against_target   | "would work against the target"
  other_heating    | "other heating is planned"
  no_budget        | "no room in the budget"
}

// What the change would add to the score, whatever the budgets. The plan is left as it was.
fn effect(edit plan: Plan, change: Change) -> Score {
  before = plan.score()
  previous = plan.exchange(change.building, change.forecast(plan))
  after = plan.score()
  _ = plan.exchange(change.building, previous)
  after.minus(before)
}

pub fn purpose(edit plan: Plan, building: Size, booking: Booking) -> Purpose {
  without = effect(edit plan, Change { building, cancel: booking }) catch obstacle {
    match obstacle {
      :too_small if pays_without_size_limits(plan.forecasts[building], booking) => return :pays
      :too_small => return :smaller_heating
      :occupied => panic("dropping a job moves no other")
    }
  }

  if without.worn_out_years > 0 { return :replacement }
  if without.cost_cents > 0 { return :pays }
  if without.excess_kwh > 0 { return :target }

  // The search drops any job that it can do without, so larger heating would overspend its year.
  :smaller_heating
}

// Insulation that later heating can't do without is priced as if larger heating were on offer.
fn pays_without_size_limits(forecast: Forecast, booking: Booking) -> Bool {
  var building = forecast.building.value, schedule = forecast.schedule
  for edit heating in building.heating { heating.max_kw = none }
  schedule.cancel(booking)
  without = Forecast(Frozen.of(building), schedule) catch _ { panic("only a size was in the way") }
  without.score.cost_cents > forecast.score.cost_cents
}

pub fn omission(edit plan: Plan, building: Size, measure: Measure) -> Omission {
  has_rival = measure is :heating(_)
    and plan.forecasts[building].bookings().any(booking => booking.measure is :heating(_))
  var closest = Omission.never_vacant
  for year in 0..plan.years.size {
    found = omission_of(edit plan, Change { building, book: Booking { measure, year } })
    if Int(found) > Int(closest) { closest = found }
  }

  match closest {
    :does_not_pay | :wears_out_sooner | :against_target if has_rival => :other_heating
    else => closest
  }
}

fn omission_of(edit plan: Plan, change: Change) -> Omission {
  added = effect(edit plan, change) catch obstacle {
    return match obstacle {
      :occupied => :never_vacant
      :too_small => :too_small
    }
  }

  // The search makes every change that helps, unless it overspends.
  if added < (Score {}) { return :no_budget }
  if added.cost_cents >= 0 { return :does_not_pay }

  // It pays, so it loses on one of the two things that come before cost.
  if added.worn_out_years > 0 { :wears_out_sooner } else { :against_target }
}
