// Explains a finished plan, by trying it without each job and with each measure that it left out.
import ./change { Change, dropping_a_job_counts, every_job_is_worthwhile, is_settled }
import ./forecast { Forecast }
import ./job { Obstacle, install }
import ./plan { Plan }
import ./portfolio { Measure }
import ./schedule { Booking }
import ./score { Score }

pub table Purpose | text: Str {
  replacement     | "old heating wears out"
  pays            | "pays for itself"
  target          | "for the target"
  smaller_heating | "for smaller heating"
  fixed           | "fixed"
  agreed          | "only as agreed"
}

// A measure can have a different one in each year. The last in this order came closest, and is
// given.
pub table Omission | text: Str {
  never_vacant     | "the building is never vacant"
  too_small        | "too small for the building"
  does_not_pay     | "doesn't pay for itself"
  wears_out_sooner | "would wear out sooner"
  against_target   | "would work against the target"
  other_heating    | "other heating is planned"
  no_budget        | "no room in the budget"
  ruled_out        | "ruled out"
  already_done     | "already done"
}

// What the change would add to the score, whatever the budgets, and whether it would overspend. The
// plan is left as it was.
fn effect(edit plan: Plan, change: Change) -> (Score, Bool) {
  claim identical(plan, old plan)
  claim if change.applied_to(old plan) returns other {
    succeeds
      and result.0 == other.score().minus((old plan).score())
      and result.1 != other.is_within_budget()
  }

  claim if succeeds { change.applied_to(old plan) returns _ }

  before = plan.score()
  previous = plan.exchange(change.building_index, change.forecast(plan))
  (after, overspends) = (plan.score(), plan.overspent_year() is not none)
  _ = plan.exchange(change.building_index, previous)
  (after.minus(before), overspends)
}

// What would go wrong without the job.
spec fn Purpose.is_shown_by(self, plan: Plan, without: Plan) -> Bool {
  match self {
    :replacement => without.score().worn_out_years > plan.score().worn_out_years
    :pays => without.score().cost_cents > plan.score().cost_cents
    :target => without.score().excess_kwh > plan.score().excess_kwh
    :smaller_heating => not without.is_within_budget()
    :agreed => without.score().broken_agreements > plan.score().broken_agreements
      and without.is_within_budget()
      and without.score().worn_out_years <= plan.score().worn_out_years
      and without.score().cost_cents <= plan.score().cost_cents
      and without.score().excess_kwh <= plan.score().excess_kwh
    :fixed => false  // There's no plan without it.
  }
}

pub fn purpose(edit plan: Plan, building_index: Size, booking: Booking) -> Purpose {
  proved require is_settled(plan)
  proved require building_index < plan.forecasts.size
    and plan.forecasts[building_index].has(booking)
  claim identical(plan, old plan)
  claim (result is :fixed) == plan.forecasts[building_index].building.decisions.fixed.has(booking)
  claim if (Change { building_index, cancel: booking }).applied_to(old plan) returns without {
    result.is_shown_by(old plan, without)
  }

  if plan.forecasts[building_index].building.decisions.fixed.has(booking) { return :fixed }

  drop = Change { building_index, cancel: booking }
  (without, overspends) = effect(edit plan, drop) catch obstacle {
    match obstacle {
      :too_small if pays_without_size_limits(plan.forecasts[building_index], booking) =>
        return :pays
      :too_small => return :smaller_heating
      :occupied | :against_decisions => panic("dropping a job moves no other")
    }
  }

  if without.worn_out_years > 0 { return :replacement }
  if without.cost_cents > 0 { return :pays }
  if without.excess_kwh > 0 { return :target }
  if overspends { return :smaller_heating }

  proof dropping_a_job_counts(old plan, building_index, booking)

  // The search drops any job that it can do without, unless it was agreed.
  proof every_job_is_worthwhile(old plan, building_index, booking)
  :agreed
}

// Insulation that later heating can't do without is priced as if larger heating were on offer.
fn pays_without_size_limits(forecast: Forecast, booking: Booking) -> Bool {
  var building = forecast.building.value, schedule = forecast.schedule
  for edit heating in building.heating { heating.max_kw = none }
  schedule.cancel(booking)
  without = Forecast(Frozen.of(building), schedule) catch _ { panic("only a size was in the way") }
  without.score.cost_cents > forecast.score.cost_cents
}

// What would come of adding the measure in one year.
spec fn Omission.is_shown_by(self, plan: Plan, change: Change) -> Bool {
  if change.applied_to(plan) returns other {
    (now, then) = (plan.score(), other.score())
    pays = then.cost_cents < now.cost_cents
    match self {
      :does_not_pay => then >= now and not pays
      :wears_out_sooner => pays and then.worn_out_years > now.worn_out_years
      :against_target => pays and then >= now and then.excess_kwh > now.excess_kwh
      :no_budget => then < now and not other.is_within_budget()
      :other_heating => then >= now and then.broken_agreements > now.broken_agreements
      :never_vacant | :too_small | :ruled_out | :already_done => false
    }
  } else {
    self is :never_vacant | :too_small | :other_heating
  }
}

// The change can be carried out, or else it's not for want of vacancy or a larger size.
spec fn could_otherwise_be_done(change: Change, plan: Plan) -> Bool {
  change.applied_to(plan) returns _ or has_room_for(plan, change)
}

// If the change books heating, it comes in a size that's large enough for that year, and the
// building is vacant if it has to be.
spec fn has_room_for(plan: Plan, change: Change) -> Bool {
  some(Booking { measure: :heating(index), year }) = change.book else return true
  plan.forecasts.get(change.building_index) is some(forecast)
    and forecast.building.heating.get(index) is some(offer)
    and forecast.stages.get(year) is some(stage)
    and (forecast.building.vacant_years.has(year) or not offer.needs_vacancy)
    and if offer.max_kw is some(max_kw) { stage.end.is_covered_by(max_kw) } else { true }
}

spec fn adding(building_index: Size, measure: Measure, year: Size) -> Change {
  Change { building_index, book: Booking { measure, year } }
}

pub fn omission(edit plan: Plan, building_index: Size, measure: Measure) -> Omission {
  proved require is_settled(plan)
  proved require building_index < plan.forecasts.size
    and plan.forecasts[building_index].building.value.offers(measure)
  claim identical(plan, old plan)
  claim (result is :ruled_out)
    == plan.forecasts[building_index].building.decisions.ruled_out.has(measure)
  claim result is :ruled_out
    or (result is :already_done)
      == plan.forecasts[building_index].building.decisions.done.has(measure)

  // The reason holds in some year.
  claim result is :never_vacant | :other_heating | :ruled_out | :already_done
    or any year in 0..plan.years.size {
      result.is_shown_by(old plan, adding(building_index, measure, year))
    }

  // Other heating isn't blamed for a measure that couldn't be done in any year without it.
  claim result is not :other_heating or any year in 0..plan.years.size {
    could_otherwise_be_done(adding(building_index, measure, year), old plan)
  }

  // No other reason hides a lack of money, and a measure that pays is never said not to.
  claim every year in 0..plan.years.size {
    if adding(building_index, measure, year).applied_to(old plan) returns other {
      result is not :never_vacant | :too_small
        and (result is :no_budget or other.score() >= (old plan).score())
        and (result is not :does_not_pay
          or other.score().cost_cents >= (old plan).score().cost_cents)
    }
  }

  if plan.forecasts[building_index].building.decisions.ruled_out.has(measure) { return :ruled_out }
  if plan.forecasts[building_index].building.decisions.done.has(measure) { return :already_done }

  has_rival = measure is :heating(_)
    and plan.forecasts[building_index].bookings().any(booking => booking.measure is :heating(_))
  var closest = Omission.never_vacant
  for year in 0..plan.years.size {
    invariant identical(plan, old plan) and closest is not :ruled_out | :already_done
    invariant closest is :never_vacant or any tried in 0..year {
      closest.is_shown_by(old plan, adding(building_index, measure, tried))
    }

    invariant closest is :never_vacant | :too_small or any tried in 0..year {
      could_otherwise_be_done(adding(building_index, measure, tried), old plan)
    }

    found = omission_of(edit plan, building_index, Booking { measure, year })
    if Int(found) > Int(closest) { closest = found }
  }

  match closest {
    :does_not_pay | :wears_out_sooner | :against_target if has_rival => :other_heating
    else => closest
  }
}

fn omission_of(edit plan: Plan, building_index: Size, book: Booking) -> Omission {
  proved require not (Change { building_index, book }).improves(plan)
  claim identical(plan, old plan) and result.is_shown_by(old plan, Change { building_index, book })
  claim result is :never_vacant | :too_small
    or could_otherwise_be_done(Change { building_index, book }, old plan)

  (added, _) = effect(edit plan, Change { building_index, book }) catch obstacle {
    // A forecast looks at the decisions first, but they're only to blame if nothing else is.
    return match obstacle_to_installing(plan.forecasts[building_index], book) else obstacle {
      :occupied => :never_vacant
      :too_small => :too_small
      :against_decisions => :other_heating
    }
  }

  // The search makes every change that helps, unless it overspends.
  if added < (Score {}) { return :no_budget }
  if added.cost_cents >= 0 { return :does_not_pay }

  // It pays, so it loses on one of the three things that come before cost.
  if added.worn_out_years > 0 { return :wears_out_sooner }
  if added.broken_agreements > 0 { :other_heating } else { :against_target }
}

// What would stop this heating even with no decisions. Heating doesn't change the demand, so the
// end of its year has the demand that it would be sized for.
fn obstacle_to_installing(forecast: Forecast, booking: Booking) -> Obstacle? {
  :heating(index) = booking.measure else return none
  condition = forecast.stages[booking.year].end
  _ = install(forecast.building.value, index, booking.year, condition) catch obstacle {
    return obstacle
  }

  none
}
