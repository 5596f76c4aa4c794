// What a plan falls short of: the targets that it misses, and the heating that it leaves worn out.
import ./forecast { Forecast }
import ./plan { Plan }

pub type Warning =
  | missed_target(year: Size, excess_kwh: Int)
  | worn_out(building_index: Size, period: Period)

// A run of years, with both of its ends.
pub data Period { first: Size, last: Size }

pub spec fn Period.has(self, year: Int) -> Bool { @first <= year <= @last }

// The building spends every year of the period on worn-out heating.
spec fn Period.is_worn_out(self, forecast: Forecast) -> Bool {
  @first <= @last < forecast.stages.size
    and every year in @first..=@last { forecast.is_worn_out(year) }
}

pub spec fn Warning.is_true_of(self, plan: Plan) -> Bool {
  match self {
    :missed_target(year, excess) =>
      year < plan.years.size and excess > 0 and excess == plan.kwh_over_target(year)
    :worn_out(building_index, period) =>
      plan.forecasts.get(building_index) is some(forecast) and period.is_worn_out(forecast)
  }
}

spec fn reports_miss(found: [Warning], year: Int) -> Bool {
  any warning in found { warning is :missed_target(missed, _) and missed == year }
}

spec fn reports_wear(found: [Warning], building_index: Int, year: Int) -> Bool {
  any warning in found {
    warning is :worn_out(warned_index, period)
      and warned_index == building_index
      and period.has(year)
  }
}

pub fn warnings(plan: Plan) -> List<Warning> {
  // Every year that misses its target is reported, and so is every year on worn-out heating.
  claim every year in 0..plan.years.size {
    if plan.kwh_over_target(year) > 0 { reports_miss(result, year) }
  }

  claim every building_index, forecast in plan.forecasts {
    every year in 0..plan.years.size {
      if forecast.is_worn_out(year) { reports_wear(result, building_index, year) }
    }
  }

  // There are no false alarms.
  claim every warning in result { warning.is_true_of(plan) }

  var found = List<Warning>()
  for year in 0..plan.years.size {
    excess = plan.excess_kwh(year)
    if excess > 0 { found.push(:missed_target(year, excess)) }
  }

  for building_index, forecast in plan.forecasts {
    invariant every done in 0..building_index {
      every year in 0..plan.years.size {
        if plan.forecasts[done].is_worn_out(year) { reports_wear(found, done, year) }
      }
    }

    found += worn_out_periods(forecast).map(period => Warning.worn_out(building_index, period))
  }

  found
}

fn worn_out_periods(forecast: Forecast) -> List<Period> {
  claim every period in result { period.is_worn_out(forecast) }
  claim every year in 0..forecast.stages.size {
    if forecast.is_worn_out(year) {
      any period in result { period.has(year) }
    }
  }

  var periods = List<Period>()
  for year, stage in forecast.stages {
    if not stage.end.is_worn_out(year) { continue }
    if edit periods.last() is some(period) and period.last == year - 1 {
      period.last = year
    } else {
      periods.push(Period { first: year, last: year })
    }
  }

  periods
}
