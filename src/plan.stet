// A forecast for every building, with the totals that the budgets and targets apply to.
import ./forecast { Forecast }
import ./portfolio { Money, Portfolio, Year }
import ./score { Score }

// A plan may be overspent while the search rearranges it, but never when the search returns it.
pub type Plan {
  pub readonly years: List<Year>,
  pub readonly forecasts: List<Forecast>,  // One for each building.
  pub readonly spent: List<Money>,         // One for each year.
  pub readonly use_kwh: List<Int>,         // One for each year.
  building_scores: Score = Score {},       // The sum of the forecasts' scores.
}
  claim @spent.size == @years.size and @use_kwh.size == @years.size
  claim every forecast in @forecasts { forecast.stages.size == @years.size }
  claim every year, spent in @spent {
    spent.units == @forecasts.sum(forecast => cents_spent(forecast, year))
  }
  claim every year, use in @use_kwh { use == @forecasts.sum(forecast => kwh_used(forecast, year)) }
  claim is_sum_of_scores(@building_scores, @forecasts) and @building_scores.excess_kwh == 0

spec fn is_sum_of_scores(total: Score, forecasts: [Forecast]) -> Bool {
  total.worn_out_years == forecasts.sum(forecast => forecast.score.worn_out_years)
    and total.broken_agreements == forecasts.sum(forecast => forecast.score.broken_agreements)
    and total.cost_cents == forecasts.sum(forecast => forecast.score.cost_cents)
    and total.job_count == forecasts.sum(forecast => forecast.score.job_count)
}

spec fn cents_spent(forecast: Forecast, year: Int) -> Int {
  stage = forecast.stages.get(year) else return 0
  stage.spent.units
}

spec fn kwh_used(forecast: Forecast, year: Int) -> Int {
  stage = forecast.stages.get(year) else return 0
  stage.end.use_kwh()
}

// How far all the buildings together are above the year's target, or 0 if they meet it.
pub spec fn Plan.kwh_over_target(self, year: Int) -> Int {
  target = @years.get(year)?.target_kwh else return 0
  max(@forecasts.sum(forecast => kwh_used(forecast, year)) - target, 0)
}

pub spec fn Plan.is_within_budget(self) -> Bool {
  every year in 0..@years.size { @spent[year] <= @years[year].budget }
}

// The part of the score that comes before targets: worn-out years, and then broken agreements.
pub spec fn Plan.first_concerns(self) -> (Int, Int) {
  (@building_scores.worn_out_years, @building_scores.broken_agreements)
}

pub spec fn Plan.keeps_agreed_jobs(self) -> Bool {
  every forecast in @forecasts {
    every booking in forecast.building.decisions.agreed {
      forecast.schedule.has(booking.measure, booking.year)
    }
  }
}

pub spec fn Plan.is_for(self, portfolio: Portfolio) -> Bool {
  @years == portfolio.years
    and @forecasts.size == portfolio.buildings.size
    and every building_index, forecast in @forecasts {
      identical(forecast.building, portfolio.buildings[building_index])
    }
}

pub spec fn Plan.has_portfolio_of(self, other: Plan) -> Bool {
  @years == other.years
    and @forecasts.size == other.forecasts.size
    and every building_index, forecast in @forecasts {
      identical(forecast.building, other.forecasts[building_index].building)
    }
}

// The plan with no jobs but the fixed ones.
pub fn Plan.new(portfolio: Portfolio) -> Plan {
  claim result.is_for(portfolio)
  claim if portfolio.buildings.all(building => building.decisions.fixed.is_empty()) {
    result.is_within_budget()
  }

  year_count = portfolio.years.size
  forecasts = portfolio.buildings.map(building => Forecast.fixed_only(building, year_count))
  use_kwh =
    List.filled_by(year_count, year => forecasts.sum(each => each.stages[year].end.use_kwh()))
  var building_scores = Score {}
  for forecast in forecasts { building_scores = building_scores.plus(forecast.score) }

  spent = List.filled_by(year_count, year => forecasts.sum(each => each.stages[year].spent))
  Plan { years: portfolio.years, forecasts, spent, use_kwh, building_scores }
}

pub spec fn can_afford_fixed_jobs(portfolio: Portfolio) -> Bool {
  if Plan(portfolio) returns fixed_only { fixed_only.is_within_budget() }
}

pub spec fn Plan.is_place_for(self, building_index: Size, forecast: Forecast) -> Bool {
  building_index < @forecasts.size
    and identical(forecast.building, @forecasts[building_index].building)
}

// Gives a building another forecast, and returns the one that it had.
pub fn Plan.exchange(edit self, building_index: Size, take forecast: Forecast) -> Forecast {
  require forecast.stages.size == @years.size
  proved require @is_place_for(building_index, forecast)
  claim @has_portfolio_of(old self)
  claim identical(result, old @forecasts[building_index])
  claim every other_index, now in @forecasts {
    identical(
      now,
      if other_index == building_index { old forecast } else { (old @forecasts)[other_index] },
    )
  }

  for year, stage in forecast.stages {
    previous = @forecasts[building_index].stages[year]
    @spent[year] += stage.spent - previous.spent
    @use_kwh[year] += stage.end.use_kwh() - previous.end.use_kwh()
  }

  @building_scores = @building_scores.minus(@forecasts[building_index].score).plus(forecast.score)
  replace(edit @forecasts[building_index], forecast)
}

pub fn Plan.overspent_year(self) -> Size? {
  claim (result is none) == @is_within_budget()

  for year, spent in @spent {
    if spent > @years[year].budget { return year }
  }

  none
}

// How far the year's energy use is above its target.
pub fn Plan.excess_kwh(self, year: Size) -> Int {
  claim (result > 0) == (@years[year].target_kwh is some(target) and @use_kwh[year] > target)
  claim result == @kwh_over_target(year)

  target = @years[year].target_kwh else return 0
  max(@use_kwh[year] - target, 0)
}

pub fn Plan.worn_out_years(self) -> Int { @building_scores.worn_out_years }

pub fn Plan.broken_agreements(self) -> Int { @building_scores.broken_agreements }

pub fn Plan.score(self) -> Score {
  claim is_sum_of_scores(result, @forecasts)
  claim (result.worn_out_years, result.broken_agreements) == @first_concerns()
  claim result.excess_kwh == range_list(0, @years.size).sum(year => @kwh_over_target(year))

  var excess_kwh = 0
  for year in 0..@years.size { excess_kwh += @excess_kwh(year) }
  Score { ..@building_scores, excess_kwh }
}

pub proof fn no_agreement_is_broken_unseen(plan: Plan) {
  claim plan.first_concerns().1 >= 0
  claim (plan.first_concerns().1 == 0) == plan.keeps_agreed_jobs()
}
