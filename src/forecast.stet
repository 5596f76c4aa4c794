// What a schedule does to one building, year by year.
import ./decisions { is_as_decided, is_in_service, respects_decisions }
import ./job { Job, Obstacle, insulate, install, is_as_offered }
import ./portfolio { Building, Condition, Measure, Money }
import ./schedule { Booking, Schedule }
import ./score { Score, share_of_cost }

// One building's year. The jobs come first, so the building is heated in its `end` condition.
pub type Stage {
  pub readonly start: Condition,
  pub readonly jobs: List<Job> = [],
  pub readonly end: Condition,
  pub readonly spent: Money = 0,
}
  // Each job starts from what the one before it left.
  claim every at, job in @jobs {
    job.before == if at == 0 { @start } else { @jobs[at - 1].after }
  }
  claim @end == if @jobs.last() is some(job) { job.after } else { @start }
  claim @spent == @jobs.sum(job => job.cost)
  // Nothing is saved twice: the savings add up to the fall in the energy that's bought.
  claim @jobs.sum(job => job.saved_kwh()) == @start.use_kwh() - @end.use_kwh()

fn Stage.add(edit self, job: Job) {
  proved require job.before == @end

  @jobs.push(job)
  @end = job.after
  @spent += job.cost
}

pub spec fn covers(job: Job, condition: Condition) -> Bool {
  if job.work is :install(_, size_kw) { condition.is_covered_by(size_kw) } else { true }
}

// A kilowatt less wouldn't do.
spec fn is_no_larger_than_needed(job: Job, condition: Condition) -> Bool {
  if job.work is :install(_, size_kw) { not condition.is_covered_by(size_kw - 1) } else { true }
}

spec fn needs_no_more(later: Condition, earlier: Condition) -> Bool {
  later.peak_kw <= earlier.peak_kw and later.heat_kwh <= earlier.heat_kwh
}

// The year's jobs are the ones that are booked for it, each done once.
spec fn Stage.follows(self, building: Building, schedule: Schedule, year: Int) -> Bool {
  @jobs.size == schedule.job_count(year) and every at, job in @jobs {
    is_as_offered(job, building, year)
      and covers(job, @end)
      and is_no_larger_than_needed(job, @end)
      and schedule.has(job.measure(), year)
      and every earlier in 0..at { @jobs[earlier].measure() != job.measure() }
  }
}

spec fn Stage.has(self, measure: Measure) -> Bool {
  any job in @jobs { job.measure() == measure }
}

spec fn Stage.omits_nothing(self, schedule: Schedule, year: Int) -> Bool {
  (every index, booked in schedule.insulation_years {
    if booked is some(at) and at == year { @has(:insulation(index)) }
  })
    and if schedule.heating_by_year.get(year) is some(some(index)) {
      @has(:heating(index))
    } else {
      true
    }
}

fn carry_out(building: Building, schedule: Schedule, year: Size, start: Condition) -> Stage {
  claim if succeeds { result.start == start and needs_no_more(result.end, start) }

  claim if succeeds { result.follows(building, schedule, year) }
  claim if succeeds { result.omits_nothing(schedule, year) }
  claim if succeeds and schedule.is_empty() { result.spent == 0 }

  var stage = Stage { start, end: start }
  for index, booked in schedule.insulation_years {
    invariant every at, job in stage.jobs {
      job.work is :insulate(done)
        and done < index
        and schedule.has(:insulation(done), year)
        and every earlier in 0..at { stage.jobs[earlier].work != job.work }
    }

    if booked == year { stage.add(insulate(building, index, year, stage.end)) }
  }

  if schedule.heating_by_year[year] is some(index) {
    stage.add(install(building, index, year, stage.end))
  }

  stage
}

// A year's fuel, and the plan's share of the jobs that are done in it.
spec fn Stage.cost_cents(self, building: Building, schedule: Schedule, year: Int) -> Int {
  @end.fuel_bill().units + @jobs.sum(job => share_of_cost(job, building, schedule, year))
}

fn Stage.score(self, building: Building, schedule: Schedule, year: Size) -> Score {
  claim result.worn_out_years == if @end.equipment.worn_out_from <= year { 1 } else { 0 }
  claim result.cost_cents == @cost_cents(building, schedule, year)
  claim result.job_count == @jobs.size and result.excess_kwh == 0

  var score = Score {}
  for job in @jobs { score.add_job(job, building, schedule, year) }
  score.add_year(@end, year)
  score
}

// The score is that of these first years of the schedule.
spec fn is_score_of(score: Score, stages: [Stage], building: Building, schedule: Schedule) -> Bool {
  opaque
  years = range_list(0, stages.size)
  score.worn_out_years == years.count(year => stages[year].end.equipment.worn_out_from <= year)
    and score.excess_kwh == 0
    and score.cost_cents == years.sum(year => stages[year].cost_cents(building, schedule, year))
    and score.job_count == years.sum(year => stages[year].jobs.size)
}

pub type Forecast {
  pub readonly building: Frozen<Building>,
  pub readonly schedule: Schedule,
  pub readonly stages: List<Stage>,  // One for each year.
  pub readonly score: Score,  // This leaves out the targets, which are for all buildings together.
}
  // Each year starts from what the one before it left.
  claim every year, stage in @stages {
    stage.start == if year == 0 { @building.today } else { @stages[year - 1].end }
  }
  claim every year, stage in @stages { stage.follows(@building.value, @schedule, year) }
  claim every year, stage in @stages {
    every earlier in 0..year { needs_no_more(stage.end, @stages[earlier].end) }
  }
  claim every year, stage in @stages { stage.omits_nothing(@schedule, year) }
  claim is_as_decided(@schedule, @building.value)
  claim @score.broken_agreements
    == @building.decisions.agreed.count(booking => not @schedule.has(booking.measure, booking.year))
  claim @stages.size == @schedule.heating_by_year.size
  claim is_score_of(@score, @stages, @building.value, @schedule)

pub spec fn Forecast.is_worn_out(self, year: Int) -> Bool {
  @stages.get(year) is some(stage) and stage.end.equipment.worn_out_from <= year
}

// Fails with an Obstacle if the schedule can't be carried out, or goes against a decision.
pub fn Forecast.new(building: Frozen<Building>, take schedule: Schedule) -> Forecast {
  claim if succeeds {
    identical(result.building, building) and result.schedule == old schedule
  }

  claim if succeeds { result.stages.size == old schedule.heating_by_year.size }
  claim if succeeds and (old schedule).is_empty() {
    every stage in result.stages { stage.spent == 0 }
  }

  if not respects_decisions(schedule, building.value) { fail Obstacle.against_decisions }

  year_count = schedule.heating_by_year.size
  var stages = List<Stage>(), condition = building.today
  var score = Score { broken_agreements: building.decisions.broken_by(schedule) }
  stages.reserve(year_count)
  for year in 0..year_count {
    // `one_more_year` carries this from each year to the next.
    invariant is_score_of(score, stages, building.value, schedule)

    stage = carry_out(building.value, schedule, year, condition)
    condition = stage.end
    spec earlier = score
    score = score.plus(stage.score(building.value, schedule, year))
    proof one_more_year(earlier, score, stages, stage, building.value, schedule)
    stages.push(stage)
  }

  Forecast { building, schedule, stages, score }
}

// The forecast with no jobs but the fixed ones.
pub fn Forecast.fixed_only(building: Frozen<Building>, year_count: Size) -> Forecast {
  claim identical(result.building, building) and result.stages.size == year_count
  claim if building.decisions.fixed.is_empty() {
    every stage in result.stages { stage.spent == 0 }
  }

  Forecast(building, Schedule.of(building.value, year_count, building.decisions.fixed)) catch _ {
    panic("fixed jobs that can't be done are refused as they're read")
  }
}

pub spec fn Forecast.has(self, booking: Booking) -> Bool {
  @stages.get(booking.year) is some(stage)
    and any job in stage.jobs { job.measure() == booking.measure }
}

// The jobs, in the order that they're done.
pub fn Forecast.bookings(self) -> List<Booking> {
  claim every booking: Booking { result.has(booking) == @has(booking) }

  var bookings = List<Booking>()
  for year, stage in @stages {
    for job in stage.jobs { bookings.push(Booking { measure: job.measure(), year }) }
  }

  bookings
}

pub proof fn new_heating_always_covers_demand(forecast: Forecast, year: Size, later: Size) {
  require year <= later < forecast.stages.size
  claim every job in forecast.stages[year].jobs { covers(job, forecast.stages[later].end) }
}

pub proof fn no_insulation_is_done_twice(forecast: Forecast, year: Size, other_year: Size) {
  require year < forecast.stages.size, other_year < forecast.stages.size
  claim every at, job in forecast.stages[year].jobs {
    every other_at, other in forecast.stages[other_year].jobs {
      if job.work is :insulate(_) and other.work == job.work {
        other_year == year and other_at == at
      }
    }
  }
}

pub proof fn every_booked_job_is_done(forecast: Forecast, booking: Booking) {
  require booking.year < forecast.stages.size
  claim forecast.has(booking) == forecast.schedule.has(booking.measure, booking.year)
}

pub proof fn every_fixed_job_is_done(forecast: Forecast, booking: Booking) {
  require forecast.building.decisions.fixed.has(booking), booking.year < forecast.stages.size
  claim forecast.has(booking)

  every_booked_job_is_done(forecast, booking)
}

pub proof fn nothing_ruled_out_is_done(forecast: Forecast, booking: Booking) {
  require forecast.building.decisions.ruled_out.has(booking.measure)
  claim not forecast.has(booking)
}

pub proof fn past_insulation_is_not_done_again(forecast: Forecast, booking: Booking) {
  require forecast.building.decisions.done.has(booking.measure)
  claim not forecast.has(booking)
}

pub proof fn new_heating_never_overlaps_what_is_kept(
  forecast: Forecast,
  kept: Booking,
  new: Booking,
  year: Int,
) {
  spec building = forecast.building.value

  require forecast.has(kept) and building.decisions.has_booking(kept)
  require forecast.has(new) and not building.decisions.has_booking(new)

  claim not (is_in_service(kept, building, year) and is_in_service(new, building, year))
}

// The job bought heating whose life ends at `worn_out_from`.
spec fn lasts_until(job: Job, building: Building, year: Int, worn_out_from: Int) -> Bool {
  job.work is :install(index, _)
    and building.heating.get(index) is some(offer)
    and year + offer.life_years == worn_out_from
}

// Heating wears out when today's does, or at the end of the life of one that the plan has bought.
pub proof fn only_new_heating_puts_off_wearing_out(forecast: Forecast, year: Size) {
  require year < forecast.stages.size

  spec worn_out_from = forecast.stages[year].end.equipment.worn_out_from
  claim worn_out_from == forecast.building.today.equipment.worn_out_from or any bought in 0..=year {
    any job in forecast.stages[bought].jobs {
      lasts_until(job, forecast.building.value, bought, worn_out_from)
    }
  }

  stage = forecast.stages[year]
  prove every done in stage.jobs {
    done.after.equipment == stage.start.equipment or any job in stage.jobs {
      lasts_until(job, forecast.building.value, year, done.after.equipment.worn_out_from)
    }
  }

  if year > 0 { only_new_heating_puts_off_wearing_out(forecast, year - 1) }
}

proof fn one_more_year(
  from: Score,
  to: Score,
  done: [Stage],
  next: Stage,
  building: Building,
  schedule: Schedule,
) {
  require is_score_of(from, done, building, schedule)
  require to.worn_out_years - from.worn_out_years
    == if next.end.equipment.worn_out_from <= done.size { 1 } else { 0 }
  require to.cost_cents - from.cost_cents == next.cost_cents(building, schedule, done.size)
  require to.job_count - from.job_count == next.jobs.size, to.excess_kwh == 0
  claim is_score_of(to, done + [next], building, schedule)
}

pub proof fn one_job_fewer(forecast: Forecast, fewer: Forecast, dropped_in: Size) {
  require dropped_in < forecast.stages.size, fewer.stages.size == forecast.stages.size
  require every year in 0..forecast.stages.size {
    fewer.schedule.job_count(year)
      == forecast.schedule.job_count(year) - if year == dropped_in { 1 } else { 0 }
  }

  claim fewer.score.job_count == forecast.score.job_count - 1

  sum_differs_at(
    range_list(0, forecast.stages.size),
    dropped_in,
    year => forecast.stages[year].jobs.size,
    year => fewer.stages[year].jobs.size,
  )
}
