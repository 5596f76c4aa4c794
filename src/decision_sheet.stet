// The sheet of decisions, which has a row for each job that's fixed or agreed, and for each measure
// that's ruled out. A job from before the plan's first year is past: it's finished and paid for.
import csv
import unicode
import ./decisions { Decisions }
import ./forecast { Forecast }
import ./plan { Plan, can_afford_fixed_jobs }
import ./portfolio { Building, CalendarYear, Measure, Portfolio, Year }
import ./record { DecisionRow, Record, Row, RowKey }
import ./schedule { Booking, BuildingBooking, Schedule }
import ./sheets { BadRow, Mistake, each_row_in_full, key_of, unknown_building }

type Status = fixed | agreed | ruled_out
type Decision = fixed(Booking) | agreed(Booking) | ruled_out(Measure) | done(Measure)

fn Decision.measure(self) -> Measure {
  match self {
    :fixed(booking) | :agreed(booking) => booking.measure
    :ruled_out(measure) | :done(measure) => measure
  }
}

fn Decision.year(self) -> Size? {
  match self {
    :fixed(booking) | :agreed(booking) => booking.year
    :ruled_out(_) | :done(_) => none
  }
}

fn Decision.row_key(self, building_index: Size) -> RowKey {
  match self {
    :fixed(booking) | :agreed(booking) => :booked(BuildingBooking { building_index, booking })
    :ruled_out(measure) | :done(measure) => :unbooked(building_index, measure)
  }
}

// What the sheet says, once each row has been checked against those above it.
data Contents {
  decisions: List<Decisions>,  // One for each building.
  fixed_rows: List<FixedRow>,
  record: Record,
}

// Some mistakes only show once every row has been read, so these keep their lines.
data FixedRow { line: Int, building_index: Size, booking: Booking }

// The portfolio, with the decisions that the text of this file makes about it, and the rest of what
// the file holds.
pub fn read_decisions(portfolio: Portfolio, file: Str, text: Str) -> (Portfolio, Record) {
  claim if succeeds { can_afford_fixed_jobs(result.0) }

  // Nothing but the decisions is changed.
  claim if succeeds {
    result.0.years == portfolio.years
      and result.0.buildings.size == portfolio.buildings.size
      and every building_index, building in result.0.buildings {
        identical(building.value, Building {
          ..portfolio.buildings[building_index].value,
          decisions: building.decisions,
        })
      }
  }

  Contents { decisions, fixed_rows, record } = read_rows(portfolio, file, text)
  check_sizes(portfolio, decisions, file, fixed_rows)
  decided = with_decisions(portfolio, decisions)
  check_budgets(Plan(decided), file, fixed_rows)
  (decided, record)
}

fn read_rows(portfolio: Portfolio, file: Str, text: Str) -> Contents {
  keys = portfolio.buildings.map(building => unicode.name_key(building.name))
  var decisions = List.filled(keys.size, Decisions {})
  var fixed_rows = List<FixedRow>(), record = Record {}
  own_headings = each_row_in_full<DecisionRow>(file, text, (row, line, own_cells) => {
    known_index = keys.find(key_of(row.building, "building"))
    if row.year is some(year) and year < portfolio.years[0].number {
      read_past_row(edit decisions, portfolio, known_index, row)
      record.past_rows.push(Row { usual: row, own_cells })
      return
    }

    building_index = known_index else fail unknown_building(row.building)
    decision = read_decision(row, portfolio.buildings[building_index].value, portfolio.years)
    add_decision(edit decisions[building_index], decision, row)
    record.other_rows[decision.row_key(building_index)] = Row { usual: row, own_cells }
    if decision is :fixed(booking) { fixed_rows.push(FixedRow { line, building_index, booking }) }
  })

  record.own_headings = own_headings
  Contents { decisions, fixed_rows, record }
}

// A past job's building or measure may have left the sheets. All that it can decide is that
// insulation which is still on offer isn't done again.
fn read_past_row(
  edit decisions: [Decisions],
  portfolio: Portfolio,
  known_index: Size?,
  row: DecisionRow,
) {
  // It books nothing, so it spends nothing, and it rules nothing out.
  claim decisions.size == (old decisions).size
  claim every other_index, now in decisions {
    now == Decisions { ..(old decisions)[other_index], done: now.done }
  }

  key = key_of(row.measure, "measure")
  _ = read_status(row)  // This refuses `never`, since the row has a year.
  building_index = known_index else return
  measure = portfolio.buildings[building_index].value.measure_named(key) else return
  if measure is :insulation(_) {
    add_decision(edit decisions[building_index], :done(measure), row)
  }
}

fn read_decision(row: DecisionRow, building: Building, years: [Year]) -> Decision {
  measure = building.measure_named(key_of(row.measure, "measure"))
    else fail BadRow { message: "\"{row.measure}\" isn't a measure for \"{row.building}\"" }
  match read_status(row) {
    :fixed => {
      year = read_year(row, years)
      if not building.vacancy_allows(measure, year) {
        fail BadRow {
          message: "\"{row.measure}\" needs vacancy, but \"{row.building}\" is occupied that year",
        }
      }

      :fixed(Booking { measure, year })
    }
    :agreed => :agreed(Booking { measure, year: read_year(row, years) })
    :ruled_out => :ruled_out(measure)
  }
}

fn read_status(row: DecisionRow) -> Status {
  match row.status.lower_ascii() {
    "fixed" => :fixed
    "agreed" => :agreed
    "never" if row.year is none => :ruled_out
    "never" => fail BadRow { message: "year: must be empty if the status is never" }
    else => fail BadRow { message: "status: must be fixed, agreed or never" }
  }
}

fn read_year(row: DecisionRow, years: [Year]) -> Size {
  number = row.year else fail BadRow { message: "year: can only be empty if the status is never" }
  years.find_where(year => year.number == number)
    else fail BadRow { message: "year: {number} is outside the plan" }
}

// Heating may be bought in several years, but any other second row for a measure is a mistake.
fn add_decision(edit decisions: Decisions, decision: Decision, row: DecisionRow) {
  (measure, year) = (decision.measure(), decision.year())
  earlier = decisions.bookings()
  may_repeat = measure is :heating(_) and year is not none
  if decisions.ruled_out.has(measure)
      or decisions.done.has(measure)
      or (not may_repeat and earlier.any(booking => booking.measure == measure)) {
    fail BadRow { message: "\"{row.measure}\" is listed twice for \"{row.building}\"" }
  }

  if measure is :heating(_)
      and earlier.any(booking => booking.measure is :heating(_) and booking.year == year) {
    fail BadRow { message: "\"{row.building}\" already has a heating job in this year" }
  }

  match decision {
    :fixed(booking) => decisions.fixed.push(booking)
    :agreed(booking) => decisions.agreed.push(booking)
    :ruled_out(_) => decisions.ruled_out.push(measure)
    :done(_) => decisions.done.push(measure)
  }
}

fn check_sizes(undecided: Portfolio, decisions: [Decisions], file: Str, rows: [FixedRow]) {
  for row in rows {
    building = undecided.buildings[row.building_index]
    if is_too_small(
      row.booking,
      building,
      decisions[row.building_index].fixed,
      undecided.years.size,
    ) {
      name = building.value.name_of(row.booking.measure)
      fail Mistake {
        file,
        line: row.line,
        message: "\"{name}\" is too small for \"{building.name}\" "
          + "after the fixed insulation alone",
      }
    }
  }
}

// Tries the job after the fixed insulation alone, since any other may be moved or dropped.
fn is_too_small(
  booking: Booking,
  undecided: Frozen<Building>,
  fixed: [Booking],
  years: Size,
) -> Bool {
  bookings = fixed.filter(other => other.measure is :insulation(_)) + [booking]
  _ = Forecast(undecided, Schedule.of(undecided.value, years, bookings)) catch obstacle {
    return obstacle is :too_small
  }

  false
}

fn with_decisions(portfolio: Portfolio, decisions: [Decisions]) -> Portfolio {
  buildings = List.filled_by(portfolio.buildings.size, building_index => Frozen.of(Building {
    ..portfolio.buildings[building_index].value,
    decisions: decisions[building_index],
  }))

  Portfolio { years: portfolio.years, buildings }
}

fn check_budgets(fixed_only: Plan, file: Str, rows: [FixedRow]) {
  claim succeeds == fixed_only.is_within_budget()

  at = fixed_only.overspent_year() else return
  last = rows.last_where(row => row.booking.year == at) else panic("an overspent year has a job")
  year = fixed_only.years[at]
  excess = fixed_only.spent[at] - year.budget
  fail Mistake {
    file,
    line: last.line,
    message: "the fixed jobs overspend {year.number} by {excess.text().with_commas()}",
  }
}

// The sheet that approves this plan: the past jobs as they were read, and then its own jobs and
// what's ruled out, in the report's order. The manager's own columns follow the usual four.
pub fn write_decisions(record: Record, plan: Plan) -> Text {
  // A writer for people would alter names that look like formulas, and they wouldn't read back.
  var sheet = csv.Writer.for_programs(',', line_ending: :lf)
  sheet.write_row(csv.column_names<DecisionRow>() + record.own_headings)
  for row in record.past_rows { sheet.write_row(row.cells()) }

  for at, year in plan.years {
    for building_index, forecast in plan.forecasts {
      building = forecast.building.value
      for job in forecast.stages[at].jobs {
        booking = Booking { measure: job.measure(), year: at }
        status = if building.decisions.fixed.has(booking) { "fixed" } else { "agreed" }
        usual = row_for(year.number, building, booking.measure, status)
        was = Booking { ..booking, year: moved_from(booking, forecast) else at }
        key = RowKey.booked(BuildingBooking { building_index, booking: was })
        sheet.write_row(record.revised_row(key, usual).cells())
      }
    }
  }

  for building_index, forecast in plan.forecasts {
    building = forecast.building.value
    for measure in building.measures() {
      if building.decisions.ruled_out.has(measure) {
        usual = row_for(none, building, measure, "never")
        sheet.write_row(record.revised_row(:unbooked(building_index, measure), usual).cells())
      }
    }
  }

  sheet.take_text()
}

fn row_for(year: CalendarYear?, building: Building, measure: Measure, status: Str) -> DecisionRow {
  DecisionRow { year, building: building.name, measure: building.name_of(measure), status }
}

// This is none for a job that's kept or new. The years that a measure lost are paired with those
// that it gained, earliest with earliest.
fn moved_from(booking: Booking, forecast: Forecast) -> Size? {
  (was, now) = (forecast.building.decisions.bookings(), forecast.bookings())
  position = try years_not_in(now, was, booking.measure).find(booking.year)
  years_not_in(was, now, booking.measure).get(position)
}

fn years_not_in(bookings: [Booking], others: [Booking], measure: Measure) -> List<Size> {
  bookings
    .filter(booking => booking.measure == measure and not others.has(booking))
    .map(booking => booking.year)
    .sorted()
}
