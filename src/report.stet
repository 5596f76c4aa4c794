// Writes a plan out for the manager to read.
import unicode { Align, format_table }
import ./change { is_settled }
import ./job { Job }
import ./plan { Plan }
import ./portfolio { Building, Condition, Measure, Money, Year }
import ./reasons { omission, purpose }
import ./schedule { Booking }
import ./warnings { Warning, warnings }

pub fn report(plan: Plan, is_revision: Bool = false) -> Text {
  proved require plan.is_within_budget() and is_settled(plan)
  claim result.ends_with(warnings_section(plan))

  var sections: List<Text> = [
    jobs_section(plan),
    left_out_section(plan),
    years_section(plan),
    warnings_section(plan),
  ]
  if is_revision { sections.insert(0, changes_section(plan)) }
  sections.join("\n")
}

fn money(amount: Money) -> Text { cents(amount.units) }

// The fuel bills of many buildings can add up to more than a Money holds.
fn cents(count: i128) -> Text {
  require count >= 0

  "{(count / 100).text().with_commas()}.{Int(count % 100).zero_pad(2)}"
}

fn section(title: Str, columns: [(Str, Align)], rows: [List<Text>]) -> Text {
  if rows.is_empty() { return "{title}\nNone.\n" }

  var lines: List<List<Text>> = [columns.map(column => Text(column.0))]
  lines.extend(rows)
  "{title}\n{format_table(lines, columns.map(column => column.1))}"
}

fn changes_section(plan: Plan) -> Text {
  var rows = List<List<Text>>()
  for forecast in plan.forecasts {
    building = forecast.building.value
    for measure in building.measures() {
      was = years_of(measure, building.decisions.bookings(), plan.years)
      now = years_of(measure, forecast.bookings(), plan.years)
      if was != now {
        rows.push([building.name, building.name_of(measure), was, now])
      }
    }
  }

  section(
    "CHANGES",
    [("Building", :left), ("Measure", :left), ("Was", :left), ("Now", :left)],
    rows,
  )
}

fn years_of(measure: Measure, bookings: [Booking], years: [Year]) -> Text {
  numbers = bookings
    .filter(booking => booking.measure == measure)
    .map(booking => years[booking.year].number)
    .sorted()
  if numbers.is_empty() { "none" } else { numbers.map(number => "{number}").join(" ") }
}

fn jobs_section(plan: Plan) -> Text {
  proved require is_settled(plan)

  var rows = List<List<Text>>(), trial = copy plan
  for at, year in plan.years {
    // Each reason is found by changing `trial`, and then changing it back.
    invariant identical(trial, plan)

    for building_index, forecast in plan.forecasts {
      building = forecast.building.value
      for job in forecast.stages[at].jobs {
        rows.push([
          "{year.number}",
          building.name,
          describe(job, building),
          money(job.cost),
          job.saved_kwh().with_commas(),
          purpose(edit trial, building_index, Booking { measure: job.measure(), year: at }).text,
        ])
      }
    }
  }

  section(
    "JOBS",
    [
      ("Year", :left),
      ("Building", :left),
      ("Job", :left),
      ("Cost", :right),
      ("Saves kWh/yr", :right),
      ("Why", :left),
    ],
    rows,
  )
}

// Where insulation has made heating smaller, this also gives the size that it would have needed.
fn describe(job: Job, building: Building) -> Text {
  name = building.name_of(job.measure())
  :install(_, size_kw) = job.work else return name
  uninsulated_kw = building.today.size_kw()
  if size_kw < uninsulated_kw {
    "{name}, {size_kw} kW (not {uninsulated_kw})"
  } else {
    "{name}, {size_kw} kW"
  }
}

fn left_out_section(plan: Plan) -> Text {
  proved require is_settled(plan)

  var rows = List<List<Text>>(), trial = copy plan
  for building_index, forecast in plan.forecasts {
    invariant identical(trial, plan)

    building = forecast.building.value
    planned = forecast.bookings().map(booking => booking.measure)
    for measure in building.measures() {
      if planned.has(measure) { continue }
      rows.push([
        building.name,
        building.name_of(measure),
        omission(edit trial, building_index, measure).text,
      ])
    }
  }

  section("LEFT OUT", [("Building", :left), ("Measure", :left), ("Why", :left)], rows)
}

fn years_section(plan: Plan) -> Text {
  today = plan.forecasts.map(forecast => forecast.building.today)
  use_today = today.sum(condition => condition.use_kwh())
  var rows: List<List<Text>> = [["Today", "", "", fuel_bill(today), use_today.with_commas()]]
  for at, year in plan.years {
    rows.push([
      "{year.number}",
      money(year.budget),
      money(plan.spent[at]),
      fuel_bill(plan.forecasts.map(forecast => forecast.stages[at].end)),
      plan.use_kwh[at].with_commas(),
      year.target_kwh.map(target => target.with_commas()) else "",
      if plan.excess_kwh(at) > 0 { "MISSED" } else { "" },
    ])
  }

  rows.push(["Total", money(plan.years.sum(year => year.budget)), money(plan.spent.sum())])
  section(
    "YEARS",
    [
      ("Year", :left),
      ("Budget", :right),
      ("Spent", :right),
      ("Fuel bill", :right),
      ("Use kWh", :right),
      ("Target kWh", :right),
    ],
    rows,
  )
}

fn fuel_bill(conditions: [Condition]) -> Text {
  var total = i128(0)
  for condition in conditions { total += condition.fuel_bill().units }
  cents(total)
}

fn warnings_section(plan: Plan) -> Text {
  section("WARNINGS", [("When", :left), ("What", :left)], warning_rows(plan))
}

fn warning_rows(plan: Plan) -> List<List<Text>> {
  // No warning is dropped on its way to the table.
  claim every warning in warnings(plan) { result.has(warning_row(warning, plan)) }

  warnings(plan).map(warning => warning_row(warning, plan))
}

fn warning_row(warning: Warning, plan: Plan) -> List<Text> {
  match warning {
    :missed_target(year, excess) => [
      "{plan.years[year].number}",
      "The target is missed by {excess.with_commas()} kWh.",
    ]
    :worn_out(building_index, period) => {
      (first, last) = (plan.years[period.first].number, plan.years[period.last].number)
      [
        if first == last { "{first}" } else { "{first}-{last}" },
        "{plan.forecasts[building_index].building.name} is left with worn-out heating.",
      ]
    }
  }
}
