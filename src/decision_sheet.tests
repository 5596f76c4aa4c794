import random
import ./draw
import ./estate { Estate, decision_headings, even_years, quoted }
import ./model
import ./samples { boiler, booking_in, heat_pump, loft, school_estate, school_sheets, walls }
import ./search { Effort, search }
import ./sheets { read_portfolio }

// The school is vacant in 2028, and its heat pump only fits after its walls.
fn school_after(text: Str, budgets: Str = "2027,99000,\n2028,99000,\n2029,99000,") -> Decisions {
  sheets = Estate { ..school_estate(), years: budgets }.sheets()
  read_decisions(read_portfolio(sheets), "plan.csv", text).0.buildings[0].decisions
}

test "each status reaches its list, whatever a spreadsheet's habits" {
  text =
    "{decision_headings}\n2029,School,Boiler,fixed\n,School,Loft,never\n2027,School,Walls,agreed\n"
  (from, to) = each(
    ("\n", "\r\n"),
    ("\n", ",notes\n"),
    ("year,", "\u{feff} Year ,"),
    ("School,Boiler,fixed", " SCHOOL , boiler , Fixed "),
    (",School,Loft,never", " ,School,Loft,NEVER\n,,,\n"),
  )

  expect school_after(text.replace(from, to)) == Decisions {
    fixed: [booking_in(2, boiler)],
    agreed: [booking_in(0, walls)],
    ruled_out: [loft],
  }
}

test "there may be no decisions, but there has to be a heading" {
  expect school_after(decision_headings) == Decisions {}
  expect school_after(each("", "year,building,measure")) fails Mistake { line: 1, .. }
}

test "heating may be bought in several years, and agreed heating needn't fit" {
  rows = "2027,School,Boiler,fixed\n2028,School,Heat pump,agreed\n2029,School,Boiler,agreed"
  expect school_after("{decision_headings}\n{rows}") == Decisions {
    fixed: [booking_in(0, boiler)],
    agreed: [booking_in(1, heat_pump), booking_in(2, boiler)],
  }
}

// The rows are all for the school, and are written as "year,measure,status" with ; between them.
fn refusal_of(rows: Str, budgets: Str = "2027,99000,\n2028,99000,\n2029,99000,") -> Text {
  lines = rows.split(';').map(row => "{row.cut(',').0},School,{row.cut(',').1 else ""}")
  _ = school_after("{decision_headings}\n{lines.join("\n")}", budgets) catch mistake {
    return mistake.describe().trim_prefix("plan.csv, line ")
  }

  "none"
}

test refusal_of {
  "2027,Roof,agreed"                        => `2: "Roof" isn't a measure for "School"`
  "2027,,agreed"                            => "2: measure: can't be blank"
  "2027,Loft,maybe"                         => "2: status: must be fixed, agreed or never"
  "2027,Loft,"                              => "2: status: must be fixed, agreed or never"
  "2026,Loft,agreed"                        => "none"
  "2030,Loft,fixed"                         => "2: year: 2030 is outside the plan"
  "27,Loft,fixed"                           => "2: year: must be 1000 to 9999"
  ",Loft,agreed"                            => "2: year: can only be empty if the status is never"
  "2027,Loft,never"                         => "2: year: must be empty if the status is never"
  "2027,Loft,agreed;2028,loft,fixed"        => `3: "loft" is listed twice for "School"`
  "2027,Loft,fixed;2027,Loft,fixed"         => `3: "Loft" is listed twice for "School"`
  ",Boiler,never;,Boiler,never"             => `3: "Boiler" is listed twice for "School"`
  ",Boiler,never;2027,Boiler,agreed"        => `3: "Boiler" is listed twice for "School"`
  "2027,Boiler,fixed;,Boiler,never"         => `3: "Boiler" is listed twice for "School"`
  "2027,Boiler,agreed;2027,Boiler,agreed"   => `3: "School" already has a heating job in this year`
  "2027,Boiler,fixed;2027,Heat pump,agreed" => `3: "School" already has a heating job in this year`
  "2027,Boiler,fixed;2027,Loft,fixed"       => "none"
  "2029,Heat pump,fixed;2027,Walls,fixed"   => `3: "Walls" needs vacancy, but "School" is occupied that year`
  "2028,Heat pump,fixed;2028,Walls,fixed"   => "none"
  "2027,Heat pump,fixed;2028,Walls,fixed"   => `2: "Heat pump" is too small for "School" after the fixed insulation alone`
  "2027,Loft,fixed;2029,Heat pump,fixed;2028,Walls,agreed" => `3: "Heat pump" is too small for "School" after the fixed insulation alone`
}

test "a past row needs a status and names, and insulation still has only one row" {
  (rows, message) = each(
    ("2026,Roof,done", "2: status: must be fixed, agreed or never"),
    ("2026,Roof,never", "2: year: must be empty if the status is never"),
    ("2026,Loft,never", "2: year: must be empty if the status is never"),
    ("2026,,fixed", "2: measure: can't be blank"),
    ("2026,Loft,fixed;2027,loft,fixed", `3: "loft" is listed twice for "School"`),
    ("2027,Loft,agreed;2026,Loft,agreed", `3: "Loft" is listed twice for "School"`),
    ("2025,Loft,fixed;2026,Loft,fixed", `3: "Loft" is listed twice for "School"`),
    ("2026,Loft,fixed;,Loft,never", `3: "Loft" is listed twice for "School"`),
  )

  expect refusal_of(rows) == message
  expect school_after(
    "{decision_headings}\n{each("2026,Hall,Loft,done", "2026,,Loft,fixed")}"
  ) fails Mistake { line: 2, .. }
}

test "a past job needs no money, vacancy or size, and only past insulation holds anything back" {
  past = """
    2026,school,WALLS,fixed
    2025,School,Heat pump,fixed
    2026,School,Boiler,fixed
    2026,School,Heat pump,agreed
    2026,School,Roof,agreed
    1000,Hall,Loft,Fixed
    """

  rest = "2027,School,Boiler,agreed\n,School,Heat pump,never"
  rows = each("{past}\n{rest}", "{rest}\n{past}")
  expect school_after("{decision_headings}\n{rows}", "2027,0,")
    == Decisions { agreed: [booking_in(0, boiler)], ruled_out: [heat_pump], done: [walls] }
}

test "a building has to be in the estate" {
  expect school_after("{decision_headings}\n\n2027,Hall,Loft,agreed") fails Mistake {
    file: "plan.csv",
    line: 3,
    message: `"Hall" isn't in buildings.csv`,
  }
}

test "the first year that the fixed jobs overspend by themselves is refused" {
  rows = "2029,Boiler,fixed;2027,Loft,fixed;2028,Walls,agreed"
  expect refusal_of(rows, "2027,10000,\n2028,0,\n2029,14000,") == "none"
  expect refusal_of(rows, "2027,9999.99,\n2028,0,\n2029,0,")
    == "3: the fixed jobs overspend 2027 by 0.01"

  // The agreed walls would bring the boiler down to 9,500.
  expect refusal_of(rows, "2027,10000,\n2028,30000,\n2029,9500,")
    == "2: the fixed jobs overspend 2029 by 4,500.00"
}

test "fixed jobs are refused just when the model can't do them within budget" (seed: u32) {
  portfolio = draw.odd_portfolio(seed, 2, 4)
  var rng = random.new(seed), text: Text = decision_headings, bookings = List<List<Booking>>()
  for building in portfolio.buildings {
    var measures = building.value.measures(), fixed = List<Booking>()
    rng.shuffle(edit measures)
    for measure in measures.first_items(rng.between(0, 3)) {
      year = rng.below(4)
      if measure is :heating(_)
          and fixed.any(booking => booking.measure is :heating(_) and booking.year == year) {
        continue
      }

      fixed.push(Booking { measure, year })
      text += "\n{2027 + year},{building.name},{building.value.name_of(measure)},fixed"
    }

    bookings.push(fixed)
  }

  if model.can_afford(portfolio, bookings) {
    expect model.bookings_from(read_decisions(portfolio, "plan.csv", text).0, each => each.fixed)
      == bookings
  } else {
    expect read_decisions(portfolio, "plan.csv", text) fails Mistake { .. }
  }
}

test "a saved plan reads back as its jobs, with what was fixed and ruled out" (
  seed: u32,
  buildings: draw.BuildingCount,
  years: draw.YearCount,
) {
  set_time_limit(120s)
  portfolio = draw.odd_portfolio(seed, buildings, years)
  plan = search(draw.with_decisions(portfolio, seed), seed, Effort(2))
  (saved, _) = read_decisions(portfolio, "plan.csv", write_decisions(Record {}, plan))
  for building_index, forecast in plan.forecasts {
    (was, now) = (forecast.building.decisions, saved.buildings[building_index].decisions)
    expect now.fixed.size == was.fixed.size and was.fixed.all(booking => now.fixed.has(booking))
    expect now.agreed == forecast.bookings().filter(booking => not was.fixed.has(booking))
    expect now.ruled_out
      == forecast.building.value.measures().filter(each => was.ruled_out.has(each))
  }
}

// Each year, the first is taken off the plan. The sheets stay as they are, which is the worst case.
test "year after year, no past row is lost and no insulation is done twice" (seed: u32) {
  set_time_limit(120s)
  var portfolio = draw.odd_portfolio(seed, 4, 5)
  var saved = write_decisions(Record {}, search(portfolio, seed, Effort(2)))
  while portfolio.years.size > 1 {
    last_year = portfolio.years.remove(0).number
    past = saved.lines()[1..].filter(row => (row.cut(',').0.to_int() else 9999) <= last_year)
    (decided, record) = read_decisions(portfolio, "plan.csv", saved)
    revised = write_decisions(record, search(decided, seed, Effort(2)))
    expect revised.lines()[1..].first_items(past.size) == past

    insulation = csv.rows(revised, ',').filter(row => row[2].starts_with("Insulation"))
    expect Set.of(insulation.map(row => "{row[1]} {row[2]}")).size == insulation.size
    saved = revised
  }
}

data PastJob { year: CalendarYear, building: Text, measure: Text }

test "past rows for any names change no building, and read back" (jobs: List<PastJob>) {
  portfolio = read_portfolio(school_sheets())
  rows = jobs
    .filter(job => [job.building, job.measure].all(name => not unicode.name_key(name).is_empty()))
    .map(job => "{min(job.year, 2026)},{quoted(job.building)},{quoted(job.measure)},Fixed")
  (decided, record) =
    read_decisions(portfolio, "plan.csv", "{decision_headings}\n{rows.join("\n")}")
  expect record.past_rows.size == rows.size and decided.buildings == portfolio.buildings

  saved = write_decisions(record, Plan(decided))
  expect read_decisions(portfolio, "plan.csv", saved) == (decided, record)
}

fn expect_names_read_back(building: Str, measure: Str) {
  (school_cell, loft_cell) = (quoted(building), quoted(measure))
  estate = Estate {
    years: school_estate().years,
    buildings: school_estate().buildings.replace("School", school_cell),
    insulation: "{school_cell},{loft_cell},10000,20,10,20,no",
  }

  portfolio = read_portfolio(estate.sheets())
  saved = write_decisions(Record {}, search(portfolio, 1, Effort(2)))
  spelled = portfolio.buildings[0].value
  expect csv.rows(saved, ',')[1] == ["2027", spelled.name, spelled.insulation[0].name, "agreed"]
  expect read_decisions(portfolio, "plan.csv", saved).0.buildings[0].decisions
    == Decisions { agreed: [booking_in(0, loft)] }
}

test "names that are awkward in a sheet read back" {
  name =
    each("St Mary's, \"Old\" Hall", "Two\nlines", "a\rb", "=1+2", "'=1", "007", "\u{a0}Ö\u{feff}")
  expect_names_read_back(name, name)
}

test "any name reads back" (building: Text, measure: Text) {
  if unicode.name_key(building).is_empty() or unicode.name_key(measure).is_empty() { return }
  expect_names_read_back(building, measure)
}

test "a measure's lost years are paired with its gained ones, earliest with earliest" {
  (planned, contracts) = each(
    ("2027 2029 2031", "A,B,C"),
    ("2028 2029 2030", "A,B,C"),
    ("2029 2030 2032", "B,A,C"),
    ("2028 2031", "A,C"),
    ("2027 2028 2030 2032", "A,B,C,"),
  )

  heating = school_estate().heating.replace(",15,", ",1,")
  sheets = Estate { ..school_estate(), years: even_years(6, 0), heating }.sheets()
  rows = "2031,School,Boiler,agreed,C\n2027,School,Boiler,agreed,A\n2029,School,Boiler,agreed,B"
  (decided, record) =
    read_decisions(read_portfolio(sheets), "plan.csv", "{decision_headings},contract\n{rows}")
  bookings =
    planned.words().map(year => booking_in((year.to_int() else panic("a year")) - 2027, boiler))
  var plan = Plan(decided)
  school = decided.buildings[0]
  _ = plan.exchange(0, Forecast(school, Schedule.of(school.value, 6, bookings)))
  saved = csv.rows(write_decisions(record, plan), ',')
  expect saved[1..].map(row => row[4]).join(",") == contracts
}

test "own headings are kept with no rows, and a row that only has own cells is refused" {
  (decided, record) =
    read_decisions(read_portfolio(school_sheets()), "plan.csv", "\u{feff}Note,{decision_headings}")
  expect write_decisions(record, Plan(decided)) == "{decision_headings},Note\n"
  expect school_after("{decision_headings},Note\n,,,,call the council") fails Mistake {
    line: 2,
    ..,
  }
}

// Rows that approve a plan, and record some past jobs, in no order.
fn approved_rows(portfolio: Portfolio, seed: Int, edit rng: random.Rng) -> List<List<Text>> {
  plan = search(draw.with_decisions(portfolio, seed), seed, Effort(2))
  var rows = copy csv.rows(write_decisions(Record {}, plan), ',')[1..]
  for building in ["Building 0", "Building 0", "Sold"] {
    rows.push(["2020", building, "Heating 0", "fixed"])
  }

  rng.shuffle(edit rows)
  rows
}

// Takes rows that begin with the usual four cells, and puts their columns in this order.
fn sheet_of(rows: [List<Text>], columns: [Int]) -> Text {
  rows.map(row => columns.map(at => quoted(row[at])).join(",")).join("\n")
}

fn revised_and_saved(portfolio: Portfolio, text: Str, seed: Int) -> List<List<Text>> {
  (decided, record) = read_decisions(portfolio, "plan.csv", text)
  csv.rows(write_decisions(record, search(decided, seed, Effort(2))), ',')
}

// The rows for one measure of one building, in the years that the other rows don't have it.
fn rows_not_in(rows: [List<Text>], others: [List<Text>], names: [Text]) -> List<List<Text>> {
  rows
    .filter(row => row[1..3] == names and not others.any(other => other[..3] == row[..3]))
    .sorted()
}

test "own columns change no job, and each cell follows its job unless that's dropped" (
  seed: u32,
  heading_text: Text,
  cell_text: Text,
) {
  set_time_limit(120s)
  var rng = random.new(seed), portfolio = draw.odd_portfolio(seed, 6, 10)
  var was = approved_rows(portfolio, seed, edit rng)
  headings = csv.rows(decision_headings, ',')[0] + ["", " Cost ", "", "Own {heading_text}"]
  for at, edit row in was { row += [" {at} ", "14.500", "={at}\r\n", "{cell_text}"] }

  // The own columns stay in their order, and the usual four go anywhere among them.
  var columns: List<Int> = [4, 5, 6, 7]
  for usual in 0..4 { columns.insert(rng.between(0, columns.size), usual) }

  // Years without money make jobs move.
  for edit year in portfolio.years {
    is_fixed = was.any(row => row[0] == "{year.number}" and row[3] == "fixed")
    if not is_fixed and rng.chance(0.4) { year.budget = 0 }
  }

  saved = revised_and_saved(portfolio, sheet_of([headings] + was, columns), seed)
  plain = revised_and_saved(portfolio, sheet_of([headings] + was, [0, 1, 2, 3]), seed)
  expect saved.map(row => copy row[..4]) == plain and saved[0] == headings

  now = saved[1..]
  expect now[..3] == was.filter(row => row[0] == "2020")
  for row in now[3..] {
    (lost, gained) = (rows_not_in(was, now, row[1..3]), rows_not_in(now, was, row[1..3]))
    source = if gained.find(row) is some(at) {
      lost.get(at)
    } else {
      was.first_where(other => other[..3] == row[..3])
    }

    expect row[4..] == if source is some(old_row) { old_row[4..] } else { ["", "", "", ""] }
  }
}
