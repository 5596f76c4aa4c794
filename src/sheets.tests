import ./estate { quoted }
import ./portfolio { Measure }
import ./samples { school, school_sheets }

fn edited(sheet: Sheet, from: Str, to: Str) -> Sheets {
  var sheets = school_sheets()
  match sheet {
    :years => sheets.years = sheets.years.replace(from, to)
    :buildings => sheets.buildings = sheets.buildings.replace(from, to)
    :insulation => sheets.insulation = sheets.insulation.replace(from, to)
    :heating => sheets.heating = sheets.heating.replace(from, to)
  }

  sheets
}

fn mistake_after(sheet: Sheet, from: Str, to: Str) -> Text {
  _ = read_portfolio(edited(sheet, from, to)) catch mistake {
    expect mistake.file == sheet.file_name
    return "{mistake.line}: {mistake.message}"
  }

  "none"
}

test "every column reaches its field" {
  portfolio = read_portfolio(school_sheets())
  expect portfolio.buildings.map(building => building.value) == [school()]
  expect portfolio.years == [
    Year { number: 2027, budget: 10_000 },
    Year { number: 2028, budget: 30_000.5, target_kwh: 40_000 },
    Year { number: 2029, budget: 9500, target_kwh: 50_000 },
  ]
}

test "a spreadsheet's habits don't matter" {
  (from, to) = each(
    ("\n", "\r\n"),
    ("building,", "\u{feff}Building ,"),
    ("School,Loft,", " SCHOOL , Loft , "),
    ("no\n", "no\n,,,,,,\n\n"),
    ("10000,20,", "10000.000,20.000,"),
  )

  expect read_portfolio(edited(:insulation, from, to)).buildings[0].value == school()
}

test "vacant periods include both ends, and may reach outside the plan" {
  years = read_years(school_sheets().years)
  expect read_vacancies("2020-2027, 2029 2040", years) == Set.of([0, 2])
  expect read_vacancies("2028-2029", years) == Set.of([1, 2])
  expect read_vacancies("", years).is_empty()
  expect read_vacancies(
    each("28", "2028-29", "2029-2028", "2028-", "-", "summer"),
    years,
  ) fails BadRow { .. }
}

test mistake_after {
  :years, "2029", "2030"                       => "4: year: expected 2029, since years have to follow one another"
  :years, "9500", "-1"                         => "4: budget: must be 0 to 1000000000000"
  :years, "9500", "9500.005"                   => "4: budget: must be a number with at most 2 decimal places"
  :years, "9500", "9,500"                      => "4: a row has a different number of cells than the header"
  :years, "40000", "-4"                        => "3: target_kwh: must be at least 0, and not too large"
  :years, "target_kwh", "target"               => "1: there's no target_kwh column"
  :buildings, ",80,", ",0.8,"                  => "2: efficiency_percent: must be 10 to 10000"
  :buildings, ",100,", ",11,"                  => "2: peak_kw: is too low to deliver heat_kwh, even running all year"
  :buildings, "School", " "                    => "2: building: can't be blank"
  :buildings, "2028", "\nschool,1,1,80,1,1,1," => `3: "school" is listed twice`
  :insulation, "School,Walls", "Shool,Walls"   => `3: "Shool" isn't in buildings.csv`
  :insulation, "Walls", "loft"                 => `3: "loft" is listed twice for "School"`
  :insulation, ",50,50", ",101,50"             => "3: heat_saving_percent: must be 0 to 100"
  :insulation, "yes", ""                       => "3: needs_vacancy: must be yes or no"
  :heating, "Boiler", "Loft"                   => `2: "Loft" is listed twice for "School"`
  :heating, ",15,", ",0,"                      => "2: life_years: must be 1 to 9999"
}

test "a cost with a point between its thousands is refused" {
  expect mistake_after(:insulation, "30000", "30.000")
    == `3: cost: "30.000" may have a thousands separator, which isn't allowed`
}

// The school's sheets, with this text in one column of a sheet's last row.
fn with_cell(sheet: Sheet, column: Str, cell: Str) -> Sheets {
  lines = school_lines(sheet)
  (names, row) = (lines[0].split(',').list(), lines[lines.size - 1])
  var cells = row.split(',').map(old_cell => Text(old_cell))
  cells[names.find(column) else panic("the sheet has that column")] = cell
  edited(sheet, row, cells.join(","))
}

fn school_lines(sheet: Sheet) -> List<Text> {
  sheets = school_sheets()
  text = match sheet {
    :years => sheets.years
    :buildings => sheets.buildings
    :insulation => sheets.insulation
    :heating => sheets.heating
  }

  text.lines().map(line => Text(line))
}

const yes_words: List<Text> = ["yes", "y", "true", "t", "on", "1"]
const no_words: List<Text> = ["no", "n", "false", "f", "off", "0"]

test "needs_vacancy is any spelling of yes or no, or else the message asks for one" (text: Text) {
  (sheet, measure) = each((Sheet.insulation, Measure.insulation(1)), (:heating, :heating(1)))
  for spelling in yes_words + no_words + ["", "maybe", "1.0", "yes please", text] {
    word = spelling.trim().lower_ascii()
    for cell in [Text(spelling), " {spelling.upper_ascii()}\t"] {
      sheets = with_cell(sheet, "needs_vacancy", quoted(cell))
      if yes_words.has(word) or no_words.has(word) {
        expect read_portfolio(sheets).buildings[0].value.needs_vacancy(measure)
          == yes_words.has(word)
      } else {
        expect read_portfolio(sheets) fails Mistake {
          line: 3,
          message: "needs_vacancy: must be yes or no",
          ..,
        }
      }
    }
  }
}

type Thousands = Int where 1 <= it <= 999
type Tens = Int where 0 <= it <= 99

test "no column takes thousands for units" (thousands: Thousands, tens: Tens) {
  cell = "{each("", " ", "+")}{thousands}.{tens.zero_pad(2)}0"
  for sheet in Sheet.all {
    for column in school_lines(sheet)[0].split(',') {
      // In these, such a cell is a name, or an ordinary number with three decimal places.
      if column is "measure" | "peak_kw" | "fuel_price" or column.ends_with("_percent") { continue }
      expect read_portfolio(with_cell(sheet, column, cell)) fails Mistake { .. }
    }
  }
}

// The school with just its loft, which has this life, and with one more column in insulation.csv.
fn loft_sheets(life: Lifetime, place: Place, heading: Str, cell: Str) -> Sheets {
  var columns: List<(Text, Text)> = [
    ("building", "School"),
    ("measure", "Loft"),
    ("cost", "10000"),
    ("heat_saving_percent", "20"),
    ("peak_saving_percent", "10"),
    ("life_years", "{life}"),
    ("needs_vacancy", "no"),
  ]

  columns.insert(place, (Text(heading), quoted(cell)))
  (headings, cells) = (columns.map(column => column.0), columns.map(column => column.1))
  Sheets { ..school_sheets(), insulation: "{headings.join(",")}\n{cells.join(",")}" }
}

type Place = Int where 0 <= it <= 7

test "a measure's life comes from life_years, and no other column has a say" (
  life: Lifetime,
  place: Place,
  number: Lifetime,
  text: Text,
) {
  heading = each("payback_years", " Payback_Years", "life", "notes")
  sheets = loft_sheets(life, place, heading, each("{number}", "{number}.5", "", text))
  var expected = school()
  expected.insulation = [Insulation { ..expected.insulation[0], life_years: life }]
  expect read_portfolio(sheets).buildings[0].value == expected
}

// Reads a second building, which is never vacant, and a measure for it after the school's two.
fn accepts_measure(
  heat_kwh: HeatKwh,
  peak_kw: PeakKw,
  heat_saving: Saving,
  peak_saving: Saving,
  needs_vacancy: Bool = false,
) -> Bool {
  var sheets = school_sheets()
  sheets.buildings += "\nHall,{heat_kwh},{peak_kw},80,0.08,20,20,"
  sheets.insulation += "\nHall,Heat store,1000,{heat_saving},{peak_saving},20,{needs_vacancy}"
  _ = read_portfolio(sheets) catch mistake {
    expect mistake.describe().starts_with("insulation.csv, line 4: peak_saving_percent: ")
    return false
  }

  true
}

test accepts_measure {
  175_200, 100, 0, 80      => true   // 20 kW is exactly enough.
  175_200, 100, 0, 80.01   => false  // It isn't rounded up to a whole kW, as heating is.
  175_200, 100, 90, 95     => true
  175_200, 100, 100, 100   => true
  175_200, 100, 99.99, 100 => false
  8760, 1.999, 0, 50       => true   // 999.5 W rounds up to 1,000.
  17, 0.002, 49, 50        => false  // 8.67 kWh rounds up to 9, and a watt delivers 8.76.
}

type Hours = Int where 0 <= it <= 8760

test "a peak saving is accepted just as far as the peak that's left can deliver the heat" (
  peak_kw: PeakKw,
  hours: Hours,
  heat_saving: Saving,
  drawn_saving: Saving,
  needs_vacancy: Bool,
) {
  heat_kwh = min(peak_kw.units * hours / 1000, 1_000_000_000)
  kwh_left = (heat_kwh * (10_000 - heat_saving.units)).ceil_div(10_000)
  var most = 10_000
  while (peak_kw.units * (10_000 - most)).ceil_div(10_000) * 8760 < kwh_left * 1000 { most -= 1 }

  for units in [0, most, min(most + 1, 10_000), 10_000, drawn_saving.units] {
    expect accepts_measure(heat_kwh, peak_kw, heat_saving, Saving.units(units), needs_vacancy)
      == (units <= most)
  }
}

test "there has to be a year" {
  expect read_years(each("", "year,budget,target_kwh\n")) fails Mistake { file: "years.csv", .. }
}
