// Reads a portfolio from its four CSV sheets, and says where any mistake is.
import csv
import unicode
import ./job { after_insulating, has_possible_peak_savings }
import ./portfolio {
  Age, Amount, Building, CalendarYear, Condition, CostPerKw, Efficiency, Equipment, FuelPrice,
  HeatKwh, Heating, Insulation, Lifetime, PeakKw, Portfolio, Saving, Year,
}

pub table Sheet | file_name: Str {
  years         | "years.csv"
  buildings     | "buildings.csv"
  insulation    | "insulation.csv"
  heating       | "heating.csv"
}

pub data Sheets { years: Text, buildings: Text, insulation: Text, heating: Text }

pub data Mistake { file: Text, line: Int, message: Text }

pub fn Mistake.describe(self) -> Text { "{@file}, line {@line}: {@message}" }

data YearRow is csv.Csv { year: CalendarYear, budget: Amount, target_kwh: Size? }

data BuildingRow is csv.Csv {
  building: Text,
  heat_kwh: HeatKwh,
  peak_kw: PeakKw,
  efficiency_percent: Efficiency,
  fuel_price: FuelPrice,
  age_years: Age,
  life_years: Lifetime,
  vacant_years: Text,
}

data InsulationRow is csv.Csv {
  building: Text,
  measure: Text,
  cost: Amount,
  heat_saving_percent: Saving,
  peak_saving_percent: Saving,
  life_years: Lifetime,
  needs_vacancy: Bool,
}

data HeatingRow is csv.Csv {
  building: Text,
  measure: Text,
  fixed_cost: Amount,
  cost_per_kw: CostPerKw,
  max_kw: Size?,
  efficiency_percent: Efficiency,
  fuel_price: FuelPrice,
  life_years: Lifetime,
  needs_vacancy: Bool,
}

// A mistake in the row that's being read.
pub data BadRow { message: Text }

const money_columns = ["budget", "cost", "fixed_cost", "cost_per_kw"]

// Money has no third decimal place, so 14.500 likely means 14500. The library would read 14.50,
// though it refuses such a cell for a whole number.
fn check_money(column: Str, cell: Str) {
  (whole, some(places)) = cell.trim().cut('.') else return
  if places.size == 3 and whole.to_int() is some(thousands) and 1 <= thousands <= 999 {
    fail BadRow {
      message: "{column}: \"{cell.trim()}\" may have a thousands separator, which isn't allowed",
    }
  }
}

// The library asks for true or false, though it accepts the yes and no that README.md asks for.
fn complaint(error: csv.RecordError) -> Text {
  if error.column == "needs_vacancy" { "must be yes or no" } else { "{error.message}" }
}

// Passes on each row that isn't blank.
fn each_row<T: csv.Csv + Owned>(sheet: Sheet, text: Str, handle: fn(T) fails BadRow) {
  _ = each_row_in_full<T>(sheet.file_name, text, (row, _, _) => handle(row))
}

// Passes on each row that isn't blank, with its line and its cells in the columns that T lacks.
// Returns the headings of those columns. They and their cells are exactly as written.
pub fn each_row_in_full<T: csv.Csv + Owned>(
  file: Str,
  text: Str,
  handle: fn(T, Int, [Text]) fails BadRow,
) -> List<Text> {
  var line = 1
  {
    var reader = csv.named_reader(text, ',')
    headings = reader.names
    reader.rename_columns(name => name.trim().lower_ascii())
    columns = csv.column_names<T>()
    for column in columns {
      if not reader.names.has(column) { fail BadRow { message: "there's no {column} column" } }
    }

    others = List.filled_by(headings.size, at => at).filter(at => not columns.has(reader.names[at]))
    while reader.next() {
      line = reader.line
      if reader.row.all(cell => cell.is_blank()) { continue }
      for column in columns {
        if money_columns.has(column) and reader.get(column) is some(cell) {
          check_money(column, cell)
        }
      }

      row = reader.decode<T>(csv.RecordOptions { trim_cells: true })
      handle(row, line, others.map(at => reader.row[at]))
    }

    others.map(at => headings[at])
  } catch failure {
    fail match failure {
      csv.ParseError(e) => Mistake { file, line: e.line, message: "{e.kind.message()}" }
      csv.RecordError(e) => Mistake { file, line, message: "{e.column}: {complaint(e)}" }
      BadRow(e) => Mistake { file, line, message: e.message }
    }
  }
}

// Names are compared without regard to case, as people read them.
pub fn key_of(name: Str, column: Str) -> Text {
  key = unicode.name_key(name)
  if key.is_empty() { fail BadRow { message: "{column}: can't be blank" } }
  key
}

fn read_years(text: Str) -> List<Year> {
  var years = List<Year>()
  each_row<YearRow>(:years, text, row => {
    if years.last() is some(last) and row.year != last.number + 1 {
      fail BadRow {
        message: "year: expected {last.number + 1}, since years have to follow one another",
      }
    }

    years.push(Year { number: row.year, budget: row.budget, target_kwh: row.target_kwh })
  })

  if years.is_empty() {
    fail Mistake { file: Sheet.years.file_name, line: 2, message: "there are no years to plan" }
  }

  years
}

// Reads periods such as "2028 2030-2032". Years outside the plan don't matter, and are left out.
fn read_vacancies(cell: Str, years: [Year]) -> Set<Int> {
  var vacant = Set<Int>()
  periods = cell.replace(",", " ")
  for period in periods.words() {
    (first, last) = read_period(period) else fail BadRow {
      message: "vacant_years: \"{period}\" isn't a year, or a range such as 2030-2032",
    }

    for at, year in years {
      if first <= year.number <= last { vacant.add(at) }
    }
  }

  vacant
}

fn read_period(period: Str) -> (CalendarYear, CalendarYear)? {
  (from, to) = period.cut('-')
  first = try CalendarYear.of(try from.to_int())
  last = try CalendarYear.of(try (to else from).to_int())
  if first <= last { (first, last) } else { none }
}

// The buildings, by the keys of their names.
fn read_buildings(text: Str, years: [Year]) -> Map<Text, Building> {
  claim if succeeds {
    every _, building in result {
      building.insulation.is_empty() and building.decisions.fixed.is_empty()
    }
  }

  var buildings = Map<Text, Building>()
  each_row<BuildingRow>(:buildings, text, row => {
    key = key_of(row.building, "building")
    if buildings.has(key) {
      fail BadRow { message: "\"{row.building}\" is listed twice" }
    }

    equipment = Equipment {
      efficiency: row.efficiency_percent,
      fuel_price: row.fuel_price,
      worn_out_from: row.life_years - row.age_years,
    }

    today = Condition { heat_kwh: row.heat_kwh, peak_kw: row.peak_kw, equipment }
    if not today.can_peak_deliver_heat() {
      fail BadRow { message: "peak_kw: is too low to deliver heat_kwh, even running all year" }
    }

    buildings[key] = Building {
      name: row.building,
      today,
      vacant_years: read_vacancies(row.vacant_years, years),
    }
  })

  buildings
}

pub fn unknown_building(name: Str) -> BadRow {
  BadRow { message: "\"{name}\" isn't in {Sheet.buildings.file_name}" }
}

// Finds the building that a new measure is for. A row that was pasted twice would be saved twice,
// so a building's measures need different names.
fn building_key(buildings: Map<Text, Building>, name: Str, measure: Str) -> Text {
  key = key_of(name, "building")
  building = buildings.get(key) else fail unknown_building(name)
  if building.measure_named(key_of(measure, "measure")) is not none {
    fail BadRow { message: "\"{measure}\" is listed twice for \"{name}\"" }
  }

  key
}

pub fn read_portfolio(sheets: Sheets) -> Portfolio {
  claim if succeeds {
    every building in result.buildings {
      has_possible_peak_savings(building.value) and building.decisions.fixed.is_empty()
    }
  }

  years = read_years(sheets.years)
  var buildings = read_buildings(sheets.buildings, years)
  each_row<InsulationRow>(:insulation, sheets.insulation, row => {
    invariant every _, building in buildings {
      has_possible_peak_savings(building) and building.decisions.fixed.is_empty()
    }

    key = building_key(buildings, row.building, row.measure)
    offer = Insulation {
      name: row.measure,
      cost: row.cost,
      heat_saving: row.heat_saving_percent,
      peak_saving: row.peak_saving_percent,
      life_years: row.life_years,
      needs_vacancy: row.needs_vacancy,
    }

    if not after_insulating(buildings[key].today, offer).can_peak_deliver_heat() {
      fail BadRow {
        message: "peak_saving_percent: leaves a peak that's too low to deliver the heat that's "
          + "left, even running all year",
      }
    }

    buildings[key].insulation.push(offer)
  })

  each_row<HeatingRow>(:heating, sheets.heating, row => {
    invariant every _, building in buildings {
      has_possible_peak_savings(building) and building.decisions.fixed.is_empty()
    }

    key = building_key(buildings, row.building, row.measure)
    buildings[key].heating.push(Heating {
      name: row.measure,
      fixed_cost: row.fixed_cost,
      cost_per_kw: row.cost_per_kw,
      max_kw: row.max_kw,
      efficiency: row.efficiency_percent,
      fuel_price: row.fuel_price,
      life_years: row.life_years,
      needs_vacancy: row.needs_vacancy,
    })
  })

  Portfolio { years, buildings: buildings.map((_, building) => Frozen.of(building)) }
}
