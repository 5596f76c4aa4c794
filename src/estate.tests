// The input as a test writes it: the rows of each sheet, without its headings.
import ./sheets { Sheets }

pub data Estate { years: Text, buildings: Text = "", insulation: Text = "", heating: Text = "" }

const year_headings = "year,budget,target_kwh"

const building_headings =
  "building,heat_kwh,peak_kw,efficiency_percent,fuel_price,age_years,life_years,vacant_years"

const insulation_headings =
  "building,measure,cost,heat_saving_percent,peak_saving_percent,life_years,needs_vacancy"

const heating_headings = "building,measure,fixed_cost,cost_per_kw,max_kw,"
  + "efficiency_percent,fuel_price,life_years,needs_vacancy"

pub const decision_headings = "year,building,measure,status"

pub fn Estate.sheets(self) -> Sheets {
  Sheets {
    years: sheet(year_headings, @years),
    buildings: sheet(building_headings, @buildings),
    insulation: sheet(insulation_headings, @insulation),
    heating: sheet(heating_headings, @heating),
  }
}

fn sheet(headings: Str, rows: Str) -> Text {
  if rows.is_empty() { headings } else { "{headings}\n{rows}" }
}

// Rows for this many years from 2027, which have the same budget and no target.
pub fn even_years(count: Size, budget: Int) -> Text {
  List.filled_by(count, at => "{2027 + at},{budget},").join("\n")
}

// A cell that holds this text, whatever commas, quotes or line breaks it has.
pub fn quoted(text: Str) -> Text { "\"{text.replace("\"", "\"\"")}\"" }
