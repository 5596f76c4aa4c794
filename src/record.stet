// The parts of the sheet of decisions that no plan looks at, which are only kept to be saved again.
import csv
import ./portfolio { CalendarYear, Measure }
import ./schedule { BuildingBooking }

// The usual four columns, spelled as in the sheet. Any others are the manager's own.
pub data DecisionRow { year: CalendarYear?, building: Text, measure: Text, status: Text }

pub DecisionRow is csv.Csv

pub data Record {
  past_rows: List<DecisionRow> = [],
  own_headings: List<Text> = [],
  own_cells: Map<RowKey, List<Text>> = Map(),
}

// What a row is about, however it's spelled.
pub type RowKey =
  | past(position: Size)  // Past rows may be alike, so each goes by its place in `past_rows`.
  | booked(BuildingBooking)
  | unbooked(building_index: Size, measure: Measure)

pub fn Record.add_past_row(edit self, take row: DecisionRow, own_cells: [Text]) {
  @own_cells[:past(@past_rows.size)] = own_cells
  @past_rows.push(row)
}

// The cells to save for a row. A new job had no row before, so its own cells are empty.
pub fn Record.cells_of(self, key: RowKey, row: DecisionRow) -> List<Text> {
  year = row.year.map(number => "{number}") else ""
  own_cells = @own_cells.get(key) else List.filled(@own_headings.size, Text(""))
  [year, row.building, row.measure, row.status] + own_cells
}
