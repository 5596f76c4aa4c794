// The parts of the sheet of decisions that no plan looks at, which are only kept to be saved again.
import csv
import ./portfolio { CalendarYear, Measure }
import ./schedule { BuildingBooking }

// The usual four columns, spelled as in the sheet. Any others are the manager's own.
pub data DecisionRow { year: CalendarYear?, building: Text, measure: Text, status: Text }

pub DecisionRow is csv.Csv

pub data Row { usual: DecisionRow, own_cells: List<Text> }

pub fn Row.cells(self) -> List<Text> {
  year = @usual.year.map(number => "{number}") else ""
  [year, @usual.building, @usual.measure, @usual.status] + @own_cells
}

// What a row is about, however it's spelled.
pub type RowKey = booked(BuildingBooking) | unbooked(building_index: Size, measure: Measure)

pub data Record {
  own_headings: List<Text> = [],
  past_rows: List<Row> = [],
  other_rows: Map<RowKey, Row> = Map(),
}

// The row to save in place of that with this key. A new job had none, so its own cells are empty.
pub fn Record.revised_row(self, key: RowKey, take usual: DecisionRow) -> Row {
  own_cells = @other_rows.get(key)?.own_cells else List.filled(@own_headings.size, Text(""))
  Row { usual, own_cells }
}
