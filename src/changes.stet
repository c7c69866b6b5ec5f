// A change is a line of CSV: add or remove, a table's name, and then a whole row.
import ./definitions { Column, Definitions }
import ./expression { Row, Value }
import ./spec/joins { Event }

pub table Action | sign: Int {
  add            | 1
  remove         | -1
}

pub data Change { action: Action, table: Int, row: Row }

pub spec fn Change.is_event(self, event: Event) -> Bool {
  event.table == @table and event.row == @row and event.is_removal == (@action == :remove)
}

pub data BadChange { message: Text }

fn parse_cell(cell: Str, column: Column) -> Value {
  if column.kind == :text { return :text(cell) }
  number = cell.to_int() else fail BadChange {
    message: "{column.name} has to be a whole number that fits in 64 bits, and not \"{cell}\"",
  }

  :number(number)
}

pub fn parse(cells: [Text], defined: Definitions) -> Change {
  [verb, name, ..] = cells
    else fail BadChange { message: "expected add or remove, a table and a row" }
  action = Action.from_name(verb.lower_ascii())
    else fail BadChange { message: "expected add or remove, but found \"{verb}\"" }
  lower = name.lower_ascii()
  table = defined.tables.find_where(each => each.name == lower and not each.is_row_view())
    else fail BadChange { message: "there's no table \"{name}\"" }

  // A spreadsheet pads its shorter lines with empty cells.
  columns = defined.tables[table].columns
  values = cells[2..]
  if values.size < columns.size or values[columns.size..].any(cell => not cell.is_empty()) {
    wanted = columns.size.with_noun("column", "columns")
    fail BadChange { message: "{name} has {wanted}, but this row has {values.size}" }
  }

  Change {
    action,
    table,
    row: List.filled_by(columns.size, at => parse_cell(values[at], columns[at])),
  }
}
