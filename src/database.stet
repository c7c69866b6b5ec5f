// The rows of every table. The routines never read them. They're kept to refuse the removal of a
// row that isn't there, and for the full recalculation.
import ./changes { Change }
import ./expression { Row }

pub type Copies = Int where it > 0

pub type Database { pub readonly tables: List<Map<Row, Copies>> }

pub data MissingRow {}

pub fn Database.new(table_count: Size) -> Database {
  Database { tables: List.filled(table_count, Map<Row, Copies>()) }
}

pub fn Database.copies(self, table: Int, row: Row) -> Int { @tables[table].get(row) else 0 }

pub fn Database.apply(edit self, change: Change) {
  require 0 <= change.table < @tables.size

  // Only the removal of a row that isn't there is refused, and that alters nothing.
  claim fails == (change.action == :remove and not (old @tables)[change.table].has(change.row))
  claim if fails { identical(self, old self) }

  claim if succeeds {
    @copies(change.table, change.row)
      == (old self).copies(change.table, change.row) + change.action.sign
  }

  copies = @copies(change.table, change.row) + change.action.sign
  if copies < 0 { fail MissingRow {} }
  edit rows = @tables[change.table]
  if copies == 0 { rows.swap_remove(change.row) } else { rows[change.row] = copies }
}

test "a removal takes away one copy of a row" {
  var database = Database(1)
  add = Change { action: :add, table: 0, row: [:number(1)] }
  remove = Change { ..add, action: :remove }
  for change in [add, add, remove] { database.apply(change) }
  expect database.copies(0, add.row) == 1
  database.apply(remove)
  expect database.tables[0].is_empty()
  expect database.apply(remove) fails MissingRow {}
}
