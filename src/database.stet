// The rows of every table. The routines never read them. They're kept to refuse the removal of a
// row that isn't there, and for the full recalculation.
import big { Integer }
import ./changes { Change }
import ./expression { Row, Value }
import ./spec/joins { Counted, Tables, copies_of }

// A row view's join multiplies the copies of its rows, so they may not fit in 64 bits.
pub type Copies = Integer where it.sign() > 0

pub type Database { pub readonly tables: List<Map<Row, Copies>> }

pub data MissingRow {}

pub fn Database.new(table_count: Size) -> Database {
  claim result.tables.size == table_count and every rows in result.tables { rows.is_empty() }

  Database { tables: List.filled(table_count, Map<Row, Copies>()) }
}

pub spec fn copies_in(rows: Map<Row, Copies>, row: [Value]) -> Int {
  if rows.get(row) is some(copies) { copies.value() } else { 0 }
}

pub spec fn counted(rows: Map<Row, Copies>) -> [Counted] {
  rows.entry_list().map(entry => Counted { row: entry.key, copies: entry.value.value() })
}

pub spec fn Database.contents(self) -> Tables {
  Tables { lists: @tables.map(rows => counted(rows)) }
}

pub proof fn copies_are_counted(rows: Map<Row, Copies>, row: [Value]) {
  claim copies_of(counted(rows), row) == copies_in(rows, row)
}

pub fn Database.apply(edit self, change: Change) {
  require 0 <= change.table < @tables.size

  // Only the removal of a row that isn't there is refused, and that alters nothing.
  claim fails == (change.action == :remove and not (old @tables)[change.table].has(change.row))
  claim if fails { identical(self, old self) }

  claim if succeeds {
    copies_in(@tables[change.table], change.row)
      == copies_in((old @tables)[change.table], change.row) + change.action.sign
  }

  // Every other row, and every other table, is left alone.
  claim every table, before in old @tables {
    every row: Row {
      (table == change.table and row == change.row) or @tables[table].get(row) == before.get(row)
    }
  }

  claim if succeeds {
    @contents().follow((old self).contents(), change.table, change.row, change.action.sign)
  }

  sign = change.action.sign
  copies = @tables[change.table].get(change.row)?.add_int(sign) else Integer.from_int(sign)
  if copies.negative { fail MissingRow {} }
  edit rows = @tables[change.table]
  if copies.is_zero() { rows.swap_remove(change.row) } else { rows[change.row] = copies }
}

pub fn Database.set_rows(edit self, table: Int, take rows: Map<Row, Copies>) {
  claim every other: Int {
    @contents().rows(other)
      == if other == table { counted(old rows) } else { (old self).contents().rows(other) }
  }

  @tables[table] = rows
}

test "a removal takes away one copy of a row" {
  var database = Database(1)
  add = Change { action: :add, table: 0, row: [:number(1)] }
  remove = Change { ..add, action: :remove }
  for change in [add, add, remove] { database.apply(change) }
  expect database.tables[0][add.row] == Integer.from_int(1)
  database.apply(remove)
  expect database.tables[0].is_empty()
  expect database.apply(remove) fails MissingRow {}
}
