// The tables, row views and reports that an analyst defined, with every name resolved.
import ./expression { Condition, Expression }

pub type Kind = number | text

// A row view's column is worked out if any part fills it by arithmetic, or from such a column.
pub data Column { name: Text, kind: Kind, is_worked_out: Bool = false }

// A row view is a table whose rows come from its `parts`, and not from changes.
pub data Table { name: Text, columns: List<Column>, parts: List<Part> = [] }

// One SELECT of a row view. Each way to join its sources that meets its conditions gives a row of
// its `items`. Its variables are numbered as a Grouping's are.
pub data Part { sources: List<Source>, conditions: List<Condition>, items: List<Expression> }

pub fn Table.is_row_view(self) -> Bool { not @parts.is_empty() }

// Whether each row view only reads what was defined before it.
pub fn are_in_order(tables: [Table]) -> Bool {
  every at, table in tables {
    table.parts.all(part => { part.sources.all(source => 0 <= source.table < at) })
  }
}

// One mention of a table in a join, with a variable for each of its columns.
pub data Source { table: Int, variables: List<Int> }

// How many zeros a sum's divisor has, or 0 if it has no divisor. 10^19 doesn't fit in 64 bits.
pub type Places = Int where 0 <= it <= 18

// The Ints are positions in a grouping's `group_by` and `sums`.
pub type Content = key(Int) | count | sum(Int, Places)
pub data Output { name: Text, content: Content }

// What a report works out: a count and its `sums`, for each group of joined rows.
//
// The variables count up from 0 through the columns of all the sources, so each is used once. What
// joins the sources is among the conditions, which all have to hold.
pub data Grouping {
  sources: List<Source>,
  conditions: List<Condition>,
  group_by: List<Expression>,
  sums: List<Expression>,
}

// `outputs` are the columns in which it's shown.
pub data Report { name: Text, grouping: Grouping, outputs: List<Output> }

pub data Definitions { tables: List<Table> = [], reports: List<Report> = [] }

// This finds a row view too.
pub fn Definitions.find_table(self, name: Str) -> Int? {
  @tables.find_where(table => table.name == name)
}
