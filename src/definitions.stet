// The tables and reports that an analyst defined, with every name resolved.
import ./expression { Condition, Expression }

pub type Kind = number | text

pub data Column { name: Text, kind: Kind }
pub data Table { name: Text, columns: List<Column> }

// One mention of a table in a join, with a variable for each of its columns.
pub data Source { table: Int, variables: List<Int> }

// The numbers are positions in a report's `group_by` and `sums`.
pub type Content = key(Int) | count | sum(Int)
pub data Output { name: Text, content: Content }

// The variables count up from 0 through the columns of all the sources, so each is used once. What
// joins the sources is among the conditions, which all have to hold.
pub data Report {
  name: Text,
  sources: List<Source>,
  conditions: List<Condition>,
  group_by: List<Expression>,
  sums: List<Expression>,
  outputs: List<Output>,
}

pub data Definitions { tables: List<Table> = [], reports: List<Report> = [] }

pub fn Definitions.find_table(self, name: Str) -> Int? {
  @tables.find_where(table => table.name == name)
}
