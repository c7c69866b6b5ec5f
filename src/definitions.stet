// The tables and reports that an analyst defined, with every name resolved.

pub type Kind = number | text

pub data Column { name: Text, kind: Kind }
pub data Table { name: Text, columns: List<Column> }

pub data Definitions { tables: List<Table> = [] }

pub fn Definitions.find_table(self, name: Str) -> Int? {
  @tables.find_where(table => table.name == name)
}
