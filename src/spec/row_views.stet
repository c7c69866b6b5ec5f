// For claims: what it means for a row view to be a table of its rows, and which tables feed it.
import ../definitions { Grouping, Part, Source, Table }
import ../expression { Condition, Value }
import ./arithmetic { all_give, all_true }
import ./bindings { Bindings }
import ./fresh_groups { fresh, goal_of, has_row }
import ./joins {
  Counted, Goal, Joined, Tables, are_positive, copies_of, join_in_two, joined_rows, sum_of_lists,
  total,
}

part proofs/row_views

pub spec fn parts_of(defined: [Table], table: Int) -> [Part] {
  if 0 <= table < defined.size { defined[table].parts } else { [] }
}

pub spec fn is_row_view(defined: [Table], table: Int) -> Bool { parts_of(defined, table).size > 0 }

// A part gives a row as many copies as there would be in that group, if it grouped by its items.
pub spec fn grouped(part: Part) -> Grouping {
  Grouping { sources: part.sources, conditions: part.conditions, group_by: part.items, sums: [] }
}

// Counts the joined rows that pass these conditions, whatever is selected from them.
pub spec fn counting(conditions: [Condition]) -> Goal {
  opaque

  claim result.conditions == conditions
  claim every values: Bindings {
    result.amount(values) == if all_true(conditions, values) { 1 } else { 0 }
  }

  Goal { conditions, summand: :written(:literal(:number(1))), keys: [], key: [] }
}

pub spec fn row_count(grouping: Grouping, tables: Tables) -> Int {
  total(counting(grouping.conditions), grouping.sources, tables, Bindings {})
}

// Whether each of `rows` has as many copies as the parts give it, and they give no other rows.
pub spec fn are_rows_of(rows: [Counted], parts: [Part], tables: Tables) -> Bool {
  (every counted in rows {
    copies_of(rows, counted.row) == parts.sum(part => fresh(grouped(part), 0, counted.row, tables))
  }) and rows.sum(counted => counted.copies) == parts.sum(part => row_count(grouped(part), tables))
}

// A row view has a row just while some part gives it that row.
pub proof fn has_rows_of_any_part(rows: [Counted], parts: [Part], tables: Tables, row: [Value]) {
  require are_positive(tables), tables.lists.has(rows), are_rows_of(rows, parts, tables)
  claim (any counted in rows { counted.row == row }) == any part in parts {
    has_row(grouped(part), row, part.sources, tables, Bindings {})
  }

  part_by_part(rows, parts, tables, _ => 1)
  prove every part in parts {
    copies = fresh(grouped(part), 0, row, tables)
    copies >= 0
      and (copies > 0) == has_row(grouped(part), row, part.sources, tables, Bindings {})
      and (copies == 0 or any counted in rows { counted.row == row })
  } by {
    fresh_groups.counts_its_rows(grouped(part), row, part.sources, tables, Bindings {})
    gives_no_other_row(part, rows, tables, row)
  }
}

// Whether `filled` has the tables of `stored`, and each row view as a table of its rows.
pub spec fn is_filled(filled: Tables, stored: Tables, defined: [Table]) -> Bool {
  opaque

  are_positive(filled) and every table: Int {
    if is_row_view(defined, table) {
      are_rows_of(filled.rows(table), parts_of(defined, table), filled)
    } else {
      filled.rows(table) == stored.rows(table)
    }
  }
}

// Whether `target` is the table itself, or a row view that reads it, directly or through others.
pub spec fn feeds(defined: [Table], table: Int, target: Int) -> Bool {
  decreases target

  target == table or any part in parts_of(defined, target) {
    any source in part.sources {
      0 <= source.table < target and feeds(defined, table, source.table)
    }
  }
}

pub spec fn feeds_any(defined: [Table], table: Int, sources: [Source]) -> Bool {
  any source in sources { feeds(defined, table, source.table) }
}
