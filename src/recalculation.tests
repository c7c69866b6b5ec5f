import ./changes
import ./definitions { Definitions }
import ./notation
import ./sql/parser

const rows: List<Text> = [
  "depots,Ikeja,West", "depots,Ibadan,West", "depots,Kano,North", "sales,Ikeja,2", "sales,Ikeja,2",
  "sales,Ibadan,5", "sales,Kano,3", "sales,Kano,-3", "sales,Aba,7",
]

fn loaded(select: Str) -> (Definitions, Database) {
  defined = parser.parse(
    "create table sales (depot text, n int); create table depots (depot text, zone text);"
      + "create view r as {select}"
  )

  var database = Database(defined.tables.size)
  for row in rows {
    database.apply(changes.parse("add,{row}".split(',').map(cell => copy cell), defined))
  }

  (defined, database)
}

// Returns "KEY COUNT SUMS" for each group.
fn result_of(select: Str) -> List<Text> {
  (defined, database) = loaded(select)
  recalculate(defined.reports[0].grouping, database)
    .map((key, group) => "{key} {group.count} {group.sums}")
    .sorted()
}

test "a join drops rows with no partner, and a group can add up to 0" {
  expect result_of(
    "select zone, sum(n) from sales s, depots d where d.depot = s.depot group by zone"
  ) == [`[text("North")] 2 [0]`, `[text("West")] 3 [9]`]
}

test "a table joined to itself pairs every copy with every copy" {
  expect result_of("select sum(a.n * b.n) from sales a join sales b on a.depot = b.depot")
    == ["[] 10 [90]"]
}

test "filters and inequalities apply, and no rows make no groups" {
  expect result_of("select count(*) from sales a, sales b where a.n < b.n and b.depot = 'Kano'")
    == ["[] 3 []"]
  expect result_of("select count(*) from sales where 1 = 2").is_empty()
}

test "a row view has every copy of the rows of all its parts" {
  (defined, database) = loaded(
    "select depot, n - 2 as n from sales where n between 2 and 3 "
      + "union all select depot, 0 from depots"
  )

  view = with_row_views(database, defined.tables).tables[2]
  expect view.map((row, copies) => "{copies} of {notation.of_values(row)}").sorted()
    == ["1 of 'Ibadan', 0", "1 of 'Kano', 0", "1 of 'Kano', 1", "3 of 'Ikeja', 0"]
}

// Returns the most joined rows that there are after any one stage.
pub fn most_rows(grouping: Grouping, database: Database) -> Int {
  stages = plan(grouping, database)
  counting = Grouping { ..grouping, group_by: [], sums: [] }
  var joined: Row = List.filled(grouping.sources.sum(source => source.variables.size), :number(0))
  var most = 0
  for count in 1..=stages.size {
    var groups: Groups = Map()
    join(counting, database, stages[..count], 0, edit joined, Integer.from_int(1), edit groups)
    for _, group in groups {
      most = max(most, group.count.to_int() else panic("it's small"))
    }
  }

  most
}
