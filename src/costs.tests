// What random reports cost, when their joins follow keys, as from a delivery to its customer and on
// to the customer's state. Every report here is built on a KeyedJoin.
//
// The first tests add filters to it. It has no more rows than one table does, however the report is
// written, so nothing that's done for it should be larger than that either. The last two close a
// circle, or join two sets of tables on worked-out amounts, and expect each loop to take one turn.
import random { Rng }
import ./changes { Change }
import ./database { Database }
import ./definitions { Definitions }
import ./engine
import ./expression { Row }
import ./recalculation
import ./replay { Replay }
import ./sql/parser

const table_count = 7
const rows_per_table = 24

// Table n has a key called id. The column refN, in any table, holds one of table n's keys.
fn table_sql(table: Int) -> Text {
  references = List.filled_by(table_count, other => "ref{other} int")
  "create table t{table} (id int, depot int, x int, {references.join(", ")});\n"
}

type KeyedJoin { tables: List<Text>, conditions: List<Text> }

// `parents` has an item for t1, t2 and so on. Each is joined by its key to its parent, if it has
// one.
fn KeyedJoin.new(parents: [Int?]) -> KeyedJoin {
  var join = KeyedJoin { tables: ["t0"], conditions: [] }
  for at, parent in parents {
    join.tables.push("t{at + 1}")
    if parent is some(table) { join.conditions.push("t{table}.ref{at + 1} = t{at + 1}.id") }
  }

  join
}

// Puts the tables and the conditions in any order, and returns FROM and WHERE.
fn KeyedJoin.shuffled_sql(edit self, edit rng: Rng) -> Text {
  rng.shuffle(edit @tables)
  rng.shuffle(edit @conditions)
  "from {@tables.join(", ")} where {@conditions.join(" and ")}"
}

// Each table after the first is joined to an earlier one, by its key and perhaps by the depot too.
// `filters` are ways to compare the x of any two tables, which are written as A and B.
fn filtered_report(edit rng: Rng, filters: [Text]) -> Definitions {
  parents = List.filled_by(rng.between(3, table_count) - 1, at => {
    if rng.chance(0.5) { 0 } else { Int(rng.below(at + 1)) }
  })

  var join = KeyedJoin(parents.map(parent => some(parent)))
  for at, parent in parents {
    if rng.chance(0.7) { join.conditions.push("t{parent}.depot = t{at + 1}.depot") }
  }

  for _ in 0..rng.below(3) {
    pair = rng.sample(join.tables, 2)
    filter = filters[rng.below(filters.size)]
    join.conditions.push(filter.replace("A", "{pair[0]}.x").replace("B", "{pair[1]}.x"))
  }

  clauses = join.shuffled_sql(edit rng)
  parser.parse(
    List.filled_by(table_count, table => table_sql(table)).join("")
      + "create view r as select count(*) {clauses} group by {join.tables[0]}.x"
  )
}

// Fills every table, in any order. A row only refers to rows of its own depot.
fn random_day(edit rng: Rng) -> List<Change> {
  var day = List<Change>()
  for table in 0..table_count {
    for id in 0..rows_per_table {
      depot = id % 2
      var numbers: List<Int> = [id, depot, rng.below(3)]
      for _ in 0..table_count { numbers.push(2 * rng.below(rows_per_table / 2) + depot) }
      day.push(Change { action: :add, table, row: numbers.map(number => :number(number)) })
    }
  }

  rng.shuffle(edit day)
  day
}

const inequalities: List<Text> = ["A < B", "A <> B", "(A = 0 or B = 0)"]
const all_filters: List<Text> = ["A = B"] + inequalities

test "no total or helper has more entries than a table has rows" (seed: u64) {
  var rng = random.new(seed)
  var replay = Replay(filtered_report(edit rng, all_filters))
  var entries = Map<Int, Set<Row>>()
  for change in random_day(edit rng) {
    for adjustment in replay.apply(change) {
      entries.get_or_insert(adjustment.aggregate, Set()).extend(adjustment.added.amounts.keys())
    }
  }

  for _, keys in entries { expect keys.size <= rows_per_table }
  replay.check()
}

// With A = B between any two tables, the compiler can guess wrong. See README.md.
test "no routine's loops take more turns than a table has rows" (seed: u64) {
  var rng = random.new(seed)
  var replay = Replay(filtered_report(edit rng, inequalities))
  for change in random_day(edit rng) {
    expect engine.most_turns(replay.engine, change) <= rows_per_table
    _ = replay.apply(change)
  }
}

test "no recalculation joins more rows on the way than a table has" (seed: u64) {
  var rng = random.new(seed), database = Database(table_count)
  grouping = filtered_report(edit rng, all_filters).reports[0].grouping
  for change in random_day(edit rng) { database.apply(change) }
  expect recalculation.most_rows(grouping, database) <= rows_per_table
}

// Each table is defined after those that it's joined to by their keys. Every column of row n holds
// n, except that all the rows have the same depot and x. So a loop that follows a key takes one
// turn, and any other takes one for each row.
fn expect_single_turns(edit rng: Rng, views: Str) {
  tables = List.filled_by(table_count, table => table_sql(table)).reversed().join("")
  defined = parser.parse("create table prices (x int, sku int); {tables}{views}")
  var day = List<Change>()
  for table in 0..=table_count {
    for n in 0..4 {
      row: Row = defined.tables[table].columns.map(
        column => :number(if column.name is "depot" | "x" { 0 } else { n })
      )
      day.push(Change { action: :add, table, row })
    }
  }

  rng.shuffle(edit day)
  var replay = Replay(defined)
  for change in day { _ = replay.apply(change) }
  for change in day { expect engine.most_turns(replay.engine, change) <= 1 }
  replay.check()
}

// Two chains of as many keys lead from t0, to A and B, which are joined again at their ends. A
// price list's first column isn't its key. Any other tables hang from anywhere.
test "where joins form a circle, each routine goes the way that follows keys" (seed: u64) {
  var rng = random.new(seed)
  length = rng.between(1, 3)
  parents: List<Int?> = List.filled_by(rng.between(2 * length, table_count - 1), at => {
    if at < 2 * length { max(at - 1, 0) } else { Int(rng.below(at + 1)) }
  })

  (a, b) = ("t{2 * length}", "t{2 * length - 1}")
  var join = KeyedJoin(parents)
  if rng.chance(0.5) {
    join.conditions.push("{a}.x = {b}.x")
  } else {
    join.tables.push("prices")
    join.conditions.extend(["prices.x = {a}.x", "prices.sku = {b}.ref0"])
  }

  clauses = join.shuffled_sql(edit rng)
  grouped = rng.below(parents.size + 1)
  expect_single_turns(edit rng, "create view r as select count(*) {clauses} group by t{grouped}.x")
}

// Returns a column, or arithmetic on several, from the first four of these tables.
fn random_amount(edit rng: Rng, first: Int, end: Int) -> Text {
  columns = List.filled_by(3, _ => {
    "t{rng.between(first, min(first + 4, end) - 1)}.{if rng.chance(0.5) { "id" } else { "ref0" }}"
  })

  if rng.chance(0.2) { columns[0] } else { "{columns[0]} + {columns[1]} - {columns[2]}" }
}

// The tables before `second` follow keys from t0, and the others from that one. Only the amounts
// join the two sets.
test "a join on worked-out amounts is a lookup, however many tables the report has" (seed: u64) {
  var rng = random.new(seed)
  count = rng.between(3, table_count)
  second = rng.between(1, count - 1)
  parents: List<Int?> = List.filled_by(count - 1, at => {
    if at + 1 == second {
      none
    } else {
      rng.between(if at < second { 0 } else { second }, at)
    }
  })

  (due, paid) = (random_amount(edit rng, 0, second), random_amount(edit rng, second, count))
  var join = KeyedJoin(parents)
  clauses = join.shuffled_sql(edit rng)
  expect_single_turns(
    edit rng,
    "create view v as select t{rng.below(count)}.x, {due} as due, {paid} as paid {clauses};"
      + "create view r as select count(*) from v where due = paid group by x",
  )
}
