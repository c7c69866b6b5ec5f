// Random reports and changes, checked after every change against a model that tries every
// combination of rows. The model shares no code with the program.
import random { Rng }
import ./changes { Change }
import ./replay { Replay }
import ./sql/parser

// There are three tables, each with the columns c0, c1 and c2. Any row views are numbered after
// them, and have the same columns.
const table_count = 3
const width = 3

type Cell { source: Int, column: Int }

type Filter =
  | same(Cell, Cell)
  | less(Cell, Cell)
  | not_one(Cell)
  | adds_up(Cell, Cell, Cell)
  | either(Filter, Filter)

// It has COUNT(*), SUM(a) and SUM(a * (b - 2 * c) + 3), where `summed` is a, b and c.
type Sample { tables: List<Int>, filters: List<Filter>, group_by: List<Cell>, summed: List<Cell> }

// A part of a row view selects a, `constant` or else b, and b * c - a, by its sample's `summed`.
type Part { sample: Sample, constant: Int? }

type Rows = List<List<Int>>

fn random_cell(edit rng: Rng, sources: Int) -> Cell {
  Cell { source: rng.below(sources), column: rng.below(width) }
}

fn random_filter(edit rng: Rng, sources: Int) -> Filter {
  [a, b, c] = List.filled_by(3, _ => random_cell(edit rng, sources)) else panic("it has three")
  match rng.below(6) {
    0 | 1 => :same(a, b)
    2 => :less(a, b)
    3 => :not_one(a)
    4 => :adds_up(a, b, c)
    else => :either(:same(a, b), random_filter(edit rng, sources))
  }
}

// It reads the first `readable` of the tables and row views.
fn random_sample(edit rng: Rng, sources: Int, readable: Int) -> Sample {
  var filters = List.filled_by(rng.below(3), _ => random_filter(edit rng, sources))
  for source in 1..sources {
    if rng.below(8) == 0 { continue }
    filters.push(:same(Cell { source, column: rng.below(width) }, random_cell(edit rng, source)))
  }

  tables = List.filled_by(sources, _ => Int(rng.below(readable)))
  keys = List.filled_by(rng.below(3), _ => random_cell(edit rng, sources))
  Sample {
    tables,
    filters,
    group_by: keys.filter(key => tables[key.source] < table_count or key.column != 2),
    summed: List.filled_by(3, _ => random_cell(edit rng, sources)),
  }
}

fn random_row_view(edit rng: Rng, readable: Int) -> List<Part> {
  List.filled_by(rng.between(1, 3), _ => {
    sources = if rng.chance(0.3) { 2 } else { 1 }
    var sample = random_sample(edit rng, sources, readable)

    // Reports group by c0 and c1, so those mustn't come from a c2, which may be worked out.
    for at in 0..2 { sample.summed[at].column = rng.below(2) }
    Part { sample, constant: if rng.chance(0.4) { rng.between(-1, 1) } else { none } }
  })
}

fn Cell.sql(self) -> Text { "s{@source}.c{@column}" }

fn Filter.sql(self) -> Text {
  match self {
    :same(a, b) => "{a.sql()} = {b.sql()}"
    :less(a, b) => "{a.sql()} < {b.sql()}"
    :not_one(a) => "not {a.sql()} = 1"
    :adds_up(a, b, c) => "{a.sql()} + {b.sql()} = {c.sql()}"
    :either(left, right) => "({left.sql()} or {right.sql()})"
  }
}

fn Sample.clauses(self) -> Text {
  sources = List.filled_by(@tables.size, at => "t{@tables[at]} s{at}").join(", ")
  if @filters.is_empty() { return "from {sources}" }
  "from {sources} where {@filters.map(filter => filter.sql()).join(" and ")}"
}

fn Part.sql(self) -> Text {
  [a, b, c] = @sample.summed.map(cell => cell.sql()) else panic("it has three")
  second = if @constant is some(constant) { "{constant}" } else { b }
  "select {a} as c0, {second} as c1, {b} * {c} - {a} as c2 {@sample.clauses()}"
}

fn Sample.sql(self) -> Text {
  [a, b, c] = @summed.map(cell => cell.sql()) else panic("it has three")
  var sql = "select count(*), sum({a}) as x, sum({a} * ({b} - 2 * {c}) + 3) as y {@clauses()}"
  if not @group_by.is_empty() {
    sql.add(" group by {@group_by.map(cell => cell.sql()).join(", ")}")
  }

  sql
}

fn Cell.of(self, joined: Rows) -> Int { joined[@source][@column] }

fn Filter.passes(self, joined: Rows) -> Bool {
  match self {
    :same(a, b) => a.of(joined) == b.of(joined)
    :less(a, b) => a.of(joined) < b.of(joined)
    :not_one(a) => a.of(joined) != 1
    :adds_up(a, b, c) => a.of(joined) + b.of(joined) == c.of(joined)
    :either(left, right) => left.passes(joined) or right.passes(joined)
  }
}

fn Sample.passing(self, tables: [Rows]) -> List<Rows> {
  var combinations: List<Rows> = [[]]
  for table in @tables {
    combinations = combinations.flat_map(joined => tables[table].map(row => copy joined + [row]))
  }

  combinations.filter(joined => @filters.all(filter => filter.passes(joined)))
}

fn Part.rows(self, tables: [Rows]) -> Rows {
  @sample.passing(tables).map(joined => {
    [a, b, c] = @sample.summed.map(cell => cell.of(joined)) else panic("it has three")
    row: List<Int> = [a, @constant else b, b * c - a]
    row
  })
}

fn Sample.depends_on(self, table: Int, views: [List<Part>]) -> Bool {
  @tables.any(named => {
    if named < table_count { return named == table }
    views[named - table_count].any(part => part.sample.depends_on(table, views))
  })
}

// Returns a line for each group, with its key, its count and its sums.
fn Sample.expected(self, tables: [Rows]) -> List<Text> {
  [a, b, c] = @summed else panic("it has three")
  @passing(tables)
    .group_by(joined => @group_by.map(cell => "number({cell.of(joined)})").join(", "))
    .map((key, rows) => {
      x = rows.sum(joined => a.of(joined))
      y = rows.sum(joined => a.of(joined) * (b.of(joined) - 2 * c.of(joined)) + 3)
      "[{key}] {rows.size} [{x}, {y}]"
    })
    .sorted()
}

// Makes a random change to `tables`, and returns it. Values are few, so that rows join and repeat.
fn random_change(edit rng: Rng, edit tables: List<Rows>, max_rows: Int) -> Change {
  table = rng.below(table_count)
  edit rows = tables[table]
  is_removal = rows.size == max_rows or (not rows.is_empty() and rng.below(3) == 0)
  row = if is_removal {
    rows.remove(rng.below(rows.size))
  } else {
    List.filled_by(width, _ => [0, 1, 1, 1, -1, 2][rng.below(6)])
  }

  if not is_removal { rows.push(row) }
  Change { action: if is_removal { :remove } else { :add }, table, row: row.map(n => :number(n)) }
}

// Returns a report's own aggregates, and all the helpers that their statements lead to.
fn aggregates_behind(replay: Replay, report: Int) -> Set<Int> {
  program = replay.engine.program
  var aggregates = Set.of(program.reports[report].sums + [program.reports[report].count]), size = 0
  while size != aggregates.size {
    size = aggregates.size
    for update in program.triggers.flat_map(trigger => trigger) {
      if not aggregates.has(update.target) { continue }
      for statement in update.on_add.amounts.keys() + update.on_remove.amounts.keys() {
        for step in statement.steps {
          if step is :lookup(lookup) { aggregates.add(lookup.aggregate) }
        }
      }
    }
  }

  aggregates
}

// Replays random changes through a random report for each of `source_counts`. Returns how many
// times a report had any groups.
fn compare_with_model(seed: u64, source_counts: [Int], max_rows: Int, view_count: Size = 0) -> Int {
  var rng = random.new(seed), source = ""
  views = List.filled_by(view_count, at => random_row_view(edit rng, table_count + at))
  samples = source_counts.map(sources => random_sample(edit rng, sources, table_count + view_count))
  for table in 0..table_count {
    source.add("create table t{table} (c0 int, c1 int, c2 int);\n")
  }

  for at, parts in views {
    sql = parts.map(part => part.sql()).join(" union all ")
    source.add("create view t{table_count + at} as {sql};\n")
  }

  for at, sample in samples { source.add("create view r{at} as {sample.sql()};\n") }

  var replay = Replay(parser.parse(source)), tables = List.filled(table_count, Rows()), busy = 0
  behind = List.filled_by(samples.size, at => aggregates_behind(replay, at))
  for _ in 0..30 {
    change = random_change(edit rng, edit tables, max_rows)
    worked_on = replay.apply(change).map(adjustment => adjustment.aggregate)
    replay.check()
    var filled = copy tables
    for parts in views { filled.push(parts.flat_map(part => part.rows(filled))) }

    for at, sample in samples {
      groups = replay.engine.groups(at).map((key, group) => "{key} {group.count} {group.sums}")
      expect (sample.sql(), groups.sorted()) == (sample.sql(), sample.expected(filled))
      expect sample.depends_on(change.table, views)
        or not worked_on.any(aggregate => behind[at].has(aggregate))
      if not groups.is_empty() { busy += 1 }
    }
  }

  busy
}

test "reports of up to four tables match the model, and only those with the table do work" (
  seed: u64,
) {
  set_time_limit(120s)
  _ = compare_with_model(seed, [1, 2, 2, 3, 4], 4)
}

test "joins that are too large for one helper match the model" {
  set_time_limit(120s)
  var busy = 0
  for seed in 0..60 { busy += compare_with_model(u64(seed), [5, 6, 7], 3) }
  expect busy > 200  // Otherwise this would only be comparing empty reports.
}

test "reports on row views match the model, and only those that a table feeds do work" {
  set_time_limit(120s)
  var busy = 0
  for seed in 0..150 { busy += compare_with_model(u64(seed), [1, 2, 2, 3], 3, 3) }
  expect busy > 5000
}
