// Works out a report from the tables' rows, by an ordinary join. This is what the maintained totals
// are checked against, so it must use nothing of the compiler's.
import big { Integer }
import ./database { Copies, Database, copies_are_counted, copies_in, counted }
import ./definitions { Grouping, Part, Source, Table, are_in_order }
import ./expression { Condition, Row, Value, evaluate, pick }
import ./groups { Group, Groups }
import ./spec/arithmetic { all_true, is_true, only_tests_its_variables, tested_by }
import ./spec/bindings { Bindings, bind, cell, of_row }
import ./spec/fresh_groups { are_fresh, fresh, goal_of }
import ./spec/joins { Goal, Tables, has_variable, share, total }
import ./spec/row_views {
  are_rows_of, counting, grouped, is_filled, is_row_view, parts_of, row_count,
}

part proofs/recalculation

// One source's turn in the join. `candidates` has the positions of its rows, by their values in
// `columns`, which have to equal the earlier sources' `probe` variables. `conditions` are those
// that it completes.
type Stage {
  source: Source,
  columns: List<Int>,
  probe: List<Int>,
  candidates: Map<Row, List<Int>>,
  conditions: List<Condition>,
}

// Returns each column of `source` that has to equal a known variable, with that variable.
fn links(grouping: Grouping, source: Source, known: Set<Int>) -> List<(Int, Int)> {
  claim every link in result {
    known.has(link.1) and is_link(grouping, source, link.0, link.1)
  }

  var found = List<(Int, Int)>()
  for condition in grouping.conditions {
    (left, right) = condition.equated() else continue
    if known.has(right) and source.variables.find(left) is some(at) { found.push((at, right)) }
    if known.has(left) and source.variables.find(right) is some(at) { found.push((at, left)) }
  }

  found
}

fn positions_by(rows: Map<Row, Copies>, columns: [Int]) -> Map<Row, List<Int>> {
  claim lists_positions(result, rows, rows.size, columns)

  var positions = Map<Row, List<Int>>()
  for at in 0..rows.size {
    invariant lists_positions(positions, rows, at, columns)

    positions.get_or_insert(pick(rows.key_at(at), columns), []).push(at)
  }

  positions
}

// Returns the position of the source that's best to join next. Of those that are linked to the
// known variables, that's the one with the fewest rows, on average, for each value that's looked
// up.
fn next_source(grouping: Grouping, database: Database, sources: [Source], known: Set<Int>) -> Int {
  var linked = List<(Int, List<Int>)>()
  for at, source in sources {
    columns = links(grouping, source, known).map(link => link.0)
    if not columns.is_empty() { linked.push((at, columns)) }
  }

  if linked.size == 1 { return linked[0].0 }  // This saves a pass over its table.
  best = linked.min_by(((at, columns)) => {
    rows = database.tables[sources[at].table]
    if rows.is_empty() { 0.0 } else { F64(rows.size) / F64(positions_by(rows, columns).size) }
  })

  if best is some((at, _)) { at } else { 0 }
}

fn plan(grouping: Grouping, database: Database) -> List<Stage> {
  claim is_permutation(sources_of(result), grouping.sources)
  claim every at, stage in result {
    stage.suits(grouping, database) and stage.comes_after(result[..at])
  }

  claim every condition in grouping.conditions {
    any stage in result { stage.conditions.has(condition) }
  }

  var stages = List<Stage>(), known = Set<Int>()
  var sources = copy grouping.sources, waiting = copy grouping.conditions
  while not sources.is_empty() {
    invariant is_permutation(sources_of(stages) + sources, grouping.sources)
    invariant every variable: Int {
      known.has(variable) == has_variable(sources_of(stages), variable)
    }

    invariant every at, stage in stages {
      stage.suits(grouping, database) and stage.comes_after(stages[..at])
    }

    invariant every condition in waiting { grouping.conditions.has(condition) }
    invariant every condition in grouping.conditions {
      waiting.has(condition) or any stage in stages { stage.conditions.has(condition) }
    }

    next = next_source(grouping, database, sources, known)
    source = sources.remove(next)
    linked = links(grouping, source, known)
    columns = linked.map(link => link.0)
    candidates = positions_by(database.tables[source.table], columns)
    known.extend(source.variables)
    conditions = waiting.filter(condition => condition.reads_only(known))
    waiting.retain(condition => not condition.reads_only(known))
    stages.push(Stage {
      source,
      columns,
      probe: linked.map(link => link.1),
      candidates,
      conditions,
    })
  }

  if not waiting.is_empty() { panic("a condition has a variable that no source has") }
  stages
}

// Adds `copies` of one joined row to its group.
fn add_row(grouping: Grouping, joined: Row, copies: Integer, edit groups: Groups) {
  proved require copies.value() > 0 and all_true(grouping.conditions, of_row(joined))
  proved require are_sound(groups, grouping)
  claim are_sound(groups, grouping) and rows_in(groups) == rows_in(old groups) + copies.value()
  claim every key: Row {
    every which in 0..=grouping.sums.size {
      total_in(groups, key, which)
        == total_in(old groups, key, which)
          + copies.value() * goal_of(grouping, which, key).amount(of_row(joined))
    }
  }

  edit group = groups.get_or_insert_by(
    evaluate(grouping.group_by, joined),
    () => Group.empty(grouping.sums.size),
  )
  add_to_group(edit group, grouping, joined, copies)
}

fn add_to_group(edit group: Group, grouping: Grouping, joined: Row, copies: Integer) {
  proved require group.sums.size == grouping.sums.size
  claim group.sums.size == grouping.sums.size
  claim group.count.value() == (old group).count.value() + copies.value()
  claim every which in 0..=grouping.sums.size {
    group.total(which)
      == (old group).total(which)
        + copies.value() * goal_of(grouping, which, []).summand.amount(of_row(joined))
  }

  group.count = group.count.add(copies)
  for at, sum in grouping.sums {
    group.sums[at] = group.sums[at].add(sum.amount(joined).mul(copies))
  }
}

fn place(edit joined: Row, variables: [Int], row: [Value]) {
  claim is_placed(old joined, joined, variables, row)

  for column, variable in variables { joined[variable] = row[column] }
}

// Adds to `groups` each way to complete `joined`, which so far stands for `copies` joined rows. The
// stages before `at` have put their rows in it.
fn join(
  grouping: Grouping,
  database: Database,
  stages: [Stage],
  at: Int,
  edit joined: Row,
  copies: Integer,
  edit groups: Groups,
) {
  proved require is_plan(stages, grouping, database, joined.size) and 0 <= at <= stages.size
  proved require passes(stages[..at], placed_by(stages[..at], joined))
  proved require copies.value() > 0 and are_sound(groups, grouping)
  spec bound = placed_by(stages[..at], old joined)
  claim joined.size == (old joined).size and placed_by(stages[..at], joined) == bound
  claim are_sound(groups, grouping)
  claim every key: Row {
    every which in 0..=grouping.sums.size {
      total_in(groups, key, which)
        == total_in(old groups, key, which)
          + copies.value() * total(
            goal_of(grouping, which, key),
            sources_of(stages[at..]),
            database.contents(),
            bound,
          )
    }
  }

  claim rows_in(groups)
    == rows_in(old groups)
      + copies.value() * total(
        counting(grouping.conditions),
        sources_of(stages[at..]),
        database.contents(),
        bound,
      )

  stage = stages.get(at) else {
    proof all_are_placed(grouping, database, stages, joined)
    return add_row(grouping, joined, copies, edit groups)
  }

  rows = database.tables[stage.source.table]
  proof only_candidates_count(grouping, database, stages, at, joined)
  spec listed = positions_with(rows, rows.size, stage.columns, of_row(joined).values(stage.probe))
  prove total(counting(grouping.conditions), sources_of(stages[at..]), database.contents(), bound)
    == listed.sum(
      each => share_at(counting(grouping.conditions), database, stages, at, bound, each)
    )
  candidates = stage.candidates.get(pick(joined, stage.probe)) else return
  for done, position in candidates {
    invariant joined.size == (old joined).size and placed_by(stages[..at], joined) == bound
    invariant are_sound(groups, grouping)
    invariant every key: Row {
      every which in 0..=grouping.sums.size {
        total_in(groups, key, which)
          == total_in(old groups, key, which)
            + copies.value() * candidates[..done].sum(
              each => share_at(goal_of(grouping, which, key), database, stages, at, bound, each)
            )
      }
    }

    invariant rows_in(groups)
      == rows_in(old groups)
        + copies.value() * candidates[..done].sum(
          each => share_at(counting(grouping.conditions), database, stages, at, bound, each)
        )

    spec before = joined
    place(edit joined, stage.source.variables, rows.key_at(position))
    proof one_more_stage(grouping, database, stages, at, before, joined, position)
    if stage.conditions.all(condition => condition.holds(joined)) {
      join(
        grouping,
        database,
        stages,
        at + 1,
        edit joined,
        copies.mul(rows.value_at(position)),
        edit groups,
      )
    }
  }
}

pub fn recalculate(grouping: Grouping, database: Database) -> Groups {
  claim are_fresh(result, grouping, database.contents())
  claim rows_in(result) == row_count(grouping, database.contents())

  stages = plan(grouping, database)
  variables = stages.flat_map(stage => stage.source.variables)
  if not has_each_position_once(variables) { panic("the parser numbers the columns from 0") }
  var joined: Row = List.filled(variables.size, :number(0))
  var groups: Groups = Map()
  join(grouping, database, stages, 0, edit joined, Integer.from_int(1), edit groups)
  prove every key: Row {
    every which in 0..=grouping.sums.size {
      total_in(groups, key, which) == fresh(grouping, which, key, database.contents())
    }
  } by {
    joins.sources_in_any_order(
      goal_of(grouping, which, key),
      sources_of(stages),
      grouping.sources,
      database.contents(),
      Bindings {},
    )
  }

  proof joins.sources_in_any_order(
    counting(grouping.conditions),
    sources_of(stages),
    grouping.sources,
    database.contents(),
    Bindings {},
  )
  groups
}

fn add_copies(edit rows: Map<Row, Copies>, row: Row, copies: Integer) {
  claim copies_in_all(rows) == copies_in_all(old rows) + copies.value()
  claim every other: Row {
    copies_in(rows, other)
      == copies_in(old rows, other) + if other == row { copies.value() } else { 0 }
  }

  rows[row] = rows.get(row)?.add(copies) else copies
}

fn add_groups(edit rows: Map<Row, Copies>, groups: Groups) {
  claim copies_in_all(rows) == copies_in_all(old rows) + rows_in(groups)
  claim every row: Row {
    copies_in(rows, row) == copies_in(old rows, row) + total_in(groups, row, 0)
  }

  for row, group in groups { add_copies(edit rows, row, group.count) }
}

fn rows_of(parts: [Part], database: Database) -> Map<Row, Copies> {
  claim are_rows_of(counted(result), parts, database.contents())

  var rows = Map<Row, Copies>()
  for at, part in parts {
    invariant copies_in_all(rows)
      == parts[..at].sum(done => row_count(grouped(done), database.contents()))
    invariant every row: Row {
      copies_in(rows, row)
        == parts[..at].sum(done => fresh(grouped(done), 0, row, database.contents()))
    }

    // Each different row is a group, whose count is its copies.
    by_row = Grouping {
      sources: part.sources,
      conditions: part.conditions,
      group_by: part.items,
      sums: [],
    }

    add_groups(edit rows, recalculate(by_row, database))
  }

  prove every row, _ in rows { joins.copies_of(counted(rows), row) == copies_in(rows, row) } by {
    copies_are_counted(rows, row)
  }

  rows
}

// Returns a copy of the database that has each row view as a table of its rows.
pub fn with_row_views(database: Database, tables: [Table]) -> Database {
  require are_in_order(tables)
  claim is_filled(result.contents(), database.contents(), tables)

  var filled = database
  for at, table in tables {
    // The earlier row views have their rows, and this one reads no others.
    invariant is_filled_below(at, filled.contents(), database.contents(), tables)

    if not table.is_row_view() { continue }
    spec before = filled.contents()
    filled.set_rows(at, rows_of(table.parts, filled))
    proof one_more_view(at, before, filled.contents(), database.contents(), tables)
  }

  filled
}

// Whether each position in a joined row is the variable of just one column.
fn has_each_position_once(variables: [Int]) -> Bool {
  claim if result { are_positions(variables, variables.size) }

  distinct = Set.of(variables)
  distinct.size == variables.size
    and variables.all(variable => 0 <= variable < variables.size)
    and every position in 0..variables.size { distinct.has(position) }
}
