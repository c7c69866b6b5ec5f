import ./changes
import ./compiler
import ./definitions { Definitions }
import ./sql/parser

type Bench { defined: Definitions, engine: Engine }

fn Bench.new(select: Str) -> Bench {
  defined = parser.parse(
    "create table sales (sku text, n int); create table prices (sku text, price int);"
      + "create table other (a int); create view r as {select}"
  )

  Bench { defined, engine: Engine(compiler.compile(defined)) }
}

fn Bench.apply(edit self, line: Str) -> List<Adjustment> {
  @engine.apply(changes.parse(line.split(',').map(cell => copy cell), @defined))
}

// Applies a change, and returns "COUNT SUMS" for each group.
fn Bench.after(edit self, line: Str) -> List<Text> {
  _ = @apply(line)
  @engine.groups(0).map((_, group) => "{group.count} {group.sums}").sorted()
}

const revenue = "select sum(n * price) from sales s join prices p on s.sku = p.sku group by s.sku"

test "either side of a join can arrive or leave first" {
  var bench = Bench(revenue)
  expect bench.after("add,sales,rice,2").is_empty()
  expect bench.after("add,prices,rice,100") == ["1 [200]"]
  expect bench.after("add,sales,rice,3") == ["2 [500]"]
  expect bench.after("remove,prices,rice,100").is_empty()
  expect bench.after("add,prices,rice,110") == ["2 [550]"]
}

test "a group whose sum is 0 stays until its last row goes" {
  var bench = Bench("select sum(n) from sales group by sku")
  expect bench.after("add,sales,rice,4") == ["1 [4]"]
  expect bench.after("add,sales,rice,-4") == ["2 [0]"]
  expect bench.after("remove,sales,rice,4") == ["1 [-4]"]
  expect bench.after("remove,sales,rice,-4").is_empty()
}

test "a row in a table that's joined to itself is paired with itself" {
  var bench = Bench("select sum(a.n * b.n) from sales a join sales b on a.sku = b.sku")
  expect bench.after("add,sales,rice,2") == ["1 [4]"]
  expect bench.after("add,sales,rice,3") == ["4 [25]"]
  expect bench.after("add,sales,rice,3") == ["9 [64]"]
  expect bench.after("remove,sales,rice,2") == ["4 [36]"]
}

test "totals don't overflow" {
  var bench = Bench(revenue)
  _ = bench.apply("add,prices,rice,9223372036854775807")
  expect bench.after("add,sales,rice,-9223372036854775808")
    == ["1 [-85070591730234615856620279821087277056]"]
}

test "a join on a worked-out column has an index on each side, and none that lists every entry" {
  var bench = Bench(
    "select 2 * n as twice from sales;"
      + "create view matched as select sum(price) from r join prices on price = twice"
  )

  expect indexes_needed(bench.engine.program).flat_map(indexes => indexes)
    == [[:variable(0)], [:worked_out(:product([:literal(:number(2)), :variable(0)]))]]
  expect bench.after("add,sales,rice,2").is_empty() and bench.after("add,prices,rice,2").is_empty()
  expect bench.after("add,prices,rice,4") == ["1 [4]"]
  expect bench.after("add,sales,rice,1") == ["2 [6]"]
  expect bench.after("remove,sales,rice,2") == ["1 [2]"]
}

test "a change to an unrelated table does no work" {
  var bench = Bench(revenue)
  expect bench.apply("add,other,1").is_empty()
}

// Returns the most times that any one step of a statement would be reached for this change.
pub fn most_turns(engine: Engine, change: Change) -> Int {
  var most = 0
  for update in engine.program.triggers[change.table] {
    for statement in update.statements(change.action).amounts.keys() {
      var known_count = change.row.size
      for at, step in statement.steps {
        :lookup(lookup) = step else continue

        // A loop skips the entries that fail a test which it has an index for.
        indexed = statement.steps[at + 1..]
          .flat_map(later => if later is :tests(conditions) { copy conditions } else { [] })
          .filter(condition => {
            equations.of_loop(lookup, [:tests([condition])], known_count).own.size
              > lookup.known.size
          })

        known_count += lookup.key.size - lookup.known.size

        // With every variable in the key, each way through these steps has an entry of its own.
        key = List.filled_by(known_count, variable => expression.Expression.variable(variable))
        start = Statement {
          steps: copy statement.steps[..at + 1] + [:tests(indexed)],
          key,
          factors: [],
        }

        var variables = copy change.row, ways = Tally<Row>()
        run(engine.totals, start, 0, edit variables, Integer.from_int(1), edit ways)
        most = max(most, ways.amounts.size)
      }
    }
  }

  most
}
