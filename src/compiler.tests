import ./sql/parser

fn program_of(reports: [Text]) -> Program {
  var source = "create table sales (sku text, n int); create table prices (sku text, price int);"
  for at, select in reports { source.add("create view r{at} as {select};") }
  compile(parser.parse(source))
}

fn Program.targets(self, table: Int) -> List<Int> { @triggers[table].map(update => update.target) }

test "a report on one table needs no helper, and other tables have nothing to do" {
  program = program_of(["select sum(n) from sales group by sku"])
  expect program.reports == [ReportAggregates { count: 0, sums: [1] }]
  expect program.aggregates.size == 2
    and program.targets(0) == [0, 1]
    and program.targets(1).is_empty()
}

test "a join gets a helper on each side, which is updated last and shared between reports" {
  program = program_of([
    "select count(*) from sales s join prices p on s.sku = p.sku",
    "select count(*) from prices p join sales s on s.sku = p.sku group by p.sku",
  ])

  expect program.first_helper == 2 and program.aggregates.size == 4
  expect program.targets(0) == [0, 1, 3] and program.targets(1) == [0, 1, 2]
}

test "like statements are combined, so a cube changes by 3n² + 3n + 1" {
  program = program_of(["select count(*) from sales a, sales b, sales c"])
  update = program.triggers[0][0]
  expect "{update.on_add.amounts.values()}" == "[3, 3, 1]"
  expect "{update.on_remove.amounts.values()}" == "[-3, 3, -1]"
}

test "the helpers for a wide star don't double with each table" {
  var source = "create table facts ({List.filled_by(20, n => "k{n} int").join(", ")});"
  var select = "select count(*) from facts"
  for n in 0..20 {
    source.add("create table d{n} (id int);")
    select.add(" join d{n} on d{n}.id = k{n}")
  }

  expect compile(parser.parse("{source} create view r as {select}")).aggregates.size == 22
}

test "an aggregate's queries share one update, in which like statements are combined" {
  program = program_of(["select sum(3 * n) as a, sum(-n) as b from sales"])
  var aggregates = Aggregates {}
  both = program.aggregates[1].queries + program.aggregates[2].queries
  target = aggregates.add(Aggregate { key_size: 0, queries: both })
  expect "{compile_update(edit aggregates, target, 0, 2).on_add.amounts.values()}" == "[2]"
}
