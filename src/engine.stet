// Runs the update routines. It sees each changed row once, and has no tables to read.
import big { Integer }
import ./changes { Change }
import ./compiler { Program, depends_on }
import ./expression { Row, pick }
import ./groups { Group, Groups }
import ./statement { Statement }
import ./tally { Tally }
import ./totals { Totals }
import ./updates { Update }

// `totals` has an item for each of the program's views.
pub type Engine { pub readonly program: Program, totals: List<Totals> }

// The amounts that a change added to one view's totals.
pub data Adjustment { view: Int, added: Tally<Row> }

// Returns, for each view, the lists of key positions by which some statement loops over it.
fn indexes_needed(program: Program) -> List<List<List<Int>>> {
  var needed = List.filled(program.views.size, List<List<Int>>())
  for trigger in program.triggers {
    for update in trigger {
      for statement in update.on_add.amounts.keys() + update.on_remove.amounts.keys() {
        for step in statement.steps {
          if step is :lookup(lookup) and lookup.is_loop() {
            needed[lookup.view].push_unique(lookup.known)
          }
        }
      }
    }
  }

  needed
}

// Every table starts empty.
pub fn Engine.new(take program: Program) -> Engine {
  totals = indexes_needed(program).map(indexed => Totals(indexed))
  Engine { program, totals }
}

// Runs a statement from step `at` on. `variables` has the values that are known so far, and is put
// back as it was. `product` is the coefficient times the totals that have been looked up.
fn run(
  totals: [Totals],
  statement: Statement,
  at: Int,
  edit variables: Row,
  take product: Integer,
  edit added: Tally<Row>,
) {
  step = statement.steps.get(at) else {
    var amount = product
    for factor in statement.factors { amount = amount.mul(variables[factor].amount()) }
    return added.add(pick(variables, statement.key), amount)
  }

  match step {
    :test(condition) => if condition.holds(variables) {
      run(totals, statement, at + 1, edit variables, product, edit added)
    }
    :lookup(lookup) if not lookup.is_loop() => {
      total = totals[lookup.view].tally.amounts.get(pick(variables, lookup.key)) else return
      run(totals, statement, at + 1, edit variables, product.mul(total), edit added)
    }
    :lookup(lookup) => {
      known_count = variables.size
      part = lookup.known.map(position => copy variables[lookup.key[position]])
      totals[lookup.view].each_match(lookup.known, part, (key, total) => {
        for position, value in key {
          if lookup.key[position] >= known_count { variables.push(value) }
        }

        run(totals, statement, at + 1, edit variables, product.mul(total), edit added)
        variables.truncate(known_count)
      })
    }
  }
}

fn amounts_to_add(totals: [Totals], update: Update, change: Change) -> Tally<Row> {
  var variables = copy change.row, added = Tally<Row>()
  for statement, coefficient in update.statements(change.action).amounts {
    run(totals, statement, 0, edit variables, coefficient, edit added)
  }

  added
}

// A row that's removed has to be in its table, which the engine can't tell. Returns an Adjustment
// for each view that it worked on, even if that came to nothing.
pub fn Engine.apply(edit self, change: Change) -> List<Adjustment> {
  // No work is done on a view that doesn't depend on the table, and its totals stay as they were.
  claim every adjustment in result { depends_on(@program.views, adjustment.view, change.table) }
  claim every view, before in old @totals {
    depends_on(@program.views, view, change.table) or identical(@totals[view], before)
  }

  var adjustments = List<Adjustment>()
  for update in @program.triggers[change.table] {
    added = amounts_to_add(@totals, update, change)
    for key, amount in added.amounts { @totals[update.target].add(key, amount) }
    adjustments.push(Adjustment { view: update.target, added })
  }

  adjustments
}

// A group exists while its count is stored, whatever its sums come to.
pub fn Engine.groups(self, report: Int) -> Groups {
  claim every key: Row {
    result.has(key) == (@totals[@program.reports[report].count].tally.amount(key) != 0)
  }

  views = @program.reports[report]
  var groups: Groups = Map()
  for key, count in @totals[views.count].tally.amounts {
    sums = views.sums.map(view => @totals[view].tally.amounts.get(key) else Integer.from_int(0))
    groups[key] = Group { count, sums }
  }

  groups
}
