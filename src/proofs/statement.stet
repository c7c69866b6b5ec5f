// Why numbering a statement's variables doesn't change what it adds.
part of statement

spec fn is_renumbering(renaming: Renaming, lookups: [Source], width: Int) -> Bool {
  (every column in 0..width { renaming.get(column) == column })
    and every variable, new in renaming {
      new < renaming.size
        and (0 <= variable < width or has_variable(lookups, variable))
        and every other, also in renaming { also != new or other == variable }
    }
}

spec fn test_the_same(steps: [Step], renamed: [Step], renaming: Renaming) -> Bool {
  (every condition in tests_in(steps) {
    every variable in tested_by(condition) { renaming.has(variable) }
  })
    and every values: Bindings {
      all_true(tests_in(renamed), values)
        == all_true(tests_in(steps), values.before_renaming(renaming))
    }
}

proof fn numbering_keeps_total(
  goal: joins.Goal,
  lookups: [Source],
  new_goal: joins.Goal,
  new_lookups: [Source],
  renaming: Renaming,
  stored: Tables,
  row: [Value],
) {
  require is_renumbering(renaming, lookups, row.size),
    every variable in goal.variables() { renaming.has(variable) }
  require goal.is_renamed(new_goal, renaming), are_renamed(lookups, new_lookups, renaming)
  claim total(goal, lookups, stored, of_row(row))
    == total(new_goal, new_lookups, stored, of_row(row))

  joins.renaming_keeps_total(
    goal,
    lookups,
    of_row(row),
    new_goal,
    new_lookups,
    of_row(row),
    renaming,
    stored,
  )
}
