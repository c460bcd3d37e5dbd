import ./ordering { Ordering }

// Numbers that are next to each other tie, which breaks `ties_alike` and no other law of the check.
fn table_of_three() -> Answers {
  Answers.tabulate([0, 1, 2], (a, b) => a == b, (a, b) => Ordering.of_sign((a - b) / 2), _ => 0)
}

test "the check's laws are skipped unless they're broken" {
  expect laws_at_stake(table_of_three(), needs.laws_for(:weak))
    == [:checked(:ties_alike), :all_ordered]
}

test "only the conflicts among the given samples are counted" {
  expect count_among(table_of_three(), needs.laws_for(:total), [0, 1, 2]) == [2, 3, 2]
  expect count_among(table_of_three(), needs.laws_for(:total), [1, 2]) == [0, 1, 1]
}
