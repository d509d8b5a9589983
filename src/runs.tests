import ./samples { sheet_of }

test "runs hold the repeated values, longest first" {
  sheet = sheet_of([[7, 1], [none, 2], [5, 3], [7, 4], [5, 5], [none, 6], [9, 7], [5, 7]], 2)
  sorted = Sorted(sheet, 2)
  runs = sorted.runs_for(:column(0))
  expect runs.rows == [2, 4, 7, 0, 3] and runs.bounds == [0, 3, 5]
  expect (runs.long_count, runs.pair_count) == (1, 4)
  expect sorted.run_with(:column(0), 3) == [0, 3]
  expect sorted.run_with(:column(0), 1).is_empty() and sorted.run_with(:column(0), 6).is_empty()
  expect sorted.runs_for(:whole_table).run(0) == [0, 1, 2, 3, 4, 5, 6, 7]

  both = [Term { column: 0, relation: :equal }, Term { column: 1, relation: :equal }]
  expect sorted.lead(both) == :column(1) and sorted.lead(both[..1]) == :column(0)
  expect sorted.lead([Term { column: 0, relation: :unequal }]) == :whole_table
}
