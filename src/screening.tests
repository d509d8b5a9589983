import ./counting
import ./patterns { Pattern }
import ./samples { random_grid, sheet_of }

// Returns each pattern's true count, and the count that's sure.
fn both_counts(spreads: [Int]) -> List<(Int, Int)> {
  sheet = sheet_of(random_grid(5, 700, spreads), 3)
  sorted = Sorted(sheet, 1)
  var all = List<Pattern>()
  for choice in 0..125 {
    all.push(List.filled_by(3, column => Term {
      column,
      relation: Relation.all[choice / 5.pow(column) % 5],
    }))
  }

  counts = counting.count_pairs(sorted, all)
  List.filled_by(all.size, i => {
    // A budget that every pair of the runs would fit in isn't screened.
    lead = sorted.lead(all[i])
    budget = min(counts[i], sorted.runs_for(lead).pair_count - 1)
    (counts[i], sure_counts(sorted, lead, [all[i][..]], [budget])[0])
  })
}

test "no more pairs are sure than really match" {
  for (count, sure) in both_counts([each(2, 9), each(5, 100), 300]) { expect sure <= count }
}

test "where each value can have a band, every pair is sure" {
  for (count, sure) in both_counts([2, 4, 9]) { expect sure == count }
}
