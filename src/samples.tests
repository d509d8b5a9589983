// Tables for other modules' tests, with the numbers that they were made from, and the plain way to
// compare those numbers, which shares no code with the program.
import random
import ./patterns { Pattern, Relation, Term }
import ./rules
import ./sheets { Sheet }

// Each row's values, where none is a missing one.
pub type Grid = List<List<Int?>>

// The columns are called c0, c1 and so on. Those in `as_text` are only compared for equality.
pub fn sheet_of(grid: Grid, width: Size, as_text: List<Text> = []) -> Sheet {
  var text = List.filled_by(width, i => "c{i}").join(",")
  for row in grid {
    text.add("\n")
    text.add(row.map(cell => if cell is some(value) { "{value}" } else { "null" }).join(","))
  }

  sheets.read(text, sheets.Layout { separator: :comma, as_text }) catch _ {
    panic("it's valid CSV")
  }
}

// Each column's values are below its spread. In every other column, some are missing.
pub fn random_grid(seed: u64, row_count: Size, spreads: [Int]) -> Grid {
  var rng = random.new(seed), grid = List<List<Int?>>()
  for _ in 0..row_count {
    var row = List<Int?>()
    for i, spread in spreads {
      row.push(if i % 2 == 1 and rng.below(5) == 0 { none } else { rng.below(spread) })
    }

    grid.push(row)
  }

  grid
}

// Returns all the candidates of this many terms, as one batch.
pub fn candidates(is_ordered: [Bool], size: Int) -> List<Pattern> {
  var next: Size = 0
  rules.next_batch(is_ordered, rules.stems(is_ordered, size - 1), edit next, Int.max_value())
}

// No relation holds if either value is missing.
pub fn plain_relates(relation: Relation, first: Int?, second: Int?) -> Bool {
  (some(a), some(b)) = (first, second) else return false
  match relation {
    :equal => a == b
    :greater => a > b
    :smaller => a < b
    :unequal => a != b
    :known => true
  }
}

// Returns whether all of the terms hold for two rows of a grid, with either taken first.
pub fn plain_matches(terms: [Term], one: [Int?], other: [Int?]) -> Bool {
  terms.all(term => plain_relates(term.relation, one[term.column], other[term.column]))
    or terms.all(term => plain_relates(term.relation, other[term.column], one[term.column]))
}
