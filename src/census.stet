// Remembers how many pairs match each pattern, so that none is counted twice.
import ./counting
import ./patterns { Pattern }
import ./runs { Sorted }
import ./sheets { Sheet }

pub type Census { has_gaps: List<Bool>, counts: Map<Pattern, Int> }

pub fn Census.new(sheet: Sheet) -> Census {
  Census { has_gaps: sheet.columns.map(column => column.missing_count > 0), counts: Map() }
}

// Counts those of the patterns that are new, in one pass over all pairs.
pub fn Census.add(edit self, sorted: Sorted, wanted: [Pattern]) {
  var fresh = Set<Pattern>()
  for pattern in wanted {
    key = @key(pattern)
    if not @counts.has(key) { fresh.add(key) }
  }

  keys = fresh.keys()
  for i, count in counting.count_pairs(sorted, keys) { @counts[keys[i]] = count }
}

pub fn Census.count(self, pattern: Pattern) -> Int {
  @counts.get(@key(pattern)) else panic("a pattern is added before it's looked up")
}

// In a column with no missing values, `known` always holds. Leaving it out lets many rules share
// one count.
fn Census.key(self, pattern: Pattern) -> Pattern {
  needed = pattern.filter(term => term.relation != :known or @has_gaps[term.column])
  if needed.is_empty() { pattern } else { needed }
}
