// Counts the pairs in long runs that match a pattern, by splitting each run into the classes that
// agree in its equal columns, and then making a grid of each class for its orders.
import ./classes { each_class, known_rows }
import ./columns { Column }
import ./grids
import ./patterns { Term }
import ./row_masks { each_row, select }
import ./runs { Sorted, pairs_among }

// A pattern's terms by their relation, apart from the equality that its runs already have.
data Parts {
  equal: List<Size> = [],
  known: List<Size> = [],
  orders: List<Term> = [],
  sign: Int = 1,
}

// Two values are unequal if they're known and aren't equal. So a pattern's count is a sum of counts
// that have no such term, some of them taken away.
fn signed_parts(pattern: [Term], lead: Size) -> List<Parts> {
  var sum: List<Parts> = [Parts {}]
  for term in pattern {
    if term.relation is :unequal {
      sum = sum.flat_map(parts => [
        Parts { ..parts, known: parts.known + [term.column] },
        Parts { ..parts, equal: parts.equal + [term.column], sign: -parts.sign },
      ])
      continue
    }

    for edit parts in sum {
      if term.relation is not :equal { parts.known.push(term.column) }
      if term.relation is :equal and term.column != lead { parts.equal.push(term.column) }
      if term.relation.is_order() { parts.orders.push(term) }
    }
  }

  sum
}

// Returns how many pairs match, or else some number that's over `limit`. Unless `partners` is
// empty, it has an entry for each of the table's rows, which gains the number of that row's pairs.
pub fn count(sorted: Sorted, lead: Size, pattern: [Term], limit: Int, edit partners: [i32]) -> Int {
  (runs, sum) = (sorted.runs[lead], signed_parts(pattern, lead))
  var total = 0
  for index in 0..runs.long_count {
    left = if sum.size == 1 { limit - total } else { Int.max_value() }
    for parts in sum {
      total += parts.sign * count_run(sorted.columns, parts, runs.run(index), left, edit partners)
    }

    if total > limit { break }
  }

  total
}

fn count_run(columns: [Column], parts: Parts, run: [u32], limit: Int, edit partners: [i32]) -> Int {
  var total = 0
  each_class(
    columns,
    parts.equal,
    run,
    known_rows(columns, parts.known, run),
    (rows, mask, size) => {
      if total > limit { return }
      if parts.orders.is_empty() {
        total += pairs_among(size)
        if not partners.is_empty() {
          add_to_each(edit partners, rows, mask, i32(parts.sign * (size - 1)))
        }
      } else if size == rows.size {
        total += count_class(columns, parts, rows, limit - total, edit partners)
      } else {
        total += count_class(columns, parts, select(rows, mask), limit - total, edit partners)
      }
    },
  )

  total
}

simd fn add_to_each(edit partners: [i32], rows: [u32], mask: [u64], amount: i32) {
  each_row(mask, at => { partners[rows[at]] += amount })
}

fn count_class(
  columns: [Column],
  parts: Parts,
  rows: [u32],
  limit: Int,
  edit partners: [i32],
) -> Int {
  var own = List.filled(if partners.is_empty() { 0 } else { rows.size }, u32(0))
  total = grids.count_ordered(columns, parts.orders, rows, limit, edit own)
  for i, amount in own { partners[rows[i]] += i32(parts.sign * amount) }
  total
}
