// Counts the pairs in long runs that match a pattern, by splitting each run into the classes that
// agree in its equal columns, and then making a grid of each class for its orders.
import ./classes { Class, Splitter, is_known_in, known_rows, pile_of }
import ./columns { Column, are_in_table }
import ./double_loop {
  code_at, count_among, count_kept, count_splits, holds, matches, number_of_pairs, pairs,
  splits_by_code, term_holds,
}
import ./grids { are_known_orders }
import ./patterns { Lead, Term, without_lead }
import ./row_masks {
  RowMask, all_picked, all_rows, count_rows, counts_picked, each_row, is_mask_for, is_rising,
  picked, select,
}
import ./runs { Sorted, pairs_among, run_rises }

part proofs/long_runs

// A pattern's terms by their relation, apart from the equality that its runs already have.
data Parts {
  equal: List<Size> = [],
  known: List<Size> = [],
  orders: List<Term> = [],
  is_negative: Bool = false,
}

fn Parts.sign(self) -> Int {
  if @is_negative { -1 } else { 1 }
}

// Two values are unequal if they're known and aren't equal. So a pattern's count is a sum of counts
// that have no such term, some of them taken away.
fn signed_parts(_columns: [Column], pattern: [Term], lead: Lead) -> List<Parts> {
  claim is_sum_for(_columns, result, without_lead(pattern, lead))

  var sum: List<Parts> = [Parts {}]
  for done, term in pattern {
    invariant is_sum_for(_columns, sum, without_lead(pattern[..done], lead))

    if term.is_given(lead) { continue }
    spec terms = without_lead(pattern[..done], lead)
    var longer = List<Parts>()
    for i, parts in sum {
      invariant is_extended(_columns, sum[..i], longer, terms, term)

      more = parts.with_term(term)
      proof extends(_columns, sum[..i], longer, terms, term, parts, more)
      longer.append(more)
    }

    sum = longer
  }

  sum
}

fn Parts.with_term(self, term: Term) -> List<Parts> {
  claim is_with_term(self, term, result)

  known = Parts { ..self, known: @known + [term.column] }
  match term.relation {
    :known => [known]
    :equal => [Parts { ..self, equal: @equal + [term.column] }]
    :unequal => [
      known,
      Parts { ..self, equal: @equal + [term.column], is_negative: not @is_negative },
    ]
    :greater | :smaller => [Parts { ..known, orders: @orders + [term] }]
  }
}

// Returns how many pairs match, or else some number that's over `limit`. Unless `partners` is
// empty, it has an entry for each of the table's rows, which gains the number of that row's pairs.
pub fn count(sorted: Sorted, lead: Lead, pattern: [Term], limit: Int, edit partners: [i32]) -> Int {
  spec terms = without_lead(pattern, lead)
  spec exact = sorted.long_matches(lead, terms)
  claim result == exact or limit < result <= exact

  (runs, sum) = (sorted.runs_for(lead), signed_parts(sorted.columns, pattern, lead))
  var total = 0
  for index in 0..runs.long_count {
    invariant total == runs.matches_in(sorted.columns, terms, 0, index)

    run = runs.run(index)
    proof run_rises(sorted, lead, index)
    proof parts_add_up(sorted.columns, sum, terms, run)
    total += count_signed(sorted.columns, sum, run, limit - total, edit partners)
    if total > limit { break }
  }

  total
}

fn count_signed(
  columns: [Column],
  sum: [Parts],
  run: [u32],
  limit: Int,
  edit partners: [i32],
) -> Int {
  proved require is_rising(run),
    are_in_table(columns, run),
    every parts in sum { parts.is_well_formed() }
  spec exact = signed_count(columns, sum, run)
  claim result == exact or limit < result <= exact

  // A count that's taken away can't be cut short.
  if sum is [only] and not only.is_negative {
    return count_run(columns, only, run, limit, edit partners)
  }

  var total = 0
  for done, parts in sum {
    invariant total == signed_count(columns, sum[..done], run)

    count = count_run(columns, parts, run, Int.max_value(), edit partners)
    total += if parts.is_negative { -count } else { count }
  }

  total
}

fn count_run(columns: [Column], parts: Parts, run: [u32], limit: Int, edit partners: [i32]) -> Int {
  proved require is_rising(run), are_in_table(columns, run), parts.is_well_formed()
  spec exact = parts.count_in(columns, run)
  claim result == exact or limit < result <= exact

  proof known_rows_suffice(columns, parts, run)
  count_classes(
    columns,
    parts,
    parts.equal,
    run,
    known_rows(columns, parts.known, run),
    limit,
    edit partners,
  )
}

// Each class takes a pass over all the rows that are being split. So where there may be many
// classes, the rows are first dealt into piles that have about this many.
const classes_per_pile = 256

// Among the rows in `left`, counts the pairs that agree in the `equal` columns and have the orders.
fn count_classes(
  columns: [Column],
  parts: Parts,
  equal: [Size],
  rows: [u32],
  take left: RowMask,
  limit: Int,
  edit partners: [i32],
) -> Int {
  spec members = picked(rows, old left, rows.size)
  spec terms = terms_of(equal, parts.orders)
  proved require is_rising(rows),
    is_mask_for(left, rows.size),
    are_known_orders(columns, parts.orders, members)
  spec exact = count_among(columns, terms, members)
  claim result == exact or limit < result <= exact

  proof counts_picked(rows, left)
  [first, ..] = equal else {
    whole = Class { size: count_rows(left), rows, mask: left }
    return count_class(columns, parts, whole, limit, edit partners)
  }

  pile_count = min(rows.size, columns[first].distinct_count) / classes_per_pile
  if pile_count < 2 {
    return count_by_splitting(columns, parts, equal, rows, left, limit, edit partners)
  }

  piles = classes.deal(columns[first], select(rows, left), pile_count)
  var total = 0
  for done, pile in piles {
    invariant total
        + count_among(columns, terms, from_pile(columns[first], members, pile_count, done))
      == exact

    if total > limit { return total }
    whole = all_rows(pile.size)
    proof all_picked(pile, whole, 0, pile.size)
    proof next_pile(columns, terms, columns[first], members, pile_count, done)
    count = count_by_splitting(columns, parts, equal, pile, whole, limit - total, edit partners)
    if count > limit - total { return total + count }
    total += count
  }

  proof no_pile_is_left(columns[first], members, pile_count)
  total
}

// Does the same, by taking out one class of the first column at a time.
fn count_by_splitting(
  columns: [Column],
  parts: Parts,
  equal: [Size],
  rows: [u32],
  take left: RowMask,
  limit: Int,
  edit partners: [i32],
) -> Int {
  spec members = picked(rows, old left, rows.size)
  spec terms = terms_of(equal, parts.orders)
  proved require not equal.is_empty(),
    is_rising(rows),
    is_mask_for(left, rows.size),
    are_known_orders(columns, parts.orders, members)
  spec exact = count_among(columns, terms, members)
  claim result == exact or limit < result <= exact

  first = equal[0]
  var splitter = Splitter(columns[first], rows, left), total = 0
  loop {
    invariant identical(splitter.column, columns[first])
      and are_known_orders(columns, parts.orders, splitter.rest())
    invariant total + count_among(columns, terms, splitter.rest()) == exact

    if total > limit { return total }
    spec before = splitter.rest()
    if not splitter.advance() { return total }
    class = splitter.class()
    proof next_class(columns, equal, parts.orders, before, splitter.code)
    if splitter.code == 0 or class.size < 2 { continue }
    count = if equal.size == 1 {
      count_class(columns, parts, class, limit - total, edit partners)
    } else {
      count_subclasses(columns, parts, equal[1..], class, limit - total, edit partners)
    }

    if count > limit - total { return total + count }
    total += count
  }
}

fn count_subclasses(
  columns: [Column],
  parts: Parts,
  equal: [Size],
  class: Class,
  limit: Int,
  edit partners: [i32],
) -> Int {
  proved require class.is_whole(), are_known_orders(columns, parts.orders, class.members())
  spec exact = count_among(columns, terms_of(equal, parts.orders), class.members())
  claim result == exact or limit < result <= exact

  rows = select(class.rows, class.mask)
  left = all_rows(rows.size)
  proof counts_picked(class.rows, class.mask)
  proof all_picked(rows, left, 0, rows.size)
  count_classes(columns, parts, equal, rows, left, limit, edit partners)
}

// Counts the pairs of a class that have the orders.
fn count_class(
  columns: [Column],
  parts: Parts,
  class: Class,
  limit: Int,
  edit partners: [i32],
) -> Int {
  proved require class.is_whole(), are_known_orders(columns, parts.orders, class.members())
  spec exact = count_among(columns, parts.orders, class.members())
  claim result == exact or limit < result <= exact

  proof number_of_pairs(class.members())
  proof counts_picked(class.rows, class.mask)
  if class.size < 2 { return 0 }
  if parts.orders.is_empty() {
    if not partners.is_empty() {
      add_to_each(edit partners, class.rows, class.mask, i32(parts.sign() * (class.size - 1)))
    }

    return pairs_among(class.size)
  }

  if class.size == class.rows.size {
    return count_ordered(columns, parts, class.rows, limit, edit partners)
  }

  count_ordered(columns, parts, select(class.rows, class.mask), limit, edit partners)
}

simd fn add_to_each(edit partners: [i32], rows: [u32], mask: [u64], amount: i32) {
  each_row(mask, at => { partners[rows[at]] += amount })
}

fn count_ordered(
  columns: [Column],
  parts: Parts,
  rows: [u32],
  limit: Int,
  edit partners: [i32],
) -> Int {
  proved require are_known_orders(columns, parts.orders, rows)
  spec exact = count_among(columns, parts.orders, rows)
  claim result == exact or limit < result <= exact

  var own = List.filled(if partners.is_empty() { 0 } else { rows.size }, u32(0))
  total = grids.count_ordered(columns, parts.orders, rows, limit, edit own)
  for i, amount in own { partners[rows[i]] += i32(parts.sign() * amount) }
  total
}
