part of long_runs

spec fn Parts.is_well_formed(self) -> Bool {
  every term in @orders { term.relation.is_order() and @known.has(term.column) }
}

spec fn terms_of(equal: [Size], orders: [Term]) -> [Term] {
  equal.map(column => Term { column, relation: :equal }) + orders
}

spec fn Parts.holds(self, columns: [Column], first: Int, second: Int) -> Bool {
  is_known_in(columns, @known, first)
    and is_known_in(columns, @known, second)
    and holds(columns, terms_of(@equal, @orders), first, second)
}

spec fn Parts.count_in(self, columns: [Column], rows: [Int]) -> Int {
  pairs(rows).count(pair => @holds(columns, pair.0, pair.1) or @holds(columns, pair.1, pair.0))
}

spec fn signed_count(columns: [Column], sum: [Parts], rows: [Int]) -> Int {
  sum.sum(parts => if parts.is_negative {
    -parts.count_in(columns, rows)
  } else {
    parts.count_in(columns, rows)
  })
}

proof fn known_rows_suffice(columns: [Column], parts: Parts, run: [u32]) {
  require parts.is_well_formed()

  spec known = run.filter(row => is_known_in(columns, parts.known, row))
  claim parts.count_in(columns, run)
    == count_among(columns, terms_of(parts.equal, parts.orders), known)
  claim are_known_orders(columns, parts.orders, known)

  count_kept(
    columns,
    terms_of(parts.equal, parts.orders),
    run,
    row => is_known_in(columns, parts.known, row),
  )
}

proof fn next_class(columns: [Column], equal: [Size], orders: [Term], rows: [u32], code: Int) {
  require equal.size > 0, equal[0] < columns.size

  spec (terms, codes) = (terms_of(equal, orders), columns[equal[0]].codes)
  spec class = rows.filter(row => codes.code(row) == code)
  claim count_among(columns, terms, rows)
    == count_among(columns, terms, rows.filter(row => codes.code(row) != code))
      + if code == 0 or class.size < 2 {
        0
      } else {
        count_among(columns, terms_of(equal[1..], orders), class)
      }

  first = equal[0]
  prove terms == [Term { column: first, relation: :equal }] + terms_of(equal[1..], orders)
  splits_by_code(columns, terms, rows, first, code)
  prove class == rows.filter(row => code_at(columns, first, row) == code)
  prove rows.filter(row => codes.code(row) != code)
    == rows.filter(row => code_at(columns, first, row) != code)
  if code != 0 {
    prove every a in class {
      every b in class {
        holds(columns, terms, a, b) == holds(columns, terms_of(equal[1..], orders), a, b)
      }
    }

    prove count_among(columns, terms, class)
      == count_among(columns, terms_of(equal[1..], orders), class)
  }
}

// The rows in this pile and those after it.
spec fn from_pile(column: Column, rows: [u32], pile_count: Int, pile: Int) -> [u32] {
  rows.filter(row => pile_of(column, row, pile_count) >= pile)
}

// No pair that matches has its rows in different piles.
proof fn next_pile(
  columns: [Column],
  terms: [Term],
  column: Column,
  rows: [u32],
  pile_count: Int,
  pile: Int,
) {
  require terms.size > 0, terms[0].relation is :equal
  require terms[0].column < columns.size, identical(column, columns[terms[0].column])
  claim count_among(columns, terms, from_pile(column, rows, pile_count, pile))
    == count_among(columns, terms, rows.filter(row => pile_of(column, row, pile_count) == pile))
      + count_among(columns, terms, from_pile(column, rows, pile_count, pile + 1))

  // The first term needs equal codes, and those share a pile.
  prove every pair in pairs(rows) {
    not matches(columns, terms, pair.0, pair.1)
      or pile_of(column, pair.0, pile_count) == pile_of(column, pair.1, pile_count)
  }

  count_splits(
    columns,
    terms,
    rows,
    row => pile_of(column, row, pile_count) >= pile,
    row => pile_of(column, row, pile_count) == pile,
    row => pile_of(column, row, pile_count) >= pile + 1,
  )
}

proof fn no_pile_is_left(column: Column, rows: [u32], pile_count: Int) {
  require pile_count > 0
  claim from_pile(column, rows, pile_count, pile_count).is_empty()
}

// The rest shows that the signed parts add up to the pattern, for every pair.

spec fn Parts.weight(self, columns: [Column], first: Int, second: Int) -> Int {
  if not @holds(columns, first, second) { 0 } else if @is_negative { -1 } else { 1 }
}

spec fn weight(columns: [Column], sum: [Parts], first: Int, second: Int) -> Int {
  sum.sum(parts => parts.weight(columns, first, second))
}

spec fn has_order(terms: [Term]) -> Bool { terms.any(term => term.relation.is_order()) }

spec fn have_shape(sum: [Parts], is_ordered: Bool) -> Bool {
  every parts in sum {
    parts.is_well_formed() and parts.orders.is_empty() != is_ordered
  }
}

spec fn is_sum_for(columns: [Column], sum: [Parts], terms: [Term]) -> Bool {
  have_shape(sum, has_order(terms)) and every first: u32, second: u32 {
    weight(columns, sum, first, second) == Int(holds(columns, terms, first, second))
  }
}

spec fn is_extended(
  columns: [Column],
  sum: [Parts],
  longer: [Parts],
  terms: [Term],
  term: Term,
) -> Bool {
  have_shape(longer, has_order(terms) or term.relation.is_order())
    and every first: u32, second: u32 {
      weight(columns, longer, first, second)
        == if term_holds(columns, term, first, second) {
          weight(columns, sum, first, second)
        } else {
          0
        }
    }
}

spec fn Parts.is_grown(
  self,
  from: Parts,
  equal: [Size],
  known: [Size],
  orders: [Term],
  flips: Bool,
) -> Bool {
  @equal == from.equal + equal
    and @known == from.known + known
    and @orders == from.orders + orders
    and @is_negative == (from.is_negative != flips)
}

spec fn is_with_term(parts: Parts, term: Term, more: [Parts]) -> Bool {
  more.size == 1 + Int(term.relation is :unequal) and match term.relation {
    :known => more[0].is_grown(parts, [], [term.column], [], false)
    :equal => more[0].is_grown(parts, [term.column], [], [], false)
    :unequal => more[0].is_grown(parts, [], [term.column], [], false)
      and more[1].is_grown(parts, [term.column], [], [], true)
    :greater | :smaller => more[0].is_grown(parts, [], [term.column], [term], false)
  }
}

proof fn holds_by_kind(columns: [Column], parts: Parts, first: Int, second: Int) {
  claim holds(columns, terms_of(parts.equal, parts.orders), first, second)
    == (holds(columns, parts.orders, first, second) and every column in parts.equal {
      term_holds(columns, Term { column, relation: :equal }, first, second)
    })
}

proof fn weighs_term(
  columns: [Column],
  parts: Parts,
  term: Term,
  more: [Parts],
  first: Int,
  second: Int,
) {
  require is_with_term(parts, term, more)
  claim weight(columns, more, first, second)
    == if term_holds(columns, term, first, second) {
      parts.weight(columns, first, second)
    } else {
      0
    }

  holds_by_kind(columns, parts, first, second)
  if term.relation is :unequal {
    prove more == [more[0], more[1]]
    prove more[0].holds(columns, first, second)
      == (parts.holds(columns, first, second)
        and term_holds(columns, Term { column: term.column, relation: :known }, first, second))
    prove more[1].holds(columns, first, second)
      == (parts.holds(columns, first, second)
        and term_holds(columns, Term { column: term.column, relation: :equal }, first, second))
  } else {
    prove more[0].holds(columns, first, second)
      == (parts.holds(columns, first, second) and term_holds(columns, term, first, second))
  }
}

proof fn extends(
  columns: [Column],
  sum: [Parts],
  longer: [Parts],
  terms: [Term],
  term: Term,
  parts: Parts,
  more: [Parts],
) {
  require is_extended(columns, sum, longer, terms, term), is_with_term(parts, term, more)
  require parts.is_well_formed(), parts.orders.is_empty() != has_order(terms)
  claim is_extended(columns, sum + [parts], longer + more, terms, term)

  prove every first: u32, second: u32 {
    weight(columns, longer + more, first, second)
      == if term_holds(columns, term, first, second) {
        weight(columns, sum + [parts], first, second)
      } else {
        0
      }
  } by {
    weighs_term(columns, parts, term, more, first, second)
  }
}

spec fn Parts.pair_weight(self, columns: [Column], pair: (Int, Int)) -> Int {
  if not (@holds(columns, pair.0, pair.1) or @holds(columns, pair.1, pair.0)) {
    0
  } else if @is_negative {
    -1
  } else {
    1
  }
}

proof fn weighs_pair(columns: [Column], sum: [Parts], terms: [Term], first: u32, second: u32) {
  require is_sum_for(columns, sum, terms)
  claim sum.sum(parts => parts.pair_weight(columns, (first, second)))
    == Int(matches(columns, terms, first, second))

  prove every parts in sum {
    parts.pair_weight(columns, (first, second))
      == parts.weight(columns, first, second)
        + if has_order(terms) { parts.weight(columns, second, first) } else { 0 }
  }

  prove weight(columns, sum, first, second) == Int(holds(columns, terms, first, second))
  prove weight(columns, sum, second, first) == Int(holds(columns, terms, second, first))

  if has_order(terms) {
    prove sum.sum(parts => parts.pair_weight(columns, (first, second))) == sum.sum(
      parts => parts.weight(columns, first, second) + parts.weight(columns, second, first)
    )
  }
}

proof fn parts_add_up(columns: [Column], sum: [Parts], terms: [Term], rows: [u32]) {
  require is_sum_for(columns, sum, terms)
  claim signed_count(columns, sum, rows) == count_among(columns, terms, rows)

  all = pairs(rows)
  prove every pair in all {
    sum.sum(parts => parts.pair_weight(columns, pair))
      == Int(matches(columns, terms, pair.0, pair.1))
  } by {
    weighs_pair(columns, sum, terms, u32(pair.0), u32(pair.1))
  }

  prove every parts in sum {
    all.sum(pair => parts.pair_weight(columns, pair))
      == if parts.is_negative {
        -parts.count_in(columns, rows)
      } else {
        parts.count_in(columns, rows)
      }
  } by {
    cases parts.is_negative
  }

  sum_by_rows_or_columns(
    sum,
    all,
    (parts, pair) => parts.pair_weight(columns, pair),
    parts => if parts.is_negative {
      -parts.count_in(columns, rows)
    } else {
      parts.count_in(columns, rows)
    },
    pair => Int(matches(columns, terms, pair.0, pair.1)),
  )
}
