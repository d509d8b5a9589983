import ./samples { candidates, plain_relates }

table symbol(relation: Relation) -> Str {
  :equal   => "="
  :greater => ">"
  :smaller => "<"
  :unequal => "!"
  :known   => "?"
}

fn written(terms: [Term]) -> Text {
  terms.map(term => "{term.column}{symbol(term.relation)}").join(" ")
}

test "only ordered columns are compared by order" {
  expect candidates([true, false], 1).map(p => written(p)) == ["0=", "0!", "1=", "1!"]
  expect candidates([true, false], 2).map(p => written(p)) == ["0= 1=", "0= 1!", "0! 1="]
  expect candidates([true, true], 2).map(p => written(p))
    == ["0= 1=", "0= 1!", "0! 1=", "0> 1>", "0> 1<"]
  expect candidates([true, true], 3).is_empty()
}

test "each wording forbids the pattern that it came from" {
  for pattern in candidates([true, true, false, true], each(1..=4)) {
    expect not wordings(pattern).is_empty()
    for rule in wordings(pattern) {
      expect rule.forbidden() == pattern
      expect not patterns.is_backward(rule.conditions)
    }
  }
}

// Returns which of the 81 ways that four columns can compare are matched by the pattern.
fn matched_cases(pattern: Pattern) -> Set<Int> {
  var cases = Set<Int>()
  for case in 0..81 {
    for direction in [1, -1] {
      is_match = pattern.all(term => {
        sign = direction * (case / 3.pow(term.column) % 3 - 1)
        plain_relates(term.relation, sign, 0)
      })

      if is_match { cases.add(case) }
    }
  }

  cases
}

test "one rule implies another just when a truth table says so, and never one of its own size" {
  all = [1, 2, 3, 4][..].flat_map(size => candidates([true; 4], size))
  cases = all.map(pattern => matched_cases(pattern))
  for i, wide in all {
    for j, narrow in all {
      is_implied = patterns.includes(wide, narrow)
      expect is_implied == cases[i].has_all(cases[j])
      if is_implied and i != j { expect wide.size < narrow.size }
    }
  }
}

test "batches hold every candidate once" {
  batch_size = each(1, 4, 15, 16)
  starts = stems([true; 3], 1)
  var joined = List<Pattern>(), next: Size = 0
  while next < starts.size {
    first = next
    batch = next_batch([true; 3], starts, edit next, batch_size)
    expect batch.size >= batch_size or next == starts.size

    // It has no stem more than it needs.
    expect next > first and batch.count(pattern => pattern[..1] != starts[next - 1]) < batch_size
    joined.extend(batch)
  }

  expect joined == candidates([true; 3], 2)
}

test "the candidates are all the patterns of the three shapes, each just once" {
  is_ordered = [true, false, true, true]
  var expected = Set<Pattern>()
  for choice in 1..5.pow(4) {
    var terms = List<Term>()
    for column in 0..4 {
      digit = choice / 5.pow(column) % 5
      if digit > 0 {
        terms.push(Term { column, relation: Relation.all[digit - 1] })
      }
    }

    orders = terms.filter(term => term.relation is :greater | :smaller)
    unequals = terms.count(term => term.relation == :unequal)
    has_shape = (orders.is_empty() and unequals <= 1) or (orders.size >= 2 and unequals == 0)
    if has_shape and orders.all(term => is_ordered[term.column]) { expected.add(canonical(terms)) }
  }

  listed = [1, 2, 3, 4][..].flat_map(size => candidates(is_ordered, size))
  expect Set.of(listed) == expected and listed.size == expected.size
}
