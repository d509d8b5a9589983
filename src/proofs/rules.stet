part of rules

spec fn are_extensions(is_ordered: [Bool], stems: [Pattern], longer: [Pattern], size: Int) -> Bool {
  (every pattern in longer { is_stem(is_ordered, pattern) and pattern.size == size })
    and every pattern: Pattern {
      not (is_stem(is_ordered, pattern) and has_stem_of(stems, pattern)) or longer.has(pattern)
    }
}

pub proof fn last_follows(is_ordered: [Bool], pattern: [Term]) {
  require pattern.size >= 1

  spec (stem, last) = (pattern[..pattern.size - 1], pattern[pattern.size - 1])
  claim is_stem(is_ordered, pattern)
    == (is_stem(is_ordered, stem) and may_follow(is_ordered, stem, last))
  claim pattern == stem + [last]

  prove every at in 0..stem.size { stem[..at] == pattern[..at] and stem[at] == pattern[at] }
}

pub proof fn columns_rise(is_ordered: [Bool], terms: [Term]) {
  require is_stem(is_ordered, terms)
  claim every later, term in terms {
    later <= term.column < is_ordered.size
      and term.relation is not :known
      and every earlier in 0..later {
        terms[earlier].column < term.column
          and (term.relation is :equal or terms[earlier].relation is not :unequal)
          and (term.relation is not :unequal or terms[earlier].relation is :equal)
      }
  }

  if terms.size > 0 {
    last_follows(is_ordered, terms)
    columns_rise(is_ordered, terms[..terms.size - 1])
    prove terms.size < 2 or terms[terms.size - 2].column < terms[terms.size - 1].column
  }
}

proof fn extends_one(is_ordered: [Bool], stem: Pattern, terms: [Term], extended: [Pattern]) {
  require is_stem(is_ordered, stem),
    every term: Term { terms.has(term) == may_follow(is_ordered, stem, term) }
  require extended.size == terms.size, every i, term in terms { extended[i] == stem + [term] }
  claim are_extensions(is_ordered, [stem], extended, stem.size + 1)

  prove every i, pattern in extended {
    is_stem(is_ordered, pattern) and pattern.size == stem.size + 1
  } by {
    last_follows(is_ordered, pattern)
    prove pattern[..stem.size] == stem and terms.has(terms[i])
  }

  prove every pattern: Pattern {
    not (is_stem(is_ordered, pattern) and has_stem_of([stem], pattern)) or extended.has(pattern)
  } by {
    if pattern.size >= 1 {
      last_follows(is_ordered, pattern)
      prove terms.has(pattern[pattern.size - 1])
    }
  }
}

proof fn adds_extensions(
  is_ordered: [Bool],
  stems: [Pattern],
  at: Int,
  longer: [Pattern],
  more: [Pattern],
  size: Int,
) {
  require 0 <= at < stems.size,
    are_extensions(is_ordered, stems[..at], longer, size),
    are_extensions(is_ordered, [stems[at]], more, size)
  claim are_extensions(is_ordered, stems[..at + 1], longer + more, size)

  prove stems[..at + 1] == stems[..at] + [stems[at]]
}

pub proof fn all_have_stems(is_ordered: [Bool], stems: [Pattern], size: Int) {
  require size >= 0, are_all_stems(is_ordered, stems, size)
  claim every pattern: Pattern {
    not (is_stem(is_ordered, pattern) and pattern.size == size + 1) or has_stem_of(stems, pattern)
  } by {
    if pattern.size >= 1 {
      last_follows(is_ordered, pattern)
      prove stems.has(pattern[..pattern.size - 1])
    }
  }
}

pub proof fn candidate_has_shape(is_ordered: [Bool], terms: [Term]) {
  require is_candidate(is_ordered, terms)
  claim has_shape(terms)

  columns_rise(is_ordered, terms)
  prove every at, term in terms {
    not term.relation.is_order()
      or any other in terms { other.relation.is_order() and other.column != term.column }
  } by {
    count_differs_at(
      terms,
      at,
      each => each.relation.is_order(),
      each => each.relation.is_order() and each.column != term.column,
    )
  }
}
