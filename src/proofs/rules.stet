part of rules

spec fn are_extensions(is_ordered: [Bool], stems: [Pattern], longer: [Pattern], size: Int) -> Bool {
  (every pattern in longer { is_stem(is_ordered, pattern) and pattern.size == size })
    and every pattern: Pattern {
      not (is_stem(is_ordered, pattern) and has_stem_of(stems, pattern)) or longer.has(pattern)
    }
}

pub proof fn columns_rise(is_ordered: [Bool], terms: [Term]) {
  require is_stem(is_ordered, terms)
  claim every later, term in terms {
    later <= term.column < is_ordered.size
      and term.relation is not :known
      and every earlier in 0..later {
        terms[earlier].column < term.column
          and (term.relation is :equal or terms[earlier].relation is not :unequal)
          and (term.relation is not :unequal or terms[earlier].relation is :equal)
      }
  }

  if terms.size > 0 { columns_rise(is_ordered, terms[..terms.size - 1]) }
}

proof fn adds_extensions(
  is_ordered: [Bool],
  stems: [Pattern],
  at: Int,
  longer: [Pattern],
  more: [Pattern],
  size: Int,
) {
  require 0 <= at < stems.size,
    are_extensions(is_ordered, stems[..at], longer, size),
    are_extensions(is_ordered, [stems[at]], more, size)
  claim are_extensions(is_ordered, stems[..at + 1], longer + more, size)
}

pub proof fn all_have_stems(is_ordered: [Bool], stems: [Pattern], size: Int) {
  require size >= 0, are_all_stems(is_ordered, stems, size)
  claim every pattern: Pattern {
    not (is_stem(is_ordered, pattern) and pattern.size == size + 1) or has_stem_of(stems, pattern)
  }
}

pub proof fn candidate_has_shape(is_ordered: [Bool], terms: [Term]) {
  require is_candidate(is_ordered, terms)
  claim has_shape(terms)
}
