// Counts the pairs in short runs that match patterns, by combining the masks of each tile.
import ./bit_count { count_bits }
import ./patterns { Term }
import ./row_masks { each_row }
import ./runs { Sorted }
import ./tiles { Mask, Need, Slots, Tile, mask_words }

// A pattern that's still being counted. Its terms are `start..end` of a list that all probes share.
data Probe { position: u32, start: u32, end: u32, has_order: Bool, budget: Int }

// All the pairs of a run have equal values in its column, so that needn't be compared.
fn is_given(term: Term, lead: Size) -> Bool { term.column == lead and term.relation == :equal }

// Takes the number of each pattern's matches off its budget, but may stop once that's negative.
pub fn spend(sorted: Sorted, lead: Size, wanted: [[Term]], edit budgets: [Int]) {
  runs = sorted.runs[lead]
  if runs.long_count == runs.count() { return }
  var probes = List<Probe>(), terms = List<Term>()
  for position, pattern in wanted {
    if budgets[position] < 0 { continue }
    start = terms.size
    for term in pattern {
      if not is_given(term, lead) { terms.push(term) }
    }

    probes.push(Probe {
      position: u32(position),
      start: u32(start),
      end: u32(terms.size),
      has_order: pattern.any(term => term.relation.is_order()),
      budget: budgets[position],
    })
  }

  slots = terms.map(Slots.of)
  var tile = Tile(sorted.columns, runs), needs = needs_of(sorted, probes, terms), dropped = 0
  while not probes.is_empty() and tile.advance(needs) {
    if not count_tile(tile, slots, edit probes) { continue }
    before = probes.size
    probes.retain(probe => {
      if probe.budget < 0 { budgets[probe.position] = probe.budget }
      probe.budget >= 0
    })

    dropped += before - probes.size
    if dropped * 8 >= probes.size { (needs, dropped) = (needs_of(sorted, probes, terms), 0) }
  }

  for probe in probes { budgets[probe.position] = probe.budget }
}

fn needs_of(sorted: Sorted, probes: [Probe], terms: [Term]) -> List<Need> {
  var needs = List.filled(sorted.columns.size, Need.nothing)
  for probe in probes { add_needs(edit needs, terms[probe.start..probe.end]) }
  needs
}

fn add_needs(edit needs: [Need], terms: [Term]) {
  for term in terms {
    need = Need.of(term.relation)
    if Int(need) > Int(needs[term.column]) { needs[term.column] = need }
  }
}

// Returns the pairs in which all of the terms hold, with the rows in one order or the other.
inline fn combine(tile: Tile, terms: [Slots], has_order: Bool) -> Mask {
  var matched: Mask = copy tile.pairs()
  for term in terms {
    mask = tile.masks[term.forward]
    for k in 0..mask_words { matched[k] &= mask[k] }
  }

  if has_order {
    var backward = [u64.max_value(); mask_words]
    for term in terms {
      mask = tile.masks[term.backward]
      for k in 0..mask_words { backward[k] &= mask[k] }
    }

    for k in 0..mask_words { matched[k] |= backward[k] }
  }

  matched
}

// Returns whether any probe has run out of budget.
simd fn count_tile(tile: Tile, slots: [Slots], edit probes: [Probe]) -> Bool {
  var is_any_spent = false
  for edit probe in probes {
    probe.budget -= count_bits(combine(tile, slots[probe.start..probe.end], probe.has_order))
    is_any_spent |= probe.budget < 0
  }

  is_any_spent
}

// Adds to each row's entry the number of rows that it makes a matching pair with.
pub simd fn add_partners(sorted: Sorted, lead: Size, pattern: [Term], edit partners: [i32]) {
  terms = pattern.filter(term => not is_given(term, lead))
  (slots, has_order) = (terms.map(Slots.of), terms.any(term => term.relation.is_order()))
  var tile = Tile(sorted.columns, sorted.runs[lead])
  var needs = List.filled(sorted.columns.size, Need.nothing)
  add_needs(edit needs, terms)
  while tile.advance(needs) {
    each_row(combine(tile, slots, has_order), bit => {
      (one, other) = tile.rows_at(bit)
      partners[one] += 1
      partners[other] += 1
    })
  }
}
