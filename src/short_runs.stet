// Counts the pairs in short runs that match patterns, by combining the masks of each tile.
import ./bit_count { count_bits }
import ./double_loop { term_holds }
import ./patterns { Lead, Term, without_lead }
import ./row_masks { each_row, ones_from }
import ./runs { Sorted }
import ./tiles { Mask, Need, Slots, Tile, is_needed, mask_words, term_slot }

part proofs/short_runs

// A pattern that's still being counted. Its terms are `start..end` of a list that all probes share.
data Probe { position: u32, start: u32, end: u32, has_order: Bool, budget: Int }

// Takes the number of each pattern's matches off its budget, but may stop once that's negative.
pub fn spend(sorted: Sorted, lead: Lead, wanted: [[Term]], edit budgets: [Int]) {
  require budgets.size == wanted.size
  claim every i, pattern in wanted {
    exact = (old budgets)[i] - sorted.short_matches(lead, without_lead(pattern, lead))
    budgets[i] == exact or exact <= budgets[i] < 0
  }

  runs = sorted.runs_for(lead)
  if runs.long_count == runs.count() { return }
  var (probes, terms) = probes_for(wanted, budgets, lead)
  slots = terms.map(Slots.of)
  spec exact = range_list(0, wanted.size)
    .map(i => budgets[i] - sorted.short_matches(lead, without_lead(wanted[i], lead)))
  var tile = Tile(sorted.columns, runs), needs = needs_of(sorted, probes, terms), dropped = 0
  while not probes.is_empty() {
    invariant are_met(needs, probes, terms) and identical(tile.columns, sorted.columns)
    invariant every probe in probes { probe.knows_its_order(terms) }
    invariant every probe in probes {
      probe.position < wanted.size
        and probe.budget - tile.matches_left(probe.terms_in(terms)) == exact[probe.position]
    }

    invariant every i, budget in budgets {
      exact[i] <= budget and (budget < 0 or has_probe(probes, i))
    }

    if not tile.advance(needs) { break }
    spec earlier = probes
    is_any_spent = count_tile(tile, slots, edit probes, terms)
    prove every i in 0..budgets.size { has_probe(probes, i) or not has_probe(earlier, i) }
    if not is_any_spent { continue }
    before = probes.size
    drop_spent(edit probes, edit budgets)
    dropped += before - probes.size
    if dropped * 8 >= probes.size { (needs, dropped) = (needs_of(sorted, probes, terms), 0) }
  }

  prove every probe in probes { probe.budget == exact[probe.position] }
  write_budgets(probes, edit budgets)
}

// Returns a probe for each pattern that has some budget, and the list of their terms.
fn probes_for(wanted: [[Term]], budgets: [Int], lead: Lead) -> (List<Probe>, List<Term>) {
  require budgets.size == wanted.size
  claim every i, budget in budgets { budget < 0 or has_probe(result.0, i) }
  claim every probe in result.0 { probe.is_new_for(wanted, budgets, lead, result.1) }

  var probes = List<Probe>(), terms = List<Term>()
  for position, pattern in wanted {
    if budgets[position] < 0 { continue }
    start = terms.size
    spec earlier = terms
    for done, term in pattern {
      invariant terms == earlier + without_lead(pattern[..done], lead)

      if not term.is_given(lead) { terms.push(term) }
    }

    probes.push(Probe {
      position: u32(position),
      start: u32(start),
      end: u32(terms.size),
      has_order: terms[start..].any(term => term.relation.is_order()),
      budget: budgets[position],
    })
  }

  (probes, terms)
}

// Moves the budgets of the probes that have run out back to their places.
fn drop_spent(edit probes: List<Probe>, edit budgets: [Int]) {
  claim probes == (old probes).filter(probe => probe.budget >= 0)
  claim every i, budget in budgets {
    budget == (old budgets)[i] or (budget < 0 and is_budget_of(old probes, i, budget))
  }

  claim every probe in old probes {
    probe.budget >= 0 or (probe.position < budgets.size and budgets[probe.position] < 0)
  }

  for probe in probes {
    if probe.budget < 0 { budgets[probe.position] = probe.budget }
  }

  probes.retain(probe => probe.budget >= 0)
}

fn write_budgets(probes: [Probe], edit budgets: [Int]) {
  claim every i, budget in budgets {
    if has_probe(probes, i) { is_budget_of(probes, i, budget) } else { budget == (old budgets)[i] }
  }

  for probe in probes { budgets[probe.position] = probe.budget }
}

fn needs_of(sorted: Sorted, probes: [Probe], terms: [Term]) -> List<Need> {
  claim are_met(result, probes, terms)

  var needs = List.filled(sorted.columns.size, Need.nothing)
  for probe in probes { add_needs(edit needs, terms[probe.start..probe.end]) }

  needs
}

fn add_needs(edit needs: [Need], terms: [Term]) {
  claim every term in terms { is_needed(needs, term) }
  claim every i, need in needs { Int(need) >= Int((old needs)[i]) }

  for term in terms {
    need = Need.of(term.relation)
    if Int(need) > Int(needs[term.column]) { needs[term.column] = need }
  }
}

// Returns the pairs in which all of the terms hold, with the rows in one order or the other.
inline fn combine(tile: Tile, terms: [Slots], has_order: Bool) -> Mask {
  claim every word in 0..mask_words {
    every k in 0..64 {
      has_bit(result[word], k)
        == ((has_bit(tile.pairs()[word], k) and all_have_bit(tile, terms, false, word, k))
          or (has_order and all_have_bit(tile, terms, true, word, k)))
    }
  }

  var matched: Mask = copy tile.pairs()
  for done, term in terms {
    invariant every word in 0..mask_words {
      every k in 0..64 {
        has_bit(matched[word], k)
          == (has_bit(tile.pairs()[word], k) and all_have_bit(tile, terms[..done], false, word, k))
      }
    }

    mask = tile.masks[term.forward]
    for k in 0..mask_words { matched[k] &= mask[k] }
  }

  if has_order {
    var backward = [u64.max_value(); mask_words]
    for done, term in terms {
      invariant every word in 0..mask_words {
        every k in 0..64 {
          has_bit(backward[word], k) == all_have_bit(tile, terms[..done], true, word, k)
        }
      }

      mask = tile.masks[term.backward]
      for k in 0..mask_words { backward[k] &= mask[k] }
    }

    for k in 0..mask_words { matched[k] |= backward[k] }
  }

  matched
}

// Returns whether any probe has run out of budget.
simd fn count_tile(tile: Tile, slots: [Slots], edit probes: [Probe], _terms: [Term]) -> Bool {
  proved require are_slots_of(slots, _terms)
  proved require every probe in probes { probe.is_ready(tile, _terms) }
  claim every i, probe in probes { probe.is_after((old probes)[i], tile, _terms) }

  var is_any_spent = false
  for edit probe in probes {
    matched = combine(tile, slots[probe.start..probe.end], probe.has_order)
    proof counts_matches(
      tile,
      probe.terms_in(_terms),
      slots[probe.start..probe.end],
      probe.has_order,
      matched,
    )
    probe.budget -= count_bits(matched)
    is_any_spent |= probe.budget < 0
  }

  is_any_spent
}

// Adds to each row's entry the number of rows that it makes a matching pair with.
pub simd fn add_partners(sorted: Sorted, lead: Lead, pattern: [Term], edit partners: [i32]) {
  terms = pattern.filter(term => not term.is_given(lead))
  (slots, has_order) = (terms.map(Slots.of), terms.any(term => term.relation.is_order()))
  var tile = Tile(sorted.columns, sorted.runs_for(lead))
  var needs = List.filled(sorted.columns.size, Need.nothing)
  add_needs(edit needs, terms)
  while tile.advance(needs) {
    each_row(combine(tile, slots, has_order), bit => {
      (one, other) = tile.rows_at(bit)
      partners[one] += 1
      partners[other] += 1
    })
  }
}
