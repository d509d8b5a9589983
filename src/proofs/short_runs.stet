part of short_runs

spec fn Probe.terms_in(self, terms: [Term]) -> [Term] {
  if @start <= @end <= terms.size { terms[@start..@end] } else { [] }
}

spec fn Probe.knows_its_order(self, terms: [Term]) -> Bool {
  @start <= @end <= terms.size
    and @has_order == @terms_in(terms).any(term => term.relation.is_order())
}

spec fn Probe.is_new_for(
  self,
  wanted: [[Term]],
  budgets: [Int],
  lead: Lead,
  terms: [Term],
) -> Bool {
  @position < min(wanted.size, budgets.size)
    and @budget == budgets[@position]
    and @knows_its_order(terms)
    and @terms_in(terms) == without_lead(wanted[@position], lead)
}

spec fn Probe.is_ready(self, tile: Tile, terms: [Term]) -> Bool {
  @knows_its_order(terms)
    and every term in @terms_in(terms) { tile.records(term) and tile.records(term.mirrored()) }
}

spec fn Probe.is_after(self, before: Probe, tile: Tile, terms: [Term]) -> Bool {
  self == Probe { ..before, budget: @budget }
    and @budget == before.budget - tile.matches_here(before.terms_in(terms))
}

spec fn has_probe(probes: [Probe], position: Int) -> Bool {
  any probe in probes { probe.position == position }
}

spec fn is_budget_of(probes: [Probe], position: Int, budget: Int) -> Bool {
  any probe in probes { probe.position == position and probe.budget == budget }
}

spec fn are_met(needs: [Need], probes: [Probe], terms: [Term]) -> Bool {
  every probe in probes {
    every term in probe.terms_in(terms) { is_needed(needs, term) }
  }
}

spec fn slot_has_bit(tile: Tile, slot: Int, word: Int, k: Int) -> Bool {
  0 <= slot < tile.masks.size and 0 <= word < mask_words and has_bit(tile.masks[slot][word], k)
}

spec fn all_have_bit(tile: Tile, slots: [Slots], is_backward: Bool, word: Int, k: Int) -> Bool {
  every each in slots {
    slot_has_bit(tile, if is_backward { each.backward } else { each.forward }, word, k)
  }
}

spec fn are_slots_of(slots: [Slots], terms: [Term]) -> Bool {
  slots.size == terms.size and every i, term in terms {
    slots[i].forward == term_slot(term) and slots[i].backward == term_slot(term.mirrored())
  }
}

proof fn bit_is_match(
  tile: Tile,
  terms: [Term],
  slots: [Slots],
  has_order: Bool,
  word: Int,
  k: Int,
) {
  require 0 <= word < mask_words, 0 <= k < 64, are_slots_of(slots, terms)
  require has_order == terms.any(term => term.relation.is_order())
  require every term in terms { tile.records(term) and tile.records(term.mirrored()) }
  claim tile.has_match(terms, word, k)
    == ((has_bit(tile.pairs()[word], k) and all_have_bit(tile, slots, false, word, k))
      or (has_order and all_have_bit(tile, slots, true, word, k)))

  (first, second) = tile.pair_at(word, k)
  is_pair = has_bit(tile.pairs()[word], k)
  prove every i, term in terms {
    slot_has_bit(tile, slots[i].forward, word, k)
        == (is_pair and term_holds(tile.columns, term, first, second))
      and slot_has_bit(tile, slots[i].backward, word, k)
        == (is_pair and term_holds(tile.columns, term, second, first))
  }
}

proof fn counts_matches(tile: Tile, terms: [Term], slots: [Slots], has_order: Bool, matched: Mask) {
  require are_slots_of(slots, terms), has_order == terms.any(term => term.relation.is_order())
  require every term in terms { tile.records(term) and tile.records(term.mirrored()) }
  require every word in 0..mask_words {
    every k in 0..64 {
      has_bit(matched[word], k)
        == ((has_bit(tile.pairs()[word], k) and all_have_bit(tile, slots, false, word, k))
          or (has_order and all_have_bit(tile, slots, true, word, k)))
    }
  }

  claim matched.sum(word => word.count_ones()) == tile.matches_here(terms)

  prove every word in 0..mask_words {
    matched[word].count_ones() == tile.matches_in_word(terms, word)
  } by {
    ones_from(matched[word], 0)
    prove every k in 0..64 { has_bit(matched[word], k) == tile.has_match(terms, word, k) } by {
      bit_is_match(tile, terms, slots, has_order, word, k)
    }
  }
}
