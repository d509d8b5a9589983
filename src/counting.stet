// Counts the pairs of rows that match patterns. Each pattern is looked for in the runs of one of
// its equal columns, or in the whole table if it has none, since every other pair's bit would be 0.
import parallel
import ./long_runs
import ./patterns { Pattern, Term }
import ./runs { Sorted, pairs_among }
import ./screening
import ./short_runs

// Nobody needs the pattern's count if it's over the allowance.
pub data Entry { pattern: [Term], allowance: Int }

// Returns how many pairs of rows match each pattern.
pub fn count_pairs(sorted: Sorted, wanted: [Pattern]) -> List<Int> {
  entries = wanted.map(pattern => Entry { pattern, allowance: pairs_among(sorted.row_count) })
  count_within(sorted, entries).map(count => count else panic("there are no more pairs than that"))
}

// Returns each pattern's count, or none if that's over its allowance. This isn't an estimate: a
// pattern is dropped only once the matches that have really been seen are too many.
pub fn count_within(sorted: Sorted, entries: [Entry]) -> List<Int?> {
  var by_lead = List.filled(sorted.runs.size, List<Size>())
  for position, entry in entries { by_lead[sorted.lead(entry.pattern)].push(position) }

  // The leads with the most pairs take longest, so they're started first.
  leads = List
    .filled_by(by_lead.size, lead => Size(lead))
    .sorted_by(lead => -sorted.runs[lead].pair_count)
  budgets = parallel.map(
    leads,
    lead => spend(sorted, lead, by_lead[lead].map(position => entries[position])),
  )
  var counts: List<Int?> = List.filled(entries.size, none)
  for job, lead in leads {
    for i, position in by_lead[lead] {
      if budgets[job][i] >= 0 {
        counts[position] = entries[position].allowance - budgets[job][i]
      }
    }
  }

  counts
}

// Returns what's left of each allowance after its pattern's matches, or else a negative number.
fn spend(sorted: Sorted, lead: Size, entries: [Entry]) -> List<Int> {
  wanted = entries.map(entry => entry.pattern)
  var budgets = entries.map(entry => entry.allowance)
  sure = screening.sure_counts(sorted, lead, wanted, budgets)
  for i, count in sure { budgets[i] -= count }
  short_runs.spend(sorted, lead, wanted, edit budgets)
  budgets.parallel_each((i, edit budget) => {
    if budget < 0 { return }
    var no_partners = List<i32>()
    budget += sure[i]
    budget -= long_runs.count(sorted, lead, wanted[i], budget, edit no_partners)
  })

  budgets
}

// Returns, for each row, how many other rows make a matching pair with it.
pub fn count_partners(sorted: Sorted, pattern: [Term]) -> List<i32> {
  lead = sorted.lead(pattern)
  var partners = List.filled(sorted.row_count, i32(0))
  short_runs.add_partners(sorted, lead, pattern, edit partners)
  _ = long_runs.count(sorted, lead, pattern, Int.max_value(), edit partners)
  partners
}
