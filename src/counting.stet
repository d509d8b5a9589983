// Counts the pairs of rows that match patterns. Each pattern is looked for in the runs of one of
// its equal columns, or in the whole table if it has none, since every other pair's bit would be 0.
import parallel
import ./long_runs
import ./patterns { Pattern, Term }
import ./runs { Sorted, pairs_among }
import ./screening
import ./short_runs

// Nobody needs the pattern's count if it's over the allowance.
pub data Entry { pattern: [Term], allowance: Int }

// Returns how many pairs of rows match each pattern.
pub fn count_pairs(sorted: Sorted, wanted: [Pattern]) -> List<Int> {
  entries = wanted.map(pattern => Entry { pattern, allowance: pairs_among(sorted.row_count) })
  count_within(sorted, entries).map(count => count else panic("there are no more pairs than that"))
}

// Returns each pattern's count, or none if that's over its allowance. This isn't an estimate: a
// pattern is dropped only once the matches that have really been seen are too many.
pub fn count_within(sorted: Sorted, entries: [Entry]) -> List<Int?> {
  jobs = jobs_for(sorted, entries)
  var open = parallel.map(jobs, job => screen(sorted, job, entries)).flatten()

  // Patterns with more orders take longer, so they're started first.
  open.sort_by(tally => -entries[tally.position].pattern.count(term => term.relation.is_order()))
  open.parallel_each((_, edit tally) => {
    entry = entries[tally.position]
    var no_partners = List<i32>()
    tally.count += long_runs.count(
      sorted,
      tally.lead,
      entry.pattern,
      entry.allowance - tally.count,
      edit no_partners,
    )
  })

  var counts: List<Int?> = List.filled(entries.size, none)
  for tally in open {
    if tally.count <= entries[tally.position].allowance { counts[tally.position] = tally.count }
  }

  counts
}

// Entries that have the same lead, and so can share masks.
data Job { lead: Size, positions: List<Size> }

// The patterns with no equal column are the most work, so they're shared among this many jobs.
const whole_table_jobs = 4

// The jobs with the most pairs come first, since they take longest.
fn jobs_for(sorted: Sorted, entries: [Entry]) -> List<Job> {
  var by_lead = List.filled(sorted.runs.size, List<Size>()), jobs = List<Job>()
  for position, entry in entries { by_lead[sorted.lead(entry.pattern)].push(position) }
  for lead, positions in by_lead {
    if positions.is_empty() { continue }
    job_count = if lead == sorted.columns.size { whole_table_jobs } else { 1 }
    for share in positions.chunks(positions.size.ceil_div(job_count)) {
      jobs.push(Job { lead, positions: copy share })
    }
  }

  jobs.sorted_by(job => -sorted.runs[job.lead].pair_count)
}

// An entry's matches so far.
data Tally { position: Size, lead: Size, count: Int }

// Returns the job's entries that may be within their allowances, with their counts in short runs.
fn screen(sorted: Sorted, job: Job, entries: [Entry]) -> List<Tally> {
  wanted = job.positions.map(position => entries[position].pattern)
  var budgets = job.positions.map(position => entries[position].allowance)
  for i, count in screening.sure_counts(sorted, job.lead, wanted, budgets) { budgets[i] -= count }
  var left = copy budgets, open = List<Tally>()
  short_runs.spend(sorted, job.lead, wanted, edit left)
  for i, position in job.positions {
    if left[i] >= 0 {
      open.push(Tally { position, lead: job.lead, count: budgets[i] - left[i] })
    }
  }

  open
}

// Returns, for each row, how many other rows make a matching pair with it.
pub fn count_partners(sorted: Sorted, pattern: [Term]) -> List<i32> {
  claim result.size == sorted.row_count

  lead = sorted.lead(pattern)
  var partners = List.filled(sorted.row_count, i32(0))
  short_runs.add_partners(sorted, lead, pattern, edit partners)
  _ = long_runs.count(sorted, lead, pattern, Int.max_value(), edit partners)
  partners
}
