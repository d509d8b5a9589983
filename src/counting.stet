// Counts the pairs of rows that match patterns. Each pattern is looked for in the runs of one of
// its equal columns, or in the whole table if it has none, since every other pair's bit would be 0.
import parallel
import ./long_runs
import ./patterns { Lead, Pattern, Term, without_lead }
import ./runs { Sorted, pairs_among, runs_have_all_matches }
import ./screening
import ./short_runs

// Nobody needs the pattern's count if it's over the allowance.
pub data Entry { pattern: [Term], allowance: Int }

// Returns how many pairs of rows match each pattern.
pub fn count_pairs(sorted: Sorted, wanted: [Pattern]) -> List<Int> {
  claim result.size == wanted.size
  claim every i, pattern in wanted { result[i] == sorted.matches_of(pattern) }

  all_pairs = pairs_among(sorted.row_count)
  entries = wanted.map(pattern => Entry { pattern, allowance: all_pairs })
  count_within(sorted, entries).map(count => count else panic("there are no more pairs than that"))
}

// Returns each pattern's count, or none if that's over its allowance. This isn't an estimate: a
// pattern is dropped only once the matches that have really been seen are too many.
pub fn count_within(sorted: Sorted, entries: [Entry]) -> List<Int?> {
  claim result.size == entries.size
  claim every i, entry in entries {
    exact = sorted.matches_of(entry.pattern)
    if result[i] is some(count) {
      count == exact and count <= entry.allowance
    } else {
      exact > entry.allowance
    }
  }

  jobs = jobs_for(sorted, entries)
  var open = List<Subtotal>()
  for done, subtotals in parallel.map(jobs, job => screen(sorted, job, entries)) {
    invariant every subtotal in open { subtotal.is_for_short_runs(sorted, entries) }
    invariant every job in jobs[..done] {
      every position in job.positions { is_open_or_over(sorted, entries, open, position) }
    }

    open.extend(subtotals)
  }

  prove every position in 0..entries.size { is_open_or_over(sorted, entries, open, position) }

  // Patterns with more orders take longer, so they're started first.
  open.sort_by(
    subtotal => -entries[subtotal.position].pattern.count(term => term.relation.is_order())
  )
  totals = parallel.map(open, subtotal => total_of(sorted, entries[subtotal.position], subtotal))
  var counts: List<Int?> = List.filled(entries.size, none)
  for done, subtotal in open {
    invariant every i, count in counts {
      count is none
        or (count == sorted.matches_of(entries[i].pattern) and not is_over(sorted, entries, i))
    }

    invariant every each in open[..done] {
      counts[each.position] is not none or is_over(sorted, entries, each.position)
    }

    if totals[done] <= entries[subtotal.position].allowance {
      counts[subtotal.position] = totals[done]
    }
  }

  counts
}

spec fn is_over(sorted: Sorted, entries: [Entry], position: Int) -> Bool {
  entries.get(position) is some(entry) and sorted.matches_of(entry.pattern) > entry.allowance
}

spec fn is_open_or_over(sorted: Sorted, entries: [Entry], open: [Subtotal], position: Int) -> Bool {
  is_over(sorted, entries, position) or any subtotal in open { subtotal.position == position }
}

// Adds the matches in long runs to those in short ones, but may stop once that's over the
// allowance.
fn total_of(sorted: Sorted, entry: Entry, subtotal: Subtotal) -> Int {
  spec exact = sorted.matches_of(entry.pattern)
  claim if subtotal.has_short_runs(sorted, entry.pattern) {
    result == exact or entry.allowance < result <= exact
  }

  var no_partners = List<i32>()
  limit = entry.allowance - subtotal.count
  subtotal.count + long_runs.count(sorted, subtotal.lead, entry.pattern, limit, edit no_partners)
}

// Entries that have the same lead, and so can share masks.
data Job { lead: Lead, positions: List<Size> }

// The patterns with no equal column are the most work, so they're shared among this many jobs.
const whole_table_jobs = 4

// The jobs with the most pairs come first, since they take longest.
fn jobs_for(sorted: Sorted, entries: [Entry]) -> List<Job> {
  claim every job in result { job.is_led(sorted, entries) }
  claim every position in 0..entries.size { has_job(result, position) }

  var by_column = List.filled(sorted.columns.size, List<Size>()), in_whole_table = List<Size>()
  for position, entry in entries {
    invariant every i, positions in by_column { are_led(sorted, entries, :column(i), positions) }
    invariant are_led(sorted, entries, :whole_table, in_whole_table)
    invariant every earlier in 0..position {
      in_whole_table.has(earlier) or any positions in by_column { positions.has(earlier) }
    }

    match sorted.lead(entry.pattern) {
      :column(i) => by_column[i].push(position)
      :whole_table => in_whole_table.push(position)
    }
  }

  var jobs = List<Job>()
  for i, positions in by_column {
    invariant every earlier in by_column[..i] {
      every position in earlier { has_job(jobs, position) }
    }

    jobs.append(shared_out(:column(i), positions, 1))
  }

  jobs.append(shared_out(:whole_table, in_whole_table, whole_table_jobs))
  jobs.sorted_by(job => -sorted.runs_for(job.lead).pair_count)
}

fn shared_out(lead: Lead, positions: [Size], job_count: Int) -> List<Job> {
  claim every job in result {
    job.lead == lead and every position in job.positions { positions.has(position) }
  }

  claim every position in positions { has_job(result, position) }

  var jobs = List<Job>(), start: Size = 0
  while start < positions.size {
    end = min(start + positions.size.ceil_div(job_count), positions.size)
    jobs.push(Job { lead, positions: copy positions[start..end] })
    start = end
  }

  jobs
}

spec fn are_led(sorted: Sorted, entries: [Entry], lead: Lead, positions: [Size]) -> Bool {
  every position in positions {
    position < entries.size and sorted.can_lead(lead, entries[position].pattern)
  }
}

spec fn Job.is_led(self, sorted: Sorted, entries: [Entry]) -> Bool {
  are_led(sorted, entries, @lead, @positions)
}

spec fn has_job(jobs: [Job], position: Int) -> Bool {
  any job in jobs {
    any each in job.positions { each == position }
  }
}

// An entry's matches so far.
data Subtotal { position: Size, lead: Lead, count: Int }

spec fn Subtotal.has_short_runs(self, sorted: Sorted, pattern: [Term]) -> Bool {
  sorted.is_split_by(@lead, pattern)
    and @count == sorted.short_matches(@lead, without_lead(pattern, @lead))
}

spec fn Subtotal.is_for_short_runs(self, sorted: Sorted, entries: [Entry]) -> Bool {
  entries.get(@position) is some(entry) and @has_short_runs(sorted, entry.pattern)
}

// Returns the job's entries that may be within their allowances, with their counts in short runs.
fn screen(sorted: Sorted, job: Job, entries: [Entry]) -> List<Subtotal> {
  proved require job.is_led(sorted, entries)
  claim every subtotal in result { subtotal.is_for_short_runs(sorted, entries) }
  claim every position in job.positions { is_open_or_over(sorted, entries, result, position) }

  wanted = job.positions.map(position => entries[position].pattern)
  allowances = job.positions.map(position => entries[position].allowance)
  sure = screening.sure_counts(sorted, job.lead, wanted, allowances)
  var budgets = copy allowances
  for i, count in sure { budgets[i] -= count }
  var left = copy budgets, open = List<Subtotal>()
  short_runs.spend(sorted, job.lead, wanted, edit left)
  for i, position in job.positions {
    invariant every earlier in job.positions[..i] {
      is_open_or_over(sorted, entries, open, earlier)
    }

    proof runs_have_all_matches(sorted, job.lead, wanted[i])
    if left[i] >= 0 {
      open.push(Subtotal { position, lead: job.lead, count: budgets[i] - left[i] })
    }
  }

  open
}

// Returns, for each row, how many other rows make a matching pair with it.
pub fn count_partners(sorted: Sorted, pattern: [Term]) -> List<i32> {
  claim result.size == sorted.row_count

  lead = sorted.lead(pattern)
  var partners = List.filled(sorted.row_count, i32(0))
  short_runs.add_partners(sorted, lead, pattern, edit partners)
  _ = long_runs.count(sorted, lead, pattern, Int.max_value(), edit partners)
  partners
}
