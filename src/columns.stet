// A column of cells, in which each value is replaced by its rank, so that comparing two cells only
// takes comparing two small numbers.
import ./codes { Codes, rows_with }
import ./collecting { Builder }
import ./doubts { Doubt, fits_mark }
import ./notations { Hints, brief_key, interpret, looks_of }
import ./ranking { agree, are_ranks_as, codes_by_appearance, codes_by_value, full_key }
import ./spellings { Spellings }
import ./values { Notation }

part proofs/columns

// Text is only compared for equality, since its alphabetical order means nothing.
pub type Kind = numbers | dates | text

// A column's codes are padded with missing values to a multiple of this, which is one vector's
// bits.
pub const block_rows = 512

// How to find a row's spelling. In most columns each value is written in just one way.
type Lookup = by_code(Codes) | by_row(Codes)

pub type Column {
  pub readonly name: Text,
  pub readonly kind: Kind,
  pub readonly doubt: Doubt?,
  pub readonly row_count: Size,
  pub readonly distinct_count: Size,  // Every rank is below this.
  pub readonly missing_count: Size,
  // Each row has its rank plus 1, or 0 if its value is missing. Equal values have equal ranks, and
  // a greater number or a later date has a greater one.
  pub readonly codes: Codes,
  spellings: Spellings,
  lookup: Lookup,
}
  claim @row_count <= @codes.size()
  claim every row in 0..@row_count { @codes.code(row) <= @distinct_count }
  claim every row in @row_count..@codes.size() { @codes.code(row) == 0 }
  claim @missing_count == range_list(0, @row_count).count(row => @codes.code(row) == 0)

// These are rows of the table, and not its padding.
pub spec fn are_in_table(columns: [Column], rows: [u32]) -> Bool {
  every column in columns {
    every row in rows { row < column.row_count }
  }
}

pub proof fn has_no_gaps(column: Column) {
  claim column.missing_count > 0 or every row in 0..column.row_count { column.codes.code(row) != 0 }
}

pub proof fn padding_has_no_rows(column: Column, code: Int) {
  require code != 0
  claim rows_with(column.codes, code, column.codes.size())
    == rows_with(column.codes, code, column.row_count)

  range_list_join(0, column.row_count, column.codes.size())
}

// Returns which spelling `text` shows for a row.
spec fn Column.spelling_at(self, row: Int) -> Int {
  match @lookup {
    :by_code(numbers) => numbers.code(@codes.code(row))
    :by_row(numbers) => numbers.code(row)
  }
}

// Returns the row's cell as it's written in the file, apart from spaces around it.
pub fn Column.text(self, row: Int) -> Str {
  claim result == @spellings.text(@spelling_at(row))

  @spellings.text(match @lookup {
    :by_code(numbers) => numbers.at(@codes.at(row))
    :by_row(numbers) => numbers.at(row)
  })
}

pub fn Column.new(name: Str, take builder: Builder, hints: Hints) -> Column {
  // Rows that have ranks compare as the cells that are shown for them do. Only tests cover which
  // cells are missing, that each text is stored once, and that a key sorts as its value does.
  claim if result.kind == :text {
    every a in 0..result.row_count {
      every b in 0..result.row_count {
        (first, second) = (result.codes.code(a), result.codes.code(b))
        first == 0 or (first == second) == (result.spelling_at(a) == result.spelling_at(b))
      }
    }
  } else {
    any notation: Notation { result.is_ranked_as(notation) }
  }

  // No guess is silent: without a note, numbers compare as they would with any mark that fits them.
  claim if result.kind == :numbers and result.doubt is none and hints.decimal_mark is :guessed(_) {
    every notation: Notation {
      not fits_mark(result.spellings, looks_of(result.spellings, hints), notation)
        or result.is_ranked_as(notation)
    }
  }

  (texts, cells) = builder.tidied()
  looks = looks_of(texts, hints)
  var kind = Kind.text, doubt: Doubt? = none
  spec var chosen = Notation.decimal_point
  code_of = match interpret(texts, looks, hints) {
    :ordered(notation, read) => {
      spec chosen = notation
      codes = codes_by_value(texts, read, notation)
      kind = if notation.is_for_numbers() { :numbers } else { :dates }
      doubt = doubts.about_notation(texts, looks, cells, read, notation, codes, hints)
      codes
    }
    :text => codes_by_appearance(looks)
    :ambiguous_dates => {
      doubt = :day_or_month_first
      codes_by_appearance(looks)
    }
    :misfit(spelling) => {
      doubt = doubts.about_misfit(cells, spelling)
      codes_by_appearance(looks)
    }
  }

  spec numbers = cells
  column = assemble(name, kind, doubt, texts, cells, code_of)
  proof ranks_rows(column, numbers, code_of, chosen)
  proof ranks_rows(column, numbers, code_of, chosen.rival())
  prove kind == :text or column.is_ranked_as(chosen)
  column
}

// `cells` has the number of each row's spelling, and `code_of` has each spelling's code.
fn assemble(
  name: Str,
  kind: Kind,
  doubt: Doubt?,
  take texts: Spellings,
  take cells: Codes,
  code_of: [u32],
) -> Column {
  // A row is shown as its own cell, and is compared by that cell's code.
  claim result.row_count == cells.size() and result.spellings == texts
  claim result.kind == kind and result.doubt == doubt
  claim every row in 0..cells.size() {
    result.spelling_at(row) == cells.code(row)
      and result.codes.code(row) == code_of[cells.code(row)]
  }

  distinct_count = Size(code_of.max() else 0)
  var missing_count: Size = 0
  if code_of.has(0) {
    cells.each((row, number) => {
      invariant missing_count == range_list(0, row).count(i => code_of.get(cells.code(i)) == 0)

      missing_count += Int(code_of[number] == 0)
    })
  }

  Column {
    name,
    kind,
    doubt,
    row_count: cells.size(),
    distinct_count,
    missing_count,
    codes: cells.translated(code_of, cells.size().round_up(block_rows)),
    spellings: texts,
    lookup: choose_lookup(cells, code_of, distinct_count),
  }
}

fn choose_lookup(take cells: Codes, code_of: [u32], distinct_count: Size) -> Lookup {
  claim match result {
    :by_row(numbers) => numbers == cells
    :by_code(numbers) => every number, code in code_of { numbers.code(code) == number }
  }

  if code_of.size > distinct_count + Int(code_of.has(0)) { return :by_row(cells) }
  var numbers = List.filled(distinct_count + 1, u32(0)), by_code = Codes(0, 0)
  for number, code in code_of { numbers[code] = u32(number) }
  for number, code in code_of {
    if numbers[code] != number { return :by_row(cells) }
  }

  by_code.extend(numbers, code_of.size)
  :by_code(by_code)
}

// The rest defines the terms of the claims above.

spec fn Column.is_ranked_by<K: Exact + Ordered>(self, key: fn(Int) -> K?) -> Bool {
  every a in 0..@row_count {
    every b in 0..@row_count {
      (first, second) = (@codes.code(a), @codes.code(b))
      first == 0 or second == 0 or agree(first, second, key(@spelling_at(a)), key(@spelling_at(b)))
    }
  }
}

spec fn Column.is_ranked_as(self, notation: Notation) -> Bool {
  @is_ranked_by(number => brief_key(@spellings, number, notation))
    or @is_ranked_by(number => full_key(@spellings, number, notation))
}
