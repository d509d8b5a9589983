// How often a column's values come up. Missing values aren't counted.
import ./codes { Codes, rows_with }
import ./columns { Column, padding_has_no_rows }
import ./double_loop { crowd_in, is_repeat, least, repeats_in, times, values_of }
import ./patterns { Relation }

part proofs/frequencies

// How many rows have the lowest value, the highest, the commonest, and one that an earlier row has.
pub data Frequencies { lowest: Int = 0, highest: Int = 0, commonest: Int = 0, repeats: Int = 0 }

pub spec fn Frequencies.are_of(self, column: Column) -> Bool {
  opaque
  @lowest == crowd_in(column, :smaller)
    and @highest == crowd_in(column, :greater)
    and @commonest == crowd_in(column, :equal)
    and @repeats == repeats_in(column)
}

// `sizes` says how many rows have each of the column's codes.
pub fn Frequencies.of(_column: Column, sizes: [u32]) -> Frequencies {
  proved require _column.codes.has_histogram(sizes)
  claim result.are_of(_column)

  spec values = values_of(_column)
  proof sizes_count_values(_column, sizes)
  var found = Frequencies {}
  for code in 1..sizes.size {
    invariant found.are_of_those_below(values, code)
    invariant found.repeats == repeats_below(_column, code, _column.row_count)

    proof padding_has_no_rows(_column, code)
    proof repeats_of_code(_column, code, _column.row_count)
    size = Int(sizes[code])
    if size == 0 { continue }
    if found.lowest == 0 { found.lowest = size }
    found.highest = size
    found.commonest = max(found.commonest, size)
    found.repeats += size - 1
  }

  found
}

// Returns the crowd in this column of a row that has the relation to another.
pub fn Frequencies.crowd(self, relation: Relation) -> Int {
  match relation {
    :smaller => @lowest
    :greater => @highest
    :equal | :unequal | :known => @commonest
  }
}
