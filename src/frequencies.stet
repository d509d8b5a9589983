// How often a column's values come up. Missing values aren't counted.
import ./codes { Codes, rows_with }
import ./columns { Column, padding_has_no_rows }
import ./double_loop { crowd_in, least, times, values_of }
import ./patterns { Relation }

part proofs/frequencies

// How many rows have each of these values.
pub data Frequencies { lowest: Int = 0, highest: Int = 0, commonest: Int = 0 }

pub spec fn Frequencies.are_of(self, column: Column) -> Bool {
  opaque
  @lowest == crowd_in(column, :smaller)
    and @highest == crowd_in(column, :greater)
    and @commonest == crowd_in(column, :equal)
}

// `sizes` says how many rows have each of the column's codes.
pub fn Frequencies.of(_column: Column, sizes: [u32]) -> Frequencies {
  proved require _column.codes.has_histogram(sizes)
  claim result.are_of(_column)

  spec values = values_of(_column)
  proof sizes_count_values(_column, sizes)
  var found = Frequencies {}
  for code in 1..sizes.size {
    invariant found.are_of_those_below(values, code)

    size = Int(sizes[code])
    if size == 0 { continue }
    if found.lowest == 0 { found.lowest = size }
    found.highest = size
    found.commonest = max(found.commonest, size)
  }

  found
}

// Returns the crowd in this column of a row that has the relation to another.
pub fn Frequencies.crowd(self, relation: Relation) -> Int {
  match relation {
    :smaller => @lowest
    :greater => @highest
    :equal | :unequal | :known => @commonest
  }
}
