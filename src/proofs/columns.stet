part of columns

// Rows that take their codes from their spellings are ranked as those are.
proof fn ranks_rows(column: Column, cells: Codes, code_of: [u32], notation: Notation) {
  require column.row_count == cells.size()
  require every row in 0..cells.size() {
    column.spelling_at(row) == cells.code(row)
      and code_of.get(cells.code(row)) == column.codes.code(row)
  }

  claim if are_ranks_as(code_of, column.spellings, notation) { column.is_ranked_as(notation) }
}
