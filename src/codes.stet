// A list of numbers that's stored at the narrowest width that holds them all, so that it's small
// and one instruction compares as many as possible.
pub type Codes = narrow(List<u8>) | medium(List<u16>) | wide(List<u32>)

// The types that a code may be stored in.
pub trait Lane {
  widened(self) -> u32
  narrowed(code: u32) -> Self
}

pub u8 is Lane {
  fn widened(self) -> u32 { self }
  fn narrowed(code: u32) -> u8 { u8(code) }
}

pub u16 is Lane {
  fn widened(self) -> u32 { self }
  fn narrowed(code: u32) -> u16 { u16(code) }
}

pub u32 is Lane {
  fn widened(self) -> u32 { self }
  fn narrowed(code: u32) -> u32 { code }
}

// Returns `size` zeros, in a list that can hold any code up to `largest`.
pub fn Codes.new(size: Size, largest: Int) -> Codes {
  claim result.size() == size
  claim every i in 0..size { result.code(i) == 0 }

  if largest <= u8.max_value() { return :narrow(List.filled(size, 0)) }
  if largest <= u16.max_value() { return :medium(List.filled(size, 0)) }
  :wide(List.filled(size, 0))
}

pub fn Codes.size(self) -> Size {
  match self {
    :narrow(codes) => codes.size
    :medium(codes) => codes.size
    :wide(codes) => codes.size
  }
}

// What `at` returns, as if there were zeros beyond both ends.
pub spec fn Codes.code(self, index: Int) -> Int {
  claim 0 <= result <= u32.max_value()

  if index < 0 or index >= @size() { return 0 }
  match self {
    :narrow(codes) => codes[index]
    :medium(codes) => codes[index]
    :wide(codes) => codes[index]
  }
}

pub fn Codes.at(self, index: Int) -> u32 {
  match self {
    :narrow(codes) => codes[index]
    :medium(codes) => codes[index]
    :wide(codes) => codes[index]
  }
}

// Adds codes of at most `largest`, and widens the list first if they need that.
pub fn Codes.extend(edit self, more: [u32], largest: Int) {
  spec start = (old self).size()
  claim @size() == start + more.size
  claim every i in 0..@size() {
    @code(i) == if i < start { (old self).code(i) } else { more[i - start] }
  }

  if largest > u8.max_value() and self is :narrow(codes) { self = :medium(codes.map(c => u16(c))) }
  if largest > u16.max_value() and self is :medium(codes) { self = :wide(codes.map(c => u32(c))) }
  match edit self {
    :narrow(codes) => extend_lanes(edit codes, more)
    :medium(codes) => extend_lanes(edit codes, more)
    :wide(codes) => codes.extend(more)
  }
}

simd fn extend_lanes<T: Lane + Plain>(edit codes: List<T>, more: [u32]) {
  claim codes.size == old codes.size + more.size
  claim every i, code in codes {
    code.widened()
      == if i < old codes.size { (old codes)[i].widened() } else { more[i - old codes.size] }
  }

  for code in more { codes.push(T.narrowed(code)) }
}

// Returns `table[code]` for each code, followed by zeros up to `size`.
pub fn Codes.translated(self, table: [u32], size: Size) -> Codes {
  claim result.size() == size and @size() <= size
  claim every i in 0..@size() { @code(i) < table.size and result.code(i) == table[@code(i)] }
  claim every i in @size()..size { result.code(i) == 0 }

  var out = Codes(size, table.max() else 0)
  match edit out {
    :narrow(codes) => @translate_into(table, edit codes)
    :medium(codes) => @translate_into(table, edit codes)
    :wide(codes) => @translate_into(table, edit codes)
  }

  out
}

fn Codes.translate_into<T: Lane + Plain>(self, table: [u32], edit out: [T]) {
  claim @size() <= out.size
  claim every i in 0..@size() {
    @code(i) < table.size and out[i].widened() == table[@code(i)]
  }

  claim every i in @size()..out.size { out[i].widened() == (old out)[i].widened() }

  @each((i, code) => { out[i] = T.narrowed(table[code]) })
}

// Visits each index and its code.
pub inline fn Codes.each(self, visit: fn(Int, u32)) {
  match self {
    :narrow(codes) => for i, code in codes { visit(i, code) }
    :medium(codes) => for i, code in codes { visit(i, code) }
    :wide(codes) => for i, code in codes { visit(i, code) }
  }
}

// The rows before `end` that have this code, in order.
pub spec fn rows_with(codes: Codes, code: Int, end: Int) -> [Int] {
  range_list(0, end).filter(row => codes.code(row) == code)
}

pub proof fn more_rows_with(codes: Codes, code: Int, end: Int, later_end: Int) {
  require 0 <= end <= later_end
  claim rows_with(codes, code, end).size <= rows_with(codes, code, later_end).size
}

pub proof fn two_rows_with(codes: Codes, end: Int, one: Int, other: Int) {
  require 0 <= one < end, 0 <= other < end, one != other, codes.code(one) == codes.code(other)
  claim rows_with(codes, codes.code(one), end).size >= 2

  prove range_list(0, end)[one] == one and range_list(0, end)[other] == other
}

pub spec fn Codes.has_histogram(self, sizes: [u32]) -> Bool {
  (every row in 0..@size() { @code(row) < sizes.size })
    and every code, size in sizes { size == rows_with(self, code, @size()).size }
}

// Returns how often each code comes up. All are below `code_count`.
pub fn Codes.histogram(self, code_count: Size) -> List<u32> {
  claim result.size == code_count and @has_histogram(result)

  var sizes = List.filled(code_count, u32(0))
  @each((row, code) => {
    invariant every earlier in 0..row { @code(earlier) < code_count }
    invariant every each, size in sizes { size == rows_with(self, each, row).size }

    sizes[code] += 1
  })

  sizes
}

// Returns the codes at these indexes, followed by zeros up to `size`.
pub fn Codes.gathered(self, indexes: [u32], size: Size) -> Codes {
  claim result.size() == size and indexes.size <= size
  claim every i, index in indexes { result.code(i) == @code(index) }

  match self {
    :narrow(codes) => :narrow(gather(codes, indexes, size))
    :medium(codes) => :medium(gather(codes, indexes, size))
    :wide(codes) => :wide(gather(codes, indexes, size))
  }
}

fn gather<T: Lane + Plain>(codes: [T], indexes: [u32], size: Size) -> List<T> {
  claim result.size == size and indexes.size <= size
  claim every i, index in indexes {
    index < codes.size and result[i].widened() == codes[index].widened()
  }

  var gathered = List.filled(size, T.narrowed(0))
  edit out = gathered[..indexes.size]
  for group in 0..indexes.size / 8 {
    from = indexes[group * 8..group * 8 + 8]
    edit to = out[group * 8..group * 8 + 8]
    for k in 0..8 { to[k] = codes[from[k]] }
  }

  for i in indexes.size / 8 * 8..indexes.size { out[i] = codes[indexes[i]] }
  gathered
}
