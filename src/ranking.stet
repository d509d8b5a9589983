// Gives each of a column's spellings a code, which is its rank plus 1, or 0 if it's missing.
import parallel
import ./brief_values { Brief }
import ./notations { Look, brief_key, is_reading }
import ./spellings { Spellings }
import ./values { Notation }

// Returns each value's position among the distinct values in order, counting from 1, or 0 for none.
pub fn codes_by_value(texts: Spellings, read: [Brief?], notation: Notation) -> List<u32> {
  claim if is_reading(texts, notation, read) { are_ranks_as(result, texts, notation) }

  codes_by_brief_key(read) else codes_by_key(texts, read, notation)
}

// It's none unless every value has a brief key.
fn codes_by_brief_key(read: [Brief?]) -> List<u32>? {
  claim if result is some(codes) {
    are_ranks(codes, number => key_at(read, number)) and are_given(codes, read)
  }

  var keyed = List<(Int, u32)>()
  for i, value in read {
    invariant every entry in keyed { key_at(read, entry.1) == entry.0 }
    invariant every number in 0..i {
      read[number] is none or any entry in keyed { entry.1 == number }
    }

    if value is some(brief) { keyed.push((try brief.key, u32(i))) }
  }

  keyed.sort_by_int(((key, _)) => key)
  var codes = List.filled(read.size, u32(0)), code: u32 = 0
  for i, (key, spelling) in keyed {
    invariant every j in 0..i { codes[keyed[j].1] != 0 }
    invariant (code == 0) == (i == 0)
    invariant every number, given in codes {
      given == 0
        or (given <= code
          and key_at(read, number) is some(earlier)
          and earlier <= keyed[i - 1].0
          and (given == code) == (earlier == keyed[i - 1].0))
    }

    code += u32(Int(i == 0 or key != keyed[i - 1].0))
    codes[spelling] = code
  }

  codes
}

// This takes any values, which it reads again in full.
fn codes_by_key(texts: Spellings, read: [Brief?], notation: Notation) -> List<u32> {
  claim result.size == read.size and are_ranks(result, number => full_key(texts, number, notation))
  claim every number, code in result {
    (code == 0) == (read[number] is none or full_key(texts, number, notation) is none)
  }

  keys: List<values.Key?> = parallel.filled_by(read.size, i => {
    if read[i] is none { none } else { values.read(texts.text(i), notation)?.key }
  })

  var distinct = keys.filter_map(key => key).sorted()
  distinct.dedup()
  prove every key in keys {
    key is none or any known in distinct { key == known }
  }

  prove every j in 0..distinct.size {
    every i in 0..j { distinct[i] < distinct[j] }
  }

  keys.map(key => key.map(known => u32(distinct.partition_point(other => other <= known))) else 0)
}

// Text has no order, so it needn't be sorted.
pub fn codes_by_appearance(looks: [Look]) -> List<u32> {
  claim result.size == looks.size
  claim every a, code in result {
    (code == 0) == (looks[a] is :missing) and every b in 0..a { code == 0 or code != result[b] }
  }

  var codes = List.filled(looks.size, u32(0)), count: u32 = 0
  for i, look in looks {
    invariant every code in codes { code <= count }

    if look is :missing { continue }
    count += 1
    codes[i] = count
  }

  codes
}

// The rest defines the terms of the claims above.

pub spec fn full_key(texts: Spellings, number: Int, notation: Notation) -> values.Key? {
  if number < 0 or number >= texts.count() { return none }
  values.read(texts.text(number), notation)?.key
}

spec fn key_at(read: [Brief?], number: Int) -> Int? {
  if 0 <= number < read.size { read[number]?.key } else { none }
}

// Two codes stand for keys, and are in the order of those.
pub spec fn agree<K: Exact + Ordered>(first: Int, second: Int, one: K?, other: K?) -> Bool {
  one is some(a) and other is some(b) and (first < second) == (a < b)
}

spec fn are_ranks<K: Exact + Ordered>(codes: [u32], key: fn(Int) -> K?) -> Bool {
  every a, first in codes {
    every b, second in codes {
      first == 0 or second == 0 or agree(first, second, key(a), key(b))
    }
  }
}

pub spec fn are_ranks_as(codes: [u32], texts: Spellings, notation: Notation) -> Bool {
  are_ranks(codes, number => brief_key(texts, number, notation))
    or are_ranks(codes, number => full_key(texts, number, notation))
}

spec fn are_given(codes: [u32], read: [Brief?]) -> Bool {
  codes.size == read.size and every number, code in codes { (code == 0) == (read[number] is none) }
}
