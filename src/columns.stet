// A column of cells, in which each value is replaced by its rank, so that comparing two cells only
// takes comparing two small numbers.
import unicode

pub type Kind = text

// One way that a value is written in the column. A missing value has no rank.
type Spelling { text: Text, rank: Size? }

pub type Column {
  pub readonly name: Text,
  pub readonly kind: Kind,
  pub readonly distinct_count: Size,  // Every rank is below this.
  pub readonly missing_count: Size,
  spellings: List<Spelling>,
  cells: List<Size>,  // Each row has an index into `spellings`.
}

// Returns the row's cell as it's written in the file, apart from spaces around it.
pub fn Column.text(self, row: Int) -> Str { @spellings[@cells[row]].text }

// Equal values have equal ranks, and a greater value has a greater one.
pub fn Column.rank(self, row: Int) -> Size? { @spellings[@cells[row]].rank }

// Collects a column's cells, and stores each spelling once.
pub type Builder { indexes: Map<Text, Size> = Map(), cells: List<Size> = [] }

pub fn Builder.new() -> Builder { Builder {} }

pub fn Builder.add(edit self, cell: Str) {
  next = @indexes.size
  @cells.push(@indexes.get_or_insert(unicode.trim(cell), next))
}

const missing_words: List<Text> = ["", "n/a", "#n/a", "null"]

fn is_missing(text: Str, extra_words: [Text]) -> Bool {
  missing_words.any(word => text.equals_no_case_ascii(word)) or extra_words.has(text)
}

pub fn Builder.finish(self, name: Str, extra_missing: [Text]) -> Column {
  texts = @indexes.keys()
  keys: List<Text?> = texts.map(text => if is_missing(text, extra_missing) { none } else { text })
  (ranks, distinct_count) = rank_keys(keys)
  Column {
    name,
    kind: :text,
    distinct_count,
    missing_count: @cells.count(cell => ranks[cell] is none),
    spellings: List.filled_by(texts.size, i => Spelling { text: texts[i], rank: ranks[i] }),
    cells: @cells,
  }
}

// Returns each key's position among the distinct keys in order, and how many of those there are.
fn rank_keys<K: Ordered + Equal + Copy>(keys: [K?]) -> (List<Size?>, Size) {
  var distinct = keys.filter_map(key => key).sorted()
  distinct.dedup()
  ranks = keys.map(key => key.map(known => Size(distinct.partition_point(other => other < known))))
  (ranks, distinct.size)
}
