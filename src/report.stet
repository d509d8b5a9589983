// Writes the report that people read.
import parallel
import printf { replace_control_chars }
import unicode
import ./blame { Culprit, Explained }
import ./columns
import ./findings { Finding }
import ./rules { Rule }
import ./sentences { sentence }
import ./sheets { Sheet }
import ./shortening { Width }

// `shown` is the top of a list of `found_count` findings.
pub fn write(sheet: Sheet, shown: [Explained], found_count: Size, width: Width?) -> Text {
  proved require every explained in shown { explained.is_true_of(sheet.columns, sheet.row_count()) }

  var out = "{describe_sheet(sheet)}\n{describe_total(shown.size, found_count)}\n"
  sections = parallel.filled_by(shown.size, i => describe_rule(sheet, i + 1, shown[i], width))
  for section in sections { out.add(section) }
  out
}

fn describe_rule(sheet: Sheet, number: Int, explained: Explained, width: Width?) -> Text {
  proved require explained.is_true_of(sheet.columns, sheet.row_count())

  finding = explained.finding
  var out = "\n{number}. {replace_control_chars(sentence(sheet, finding.rule))}\n"
  out.add("   {describe_counts(finding)}\n")
  if explained.culprits.is_empty() { return out }
  out.add("   {describe_coverage(explained)}\n")
  table = unicode.format_table(culprit_table(sheet, explained, width), [:right, :right])
  for line in table.lines() { out.add("     {line}\n") }
  out
}

fn describe_total(shown_count: Size, found_count: Size) -> Text {
  if found_count == 0 {
    return "Found no rules. Try a higher --max-exceptions, or for a small table, --keep-coincidences."
  }

  cut = if shown_count < found_count { " Showing the top {shown_count.with_commas()}." } else { "" }
  "Found {found_count.with_noun("rule")}, ranked by support.{cut}"
}

fn describe_counts(finding: Finding) -> Text {
  support = "Supported by {finding.supporting.with_noun("pair")}"
  if finding.violating == 0 { return "{support}, and never broken." }
  share = percentage(finding.violating, finding.applicable())
  "{support}, and broken by {finding.violating.with_commas()} ({share})."
}

fn describe_coverage(explained: Explained) -> Text {
  (covered, violating) = (explained.covered(), explained.finding.violating)
  share = if covered == violating { "all" } else { percentage(covered, violating) }
  "{explained.culprits.size.with_noun("record accounts", "records account")} for {share} of those:"
}

// Each culprit has a line, and under it is one of the rows that it conflicts with.
fn culprit_table(sheet: Sheet, explained: Explained, width: Width?) -> List<List<Text>> {
  proved require explained.is_true_of(sheet.columns, sheet.row_count())
  spec columns = shown_columns(explained.finding.rule)
  claim result.size == 1 + 2 * explained.culprits.size
  claim result[0][2..] == columns.map(i => sheet.columns[i].name)
  claim every i, culprit in explained.culprits {
    is_line(result[1 + 2 * i], sheet, columns, culprit.pairs.with_commas(), culprit.row, width)
      and is_line(result[2 + 2 * i], sheet, columns, "vs", culprit.partner, width)
  }

  claim every i, culprit in explained.culprits {
    shows_conflict(
      result[1 + 2 * i],
      result[2 + 2 * i],
      sheet,
      columns,
      explained.finding.rule.columns(),
      culprit,
    )
  }

  rule = explained.finding.rule
  shown = shown_columns(rule)
  var header: List<Text> = ["pairs", "row"]
  for i in shown { header.push(sheet.columns[i].name) }
  var lines: List<List<Text>> = [header]
  for done, culprit in explained.culprits {
    invariant lines.size == 1 + 2 * done and lines[0][2..] == shown.map(i => sheet.columns[i].name)

    (upper, lower) = culprit_lines(sheet, shown, rule.columns(), culprit, width)
    lines.push(upper)
    lines.push(lower)
  }

  lines
}

// The table's first column is shown too, since it's usually an id.
fn shown_columns(rule: Rule) -> List<Size> {
  claim every term in rule.terms() { result.has(term.column) }

  var shown = rule.columns()
  if not shown.has(0) { shown.insert(0, 0) }
  shown
}

// After its label, the line has the row's own number and cells.
spec fn is_line(
  line: [Text],
  sheet: Sheet,
  shown: [Size],
  label: [u8],
  row: Int,
  width: Width?,
) -> Bool {
  line.size == 2 + shown.size
    and line[0] == label
    and line[1] == signed_decimal(sheet.row_number(row))
    and every k, i in shown {
      i < sheet.columns.size and shortening.stands_for(line[2 + k], sheet.columns[i], row, width)
    }
}

// Wherever the two rows differ in one of the rule's columns, no cut makes their lines look alike.
spec fn shows_conflict(
  upper: [Text],
  lower: [Text],
  sheet: Sheet,
  shown: [Size],
  in_rule: [Size],
  culprit: Culprit,
) -> Bool {
  upper.size == lower.size == 2 + shown.size and every k, i in shown {
    i < sheet.columns.size and {
      (column, row, partner) = (sheet.columns[i], culprit.row, culprit.partner)
      if in_rule.has(i) and column.text(row) != column.text(partner) {
        shortening.hide_nothing(upper[2 + k], lower[2 + k], column, row, partner)
      }
    }
  }
}

fn culprit_lines(
  sheet: Sheet,
  shown: [Size],
  in_rule: [Size],
  culprit: Culprit,
  width: Width?,
) -> (List<Text>, List<Text>) {
  claim is_line(result.0, sheet, shown, culprit.pairs.with_commas(), culprit.row, width)
  claim is_line(result.1, sheet, shown, "vs", culprit.partner, width)
  claim shows_conflict(result.0, result.1, sheet, shown, in_rule, culprit)

  var upper: List<Text> = [culprit.pairs.with_commas(), "{sheet.row_number(culprit.row)}"]
  var lower: List<Text> = ["vs", "{sheet.row_number(culprit.partner)}"]
  for i in shown {
    (own, partners) =
      shortening.cells(sheet.columns[i], culprit.row, culprit.partner, in_rule.has(i), width)
    upper.push(own)
    lower.push(partners)
  }

  (upper, lower)
}

// This rounds down, so that only the whole is called 100%.
fn percentage(part: Int, whole: Int) -> Text {
  hundredths = part.mul_div(10_000, whole, :down) else panic("the part is at most the whole")
  if hundredths == 0 {
    "under 0.01%"
  } else {
    "{hundredths / 100}.{(hundredths % 100).zero_pad(2)}%"
  }
}

fn describe_sheet(sheet: Sheet) -> Text {
  rows = sheet.row_count()
  pairs = rows * (rows - 1) / 2
  var out = "Compared {rows.with_noun("row")} in {pairs.with_noun("pair")}.\n"
  for kind in columns.Kind.all {
    names = sheet.columns.filter(column => column.kind == kind).map(column => column.name)
    if names.is_empty() { continue }
    out.add("  As {kind.name}: {replace_control_chars(names.join(", "))}\n")
  }

  for column in sheet.columns {
    if sentences.doubt(sheet, column) is some(note) {
      out.add("  Note: {replace_control_chars(note)}\n")
    }
  }

  out
}
