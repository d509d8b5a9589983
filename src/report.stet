// Writes the report that people read.
import parallel
import printf { replace_control_chars }
import unicode
import ./blame { Explained }
import ./columns
import ./discovery { Finding }
import ./sentences { sentence }
import ./sheets { Sheet }

// `shown` is the top of a list of `found_count` findings.
pub fn write(sheet: Sheet, shown: [Explained], found_count: Size) -> Text {
  var out = "{describe_sheet(sheet)}\n{describe_total(shown.size, found_count)}\n"
  sections = parallel.filled_by(shown.size, i => describe_rule(sheet, i + 1, shown[i]))
  for section in sections { out.add(section) }
  out
}

fn describe_rule(sheet: Sheet, number: Int, explained: Explained) -> Text {
  finding = explained.finding
  var out = "\n{number}. {replace_control_chars(sentence(sheet, finding.rule))}\n"
  out.add("   {describe_counts(finding)}\n")
  if explained.culprits.is_empty() { return out }
  out.add("   {describe_coverage(explained)}\n")
  for line in culprit_table(sheet, explained).lines() { out.add("     {line}\n") }
  out
}

fn describe_total(shown_count: Size, found_count: Size) -> Text {
  if found_count == 0 {
    return "Found no rules. Try a higher --max-exceptions, or for a small table, --keep-coincidences."
  }

  cut = if shown_count < found_count { " Showing the top {shown_count.with_commas()}." } else { "" }
  "Found {found_count.with_noun("rule")}, ranked by support.{cut}"
}

fn describe_counts(finding: Finding) -> Text {
  support = "Supported by {finding.supporting.with_noun("pair")}"
  if finding.violating == 0 { return "{support}, and never broken." }
  share = percentage(finding.violating, finding.applicable())
  "{support}, and broken by {finding.violating.with_commas()} ({share})."
}

fn describe_coverage(explained: Explained) -> Text {
  (covered, violating) = (explained.covered(), explained.finding.violating)
  share = if covered == violating { "all" } else { percentage(covered, violating) }
  "{explained.culprits.size.with_noun("record accounts", "records account")} for {share} of those:"
}

// Each culprit has a line, and under it is one of the rows that it conflicts with. The table's
// first column is shown too, since it's usually an id.
fn culprit_table(sheet: Sheet, explained: Explained) -> Text {
  var shown = explained.finding.rule.columns()
  if not shown.has(0) { shown.insert(0, 0) }
  var header: List<Text> = ["pairs", "row"]
  for i in shown { header.push(sheet.columns[i].name) }
  var lines: List<List<Text>> = [header]
  for culprit in explained.culprits {
    lines.push(table_line(sheet, shown, culprit.pairs.with_commas(), culprit.row))
    lines.push(table_line(sheet, shown, "vs", culprit.partner))
  }

  unicode.format_table(lines, [:right, :right])
}

fn table_line(sheet: Sheet, shown: [Size], label: Str, row: Size) -> List<Text> {
  var cells: List<Text> = [label, "{sheet.row_number(row)}"]
  for i in shown { cells.push(sheet.columns[i].text(row)) }
  cells
}

// This rounds down, so that only the whole is called 100%.
fn percentage(part: Int, whole: Int) -> Text {
  hundredths = part.mul_div(10_000, whole, :down) else panic("the part is at most the whole")
  if hundredths == 0 {
    "under 0.01%"
  } else {
    "{hundredths / 100}.{(hundredths % 100).zero_pad(2)}%"
  }
}

fn describe_sheet(sheet: Sheet) -> Text {
  rows = sheet.row_count()
  pairs = rows * (rows - 1) / 2
  var out = "Compared {rows.with_noun("row")} in {pairs.with_noun("pair")}.\n"
  for kind in columns.Kind.all {
    names = sheet.columns.filter(column => column.kind == kind).map(column => column.name)
    if names.is_empty() { continue }
    out.add("  As {kind.name}: {replace_control_chars(names.join(", "))}\n")
  }

  for column in sheet.columns {
    if sentences.doubt(sheet, column) is some(note) {
      out.add("  Note: {replace_control_chars(note)}\n")
    }
  }

  out
}
