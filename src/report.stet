// Writes the report that people read.
import printf { replace_control_chars }
import ./columns
import ./discovery { Finding }
import ./sentences { sentence }
import ./sheets { Sheet }

// `shown` is the top of a list of `found_count` findings.
pub fn write(sheet: Sheet, shown: [Finding], found_count: Size) -> Text {
  var out = "{describe_sheet(sheet)}\n{describe_total(shown.size, found_count)}\n"
  for i, finding in shown {
    out.add("\n{i + 1}. {replace_control_chars(sentence(sheet, finding.rule))}\n")
    out.add("   {describe_counts(finding)}\n")
  }

  out
}

fn describe_total(shown_count: Size, found_count: Size) -> Text {
  if found_count == 0 {
    return "Found no rules. Try a higher --max-exceptions, or for a small table, --keep-coincidences."
  }

  cut = if shown_count < found_count { " Showing the top {shown_count.with_commas()}." } else { "" }
  "Found {found_count.with_noun("rule")}, ranked by support.{cut}"
}

fn describe_counts(finding: Finding) -> Text {
  support = "Supported by {finding.supporting.with_noun("pair")}"
  if finding.violating == 0 { return "{support}, and never broken." }
  share = percentage(finding.violating, finding.applicable())
  "{support}, and broken by {finding.violating.with_commas()} ({share})."
}

// This rounds down, so that only the whole is called 100%.
fn percentage(part: Int, whole: Int) -> Text {
  hundredths = part.mul_div(10_000, whole, :down) else panic("the part is at most the whole")
  if hundredths == 0 {
    "under 0.01%"
  } else {
    "{hundredths / 100}.{(hundredths % 100).zero_pad(2)}%"
  }
}

fn describe_sheet(sheet: Sheet) -> Text {
  rows = sheet.row_count()
  pairs = rows * (rows - 1) / 2
  var out = "Compared {rows.with_noun("row")} in {pairs.with_noun("pair")}.\n"
  for kind in columns.Kind.all {
    names = sheet.columns.filter(column => column.kind == kind).map(column => column.name)
    if names.is_empty() { continue }
    out.add("  As {kind.name}: {replace_control_chars(names.join(", "))}\n")
  }

  for column in sheet.columns {
    if describe_doubt(sheet, column) is some(note) {
      out.add("  Note: {replace_control_chars(note)}\n")
    }
  }

  out
}

fn describe_doubt(sheet: Sheet, column: columns.Column) -> Text? {
  reason = match try column.doubt {
    :misfit(row) => "row {sheet.row_numbers[row]} has \"{column.text(row)}\""
    :day_or_month_first => "its dates could begin with the day or the month"
  }

  "{column.name} is compared as text, because {reason}."
}
