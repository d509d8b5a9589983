// Writes the report that programs read.
import json { Json }
import ./blame { Explained }
import ./columns { Column }
import ./patterns
import ./sentences
import ./sheets { Sheet }

data Report is Json {
  rows: Int,
  columns: List<ColumnEntry>,
  rules_found: Int,
  rules: List<RuleEntry>,
}

data ColumnEntry is Json { name: Text, kind: Text, missing: Int, note: Text? }

data RuleEntry is Json {
  text: Text,
  conditions: List<Comparison>,
  forbids: Comparison,
  supporting_pairs: Int,
  violating_pairs: Int,
  exceptions: List<Exception>,
}

data Comparison is Json { column: Text, relation: Text }

data Exception is Json { pairs: Int, record: Record, conflicts_with: Record }

// The values are those in the rule's columns, as they're written in the file.
data Record is Json { row: Int, values: Map<Text, Text> }

// `shown` is the top of a list of `found_count` findings.
pub fn write(sheet: Sheet, shown: [Explained], found_count: Size) -> Text {
  proved require every explained in shown { explained.is_true_of(sheet.columns, sheet.row_count()) }

  report = Report {
    rows: sheet.row_count(),
    columns: sheet.columns.map(column => column_entry(sheet, column)),
    rules_found: found_count,
    rules: shown.map(explained => rule_entry(sheet, explained)),
  }

  "{json.encode(report)}\n"
}

fn column_entry(sheet: Sheet, column: Column) -> ColumnEntry {
  ColumnEntry {
    name: column.name,
    kind: column.kind.name,
    missing: column.missing_count,
    note: sentences.doubt(sheet, column),
  }
}

fn rule_entry(sheet: Sheet, explained: Explained) -> RuleEntry {
  proved require explained.is_true_of(sheet.columns, sheet.row_count())
  claim result.supporting_pairs == explained.finding.supporting
  claim result.violating_pairs == explained.finding.violating
  claim result.exceptions.size == explained.culprits.size
  claim every i, exception in result.exceptions {
    (culprit, shown) = (explained.culprits[i], explained.finding.rule.columns())
    exception.pairs == culprit.pairs
      and is_record(exception.record, sheet, shown, culprit.row)
      and is_record(exception.conflicts_with, sheet, shown, culprit.partner)
  }

  finding = explained.finding
  rule = finding.rule
  RuleEntry {
    text: sentences.sentence(sheet, rule),
    conditions: rule.conditions.map(term => comparison(sheet, term)),
    forbids: comparison(sheet, rule.breach),
    supporting_pairs: finding.supporting,
    violating_pairs: finding.violating,
    exceptions: explained.culprits.map(culprit => Exception {
      pairs: culprit.pairs,
      record: record(sheet, rule.columns(), culprit.row),
      conflicts_with: record(sheet, rule.columns(), culprit.partner),
    }),
  }
}

fn comparison(sheet: Sheet, term: patterns.Term) -> Comparison {
  Comparison { column: sheet.columns[term.column].name, relation: term.relation.name }
}

fn record(sheet: Sheet, shown: [Size], row: Size) -> Record {
  claim is_record(result, sheet, shown, row)

  values: Map<Text, Text> =
    Map.of(shown, i => (sheet.columns[i].name, "{sheet.columns[i].text(row)}"))
  Record { row: sheet.row_number(row), values }
}

// The record has the row's own number, and its own cell under each shown column's name.
spec fn is_record(written: Record, sheet: Sheet, shown: [Size], row: Int) -> Bool {
  written.row == sheet.row_number(row)
    and every i in shown {
      i < sheet.columns.size and written.values.has(sheet.columns[i].name)
    }
    and every name, cell in written.values {
      any i in shown {
        name == sheet.columns[i].name and cell == sheet.columns[i].text(row)
      }
    }
}
