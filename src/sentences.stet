// Says a rule, or a doubt about a column, in English.
import ./columns { Column }
import ./patterns { Term }
import ./rules { Rule }
import ./sheets { Sheet }
import ./values { Notation }

pub fn sentence(sheet: Sheet, rule: Rule) -> Text {
  same = listed(
    rule.conditions
      .filter(term => term.relation == :equal)
      .map(term => sheet.columns[term.column].name)
  )

  subject = sheet.columns[rule.breach.column].name
  match rule.breach.relation {
    :unequal if same.is_empty() => "All rows have the same {subject}."
    :unequal => "Rows with the same {same} have the same {subject}."
    :equal if same.is_empty() => "No two rows have the same {subject}."
    :equal => "Rows with the same {same} never have the same {subject}."
    :greater | :smaller => {
      rows = if same.is_empty() { "two rows" } else { "two rows with the same {same}" }
      orders = rule.conditions.filter(term => term.relation.is_order())
      first = listed(orders.map(term => comparative(sheet, term)))
      "Of {rows}, the one with {first} never has {comparative(sheet, rule.breach)}."
    }
    :known => panic("no rule forbids a value to be known")
  }
}

fn comparative(sheet: Sheet, term: Term) -> Text {
  column = sheet.columns[term.column]
  (more, less) = if column.kind == :dates { ("later", "earlier") } else { ("higher", "lower") }
  "the {if term.relation == :greater { more } else { less }} {column.name}"
}

fn listed(items: [Text]) -> Text {
  if items.size <= 2 { return items.join(" and ") }
  "{items[..items.size - 1].join(", ")} and {items[items.size - 1]}"
}

pub fn doubt(sheet: Sheet, column: Column) -> Text? {
  (outcome, remark) = match try column.doubt {
    :misfit(row) => ("compared as text", cite(sheet, column, row))
    :day_or_month_first =>
      ("compared as text", "because its dates could begin with the day or the month (see --dates)")
    :overruled(row, notation) => ("read with {describe(notation)}", cite(sheet, column, row))
    :guessed_mark(notation) => (
      "read with {describe(notation)}",
      "but {describe(notation.rival())} would compare its rows differently (see --decimal)",
    )
  }

  "{column.name} is {outcome}, {remark}."
}

fn cite(sheet: Sheet, column: Column, row: Size) -> Text {
  "because row {sheet.row_number(row)} has \"{column.text(row)}\""
}

table describe(notation: Notation) -> Str {
  :decimal_point => "a decimal point"
  :decimal_comma => "a decimal comma"
  :year_first    => "the year first"
  :month_first   => "the month first"
  :day_first     => "the day first"
}
