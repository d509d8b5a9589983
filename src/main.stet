// hidden-rules [OPTIONS] [FILE]
//
// Reads a table, and reports the rules that almost all pairs of its rows follow.
import cli
import cores
import csv
import io
import system
import ./blame
import ./columns { DateOrder }
import ./csv_worklist
import ./discovery { Percent, Positive }
import ./json_report
import ./report
import ./runs
import ./sheets
import ./worklist { Worklist }

// Finds the rules that almost always hold between the rows of a CSV table, and the records that
// break them. Reads standard input if there's no FILE.
data Options {
  file: cli.FileOrDash?,
  max_exceptions: Percent = 2,   // the share of its pairs that may break a rule
  min_support: Positive = 10,    // how many pairs have to support a rule
  max_conditions: Size = 2,      // how many conditions a rule may have
  keep_coincidences: Bool,       // keep rules that chance could explain
  top: Positive?,                // show only the N best supported rules
  records: Size?,                // list at most N records for each rule
  json: Bool,                    // write the report as JSON
  worklist: Bool,                // write CSV instead, with a line for each record to check
  ignore: List<Text>,            // leave this column out
  text: List<Text>,              // compare this column only for equality, as for zip codes
  missing: List<Text>,           // take this word as a missing value
  dates: DateOrder?,             // how to read dates such as 1/2/2026
  decimal: sheets.DecimalMark?,  // how to read numbers such as 1.250
  separator: sheets.Separator?,  // what's between cells, if the guess is wrong
} where not (worklist and json), "--worklist can't be used with --json"

Options is cli.Cli {
  file as "FILE"
  max_exceptions as "--max-exceptions PERCENT"
  ignore as "--ignore COLUMN"
  text as "--text COLUMN"
  missing as "--missing WORD"
  dates as "--dates"
  decimal as "--decimal"
  separator as "--separator"
}

// A smaller file isn't worth starting cores for.
const large_size = 1 << 20

// Returns the input if it's a file that can be read in any order, as a pipe can't. If standard
// input is such a file, this uses it up. A path that can't be opened is left for the reader to
// report.
fn open_plain_file(path: Path?) -> io.File? {
  named = path else return io.open_stdin()
  (if io.stat(named)?.kind == :file { some(io.open(named)) } else { none }) catch _ { none }
}

fn load(options: Options) -> sheets.Sheet {
  layout = sheets.Layout {
    separator: options.separator,
    missing: options.missing,
    ignored: options.ignore,
    as_text: options.text,
    date_order: options.dates,
    decimal_mark: options.decimal,
  }

  path = options.file?.path()
  opened = open_plain_file(path)
  if opened is some(file) and file.size() >= large_size {
    in_parts = sheets.read_in_parts(file, layout, sheets.usual_batch_size, cores.count())
    if take in_parts is some(sheet) { return sheet }
  }

  var input = if opened is some(file) { file.reader() } else { io.reader_or_stdin(path) }
  sheets.read_from(layout, sheets.usual_batch_size, (edit into) => {
    count = min(input.fill(1), into.size)
    into[..count].copy_from(input.buffered()[..count])
    input.skip(count)
    count
  })
}

fn analyze(sheet: sheets.Sheet, options: Options) -> Text {
  criteria = discovery.Criteria {
    max_conditions: options.max_conditions,
    max_exceptions: options.max_exceptions,
    min_support: options.min_support,
    keep_coincidences: options.keep_coincidences,
  }

  sorted = runs.Sorted(sheet)
  found = discovery.discover(sorted, criteria)
  shown = found[..min(options.top else found.size, found.size)]
  is_cleared = List.filled(sheet.row_count(), false)
  if options.worklist {
    limit = options.records else worklist.usual_limit(sheet.row_count())
    picked = blame.explain(sorted, shown, blame.Quota.all_or_none(limit), is_cleared)
    list = Worklist(picked)
    for message in csv_worklist.messages(sheet, list, limit) { io.print_error(message) }
    return csv_worklist.write(sheet, picked, list)
  }

  quota = if options.records is some(count) { blame.Quota.exactly(count) } else { blame.Quota {} }
  explained = blame.explain(sorted, shown, quota, is_cleared)
  if options.json { return json_report.write(sheet, explained, found.size) }
  report.write(sheet, explained, found.size)
}

// Prints the message on standard error, with any control characters escaped, and returns the code.
fn report_error(exit_code: u8, message: Str) -> u8 {
  io.report(exit_code, "hidden-rules: {system.unquoted_line(message)}")
}

fn main() -> u8 {
  options = cli.read<Options>("hidden-rules") catch e { return cli.report(e) }
  sheet = load(options) catch e {
    return match e {
      io.Error(cause) => report_error(2, "{cause}")
      csv.ParseError(cause) => report_error(1, "{cause}")
      sheets.Problem(:not_utf8) => report_error(1, "the table isn't UTF-8 text")
      sheets.Problem(:no_header) => report_error(1, "the table has no header row")
      sheets.Problem(:repeated_name(name)) => report_error(1, "two columns are called \"{name}\"")
      sheets.Problem(:no_such_column(name)) => report_error(2, "no column is called \"{name}\"")
    }
  }

  if options.worklist and csv_worklist.clashing_name(sheet) is some(name) {
    return report_error(
      2,
      "the table and the worklist both have a column \"{name}\" (see --ignore)",
    )
  }

  output = analyze(sheet, options)
  io.with_stdout(add => add(output)) catch e {
    return report_error(3, "the output is incomplete: {e.text()}")
  }

  0
}
