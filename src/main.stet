// hidden-rules [OPTIONS] [FILE]
//
// Reads a table, and reports the rules that almost all pairs of its rows follow.
import cli
import cores
import csv
import io
import system
import ./blame { Explained, Quota }
import ./clearing { Cleared }
import ./csv_worklist
import ./discovery
import ./findings { Criteria, Percent, Positive }
import ./json_report
import ./notations { DateOrder, DecimalMark }
import ./report
import ./runs
import ./sheets
import ./shortening { Width }
import ./worklist { Worklist }

// Finds the rules that almost always hold between the rows of a CSV table, and the records that
// break them. Reads standard input if there's no FILE.
data Options {
  file: cli.FileOrDash?,
  max_exceptions: Percent = 2,   // the share of pairs that may break a rule, or of ids that repeat
  min_support: Positive = 10,    // how many pairs have to support a rule
  max_conditions: Size = 2,      // how many conditions a rule may have
  keep_coincidences: Bool,       // keep rules that chance could explain
  top: Positive?,                // show only the N best supported rules
  records: Size?,                // list at most N records for each rule
  cell_width: Width?,            // shorten text in the tables of records to N columns
  json: Bool,                    // write the report as JSON
  worklist: Bool,                // write CSV instead, with a line for each record to check
  cleared: cli.File?,            // keep the records that FILE names off the worklist
  ignore: List<Text>,            // leave this column out
  text: List<Text>,              // compare this column only for equality, as for zip codes
  missing: List<Text>,           // take this word as a missing value
  dates: DateOrder?,             // how to read dates such as 1/2/2026
  decimal: DecimalMark?,         // how to read numbers such as 1.250
  separator: sheets.Separator?,  // what's between cells, if the guess is wrong
}
  where not (worklist and json), "--worklist can't be used with --json",
    worklist or cleared is none, "--cleared needs --worklist",
    not json or cell_width is none, "--cell-width can't be used with --json",
    not worklist or cell_width is none, "--cell-width can't be used with --worklist"

Options is cli.Cli {
  file as "FILE"
  max_exceptions as "--max-exceptions PERCENT"
  cleared as "--cleared FILE"
  ignore as "--ignore COLUMN"
  text as "--text COLUMN"
  missing as "--missing WORD"
  dates as "--dates"
  decimal as "--decimal"
  separator as "--separator"
}

fn Options.criteria(self) -> Criteria {
  Criteria {
    max_conditions: @max_conditions,
    max_exceptions: @max_exceptions,
    min_support: @min_support,
    keep_coincidences: @keep_coincidences,
  }
}

fn Options.quota(self, row_count: Size) -> Quota {
  if @worklist { return Quota.all_or_none(@worklist_limit(row_count)) }
  if @records is some(count) { Quota.exactly(count) } else { Quota {} }
}

// How many records a rule may pick for a worklist.
fn Options.worklist_limit(self, row_count: Size) -> Size {
  @records else worklist.usual_limit(row_count)
}

// A smaller file isn't worth starting cores for.
const large_size = 1 << 20

// Returns the input if it's a file that can be read in any order, as a pipe can't. If standard
// input is such a file, this uses it up. A path that can't be opened is left for the reader to
// report.
fn open_plain_file(path: Path?) -> io.File? {
  named = path else return io.open_stdin()
  (if io.stat(named)?.kind == :file { some(io.open(named)) } else { none }) catch _ { none }
}

fn load(path: Path?, layout: sheets.Layout) -> sheets.Sheet {
  opened = open_plain_file(path)
  if opened is some(file) and file.size() >= large_size {
    in_parts = sheets.read_in_parts(file, layout, sheets.usual_batch_size, cores.count())
    if take in_parts is some(sheet) { return sheet }
  }

  var input = if opened is some(file) { file.reader() } else { io.reader_or_stdin(path) }
  sheets.read_from(layout, sheets.usual_batch_size, (edit into) => {
    count = min(input.fill(1), into.size)
    into[..count].copy_from(input.buffered()[..count])
    input.skip(count)
    count
  })
}

type Refusal { exit_code: u8, message: Text }

fn load_table(options: Options) -> sheets.Sheet {
  layout = sheets.Layout {
    separator: options.separator,
    missing: options.missing,
    ignored: options.ignore,
    as_text: options.text,
    date_order: options.dates,
    decimal_mark: options.decimal,
  }

  sheet = load(options.file?.path(), layout) catch e {
    match e {
      io.Error(cause) => fail Refusal { exit_code: 2, message: "{cause}" }
      csv.ParseError(cause) => fail Refusal { exit_code: 1, message: "{cause}" }
      sheets.Problem(problem) => fail Refusal {
        exit_code: if problem is :no_such_column(_) { 2 } else { 1 },
        message: describe(problem, "the table"),
      }
    }
  }

  if options.worklist and csv_worklist.clashing_name(sheet) is some(name) {
    message = "the table and the worklist both have a column \"{name}\" (see --ignore)"
    fail Refusal { exit_code: 2, message }
  }

  sheet
}

fn load_cleared(options: Options, sheet: sheets.Sheet) -> Cleared {
  file = options.cleared else return clearing.nothing(sheet)
  clearing.find(sheet, load(file.path(), sheets.Layout { separator: sheet.separator })) catch e {
    reason: Text = match e {
      io.Error(cause) => "{cause}"
      csv.ParseError(cause) => "{cause}"
      sheets.Problem(problem) => describe(problem, "the file")
      clearing.Problem(:unknown_column(name)) =>
        "the table has no column \"{name}\", or it's ignored"
      clearing.Problem(:no_shared_column) => "the file has none of the table's columns"
    }

    fail Refusal { exit_code: 2, message: "--cleared: {reason}" }
  }
}

fn describe(problem: sheets.Problem, subject: Str) -> Text {
  match problem {
    :not_utf8 => "{subject} isn't UTF-8 text"
    :no_header => "{subject} has no header row"
    :repeated_name(name) => "two columns are called \"{name}\""
    :no_such_column(name) => "no column is called \"{name}\""
  }
}

// `shown` is the top of a list of `found_count` rules, each with the records that it picked.
data Analysis { shown: List<Explained>, found_count: Size }

spec fn Analysis.is_true_of(self, sheet: sheets.Sheet) -> Bool {
  every explained in @shown { explained.is_true_of(sheet.columns, sheet.row_count()) }
}

fn analyze(sheet: sheets.Sheet, cleared: Cleared, options: Options) -> Analysis {
  claim result.is_true_of(sheet)

  sorted = runs.Sorted(sheet)
  found = discovery.discover(sorted, options.criteria())
  top = found[..min(options.top else found.size, found.size)]
  shown = blame.explain(sorted, top, options.quota(sheet.row_count()), cleared.rows)
  Analysis { shown, found_count: found.size }
}

// `text` goes to standard output, and each of the messages to standard error.
data Output { text: Text, messages: List<Text> = [] }

fn lay_out(sheet: sheets.Sheet, analysis: Analysis, cleared: Cleared, options: Options) -> Output {
  proved require analysis.is_true_of(sheet)

  if options.worklist {
    lay_out_worklist(sheet, analysis, cleared, options.worklist_limit(sheet.row_count()))
  } else if options.json {
    Output { text: json_report.write(sheet, analysis.shown, analysis.found_count) }
  } else {
    Output { text: report.write(sheet, analysis.shown, analysis.found_count, options.cell_width) }
  }
}

fn lay_out_worklist(
  sheet: sheets.Sheet,
  analysis: Analysis,
  cleared: Cleared,
  limit: Size,
) -> Output {
  proved require analysis.is_true_of(sheet)

  picked = analysis.shown
  list = Worklist(picked, cleared.rows)
  proof worklist.merged_is_true(list, sheet.columns, sheet.row_count(), picked, cleared.rows)
  Output {
    text: csv_worklist.write(sheet, picked, list, cleared.rows),
    messages: csv_worklist.messages(sheet, list, limit, cleared.unmatched_lines),
  }
}

// Prints the message on standard error, with any control characters escaped, and returns the code.
fn report_error(exit_code: u8, message: Str) -> u8 {
  io.report(exit_code, "hidden-rules: {system.unquoted_line(message)}")
}

fn main() -> u8 {
  options = cli.read<Options>("hidden-rules") catch e { return cli.report(e) }
  sheet = load_table(options) catch e { return report_error(e.exit_code, e.message) }
  cleared = load_cleared(options, sheet) catch e { return report_error(e.exit_code, e.message) }
  output = lay_out(sheet, analyze(sheet, cleared, options), cleared, options)
  for message in output.messages { io.print_error(message) }
  io.with_stdout(add => add(output.text)) catch e {
    return report_error(3, "the output is incomplete: {e.text()}")
  }

  0
}
