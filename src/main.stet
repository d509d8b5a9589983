// hidden-rules [OPTIONS] [FILE]
//
// Reads a table, and reports the rules that almost all pairs of its rows follow.
import cli
import csv
import io
import system
import ./report
import ./sheets

// Finds the rules that almost always hold between the rows of a CSV table, and the records that
// break them. Reads standard input if there's no FILE.
data Options {
  file: cli.FileOrDash?,
  ignore: List<Text>,            // leave this column out
  text: List<Text>,              // compare this column only for equality, as for zip codes
  missing: List<Text>,           // take this word as a missing value
  separator: sheets.Separator?,  // what's between cells, if the guess is wrong
}

Options is cli.Cli {
  file as "FILE"
  ignore as "--ignore COLUMN"
  text as "--text COLUMN"
  missing as "--missing WORD"
  separator as "--separator"
}

fn load(options: Options) -> sheets.Sheet {
  layout = sheets.Layout {
    separator: options.separator,
    missing: options.missing,
    ignored: options.ignore,
    as_text: options.text,
  }

  input = io.reader_or_stdin(options.file?.path())
  sheets.read(input.read_all(), layout)
}

// Prints the message on standard error, with any control characters escaped, and returns the code.
fn report_error(exit_code: u8, message: Str) -> u8 {
  io.report(exit_code, "hidden-rules: {system.unquoted_line(message)}")
}

fn main() -> u8 {
  options = cli.read<Options>("hidden-rules") catch e { return cli.report(e) }
  sheet = load(options) catch e {
    return match e {
      io.Error(cause) => report_error(2, "{cause}")
      csv.ParseError(cause) => report_error(1, "{cause}")
      sheets.Problem(:not_utf8) => report_error(1, "the table isn't UTF-8 text")
      sheets.Problem(:no_header) => report_error(1, "the table has no header row")
      sheets.Problem(:no_such_column(name)) => report_error(2, "no column is called \"{name}\"")
    }
  }

  output = report.describe_sheet(sheet)
  io.with_stdout(add => add(output)) catch e {
    return report_error(3, "the output is incomplete: {e.text()}")
  }

  0
}
