// label-check RECORDS [BOTTLING...]
//
// Exits with 0 if every bottling passes, 1 if any has a refused claim or a gap, 2 if the check
// couldn't be made, and 3 if output was lost.
import cli
import io
import json
import scan
import system
import ./labels { Books }
import ./records
import ./report

// Checks whisky labels against warehouse records.
data Options {
  file: cli.File,         // the records, in JSON
  bottlings: List<Text>,  // the bottlings to check, or all of them if none is named
}

Options is cli.Cli { file as "RECORDS", bottlings as "BOTTLING" }

// Each holds the message for the user.
type Failure = bad_input(Text) | write_failed(Text)

fn open_books(file: cli.File) -> Books {
  source = io.read_text(file.path()) catch e { fail Failure.bad_input("{e}") }
  supplied = records.parse(source) catch e { fail Failure.bad_input(error_text(e, source)) }
  Books(supplied) catch mistake { fail Failure.bad_input("{mistake}") }
}

// An error's own text is meant for a log, and hides the names that the clerk gave.
fn error_text(e: json.Error, source: Str) -> Text {
  var parts = List<Text>()
  if e.offset is some(offset) { parts.push("line {scan.position(source, offset).line}") }
  if not e.path.is_empty() { parts.push(json.quote(e.path)) }
  parts.push("{e.reason}")
  parts.join(": ")
}

// Returns whether every bottling passed.
fn run(options: Options) -> Bool {
  books = open_books(options.file)
  names = if options.bottlings.is_empty() { books.bottling_names() } else { options.bottlings }

  // With nothing to check, an exit code of 0 would read as an approval.
  if names.is_empty() { fail Failure.bad_input("the records have no bottlings") }

  known = Set.of(books.bottling_names())
  if names.first_where(name => not known.has(name)) is some(name) {
    fail Failure.bad_input("no bottling is named {json.quote(name)}")
  }

  // Reports are printed one at a time, since a vat that's never emptied makes each of them long.
  var is_accepted = true
  io.with_stdout(
    add => for at, name in names {
      review = books.review(name) else panic("every name was found above")
      if at > 0 { add("\n") }
      add(report.text(review))
      is_accepted = is_accepted and review.is_accepted()
    }
  ) catch e {
    fail Failure.write_failed("the output is incomplete: {e.text()}")
  }

  is_accepted
}

fn report_error(exit_code: u8, message: Str) -> u8 {
  io.report(exit_code, "label-check: {system.unquoted_line(message)}")
}

fn main() -> u8 {
  options = cli.read<Options>("label-check") catch e { return cli.report(e) }
  is_accepted = run(options) catch failure {
    return match failure {
      :bad_input(message) => report_error(2, message)
      :write_failed(message) => report_error(3, message)
    }
  }

  if is_accepted { 0 } else { 1 }
}
