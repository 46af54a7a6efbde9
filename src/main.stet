// digest FEED...
//
// Reads the feeds and prints the result. No other module reaches a file or the terminal.
import cli
import io
import json
import system
import time { Date }
import ./audit
import ./calendar { Period }
import ./correction_file
import ./digest
import ./doubles
import ./feeds { Feed }
import ./report
import ./show_list
import ./survey { Survey }

// Merges concert listings into distinct shows. Each FEED is a CSV file with the columns title,
// venue, city and date.
data Options {
  feeds: Files,
  format: Format = :text,  // the digest, or a CSV row for each show, listing or likely double
  corrections: cli.File?,  // a CSV file of names to correct, with the columns kind, name and for
  from: Date?,             // the first night to count, as YYYY-MM-DD
  to: Date?,               // the last night to count
  crowded: Positive = 3,   // how many shows make a night crowded
  top: Positive = 5,       // how many busy nights and gaps the text lists for each city
} where not (from is some(first) and to is some(last) and first > last), "--from is after --to"

type Format = text | json | shows | listings | doubles
type Positive = Int where it >= 1

type Files = List<cli.File> where it.size > 0, "name at least one feed"

Options is cli.Cli { feeds as "FEED", format as "--format" }

const some_rows_bad: u8 = 1
const bad_input: u8 = 2
const output_lost: u8 = 3

// The run can't go on.
data Stop { exit_code: u8, message: Text }

fn read_text(file: cli.File) -> Text {
  io.read_text(file.path()) catch e { fail Stop { exit_code: bad_input, message: "{e}" } }
}

// A feed is named after its file. If two would get one name, all go by their whole paths.
fn read_feeds(files: [cli.File]) -> List<Feed> {
  for _, group in files.group_by(file => size_of(file)) { refuse_repeats(group) }
  is_clear = Set.of(files.map(file => stem_of(file.text()))).size == files.size
  files.map(file => Feed {
    name: if is_clear { stem_of(file.text()) } else { file.text() },
    text: read_text(file),
  })
}

// A file that can't be looked at is reported when it's read.
fn size_of(file: cli.File) -> Int? {
  (io.stat(file.path()) catch _ { none })?.size
}

fn stem_of(path: Str) -> Text {
  name = path.cut_last('/').1 else path
  if name.cut_last('.') is (stem, some(_)) and not stem.is_empty() { stem } else { name }
}

// A feed that's given twice would seem to add nothing of its own.
fn refuse_repeats(files: [cli.File]) {
  for at, file in files {
    for earlier in files[..at] {
      is_repeat = io.is_same_file(file.path(), earlier.path()) catch e {
        fail Stop { exit_code: bad_input, message: "{e}" }
      }

      if is_repeat {
        fail Stop { exit_code: bad_input, message: "{file.text()} is given twice" }
      }
    }
  }
}

fn output_of(found: Survey, options: Options) -> Text {
  period = Period { from: options.from, to: options.to }
  match options.format {
    :text => report.write(digest.of(found, period, options.crowded), options.top)
    :json => "{json.pretty(json.encode(digest.of(found, period, options.crowded)))}\n"
    :shows => show_list.write(calendar.entries_of(found.market.shows, period))
    :listings => audit.write(found.market, period)
    :doubles => doubles.write(found.market.shows, period)
  }
}

fn survey_of(options: Options) -> Survey {
  given = read_feeds(options.feeds)
  file = options.corrections else return survey.of(given)
  survey.of(given, correction_file.read(read_text(file)))
}

fn run(options: Options) -> u8 {
  found = survey_of(options) catch failure {
    message = match failure {
      feeds.Unreadable(e) => "{e.feed}: {e.message}"
      correction_file.Invalid(e) =>
        e.describe(options.corrections?.text() else panic("it's from a file"))
      Stop(stop) => fail stop
    }

    fail Stop { exit_code: bad_input, message }
  }

  for problem in found.problems {
    action = if problem.is_skipped { "skipped the row" } else { "ignored a cell" }
    complain("{problem.feed}, line {problem.line}: {action}: {problem.message}")
  }

  output = output_of(found, options)
  io.with_stdout(add => add(output)) catch e {
    fail Stop { exit_code: output_lost, message: "the output is incomplete: {e.text()}" }
  }

  if found.problems.is_empty() { 0 } else { some_rows_bad }
}

fn complain(message: Str) { Log.line("digest: {system.unquoted_line(message)}") }

pub fn main() -> u8 {
  options = cli.read<Options>("digest") catch e { return cli.report(e) }
  run(options) catch stop {
    complain(stop.message)
    stop.exit_code
  }
}
