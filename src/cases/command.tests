// Runs the real main on a simulated machine. The other files here have its cases, by topic.
import server/scenarios { CommandResult, run_command, write_file }
import /src/main

pub fn with_files(files: [(Str, [u8])], scene: fn()) {
  scenarios.run(main.main, autostart: false, files: files, scene)
}

// Each file is a name and its text. One that's called fixes.csv has the corrections, and the others
// are the feeds.
pub fn expect_result(options: Str, files: [(Str, Str)], expected: CommandResult) {
  arguments =
    files.map(((name, _)) => if name == "fixes.csv" { "--corrections {name}" } else { "{name}" })
  with_files([], () => {
    for (name, text) in files { write_file(name, text) }
    expect run_command("{options} {arguments.join(" ")}") == expected
  })
}

pub fn expect_output(options: Str, files: [(Str, Str)], expected: Str) {
  expect_result(options, files, CommandResult { stdout: "{expected}\n" })
}

pub fn refusal(message: Str) -> CommandResult {
  CommandResult { exit_code: 2, stderr: "digest: {message}\n" }
}

// The corrections have to be refused, though they match nothing in the feed.
pub fn expect_refusal(format: Str, fixes: Str, message: Str) {
  feed = "title,venue,city,date\nLuna Vega,Trees,Dallas,2027-03-06"
  expect_result("--format {format}", [("band.csv", feed), ("fixes.csv", fixes)], refusal(message))
}
