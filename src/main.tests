// Runs the real main, and the real C code, on a simulated machine. The tests in commands/ use these
// helpers, and the ones here are about the command line and the exit codes.
import csv
import server/scenarios { CommandResult, read_file, run_command, start_command }
import ./commands/clients { SampleClient, workshop }

// Runs a scene with the client's two files, and no closed.json.
pub fn with_client(sample: SampleClient, scene: fn()) {
  scenarios.run(
    main,
    autostart: false,
    files: [("c/assets.csv", sample.assets), ("c/events.csv", sample.events)],
    scene,
  )
}

pub fn with_adopted(sample: SampleClient, scene: fn()) {
  with_client(sample, () => {
    expect output(sample.adopt())
      == "Closed through {sample.through} with the old module's figures.\n"
    scene()
  })
}

// What standard error has, for a journal with this first open period.
pub fn warning(open: Str?) -> Text {
  last_day = open else return ""
  "handover: the period ending {last_day} is still open, so this journal may change: "
    + "close before posting\n"
}

// Returns what a command prints, which has to succeed, with no warning but about `open`.
pub fn output(command: Str, open: Str? = none) -> Text {
  result = run_command(command)
  expect (result.exit_code, result.stderr) == (0, warning(open))
  result.stdout
}

// Returns a report's CSV lines without the headings, and with spaces between their cells.
pub fn report(command: Str, open: Str? = none) -> List<Text> {
  csv.rows(output("{command} --csv", open), ',')[1..].map(cells => cells.join(" "))
}

pub fn refused(message: Str) -> CommandResult {
  CommandResult { exit_code: 1, stderr: "handover: {message}\n" }
}

pub fn already_posted(last_day: Str) -> CommandResult {
  refused("the periods through {last_day} are already posted, so start after that")
}

test "a value that doesn't fit its option is a wrong command line" with scenarios {
  (option, good, bad) = each(
    ("--periods", "yearly", "weekly"),
    ("--through", "2019-12-31", "2019-02-30"),
    ("--year-end", "12-31", "02-30"),
    ("--year-end", "12-31", "2019-12-31"),
  )
  with_client(workshop, () => {
    result = run_command(workshop.adopt().replace("{option} {good}", "{option} {bad}"))
    expect (result.exit_code, result.stdout) == (2, "")
    expect result.stderr.starts_with("handover: {option}")
    expect result.stderr.contains("a month and a day, such as 06-30") == (option == "--year-end")
    expect read_file("c/closed.json") is none
  })
}

test "a close whose output is lost exits with 3, and stands" with scenarios {
  with_adopted(workshop, () => {
    process = start_command("close c --through 2020-12-31 --accept", has_piped_output: true)
    process.close_output()
    expect process.wait_for_exit(10s) == 3
    expect report("schedule c --asset lathe")[2].starts_with("lathe FY2020 closed ")
  })
}
