// Runs the real main on a simulated machine. The tests here are of the options, and the rest are in
// src/command, a file for each subject.
import server/scenarios { CommandResult, run_command }
import ./command/sessions { split_and_shared }

pub data File { path: Text, text: Text }

pub fn csv_file(path: Str, headings: Str, rows: Str) -> File {
  File { path, text: "{headings}\n{rows.replace(";", "\n")}" }
}

// A session's five files, in the folder "in".
pub fn folder(given: input.Files) -> List<File> {
  [
    File { path: "in/periods.csv", text: given.periods },
    File { path: "in/rooms.csv", text: given.rooms },
    File { path: "in/exams.csv", text: given.exams },
    File { path: "in/enrollments.csv", text: given.enrollments },
    File { path: "in/extra_time.csv", text: given.extra_time },
  ]
}

// Runs the command on a machine that has just these files.
pub fn run_on(disk: [File], arguments: Str = "in", effort: Int = 50) -> CommandResult {
  var result = CommandResult {}
  scenarios.run(
    main,
    autostart: false,
    files: disk.map(file => (file.path[..], file.text.bytes)),
    () => { result = run_command("{arguments} --effort {effort}") },
  )

  result
}

pub const csv_headings = "student,exam,date,start,end,room"

// `pins`, `kept` and `lent` are the rows of pins.csv, published.csv and lent.csv, with no headings.
// Semicolons or line breaks separate them.
pub fn run(
  given: input.Files,
  arguments: Str = "in",
  pins: Str = "",
  kept: Str = "",
  lent: Str = "",
  effort: Int = 50,
) -> CommandResult {
  beside = [
    csv_file("pins.csv", "exam,date,start", pins),
    csv_file("published.csv", csv_headings, kept),
    csv_file("lent.csv", "room,date,start", lent),
  ]
  run_on(folder(given) + beside, arguments, effort)
}

test "an option that takes a value is refused if it's given twice" with scenarios {
  (option, first, second) = each(
    ("--lent", "lent.csv", "more.csv"),
    ("--pins", "pins.csv", "more.csv"),
    ("--keep", "published.csv", "published.csv"),
    ("--hardest", "1", "2"),
    ("--break", "30", "0"),
    ("--effort", "1", "2"),
    ("--seed", "1", "1"),
  )
  arguments = "in {option} {first} --only timetable {option}{each(" ", "=")}{second}"
  result = run(split_and_shared(), arguments, lent: "Hall,2027-05-10,09:00")
  expect result.exit_code == 2 and result.stdout == ""
  expect result.stderr.contains("{option} was given twice")
}

test "--only may be repeated, and so may --csv, which takes no value" with scenarios {
  option = each("--only rooms", "--csv")
  expect run(split_and_shared(), "in {option} {option}") == run(split_and_shared(), "in {option}")
}

test "--csv with --only is a bad option" with scenarios {
  result = run(split_and_shared(), "in --csv --only timetable")
  expect result.exit_code == 2 and result.stdout == ""
  expect result.stderr.contains("--csv can't be used with --only")
}

test "--only changes without --keep is a bad option" with scenarios {
  result = run(split_and_shared(), "in --only summary --only changes")
  expect result.exit_code == 2 and result.stdout == ""
  expect result.stderr.contains("--only changes needs --keep")
}
