// Reading the five files, and the names in them.
import server/scenarios { CommandResult }
import ../main { folder, run, run_on }
import ../samples { afternoon, files, morning }
import ./sessions { split_and_shared }

test "bad input prints no timetable" with scenarios {
  expect run(files([morning], "A,1,N;A,2,N", "")) == CommandResult {
    exit_code: 2,
    stderr: "timetable: rooms.csv, line 3: room A is listed twice\n",
  }

  expect run(split_and_shared(), "nowhere") == CommandResult {
    exit_code: 2,
    stderr: "timetable: nowhere/periods.csv: no such file or folder\n",
  }
}

test "a misnamed extra_time.csv is refused, and not taken to mean that nobody has any"
    with scenarios {
  var disk = folder(split_and_shared())
  for edit file in disk { file.path = file.path.replace("extra_time", "extra-time") }
  expect run_on(disk) == CommandResult {
    exit_code: 2,
    stderr: "timetable: in/extra_time.csv: no such file or folder\n",
  }
}

test "a grant for a student with no enrollments is refused" with scenarios {
  expect run(files([morning], "Hall,10,North", "Law,120,Ada", "Adda,25")) == CommandResult {
    exit_code: 2,
    stderr: "timetable: extra_time.csv, line 2: student Adda isn't in enrollments.csv\n",
  }
}

test "times are on the 24-hour clock, so 1:00 is at night" with scenarios {
  given = files(["2027-05-10,1:00,3:00"], "Hall,4,North", "Law,120,Ada;Art,120,Chen Bea")
  expect run(given, "in --only rooms") == CommandResult {
    stdout: """
      ROOM LISTS

      Mon 2027-05-10 01:00, Hall (North), 3 of 4 seats
      Seat  Student  Exam  End
         1  Bea      Art   03:00
         2  Chen     Art   03:00
         3  Ada      Law   03:00

      """,
  }
}

test "quoted cells on one line are read, and so are Windows line endings" with scenarios {
  var given = files([morning], `"Hall, North",10,North`, "Law,120,Ada Bea")
  rows = ["student,percent,reason", `Ada,25,"reader, ""large"" print"`, `Bea,50,""""`, ""]
  given.extra_time = rows.join("\r\n")
  expect run(given, "in --only timetable") == CommandResult {
    stdout: """
      TIMETABLE
      Start                 End    Exam  Room         Seats  Notes
      Mon 2027-05-10 09:00  11:00  Law   Hall, North  2      extra time until 12:00

      """,
  }
}

fn line_break_refusal(file: Str, line: Int) -> CommandResult {
  CommandResult {
    exit_code: 2,
    stderr: "timetable: {file}, line {line}: "
      + "a cell runs over more than one line, so check its quote marks\n",
  }
}

test "ditto marks don't swallow a grant" with scenarios {
  periods = [morning, "2027-05-10,13:00,15:00"]
  var given = files(periods, "Hall,10,North", "Law,180,Ada Bea Chen;Art,120,Ada Bea")
  given.extra_time = "student,percent,reason\nChen,25,dyslexia\nBea,10,\"\nAda,50,\"\n"
  expect run(given) == line_break_refusal("extra_time.csv", line: 3)
}

test "ditto marks don't swallow an enrollment" with scenarios {
  var given = files([morning], "Hall,10,North", "Law,120,;Art,120,")
  given.enrollments = "student,exam,tutor\nAda,Law,Hill\nBea,Art,\"\nAda,Art,\"\n"
  expect run(given) == line_break_refusal("enrollments.csv", line: 3)
}

fn name_refusal(place: Str, column: Str, mark: Str) -> CommandResult {
  CommandResult {
    exit_code: 2,
    stderr: "timetable: {place}: {column} must be a name with a letter or digit, not \"{mark}\"\n",
  }
}

test "a ditto mark that a spreadsheet saved isn't taken for a student" with scenarios {
  var given = files([morning, afternoon], "Hall,100,Main", "Law,120,Ada;Art,120,")
  given.enrollments.add(`"""",Art`)
  expect run(given) == name_refusal("enrollments.csv, line 3", "student", `"`)
}

test "dittoed sites aren't taken for one site" with scenarios {
  rooms = "Hall,2,North;Gym,2,”;Lab,2,South;Studio,2,”"
  expect run(files([morning, afternoon], rooms, "Law,120,Ada Bea Cy"))
    == name_refusal("rooms.csv, line 3", "site", "”")
}

test "a character that can't be seen doesn't hide a clash" with scenarios {
  again = each("Ann\u{a0}Lee", "Ann  Lee", "Ann Lee\u{200b}", "\u{feff}Ann Lee")
  var given = files([morning], "Hall,9,N", "Math,60,;Art,60,")
  given.enrollments.add("Ann Lee,Math\n{again},Art\n")
  expect run(given, "in --only unplaced").stdout.contains("clashes with Math for Ann Lee\n")
}

test "a student is one person with either kind of i or apostrophe" with scenarios {
  given = files(
    [morning, afternoon],
    "Hall,100,Main",
    "Law,120,Işık İpek O'Neil;Art,120,IŞIK ipek O’Neil",
  )
  expect run(given, "in --only summary") == CommandResult {
    stdout: """
      SUMMARY
      Students                              3
      Exams placed                          2
      Exams not placed                      0
      Student days with two or more papers  3
        with two or more back to back       3
        with three or more back to back     0

      """,
  }

  names = run(given, "in --csv").stdout.lines()[1..].map(row => copy row.cut(',').0)
  expect Set.of(names).keys().join(" ") == "Işık O'Neil İpek"
}
