// These tests run the real main on a simulated machine.
import random
import server/scenarios { CommandResult, run_command }
import ./command/sessions { awkward_names, law_then_art, quarter_of_an_hour, split_and_shared }
import ./samples { afternoon, evening, files, morning, tuesday }

pub data File { path: Text, text: Text }

pub fn csv_file(path: Str, headings: Str, rows: Str) -> File {
  File { path, text: "{headings}\n{rows.replace(";", "\n")}" }
}

// A session's five files, in the folder "in".
pub fn folder(given: input.Files) -> List<File> {
  [
    File { path: "in/periods.csv", text: given.periods },
    File { path: "in/rooms.csv", text: given.rooms },
    File { path: "in/exams.csv", text: given.exams },
    File { path: "in/enrollments.csv", text: given.enrollments },
    File { path: "in/extra_time.csv", text: given.extra_time },
  ]
}

// Runs the command on a machine that has just these files.
pub fn run_on(disk: [File], arguments: Str = "in", effort: Int = 50) -> CommandResult {
  var result = CommandResult {}
  scenarios.run(
    main,
    autostart: false,
    files: disk.map(file => (file.path[..], file.text.bytes)),
    () => { result = run_command("{arguments} --effort {effort}") },
  )

  result
}

pub const csv_headings = "student,exam,date,start,end,room"

// `pins`, `kept` and `lent` are the rows of pins.csv, published.csv and lent.csv, with no headings.
// Semicolons or line breaks separate them.
pub fn run(
  given: input.Files,
  arguments: Str = "in",
  pins: Str = "",
  kept: Str = "",
  lent: Str = "",
  effort: Int = 50,
) -> CommandResult {
  beside = [
    csv_file("pins.csv", "exam,date,start", pins),
    csv_file("published.csv", csv_headings, kept),
    csv_file("lent.csv", "room,date,start", lent),
  ]
  run_on(folder(given) + beside, arguments, effort)
}

test "the timetable shows splits, shared rooms and extra time" with scenarios {
  expect run(split_and_shared(), "in --only timetable") == CommandResult {
    stdout: """
      TIMETABLE
      Start                 End    Exam  Room   Seats   Notes
      Mon 2027-05-10 09:00  10:00  Art   Gym    1       shared room
      Mon 2027-05-10 09:00  10:00  Law   Gym    1       shared room
      Mon 2027-05-10 09:00  12:00  Math  Hall   3 of 4  extra time until 12:45
      Mon 2027-05-10 09:00  12:00  Math  Annex  1 of 4

      """,
  }
}

test "room lists give each student a seat and their own end" with scenarios {
  expect run(split_and_shared(), "in --only rooms").stdout == """
    ROOM LISTS

    Mon 2027-05-10 09:00, Hall (N), 3 of 3 seats
    Seat  Student  Exam  End
       1  ann      Math  12:00
       2  bo       Math  12:00
       3  di       Math  12:45 (+25%)

    Mon 2027-05-10 09:00, Annex (N), 1 of 1 seat
    Seat  Student  Exam  End
       1  cy       Math  12:00

    Mon 2027-05-10 09:00, Gym (S), 2 of 2 seats
    Seat  Student  Exam  End
       1  ed       Art   10:00
       2  flo      Law   10:00

    """
}

test "the summary and the hardest days" with scenarios {
  periods = [morning, "2027-05-10,13:00,14:00"]
  given = files(periods, "Hall,3,N", "Math,120,ann bo cy;Art,60,ann bo;Latin,60,", "bo,25")
  expect run(given, "in --only hardest --only summary --hardest 1").stdout == """
    SUMMARY
    Students                              3
    Exams placed                          2
    Exams not placed                      0
    Student days with two or more papers  2
      with two or more back to back       2
      with three or more back to back     0
    Left out because nobody is enrolled: Latin

    STUDENTS WITH THE HARDEST DAYS
    Student  Day             Papers  In a row  Minutes  Exams
    bo       Mon 2027-05-10       2         2      225  09:00 Math, 13:00 Art

    """
}

test "an empty session has every section" with scenarios {
  result = run(files([], "", ""))
  expect result.exit_code == 0 and result.stdout.split_text("\n\n").size == 5
}

test "extra time can run past midnight" with scenarios {
  given = files(["2027-05-10,21:00,23:00"], "Hall,3,N", "Stars,120,ann", "ann,75")
  expect run(given).stdout.contains("extra time until 00:30+1d\n")
}

test "an exam that can't be placed is listed with what blocks each period" with scenarios {
  exams = "Math,180,a b c d e f;Law,120,a b c d e"
  result = run(files([morning, "2027-05-10,13:00,14:00"], "Hall,6,N;Den,1,S", exams, "b,50"))
  expect result.exit_code == 1 and result.stderr == "timetable: 1 exam couldn't be placed\n"
  expect result.stdout.contains("""
    EXAMS THAT COULDN'T BE PLACED

    Law (5 students, 120 minutes)
      Mon 2027-05-10 09:00
        clashes with Math for b, a, c and 2 more
        needs 5 seats, and the most that it can get at one site is 1
      Mon 2027-05-10 13:00
        the period lasts only 60 minutes
        overlaps Math through extra time for b
        needs 5 seats, and the most that it can get at one site is 1


    """)
}

test "extra time isn't blamed when an exam is just too long" with scenarios {
  periods = ["2027-05-10,9:00,10:00", "2027-05-10,10:00,13:00"]
  expect run(files(periods, "Hall,2,N", "Math,180,a b;Law,120,a")).stdout.contains("""
      Mon 2027-05-10 09:00
        the period lasts only 60 minutes
        would run into Math for a
        it would run into later exams in the free rooms
      Mon 2027-05-10 10:00

    """)
}

test "extra time that would keep a room too long is blamed" with scenarios {
  periods = ["2027-05-10,9:00,10:00", "2027-05-10,10:00,13:00"]
  expect run(files(periods, "Hall,2,N", "Math,180,a b;Law,60,c", "c,1")).stdout
    .contains("09:00\n    its extra time would run into later exams in the free rooms\n  Mon")
}

test "an exam is left out sooner than cut a break, of 30 minutes by default" with scenarios {
  expect run(quarter_of_an_hour(), "in --only unplaced") == CommandResult {
    exit_code: 1,
    stdout: """
      EXAMS THAT COULDN'T BE PLACED

      Art (2 students, 120 minutes)
        Mon 2027-05-10 09:00
          clashes with Law for Ada, Bea
          needs 2 seats, and the most that it can get at one site is 0
        Mon 2027-05-10 13:00
          leaves less than 30 minutes after Law for Ada

      """,
    stderr: "timetable: 1 exam couldn't be placed\n",
  }
}

test "exactly the break is enough, and it adds nothing to the end times" with scenarios {
  expect run(quarter_of_an_hour(), "in --only timetable --break {each(0, 15)}") == CommandResult {
    stdout: """
      TIMETABLE
      Start                 End    Exam  Room  Seats  Notes
      Mon 2027-05-10 09:00  12:00  Law   Hall  3      extra time until 12:45
      Mon 2027-05-10 13:00  15:00  Art   Hall  2      extra time until 15:30

      """,
  }
}

test "an exam can be too close to a later one, at any site" with scenarios {
  periods = ["2027-05-10,09:00,11:00", "2027-05-10,11:15,14:15"]
  given = files(periods, "Hall,10,North;Gym,10,South", "Law,180,Ada Bea Chen;Art,120,Ada Bea")
  result = run(given, "in --only unplaced --break 16")
  expect result.exit_code == 1 and result.stdout == """
    EXAMS THAT COULDN'T BE PLACED

    Art (2 students, 120 minutes)
      Mon 2027-05-10 09:00
        leaves less than 16 minutes before Law for Ada, Bea
      Mon 2027-05-10 11:15
        clashes with Law for Ada, Bea

    """
}

test "those who would overlap and those who are short of a break have a line each" with scenarios {
  exams = "Law,180,Ada Bea Chen Dev;Art,120,Ada Bea Chen"
  given = law_then_art("Hall,10,North;Gym,10,South", exams, "Ada,50;Bea,25")
  result = run(given, "in --only unplaced")
  expect result.exit_code == 1 and result.stdout == """
    EXAMS THAT COULDN'T BE PLACED

    Art (3 students, 120 minutes)
      Mon 2027-05-10 09:00
        clashes with Law for Ada, Bea, Chen
      Mon 2027-05-10 13:00
        overlaps Law through extra time for Ada
        leaves less than 30 minutes after Law for Bea

    """
}

test "other students may start in a room the minute that it's empty" with scenarios {
  given = files([morning, "2027-05-10,12:00,14:00"], "Hall,10,North", "Law,180,Ada;Art,120,Bea")
  expect run(given, "in --only timetable") == CommandResult {
    stdout: """
      TIMETABLE
      Start                 End    Exam  Room  Seats  Notes
      Mon 2027-05-10 09:00  12:00  Law   Hall  1
      Mon 2027-05-10 12:00  14:00  Art   Hall  1

      """,
  }
}

test "the break holds across midnight" with scenarios {
  periods = ["2027-05-10,21:00,24:00", "2027-05-11,00:00,02:00"]
  given = files(periods, "Hall,9,N", "Law,180,a b c d e f;Art,120,a b c d e")
  (minutes, figure) = each((1, "1 minute"), (1440, "1,440 minutes"))
  expect run(given, "in --break {minutes}").stdout
    .contains("00:00\n    leaves less than {figure} after Law for a, b, c and 2 more\n\n")
  expect run(given, "in --break 0").exit_code == 0
}

test "a break is a whole number of minutes from 0 to 1440" with scenarios {
  result = run(quarter_of_an_hour(), "in --break {each("-1", "1441", "1.5", "30m", "long")}")
  expect result.exit_code == 2 and result.stdout == "" and result.stderr.contains("--break")
}

test "a character that can't be seen doesn't hide a clash" with scenarios {
  again = each("Ann\u{a0}Lee", "Ann  Lee", "Ann Lee\u{200b}", "\u{feff}Ann Lee")
  var given = files([morning], "Hall,9,N", "Math,60,;Art,60,")
  given.enrollments.add("Ann Lee,Math\n{again},Art\n")
  expect run(given, "in --only unplaced").stdout.contains("clashes with Math for Ann Lee\n")
}

test "an exam that's too big for any site" with scenarios {
  result = run(files([afternoon], "Hall,2,N;Gym,1,S", "Math,60,a b c"))
  expect result.stdout.contains("13:00\n    needs 3 seats, and the largest site has 2\n\n")
}

test "bad input prints no timetable" with scenarios {
  expect run(files([morning], "A,1,N;A,2,N", "")) == CommandResult {
    exit_code: 2,
    stderr: "timetable: rooms.csv, line 3: room A is listed twice\n",
  }

  expect run(split_and_shared(), "nowhere") == CommandResult {
    exit_code: 2,
    stderr: "timetable: nowhere/periods.csv: no such file or folder\n",
  }
}

fn refusal(file: Str, line: Int) -> CommandResult {
  CommandResult {
    exit_code: 2,
    stderr: "timetable: {file}, line {line}: "
      + "a cell runs over more than one line, so check its quote marks\n",
  }
}

test "ditto marks don't swallow a grant" with scenarios {
  periods = [morning, "2027-05-10,13:00,15:00"]
  var given = files(periods, "Hall,10,North", "Law,180,Ada Bea Chen;Art,120,Ada Bea")
  given.extra_time = "student,percent,reason\nChen,25,dyslexia\nBea,10,\"\nAda,50,\"\n"
  expect run(given) == refusal("extra_time.csv", line: 3)
}

test "ditto marks don't swallow an enrollment" with scenarios {
  var given = files([morning], "Hall,10,North", "Law,120,;Art,120,")
  given.enrollments = "student,exam,tutor\nAda,Law,Hill\nBea,Art,\"\nAda,Art,\"\n"
  expect run(given) == refusal("enrollments.csv", line: 3)
}

test "quoted cells on one line are read, and so are Windows line endings" with scenarios {
  var given = files([morning], `"Hall, North",10,North`, "Law,120,Ada Bea")
  rows = ["student,percent,reason", `Ada,25,"reader, ""large"" print"`, `Bea,50,""""`, ""]
  given.extra_time = rows.join("\r\n")
  expect run(given, "in --only timetable") == CommandResult {
    stdout: """
      TIMETABLE
      Start                 End    Exam  Room         Seats  Notes
      Mon 2027-05-10 09:00  11:00  Law   Hall, North  2      extra time until 12:00

      """,
  }
}

test "a misnamed extra_time.csv is refused, and not taken to mean that nobody has any"
    with scenarios {
  var disk = folder(split_and_shared())
  for edit file in disk { file.path = file.path.replace("extra_time", "extra-time") }
  expect run_on(disk) == CommandResult {
    exit_code: 2,
    stderr: "timetable: in/extra_time.csv: no such file or folder\n",
  }
}

test "--csv has a row for each paper, by student and then time" with scenarios {
  periods = [morning, "2027-05-10,21:30,23:30"]
  given = files(periods, `"Hall, North",10,North`, "Law,180,Chen Bea Ada;Art,120,Bea Ada", "Bea,50")
  expect run(given, "in --csv") == CommandResult {
    stdout: """
      student,exam,date,start,end,room
      Ada,Law,2027-05-10,09:00,12:00,"Hall, North"
      Ada,Art,2027-05-10,21:30,23:30,"Hall, North"
      Bea,Law,2027-05-10,09:00,13:30,"Hall, North"
      Bea,Art,2027-05-10,21:30,00:30+1d,"Hall, North"
      Chen,Law,2027-05-10,09:00,12:00,"Hall, North"

      """,
  }
}

test "--csv quotes only commas and quote marks, and keeps the exit code" with scenarios {
  expect run(awkward_names(), "in --csv") == CommandResult {
    exit_code: 1,
    stdout: "student,exam,date,start,end,room\n"
      + `"Lee, Bo","Law, ""old""",2027-05-10,09:00,10:00,=Hall 'A' #1`
      + "\n",
    stderr: "timetable: 1 exam couldn't be placed\n",
  }
}

test "--csv with --only is a bad option" with scenarios {
  result = run(split_and_shared(), "in --csv --only timetable")
  expect result.exit_code == 2 and result.stdout == ""
  expect result.stderr.contains("--csv can't be used with --only")
}

test "--only changes without --keep is a bad option" with scenarios {
  result = run(split_and_shared(), "in --only summary --only changes")
  expect result.exit_code == 2 and result.stdout == ""
  expect result.stderr.contains("--only changes needs --keep")
}

test "an option that takes a value is refused if it's given twice" with scenarios {
  (option, first, second) = each(
    ("--lent", "lent.csv", "more.csv"),
    ("--pins", "pins.csv", "more.csv"),
    ("--keep", "published.csv", "published.csv"),
    ("--hardest", "1", "2"),
    ("--break", "30", "0"),
    ("--effort", "1", "2"),
    ("--seed", "1", "1"),
  )
  arguments = "in {option} {first} --only timetable {option}{each(" ", "=")}{second}"
  result = run(split_and_shared(), arguments, lent: "Hall,2027-05-10,09:00")
  expect result.exit_code == 2 and result.stdout == ""
  expect result.stderr.contains("{option} was given twice")
}

test "--only may be repeated, and so may --csv, which takes no value" with scenarios {
  option = each("--only rooms", "--csv")
  expect run(split_and_shared(), "in {option} {option}") == run(split_and_shared(), "in {option}")
}

fn three_a_day(days: Size) -> List<Text> {
  List.filled_by(days, at => 10 + at).flat_map(day => {
    ["09:00,12:00", "13:00,16:00", "16:30,18:30"].map(times => "2027-05-{day},{times}")
  })
}

fn no_name(place: Str, column: Str, mark: Str) -> CommandResult {
  CommandResult {
    exit_code: 2,
    stderr: "timetable: {place}: {column} must be a name with a letter or digit, not \"{mark}\"\n",
  }
}

test "a ditto mark that a spreadsheet saved isn't taken for a student" with scenarios {
  var given = files([morning, afternoon], "Hall,100,Main", "Law,120,Ada;Art,120,")
  given.enrollments.add(`"""",Art`)
  expect run(given) == no_name("enrollments.csv, line 3", "student", `"`)
}

test "dittoed sites aren't taken for one site" with scenarios {
  rooms = "Hall,2,North;Gym,2,”;Lab,2,South;Studio,2,”"
  expect run(files([morning, afternoon], rooms, "Law,120,Ada Bea Cy"))
    == no_name("rooms.csv, line 3", "site", "”")
}

test "a student is one person with either kind of i or apostrophe" with scenarios {
  given = files(
    [morning, afternoon],
    "Hall,100,Main",
    "Law,120,Işık İpek O'Neil;Art,120,IŞIK ipek O’Neil",
  )
  expect run(given, "in --only summary") == CommandResult {
    stdout: """
      SUMMARY
      Students                              3
      Exams placed                          2
      Exams not placed                      0
      Student days with two or more papers  3
        with two or more back to back       3
        with three or more back to back     0

      """,
  }

  names = run(given, "in --csv").stdout.lines()[1..].map(row => copy row.cut(',').0)
  expect Set.of(names).keys().join(" ") == "Işık O'Neil İpek"
}

// Ada's extra time keeps Art from the evening while Law is in the afternoon, and Law is too long
// for the evening. So the two have to move at once, to different periods.
test "nobody sits two papers back to back if both can move to spare them" with scenarios {
  exams = each("Art,120,Ada Bea;Law,180,Ada Bea", "Law,180,Bea Ada;Art,120,Bea Ada")
  given = files(three_a_day(days: 1), "Hall,100,Main", exams, "Ada,25")
  expect run(given, "in --only timetable --seed {each(1..=3)}", effort: 2000) == CommandResult {
    stdout: """
      TIMETABLE
      Start                 End    Exam  Room  Seats  Notes
      Mon 2027-05-10 09:00  12:00  Law   Hall  2      extra time until 12:45
      Mon 2027-05-10 16:30  18:30  Art   Hall  2      extra time until 19:00

      """,
  }
}

test "ten exams in five days are never back to back, in any order of rows" with scenarios {
  var exams = List.filled_by(10, at => "E{at},{120 + at % 2 * 60},Ada Bea Cy")
  shuffle = each(0..6)
  var rng = random.new(shuffle)
  if shuffle > 0 { rng.shuffle(edit exams) }
  given = files(three_a_day(days: 5), "Hall,100,Main", exams.join(";"), "Ada,25")
  expect run(given, "in --only summary", effort: 2000) == CommandResult {
    stdout: """
      SUMMARY
      Students                               3
      Exams placed                          10
      Exams not placed                       0
      Student days with two or more papers  15
        with two or more back to back        0
        with three or more back to back      0

      """,
  }
}

test "the whole report" with scenarios {
  rooms = "Hall,3,North;Annex,1,North;Gym,2,South"
  var given = files([morning], rooms, "Law,90,Ada Bea Chen Dev;Latin,60,", "Bea,25")
  given.enrollments.add(" ada ,LAW\n")
  expect run(given, effort: 2000) == CommandResult {
    stdout: """
      SUMMARY
      Students                              4
      Exams placed                          1
      Exams not placed                      0
      Student days with two or more papers  0
        with two or more back to back       0
        with three or more back to back     0
      Left out because nobody is enrolled: Latin

      EXAMS THAT COULDN'T BE PLACED
      None.

      TIMETABLE
      Start                 End    Exam  Room   Seats   Notes
      Mon 2027-05-10 09:00  10:30  Law   Hall   3 of 4  extra time until 10:53
      Mon 2027-05-10 09:00  10:30  Law   Annex  1 of 4

      STUDENTS WITH THE HARDEST DAYS
      Nobody has more than one paper in a day.

      ROOM LISTS

      Mon 2027-05-10 09:00, Hall (North), 3 of 3 seats
      Seat  Student  Exam  End
         1  Ada      Law   10:30
         2  Bea      Law   10:53 (+25%)
         3  Chen     Law   10:30

      Mon 2027-05-10 09:00, Annex (North), 1 of 1 seat
      Seat  Student  Exam  End
         1  Dev      Law   10:30

      """,
  }
}

test "--hardest lists that many students, from the hardest day down" with scenarios {
  exams = "Law,120,Ada Bea Chen;Art,60,Bea Chen;Music,180,Ada Chen"
  given = files([morning, afternoon, evening], "Hall,10,North", exams)
  pins = "Law,2027-05-10,09:00;Art,2027-05-10,13:00;Music,2027-05-10,17:00"
  expect run(given, "in --pins pins.csv --only hardest --hardest 2", pins: pins) == CommandResult {
    stdout: """
      STUDENTS WITH THE HARDEST DAYS
      Student  Day             Papers  In a row  Minutes  Exams
      Chen     Mon 2027-05-10       3         3      360  09:00 Law, 13:00 Art, 17:00 Music
      Bea      Mon 2027-05-10       2         2      180  09:00 Law, 13:00 Art

      """,
  }
}

test "times are on the 24-hour clock, so 1:00 is at night" with scenarios {
  given = files(["2027-05-10,1:00,3:00"], "Hall,4,North", "Law,120,Ada;Art,120,Chen Bea")
  expect run(given, "in --only rooms") == CommandResult {
    stdout: """
      ROOM LISTS

      Mon 2027-05-10 01:00, Hall (North), 3 of 4 seats
      Seat  Student  Exam  End
         1  Bea      Art   03:00
         2  Chen     Art   03:00
         3  Ada      Law   03:00

      """,
  }
}

test "an exam goes unplaced sooner than be split between sites" with scenarios {
  given = files([morning], "Hall,2,North;Gym,2,South", "Law,120,Ada Bea Chen")
  expect run(given, "in --only unplaced") == CommandResult {
    exit_code: 1,
    stdout: """
      EXAMS THAT COULDN'T BE PLACED

      Law (3 students, 120 minutes)
        Mon 2027-05-10 09:00
          needs 3 seats, and the largest site has 2

      """,
    stderr: "timetable: 1 exam couldn't be placed\n",
  }
}

test "a grant for a student with no enrollments is refused" with scenarios {
  expect run(files([morning], "Hall,10,North", "Law,120,Ada", "Adda,25")) == CommandResult {
    exit_code: 2,
    stderr: "timetable: extra_time.csv, line 2: student Adda isn't in enrollments.csv\n",
  }
}
