// Holding exams to their periods, with --pins.
import server/scenarios { CommandResult }
import ../main { run }
import ../samples { afternoon, files, morning, tuesday }
import ./sessions { split_and_shared }

test "a pinned exam gets its period or goes unplaced, and outranks a larger one" with scenarios {
  exams = "Law,180,Ada Bea Chen;Art,120,Ada;Music,150,Dev"
  given = files([morning, "2027-05-11,09:00,11:00"], "Hall,10,North;Gym,10,South", exams)
  pins = "Art,2027-05-10,09:00;Music,2027-05-11,09:00"
  result = run(given, "in --pins pins.csv --only unplaced", pins: pins)
  expect result.exit_code == 1 and result.stdout == """
    EXAMS THAT COULDN'T BE PLACED

    Law (3 students, 180 minutes)
      Mon 2027-05-10 09:00
        clashes with Art for Ada
      Tue 2027-05-11 09:00
        the period lasts only 120 minutes

    Music (1 student, 150 minutes)
      Mon 2027-05-10 09:00
        is pinned to another period
      Tue 2027-05-11 09:00
        the period lasts only 120 minutes

    """
}

test "spreading moves no pinned exam" with scenarios {
  given = files([morning, afternoon, tuesday], "Hall,9,N", "Law,60,Ada;Art,60,Ada")
  pins = "Art,2027-05-10,09:00;Law,2027-05-10,13:00"
  expect run(given, "in --pins pins.csv --csv", pins: pins).stdout == """
    student,exam,date,start,end,room
    Ada,Art,2027-05-10,09:00,10:00,Hall
    Ada,Law,2027-05-10,13:00,14:00,Hall

    """
}

test "a bad or missing file of pins prints no timetable" with scenarios {
  (file, message) = each(
    ("pins.csv", "pins.csv, line 2: exam Latin isn't in exams.csv"),
    ("in/pins.csv", "in/pins.csv: no such file or folder"),
  )
  expect run(split_and_shared(), "in --pins {file}", pins: "Latin,2027-05-10,09:00")
    == CommandResult { exit_code: 2, stderr: "timetable: {message}\n" }
}
