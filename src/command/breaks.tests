// The break between a student's papers, which --break sets.
import server/scenarios { CommandResult }
import ../main { run }
import ../samples { files, morning }
import ./sessions { law_then_art, quarter_of_an_hour }

test "an exam is left out sooner than cut a break, of 30 minutes by default" with scenarios {
  expect run(quarter_of_an_hour(), "in --only unplaced") == CommandResult {
    exit_code: 1,
    stdout: """
      EXAMS THAT COULDN'T BE PLACED

      Art (2 students, 120 minutes)
        Mon 2027-05-10 09:00
          clashes with Law for Ada, Bea
          needs 2 seats, and the most that it can get at one site is 0
        Mon 2027-05-10 13:00
          leaves less than 30 minutes after Law for Ada

      """,
    stderr: "timetable: 1 exam couldn't be placed\n",
  }
}

test "exactly the break is enough, and it adds nothing to the end times" with scenarios {
  expect run(quarter_of_an_hour(), "in --only timetable --break {each(0, 15)}") == CommandResult {
    stdout: """
      TIMETABLE
      Start                 End    Exam  Room  Seats  Notes
      Mon 2027-05-10 09:00  12:00  Law   Hall  3      extra time until 12:45
      Mon 2027-05-10 13:00  15:00  Art   Hall  2      extra time until 15:30

      """,
  }
}

test "an exam can be too close to a later one, at any site" with scenarios {
  periods = ["2027-05-10,09:00,11:00", "2027-05-10,11:15,14:15"]
  given = files(periods, "Hall,10,North;Gym,10,South", "Law,180,Ada Bea Chen;Art,120,Ada Bea")
  result = run(given, "in --only unplaced --break 16")
  expect result.exit_code == 1 and result.stdout == """
    EXAMS THAT COULDN'T BE PLACED

    Art (2 students, 120 minutes)
      Mon 2027-05-10 09:00
        leaves less than 16 minutes before Law for Ada, Bea
      Mon 2027-05-10 11:15
        clashes with Law for Ada, Bea

    """
}

test "those who would overlap and those who are short of a break have a line each" with scenarios {
  exams = "Law,180,Ada Bea Chen Dev;Art,120,Ada Bea Chen"
  given = law_then_art("Hall,10,North;Gym,10,South", exams, "Ada,50;Bea,25")
  result = run(given, "in --only unplaced")
  expect result.exit_code == 1 and result.stdout == """
    EXAMS THAT COULDN'T BE PLACED

    Art (3 students, 120 minutes)
      Mon 2027-05-10 09:00
        clashes with Law for Ada, Bea, Chen
      Mon 2027-05-10 13:00
        overlaps Law through extra time for Ada
        leaves less than 30 minutes after Law for Bea

    """
}

test "other students may start in a room the minute that it's empty" with scenarios {
  given = files([morning, "2027-05-10,12:00,14:00"], "Hall,10,North", "Law,180,Ada;Art,120,Bea")
  expect run(given, "in --only timetable") == CommandResult {
    stdout: """
      TIMETABLE
      Start                 End    Exam  Room  Seats  Notes
      Mon 2027-05-10 09:00  12:00  Law   Hall  1
      Mon 2027-05-10 12:00  14:00  Art   Hall  1

      """,
  }
}

test "the break holds across midnight" with scenarios {
  periods = ["2027-05-10,21:00,24:00", "2027-05-11,00:00,02:00"]
  given = files(periods, "Hall,9,N", "Law,180,a b c d e f;Art,120,a b c d e")
  (minutes, figure) = each((1, "1 minute"), (1440, "1,440 minutes"))
  expect run(given, "in --break {minutes}").stdout
    .contains("00:00\n    leaves less than {figure} after Law for a, b, c and 2 more\n\n")
  expect run(given, "in --break 0").exit_code == 0
}

test "a break is a whole number of minutes from 0 to 1440" with scenarios {
  result = run(quarter_of_an_hour(), "in --break {each("-1", "1441", "1.5", "30m", "long")}")
  expect result.exit_code == 2 and result.stdout == "" and result.stderr.contains("--break")
}
