// The sections of the report, and the rows of --csv.
import server/scenarios { CommandResult }
import ../main { run }
import ../samples { afternoon, evening, files, morning }
import ./sessions { awkward_names, split_and_shared }

test "the whole report" with scenarios {
  rooms = "Hall,3,North;Annex,1,North;Gym,2,South"
  var given = files([morning], rooms, "Law,90,Ada Bea Chen Dev;Latin,60,", "Bea,25")
  given.enrollments.add(" ada ,LAW\n")
  expect run(given, effort: 2000) == CommandResult {
    stdout: """
      SUMMARY
      Students                              4
      Exams placed                          1
      Exams not placed                      0
      Student days with two or more papers  0
        with two or more back to back       0
        with three or more back to back     0
      Left out because nobody is enrolled: Latin

      EXAMS THAT COULDN'T BE PLACED
      None.

      TIMETABLE
      Start                 End    Exam  Room   Seats   Notes
      Mon 2027-05-10 09:00  10:30  Law   Hall   3 of 4  extra time until 10:53
      Mon 2027-05-10 09:00  10:30  Law   Annex  1 of 4

      STUDENTS WITH THE HARDEST DAYS
      Nobody has more than one paper in a day.

      ROOM LISTS

      Mon 2027-05-10 09:00, Hall (North), 3 of 3 seats
      Seat  Student  Exam  End
         1  Ada      Law   10:30
         2  Bea      Law   10:53 (+25%)
         3  Chen     Law   10:30

      Mon 2027-05-10 09:00, Annex (North), 1 of 1 seat
      Seat  Student  Exam  End
         1  Dev      Law   10:30

      """,
  }
}

test "an empty session has every section" with scenarios {
  result = run(files([], "", ""))
  expect result.exit_code == 0 and result.stdout.split_text("\n\n").size == 5
}

test "the timetable shows splits, shared rooms and extra time" with scenarios {
  expect run(split_and_shared(), "in --only timetable") == CommandResult {
    stdout: """
      TIMETABLE
      Start                 End    Exam  Room   Seats   Notes
      Mon 2027-05-10 09:00  10:00  Art   Gym    1       shared room
      Mon 2027-05-10 09:00  10:00  Law   Gym    1       shared room
      Mon 2027-05-10 09:00  12:00  Math  Hall   3 of 4  extra time until 12:45
      Mon 2027-05-10 09:00  12:00  Math  Annex  1 of 4

      """,
  }
}

test "extra time can run past midnight" with scenarios {
  given = files(["2027-05-10,21:00,23:00"], "Hall,3,N", "Stars,120,ann", "ann,75")
  expect run(given).stdout.contains("extra time until 00:30+1d\n")
}

test "room lists give each student a seat and their own end" with scenarios {
  expect run(split_and_shared(), "in --only rooms").stdout == """
    ROOM LISTS

    Mon 2027-05-10 09:00, Hall (N), 3 of 3 seats
    Seat  Student  Exam  End
       1  ann      Math  12:00
       2  bo       Math  12:00
       3  di       Math  12:45 (+25%)

    Mon 2027-05-10 09:00, Annex (N), 1 of 1 seat
    Seat  Student  Exam  End
       1  cy       Math  12:00

    Mon 2027-05-10 09:00, Gym (S), 2 of 2 seats
    Seat  Student  Exam  End
       1  ed       Art   10:00
       2  flo      Law   10:00

    """
}

test "the summary and the hardest days" with scenarios {
  periods = [morning, "2027-05-10,13:00,14:00"]
  given = files(periods, "Hall,3,N", "Math,120,ann bo cy;Art,60,ann bo;Latin,60,", "bo,25")
  expect run(given, "in --only hardest --only summary --hardest 1").stdout == """
    SUMMARY
    Students                              3
    Exams placed                          2
    Exams not placed                      0
    Student days with two or more papers  2
      with two or more back to back       2
      with three or more back to back     0
    Left out because nobody is enrolled: Latin

    STUDENTS WITH THE HARDEST DAYS
    Student  Day             Papers  In a row  Minutes  Exams
    bo       Mon 2027-05-10       2         2      225  09:00 Math, 13:00 Art

    """
}

test "--hardest lists that many students, from the hardest day down" with scenarios {
  exams = "Law,120,Ada Bea Chen;Art,60,Bea Chen;Music,180,Ada Chen"
  given = files([morning, afternoon, evening], "Hall,10,North", exams)
  pins = "Law,2027-05-10,09:00;Art,2027-05-10,13:00;Music,2027-05-10,17:00"
  expect run(given, "in --pins pins.csv --only hardest --hardest 2", pins: pins) == CommandResult {
    stdout: """
      STUDENTS WITH THE HARDEST DAYS
      Student  Day             Papers  In a row  Minutes  Exams
      Chen     Mon 2027-05-10       3         3      360  09:00 Law, 13:00 Art, 17:00 Music
      Bea      Mon 2027-05-10       2         2      180  09:00 Law, 13:00 Art

      """,
  }
}

test "--csv has a row for each paper, by student and then time" with scenarios {
  periods = [morning, "2027-05-10,21:30,23:30"]
  given = files(periods, `"Hall, North",10,North`, "Law,180,Chen Bea Ada;Art,120,Bea Ada", "Bea,50")
  expect run(given, "in --csv") == CommandResult {
    stdout: """
      student,exam,date,start,end,room
      Ada,Law,2027-05-10,09:00,12:00,"Hall, North"
      Ada,Art,2027-05-10,21:30,23:30,"Hall, North"
      Bea,Law,2027-05-10,09:00,13:30,"Hall, North"
      Bea,Art,2027-05-10,21:30,00:30+1d,"Hall, North"
      Chen,Law,2027-05-10,09:00,12:00,"Hall, North"

      """,
  }
}

test "--csv quotes only commas and quote marks, and keeps the exit code" with scenarios {
  expect run(awkward_names(), "in --csv") == CommandResult {
    exit_code: 1,
    stdout: "student,exam,date,start,end,room\n"
      + `"Lee, Bo","Law, ""old""",2027-05-10,09:00,10:00,=Hall 'A' #1`
      + "\n",
    stderr: "timetable: 1 exam couldn't be placed\n",
  }
}
