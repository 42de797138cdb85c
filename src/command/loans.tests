// Lending rooms, with --lent.
import server/scenarios { CommandResult }
import ../main { csv_file, folder, run, run_on }
import ../samples { afternoon, files, morning, tuesday }
import ./sessions { law_then_art, quarter_of_an_hour, split_and_shared }

const hall_on_monday = "Hall,2027-05-10,09:00"

test "an exam passes over a room that's lent" with scenarios {
  given = files([morning], "Hall,3,North;Gym,10,South", "Law,120,Ada Bea Chen")
  expect run(given, "in --lent lent.csv --csv", lent: hall_on_monday) == CommandResult {
    stdout: """
      student,exam,date,start,end,room
      Ada,Law,2027-05-10,09:00,11:00,Gym
      Bea,Law,2027-05-10,09:00,11:00,Gym
      Chen,Law,2027-05-10,09:00,11:00,Gym

      """,
  }
}

test "a lent room is on offer in other periods, from the minute that it's back" with scenarios {
  given = files([morning, "2027-05-10,12:00,15:00", tuesday], "Hall,10,North", "Law,120,Ada Bea")
  lent = "hall,2027-05-10,9:00;Hall,2027-05-11,09:00;Hall,2027-05-10,09:00"
  expect run(given, "in --lent lent.csv --only timetable", lent: lent) == CommandResult {
    stdout: """
      TIMETABLE
      Start                 End    Exam  Room  Seats  Notes
      Mon 2027-05-10 12:00  14:00  Law   Hall  2

      """,
  }
}

test "a loan is for one period, whatever an end column says" with scenarios {
  given = files([morning, afternoon], "Hall,10,North", "Law,120,Ada")
  lent = csv_file("lent.csv", "room,date,start,end", "Hall,2027-05-10,09:00,16:00")
  expect run_on(folder(given) + [lent], "in --lent lent.csv --csv") == CommandResult {
    stdout: """
      student,exam,date,start,end,room
      Ada,Law,2027-05-10,13:00,15:00,Hall

      """,
  }
}

test "a lent room's seats aren't counted for an exam that's short of them" with scenarios {
  given = files([morning], "Hall,3,North;Gym,2,North", "Law,120,Ada Bea Chen")
  result = run(given, "in --lent lent.csv --only unplaced", lent: hall_on_monday)
  expect result.exit_code == 1 and result.stdout == """
    EXAMS THAT COULDN'T BE PLACED

    Law (3 students, 120 minutes)
      Mon 2027-05-10 09:00
        needs 3 seats, and the most that it can get at one site is 2

    """
}

test "a pin doesn't win a lent room back" with scenarios {
  given = files([morning, tuesday], "Hall,10,North", "Law,120,Ada Bea")
  arguments = "in --lent lent.csv --pins pins.csv --only unplaced"
  result = run(given, arguments, pins: "Law,2027-05-10,09:00", lent: hall_on_monday)
  expect result.exit_code == 1 and result.stdout == """
    EXAMS THAT COULDN'T BE PLACED

    Law (2 students, 120 minutes)
      Mon 2027-05-10 09:00
        needs 2 seats, and the most that it can get at one site is 0
      Tue 2027-05-11 09:00
        is pinned to another period

    """
}

test "a student whose extra time would run into a loan sits nearby" with scenarios {
  given = law_then_art("Hall,10,North;Den,1,North", "Law,180,Ada Bea Chen", "Bea,50")
  expect run(given, "in --lent lent.csv --csv", lent: "Hall,2027-05-10,13:00").stdout == """
    student,exam,date,start,end,room
    Ada,Law,2027-05-10,09:00,12:00,Hall
    Bea,Law,2027-05-10,09:00,13:30,Den
    Chen,Law,2027-05-10,09:00,12:00,Hall

    """
}

test "an exam that would run into a loan is told so" with scenarios {
  given = law_then_art("Hall,10,North", "Law,180,Ada Bea;Epic,241,Chen", "Bea,50")
  result = run(given, "in --lent lent.csv --only unplaced", lent: "Hall,2027-05-10,13:00")
  expect result.exit_code == 1 and result.stdout == """
    EXAMS THAT COULDN'T BE PLACED

    Epic (1 student, 241 minutes)
      Mon 2027-05-10 09:00
        the period lasts only 180 minutes
        it would run into later exams in the free rooms, or into a period for which one is lent
      Mon 2027-05-10 13:00
        the period lasts only 120 minutes
        needs 1 seat, and the most that it can get at one site is 0

    Law (2 students, 180 minutes)
      Mon 2027-05-10 09:00
        its extra time would run into later exams in the free rooms, or into a period for which one is lent
      Mon 2027-05-10 13:00
        the period lasts only 120 minutes
        needs 2 seats, and the most that it can get at one site is 0

    """
}

test "a loan that an exam wouldn't reach isn't blamed" with scenarios {
  periods = ["2027-05-10,9:00,10:00", "2027-05-10,10:00,13:00", tuesday]
  given = files(periods, "Hall,2,N", "Math,180,a b;Law,60,c", "c,1")
  expect run(given, "in --lent lent.csv", lent: "Hall,2027-05-11,09:00").stdout
    .contains("09:00\n    its extra time would run into later exams in the free rooms\n  Mon")
}

test "a file of loans with just the headings changes nothing" with scenarios {
  given = each(split_and_shared(), quarter_of_an_hour())
  expect run(given, "in --lent lent.csv") == run(given)
}

test "a bad or missing file of loans prints no timetable" with scenarios {
  (file, lent, message) = each(
    (
      "lent.csv",
      "{hall_on_monday};Chapel,2027-05-11,09:00",
      ", line 3: room Chapel isn't in rooms.csv",
    ),
    ("lent.csv", "Hall,2027-05-10,10:00", ", line 2: period 2027-05-10 10:00 isn't in periods.csv"),
    ("in/lent.csv", "", ": no such file or folder"),
  )
  given = files([morning, tuesday], "Hall,10,North", "Law,120,Ada")
  expect run(given, "in --lent {file}", lent: lent)
    == CommandResult { exit_code: 2, stderr: "timetable: {file}{message}\n" }
}

const lent_and_kept = "in --lent lent.csv --keep published.csv --only changes"

fn revise_for_a_loan(rooms: Str) -> CommandResult {
  given = files([morning, tuesday, "2027-05-12,09:00,12:00"], rooms, "Law,120,Ada Bea;Art,120,Ada")
  kept = """
    Ada,Law,2027-05-10,09:00,11:00,Hall
    Ada,Art,2027-05-11,09:00,11:00,Hall
    Bea,Law,2027-05-10,09:00,11:00,Hall
    """
  run(given, lent_and_kept, kept: kept, lent: hall_on_monday)
}

test "kept papers whose room is lent get another in their period" with scenarios {
  expect revise_for_a_loan("Hall,10,North;Gym,10,South") == CommandResult {
    stdout: """
      CHANGES
      Student  Exam  Was                         Now
      Ada      Law   Mon 2027-05-10 09:00, Hall  Mon 2027-05-10 09:00, Gym
      Bea      Law   Mon 2027-05-10 09:00, Hall  Mon 2027-05-10 09:00, Gym

      """,
  }
}

test "kept papers whose only room is lent get another period" with scenarios {
  expect revise_for_a_loan("Hall,10,North") == CommandResult {
    stdout: """
      CHANGES
      Student  Exam  Was                         Now
      Ada      Law   Mon 2027-05-10 09:00, Hall  Wed 2027-05-12 09:00, Hall
      Bea      Law   Mon 2027-05-10 09:00, Hall  Wed 2027-05-12 09:00, Hall

      Law can't stay at Mon 2027-05-10 09:00
        needs 2 seats, and the most that it can get at one site is 0

      """,
  }
}

test "a loan in the next period moves just the kept paper that would run into it" with scenarios {
  given = law_then_art("Hall,10,North;Gym,10,North", "Law,180,Ada Bea", "Bea,50")
  kept = "Ada,Law,2027-05-10,9:00,12:00,Hall;Bea,Law,2027-05-10,9:00,13:30,Hall"
  expect run(given, lent_and_kept, kept: kept, lent: "Hall,2027-05-10,13:00").stdout == """
    CHANGES
    Student  Exam  Was                         Now
    Bea      Law   Mon 2027-05-10 09:00, Hall  Mon 2027-05-10 09:00, Gym

    """
}
