// What's said of an exam that can't be placed.
import server/scenarios { CommandResult }
import ../main { run }
import ../samples { afternoon, files, morning }

test "an exam that can't be placed is listed with what blocks each period" with scenarios {
  exams = "Math,180,a b c d e f;Law,120,a b c d e"
  result = run(files([morning, "2027-05-10,13:00,14:00"], "Hall,6,N;Den,1,S", exams, "b,50"))
  expect result.exit_code == 1 and result.stderr == "timetable: 1 exam couldn't be placed\n"
  expect result.stdout.contains("""
    EXAMS THAT COULDN'T BE PLACED

    Law (5 students, 120 minutes)
      Mon 2027-05-10 09:00
        clashes with Math for b, a, c and 2 more
        needs 5 seats, and the most that it can get at one site is 1
      Mon 2027-05-10 13:00
        the period lasts only 60 minutes
        overlaps Math through extra time for b
        needs 5 seats, and the most that it can get at one site is 1


    """)
}

test "an exam that's too big for any site" with scenarios {
  result = run(files([afternoon], "Hall,2,N;Gym,1,S", "Math,60,a b c"))
  expect result.stdout.contains("13:00\n    needs 3 seats, and the largest site has 2\n\n")
}

test "an exam goes unplaced sooner than be split between sites" with scenarios {
  given = files([morning], "Hall,2,North;Gym,2,South", "Law,120,Ada Bea Chen")
  expect run(given, "in --only unplaced") == CommandResult {
    exit_code: 1,
    stdout: """
      EXAMS THAT COULDN'T BE PLACED

      Law (3 students, 120 minutes)
        Mon 2027-05-10 09:00
          needs 3 seats, and the largest site has 2

      """,
    stderr: "timetable: 1 exam couldn't be placed\n",
  }
}

test "extra time isn't blamed when an exam is just too long" with scenarios {
  periods = ["2027-05-10,9:00,10:00", "2027-05-10,10:00,13:00"]
  expect run(files(periods, "Hall,2,N", "Math,180,a b;Law,120,a")).stdout.contains("""
      Mon 2027-05-10 09:00
        the period lasts only 60 minutes
        would run into Math for a
        it would run into later exams in the free rooms
      Mon 2027-05-10 10:00

    """)
}

test "extra time that would keep a room too long is blamed" with scenarios {
  periods = ["2027-05-10,9:00,10:00", "2027-05-10,10:00,13:00"]
  expect run(files(periods, "Hall,2,N", "Math,180,a b;Law,60,c", "c,1")).stdout
    .contains("09:00\n    its extra time would run into later exams in the free rooms\n  Mon")
}
