// Revising a published timetable, with --keep.
import server/scenarios { CommandResult }
import ../main { File, csv_file, csv_headings, folder, run, run_on }
import ../samples { afternoon, files, morning, tuesday }
import ./sessions { awkward_names, split_and_shared }

const changes_only = "in --keep published.csv --only changes"

test "a kept timetable that still works comes back unchanged" with scenarios {
  periods = [morning, afternoon, "2027-05-12,09:00,12:00"]
  given = files(periods, "Hall,10,North;Annex,2,North", "Law,120,Ada Bea Chen;Art,120,Ada Bea")
  kept = """
    Ada,Law,2027-05-10,09:00,11:00,Annex
    Ada,Art,2027-05-10,13:00,15:00,Annex
    Bea,Law,2027-05-10,09:00,11:00,Hall
    Bea,Art,2027-05-10,13:00,15:00,Annex
    Chen,Law,2027-05-10,09:00,11:00,Annex
    """
  expect run(given, "in --keep published.csv --csv --seed 7", kept: kept)
    == CommandResult { stdout: "{csv_headings}\n{kept}\n" }
}

test "what --csv prints can be kept, and the changes come after the summary" with scenarios {
  given = each(awkward_names(), split_and_shared())
  before = run(given).stdout
  published = File { path: "published.csv", text: run(given, "in --csv").stdout }
  after = run_on(folder(given) + [published], "in --keep published.csv --seed 2").stdout
  expect after == before.replace("\nEXAMS THAT", "\nCHANGES\nNone.\n\nEXAMS THAT")
}

test "the kept file needs no end column" with scenarios {
  given = files([morning, tuesday], "Hall,10,North", "Law,120,Ada")
  kept = csv_file("published.csv", "student,exam,date,start,room", "Ada,Law,2027-05-11,9:00,Hall")
  expect run_on(folder(given) + [kept], changes_only)
    == CommandResult { stdout: "CHANGES\nNone.\n" }
}

test "a paper that wasn't kept is new, and a later end is no change" with scenarios {
  given = files([morning, afternoon], "Hall,10,North", "Law,180,Ada Bea")
  kept = "Ada,Law,2027-05-10,13:00,15:00,Hall"
  expect run(given, changes_only, kept: kept) == CommandResult {
    stdout: """
      CHANGES
      Student  Exam  Was   Now
      Bea      Law   none  Mon 2027-05-10 13:00, Hall

      """,
  }
}

test "a late student moves the exam with fewer kept papers" with scenarios {
  given = files([morning, tuesday], "Hall,10,North", "Art,120,Dev Ada;Law,120,Ada Bea Chen")
  kept = """
    Ada,Law,2027-05-10,09:00,11:00,Hall
    Bea,Law,2027-05-10,09:00,11:00,Hall
    Chen,Law,2027-05-10,09:00,11:00,Hall
    Dev,Art,2027-05-10,09:00,11:00,Hall
    """
  expect run(given, changes_only, kept: kept) == CommandResult {
    stdout: """
      CHANGES
      Student  Exam  Was                         Now
      Ada      Art   none                        Tue 2027-05-11 09:00, Hall
      Dev      Art   Mon 2027-05-10 09:00, Hall  Tue 2027-05-11 09:00, Hall

      Art can't stay at Mon 2027-05-10 09:00
        clashes with Law for Ada

      """,
  }
}

test "students, exams and rooms may have gone" with scenarios {
  given = files([morning, tuesday], "Hall,2,North;Annex,4,North", "Law,120,Ada Bea Chen Dev")
  kept = """
    Ada,Law,2027-05-10,09:00,11:00,Annex
    Ada,Art,2027-05-11,09:00,11:00,Hall
    Bea,Law,2027-05-10,09:00,11:00,Hall
    Chen,Law,2027-05-10,09:00,11:00,Hall
    Dev,Law,2027-05-10,09:00,11:00,Loft
    Eve,Law,2027-05-10,09:00,11:00,Annex
    """
  expect run(given, changes_only, kept: kept) == CommandResult {
    stdout: """
      CHANGES
      Student  Exam  Was                          Now
      Ada      Art   Tue 2027-05-11 09:00, Hall   none
      Dev      Law   Mon 2027-05-10 09:00, Loft   Mon 2027-05-10 09:00, Annex
      Eve      Law   Mon 2027-05-10 09:00, Annex  none

      """,
  }
}

test "an exam moves to make room for one that has lost its period" with scenarios {
  periods = [morning, "2027-05-11,09:00,11:00"]
  given = files(periods, "Hall,10,North", "Law,180,Ada Bea;Art,120,Ada Chen Dev")
  kept = """
    Ada,Art,2027-05-10,09:00,11:00,Hall
    Ada,Law,2027-05-12,09:00,12:00,Hall
    Bea,Law,2027-05-12,09:00,12:00,Hall
    Chen,Art,2027-05-10,09:00,11:00,Hall
    Dev,Art,2027-05-10,09:00,11:00,Hall
    """
  expect run(given, changes_only, kept: kept) == CommandResult {
    stdout: """
      CHANGES
      Student  Exam  Was                         Now
      Ada      Art   Mon 2027-05-10 09:00, Hall  Tue 2027-05-11 09:00, Hall
      Ada      Law   Wed 2027-05-12 09:00, Hall  Mon 2027-05-10 09:00, Hall
      Bea      Law   Wed 2027-05-12 09:00, Hall  Mon 2027-05-10 09:00, Hall
      Chen     Art   Mon 2027-05-10 09:00, Hall  Tue 2027-05-11 09:00, Hall
      Dev      Art   Mon 2027-05-10 09:00, Hall  Tue 2027-05-11 09:00, Hall

      Art can't stay at Mon 2027-05-10 09:00
        clashes with Law for Ada
        needs 3 seats, and the most that it can get at one site is 0

      Law can't stay at Wed 2027-05-12 09:00
        the period is no longer listed

      """,
  }
}

test "a pin and a new grant of extra time each move an exam" with scenarios {
  exams = "Law,180,Ada Bea;Art,120,Ada;Music,120,Chen"
  given = files([morning, afternoon, tuesday], "Hall,10,North", exams, "Ada,25")
  kept = """
    Ada,Law,2027-05-10,09:00,12:00,Hall
    Ada,Art,2027-05-10,13:00,15:00,Hall
    Bea,Law,2027-05-10,09:00,12:00,Hall
    Chen,Music,2027-05-11,09:00,11:00,Hall
    """
  expect run(given, "{changes_only} --pins pins.csv", pins: "Music,2027-05-10,13:00", kept: kept)
    == CommandResult {
      stdout: """
        CHANGES
        Student  Exam   Was                         Now
        Ada      Art    Mon 2027-05-10 13:00, Hall  Tue 2027-05-11 09:00, Hall
        Chen     Music  Tue 2027-05-11 09:00, Hall  Mon 2027-05-10 13:00, Hall

        Art can't stay at Mon 2027-05-10 13:00
          leaves less than 30 minutes after Law for Ada

        Music can't stay at Tue 2027-05-11 09:00
          is pinned to another period

        """,
    }
}

test "a new exam is spread around kept ones, which stay however hard their day is" with scenarios {
  periods = [morning, afternoon, "2027-05-10,17:00,20:00", tuesday, "2027-05-14,09:00,12:00"]
  given = files(periods, "Hall,10,North", "Law,60,Ada;Art,60,Ada;Music,60,Ada")
  kept = "Ada,Law,2027-05-10,9:00,10:00,Hall;Ada,Art,2027-05-10,13:00,14:00,Hall"
  expect run(given, changes_only, kept: kept).stdout == """
    CHANGES
    Student  Exam   Was   Now
    Ada      Music  none  Fri 2027-05-14 09:00, Hall

    """
}

// Thirty exams were published in three days and two halls, with E23 split between the halls. Then
// the second morning was dropped from periods.csv, which leaves them barely enough room.
const thirty_exams = embed "thirty_exams/"

test "a revision of 30 exams that has lost a period places them all" with scenarios {
  disk = thirty_exams.map(((name, bytes)) => File { path: "in/{name}", text: bytes.utf8_lossy() })
  expect run_on(disk, "in --keep in/published.csv --only unplaced", effort: 2000)
    == CommandResult { stdout: "EXAMS THAT COULDN'T BE PLACED\nNone.\n" }
}

test "a kept exam with two starts is refused" with scenarios {
  given = files([morning, tuesday], "Hall,10,North", "Law,120,Ada Bea")
  kept = """
    Ada,Law,2027-05-10,09:00,11:00,Hall
    Bea,law,2027-05-11,09:00,11:00,Hall
    """
  expect run(given, "in --keep published.csv", kept: kept) == CommandResult {
    exit_code: 2,
    stderr: "timetable: published.csv, line 3: exam law has another start above\n",
  }
}

test "a kept paper is refused if it's given under two spellings of one name" with scenarios {
  given = files([morning], "Hall,10,North", "Law,120,O'Neil")
  kept = """
    O'Neil,Law,2027-05-10,09:00,11:00,Hall
    O’Neil,Law,2027-05-10,09:00,11:00,Hall
    """
  expect run(given, "in --keep published.csv", kept: kept) == CommandResult {
    exit_code: 2,
    stderr: "timetable: published.csv, line 3: exam Law is listed twice for student O’Neil\n",
  }
}
