# Final exam timetable

This command makes a university's exam timetable from its actual enrollments. You give it the
periods, the rooms, the exams and who takes each one. It gives every exam a period and seats, so
that nobody has two exams at once, and then spreads each student's exams out. Big exams are split
among nearby rooms, and small ones of equal length may share a room.

It can also hold exams to promised dates, work around rooms that are lent out, and revise a
published timetable with as few changes as it can.

On this page, a *paper* is one student's sitting of one exam.

- [Making a timetable](#making-a-timetable)
- [Publishing and revising](#publishing-and-revising)
- [Limits](#limits)
- [What is proved, and what is only tested](#what-is-proved-and-what-is-only-tested)

## Making a timetable

From the top of this project, build the program and run it on the folder [example/](example):

    stet build
    tmp/main example --only timetable

It prints:

    TIMETABLE
    Start                 End    Exam      Room        Seats    Notes
    Mon 2027-05-10 09:00  12:00  Calculus  Great Hall  8 of 10  extra time until 13:30
    Mon 2027-05-10 09:00  12:00  Calculus  Library     2 of 10
    Mon 2027-05-10 16:00  17:30  Latin     Library     2        shared room
    Mon 2027-05-10 16:00  17:30  Music     Library     2        shared room, extra time until 17:53
    Tue 2027-05-11 09:00  11:00  History   Library     4
    Tue 2027-05-11 09:00  11:00  Physics   Gym         5        extra time until 12:00

Calculus is split between two nearby rooms, and Latin and Music share one. Leave off
`--only timetable` to get the whole report. It also has a summary, any exams that couldn't be placed
with what blocks each period, the students with the hardest days, and a list of the seats in each
room.

### Your own files

Copy the example's folder, and replace the rows of its five files. A spreadsheet can save them as
comma-separated UTF-8. Any other columns are ignored.

| File | Headings | What it holds |
|-|-|-|
| periods.csv | date, start, end | Each row is a time when exams can be sat, such as `2027-05-10,13:00,15:00`. An exam has to fit in its period, but extra time may run past the end. |
| rooms.csv | room, seats, site | Each row is a room. Rooms with the same site count as nearby. |
| exams.csv | exam, minutes | Each row is an exam and its length. |
| enrollments.csv | student, exam | Each row is one exam that one student takes. Use unique student ids. |
| extra_time.csv | student, percent | Each row grants a student extra time. If nobody has any, keep just the headings. |

If the program finds a mistake in a file, it names the file and the line, and prints no timetable.

### Options

| Option | What it does |
|-|-|
| `--only NAME` | Prints just one section: `summary`, `changes` (with `--keep`), `unplaced`, `timetable`, `hardest` or `rooms`. Repeat it to get several. |
| `--csv` | Prints a row for each seated paper in place of the report, under `student,exam,date,start,end,room`. It can't be used with `--only`. |
| `--pins FILE` | Holds exams to the periods that the file gives. |
| `--lent FILE` | Keeps exams out of the rooms that the file lends. |
| `--keep FILE` | Reads what `--csv` printed, changes as little of it as it can, and says what changed. |
| `--break N` | Gives each student at least this many minutes, from 0 to 1440, between the end of one paper, with their extra time, and the start of the next. The default is 30. |
| `--hardest N` | Lists this many students with hard days. The default is 20. |
| `--effort N` | Searches for longer or shorter, in swaps tried for each exam. The default is 2000. |
| `--seed N` | Tries for another timetable. The same files, options and seed always give the same one. |

The exit code is 0 if every exam was placed, 1 if some weren't, 2 for bad input or options, and 3 if
the output couldn't be written.

### Promising a date, and lending a room

To promise an exam its period, *pin* it. A pinned exam gets that period, or goes unplaced.

    printf 'exam,date,start\nHistory,2027-05-10,13:00\n' > pins.csv
    tmp/main example --pins pins.csv

To give a room to other people for a period, *lend* it. No exam gets the room then, even a pinned
one, and nobody's extra time runs into the loan from an earlier period. The room is still on offer
in other periods. A loan of an unlisted room or period is refused, and a repeated row counts once.

    printf 'room,date,start\nLibrary,2027-05-10,16:00\n' > lent.csv
    tmp/main example --lent lent.csv

## Publishing and revising

When you publish the report, save its papers too, with `--csv`. With the same files and options,
both show the same timetable.

    cp -r example session
    tmp/main session > report.txt
    tmp/main session --csv > published.csv

When enrollments, rooms or periods change, edit the folder's files, and give the saved papers to
`--keep`. Here Lena joins Latin, which is at the same time as her Music exam:

    echo Lena,Latin >> session/enrollments.csv
    tmp/main session --keep published.csv --csv > revised.csv
    tmp/main session --keep published.csv --only changes

The last command says whom to tell, and why the exam moved:

    CHANGES
    Student  Exam   Was                            Now
    Ada      Latin  Mon 2027-05-10 16:00, Library  Mon 2027-05-10 13:00, Library
    Kai      Latin  Mon 2027-05-10 16:00, Library  Mon 2027-05-10 13:00, Library
    Lena     Latin  none                           Mon 2027-05-10 13:00, Library

    Latin can't stay at Mon 2027-05-10 16:00
      clashes with Music for Lena

Next time, give revised.csv to `--keep`. **Give the same `--pins`, `--lent` and `--break` on every
run,** since the program remembers none of them.

A room that's lent after you've published is handled in the same way. This uses the loan from above:

    tmp/main example --keep published.csv --lent lent.csv --only changes

The papers that lose their room get another:

    CHANGES
    Student  Exam   Was                            Now
    Ada      Latin  Mon 2027-05-10 16:00, Library  Mon 2027-05-10 16:00, Gym
    Bea      Music  Mon 2027-05-10 16:00, Library  Mon 2027-05-10 16:00, Gym
    Kai      Latin  Mon 2027-05-10 16:00, Library  Mon 2027-05-10 16:00, Gym
    Lena     Music  Mon 2027-05-10 16:00, Library  Mon 2027-05-10 16:00, Gym

### What the program aims at

The program has five aims, and each outranks any amount of the next. A *first run*, which is one
without `--keep`, has no kept papers, so aims 3 and 4 don't apply to it.

1. Leave out as few pinned papers as it can.
2. Leave out as few other papers as it can.
3. Take as few kept papers as it can out of their periods.
4. Give as few of the rest as it can another room.
5. Spread out the exams that are new or had to move.

By aims 1 and 2, a revision never leaves out more than a first run with the same files and options.
If it would leave exams out, it makes that first run too, and searches on until it has done as well.

## Limits

### Files and names

- Times are on the 24-hour clock, so `1:00` is at night.
- Each row has to be on one line. A cell with a line break in it is refused, even in a heading or an
  ignored column, because two ditto marks (`"`) look just the same and would hide rows.
- The name of a student, exam, room or site needs a letter or digit, of any script, so a ditto mark
  in its place is refused. But a word such as `ditto` is taken for a name.
- Names match whatever their case. `i`, `I`, `ı` and `İ` count as one letter, and `'`, `‘` and `’`
  as one mark. So two people whose names differ only in these ways are taken for one student. Other
  look-alikes stay apart, so one person can also be taken for two, and get two exams at once.
  Student ids are safer than names.

### Pins, loans and options

- A loan is for one period, from its start to its end, and an `end` column is ignored. To lend a
  room for longer, give a row for each period.
- Pins, loans and the break aren't recorded in the kept file or anywhere else. A run without
  `--lent` may put an exam in a lent room, with or without `--keep`.
- Apart from `--only`, an option that takes a value is refused if it's given twice. So put all the
  loans in one file, and all the pins in another.

### Revisions

- Never send the output to the file that's being kept, since the shell empties it before it's read.
- A period whose start changes is another period. To keep its exams, edit the kept file's starts
  too, and tell the students yourself, since CHANGES then sees no change.
- CHANGES doesn't list new seat numbers or end times.
- Papers missing from the kept file count as new. So if the file has been cut short, they may move,
  and CHANGES says that they were `none`.
- If the kept timetable left exams out, a revision may move many papers to place one more, even
  though nothing has changed. So revise such a timetable before you publish it.
- If a revision can't place as much as a first run, it starts from that run's timetable as a last
  resort, and then most papers move. That can happen when the exams barely fit, or don't all fit.
  Another seed or more effort may avoid it.
- If a hall or a period has gone, another seed may disturb some 10% fewer papers.

### The search

- The search doesn't try every timetable. What blocks an exam is true of the timetable as printed,
  but more effort or another seed may find one with room for it.
- In tests it nearly always matches the best possible plan for five exams, and it places over 500
  exams that fill 95% of the seats. Where they would fit only by filling every seat, it left out
  about 1% of the papers, and it can miss a better spread there too.
- It can miss the best spread even with rooms to spare. That happened in 8 of 8,000 random sessions
  of up to six exams (0.1%), judging the exams that were placed ([test/spread.py](test/spread.py)).

### Time

- With 6,000 students, 500 exams, 12 halls and 30 periods, a run takes 10 to 15 seconds. An
  overcrowded session of 50,000 students and 2,000 exams takes about six minutes, and 1,000 exams
  whose students mix at random take several too. A lower `--effort` is quicker.
- Many sites make a run slower. In one trial, 120 more classrooms made it five times as long when
  they were at 30 sites, and over twelve times when each was a site of its own.
- A first run that would leave exams out searches on, and takes up to twice as long for that.
- Revising 6,000 students after a few dozen changes takes about half as long as a first run, or
  less. A revision that would leave exams out takes up to three times as long as a first run.

## What is proved, and what is only tested

Something that's *proved* has been shown by the compiler to hold for every input. Something that's
*only tested* has held on the examples that were tried.

The proofs cover the middle of a run. They start from the values that were read, and end before the
timetable is put into words. Reading the files, matching names and printing are only tested, except
where this says otherwise. So no proof protects a pin or a loan that was misread, or a student who
was taken for two. Nor do the proofs say anything of a run that crashes.

### Checked on every run

The search for a timetable isn't proved. Instead, a separate audit checks each timetable before it's
printed, and if the audit fails, the program crashes and prints none. The audit is proved to accept
exactly the timetables that keep these rules ([src/rules.stet](src/rules.stet)):

- No student has overlapping exams, counting extra time, or less than `--break` minutes between the
  end of one and the start of the next.
- All parts of a split exam start together, in different rooms at one site. None is empty, their
  seats add up to its enrollment, and everyone who is enrolled has one.
- No room is overfull. Exams share a room only if they have the same start and length, and no later
  exam starts in a room while someone is still writing there.
- Each exam fits its period, not counting extra time. A pinned exam is in no other period.
- No exam is in a room in a period for which it's lent, and nobody is still writing there when that
  period starts.
- Each exam that has students is either seated, or listed with at least one reason for every period.

In case those rules were written too weakly, three promises are proved to follow from them
([src/harms.stet](src/harms.stet)). No two exams that a student is enrolled in overlap or cut into
their break. A placed exam has one seat for each of its students, and none for anyone else. Nobody
writes in a room at any time during its loan.

A revision gets one more check, with the same crash if it fails. A kept exam may leave a period
that's still listed only if something blocks it there in the new timetable. It's proved that the
check lets nothing else through ([src/notice.stet](src/notice.stet)). That doesn't show that the
move was needed, since the revision may itself have moved the blocking exam there. Nor does it rule
out a needless change of room.

### Proved for every input

- **No row that was read is dropped.** That holds for the five files, the loans and the kept papers,
  but for pins it's only tested. Every listed exam is either planned, or set aside because nobody
  takes it ([src/input.stet](src/input.stet)).
- **The right students are on each exam.** Every enrollment that was read puts that student on that
  exam, once, and nobody else is on it. Each exam has its listed length. Each student has just the
  extra time that they were granted, and no grant goes unused ([src/roster.stet](src/roster.stet)).
- **Extra time is never rounded down,** and it's rounded up by less than a minute.
- **The periods that are planned are in order, and don't overlap**
  ([src/session.stet](src/session.stet)).
- **An exam's seats add up to its enrollment,** in different rooms at one site, whenever it's seated
  afresh. Where a revision keeps some of its rooms, that's left to the audit.
- **The list of unplaced exams is true.** It has just the exams with no seats, once each. Every
  reason against a period is true of the room lists and the loans, down to the students that it
  names and the seats that it counts. Extra time is never blamed where there is none
  ([src/reasons.stet](src/reasons.stet)).
- **The reasons are complete.** They name every exam that would overlap or leave too short a break,
  and the first thing that's wrong with the rooms. A pinned exam is the exception, since its pin is
  its only reason against the other periods. The reasons take every other exam as fixed, and judge
  the rooms by counting seats.
- **The list of changes is complete.** It has every paper whose start or room differs from the kept
  file, with where it was and where it is, and no other paper. Each kept exam that still has
  students and has left its period is explained, and no other is. Either its period has gone, or it
  gets reasons like those of an unplaced exam ([src/notice.stet](src/notice.stet)).

### Only tested

Many tests use *brute force*, which tries every possible timetable of a small, random session. *Full
size* means 6,000 students or more.

- **That the search passes the audit, and how few papers it leaves out.** Sessions of five exams,
  with and without loans, are compared with brute force. At full size there's only one session
  that's built to fit, and a loose bound on a crowded one.
- **How well exams are spread, and that spreading costs none its place.** Small sessions with rooms
  to spare are compared with brute force. In small ones with full halls, a test checks that no two
  exams of one size could trade seats and spare someone a hard day.
- **How few papers a revision moves or gives another room.** Revisions of five exams, with and
  without pins and loans, are compared with brute force on aims 1 to 4. Even at low effort, no exam
  that stays could have kept more of its rooms, with the others where they are. At full size there
  are only loose bounds, and a check that a revision with periods to spare is no slower than a first
  run.
- **That a revision never leaves out more than a first run.** This is tried on random sessions of up
  to 24 exams with pins and loans, and on two tight ones at full size, which also bound its time and
  its moves.
- **That a kept timetable comes back unchanged** if it still seats every paper within the rules and
  pins. This is tried on random timetables with a range of seeds and efforts, and at full size.
- **That some things make no difference.** An exam that could never be placed changes nobody's seat,
  and a file of loans with just the headings changes nothing.
- **Some details of the reasons.** Counting seats gives the same answer as trying every seating, the
  reasons come in the right order, and their words mention a loan when they should.
- **Reading.** That covers the options, dates, times, numbers, names, sites, pins, loans and kept
  papers, refusing bad input, and the exit codes. It also covers the rule that every filled line of
  a file is read as a row, or else the file is refused with its line.
- **Printing.** That covers the words of the report, its naming of exams with no students, the order
  of the changes and the rows of `--csv`. The summary and the hardest days are compared with a
  simple model. At full size, scripts check the room lists against the files, and then work out the
  seat counts, every reason, the summary, the hardest days and the changes again from them.

To run all the proofs and tests, use `stet prove --thorough` and then
`stet test --thorough --scripts`. [NOTES.md](NOTES.md) has the finer rules, and
[src/planner.stet](src/planner.stet) is the place to start reading the search.
