# Final exam timetable

A command that places exams in periods and rooms from actual enrollments. It splits big exams among
nearby rooms, lets exams of equal length share one, and then swaps linked groups of exams to spread
out each student's papers. It prints a summary, any exams that it couldn't place with what blocks
each period, the timetable, the students with the hardest days, and the room lists. It can also hold
exams to promised dates, work around rooms that are lent out, and revise a published timetable with
as few changes as it can.

## Running it

    stet build
    tmp/main example
    tmp/main example --only timetable

The last of those prints:

    TIMETABLE
    Start                 End    Exam      Room        Seats    Notes
    Mon 2027-05-10 09:00  12:00  Calculus  Great Hall  8 of 10  extra time until 13:30
    Mon 2027-05-10 09:00  12:00  Calculus  Library     2 of 10
    Mon 2027-05-10 16:00  17:30  Latin     Library     2        shared room
    Mon 2027-05-10 16:00  17:30  Music     Library     2        shared room, extra time until 17:53
    Tue 2027-05-11 09:00  11:00  History   Library     4
    Tue 2027-05-11 09:00  11:00  Physics   Gym         5        extra time until 12:00

The folder holds five comma-separated UTF-8 files, as [example/](example) does. Other columns are
ignored. Each row has to be on one line: a cell with a line break in it is refused, even in a heading
or an ignored column, because two ditto marks (`"`) look just the same and would hide rows.

The name of a student, exam, room or site needs a letter or digit, of any script, so a ditto mark in
its place is refused. But a word such as `ditto` is taken for a name.

Names match whatever their case. `i`, `I`, `ı` and `İ` count as one letter, and `'`, `‘` and `’` as one
mark. Other look-alikes stay apart, and names that differ only in these ways are one student, so ids
are safer.

| File | Headings | Notes |
|-|-|-|
| periods.csv | date, start, end | An exam has to fit in its period. Extra time may run past the end. |
| rooms.csv | room, seats, site | Rooms with the same site are nearby. |
| exams.csv | exam, minutes | |
| enrollments.csv | student, exam | One row for each exam that a student takes. Use unique student ids. |
| extra_time.csv | student, percent | Just the headings, if nobody has any. |

| Option | Meaning |
|-|-|
| `--only NAME` | Print just `summary`, `changes` (with `--keep`), `unplaced`, `timetable`, `hardest` or `rooms`. It can be repeated. |
| `--csv` | Print a row for each seated paper in place of the report, under `student,exam,date,start,end,room`. It can't be used with `--only`. |
| `--pins FILE` | Read `exam,date,start`. Each of those exams gets that period, or goes unplaced. |
| `--lent FILE` | Read `room,date,start`. No exam gets that room in that period. Give it on every run. |
| `--keep FILE` | Read what `--csv` printed, change as little of it as possible, and say what changed. |
| `--hardest N` | List this many students with hard days. The default is 20. |
| `--break N` | Give each student at least this many minutes, from 0 to 1440, between the end of one paper, with their extra time, and the start of the next. The default is 30. |
| `--effort N` | Search for longer or shorter, in swaps for each exam. The default is 2000. |
| `--seed N` | Try for another timetable. The same files, pins, loans, kept papers, break, effort and seed give the same one. |

Apart from `--only`, an option that takes a value is refused if it's given twice. So put all the
loans in one file, and all the pins in another.

The exit code is 0 if every exam was placed, 1 if some weren't, 2 for bad input or options, and 3 if
the output couldn't be written. With 6,000 students, 500 exams, 12 halls and 30 periods, a run takes
10 to 15 seconds. A first run that would leave exams out searches on as a revision does, and takes up
to twice as long for that. An overcrowded session of 50,000 students and 2,000 exams takes about six
minutes, and 1,000 exams whose students mix at random take several too. A lower `--effort` is
quicker.

The search isn't exhaustive. What blocks an exam is true of the timetable as printed, but more
effort or another seed may find one with room for it. In tests it nearly always matches the best
possible plan for five exams, and places over 500 that fill 95% of the seats. Where they would fit
only by filling every seat, it left out about 1% of the papers, and a better spread can be missed
there too. Of 8,000 random sessions of up to six exams with rooms to spare, 8 (0.1%) missed the best
spread of the exams that were placed ([test/spread.py](test/spread.py)).

## Publishing, and then revising

A paper is one student's sitting of one exam. When you publish the report, save its papers too. With
the same files and options, both show the same timetable:

    cp -r example session
    tmp/main session > report.txt
    tmp/main session --csv > published.csv

When enrollments, rooms or periods change, edit the folder's files and run it again with `--keep`:

    echo Lena,Latin >> session/enrollments.csv
    tmp/main session --keep published.csv --csv > revised.csv
    tmp/main session --keep published.csv --only changes

The last of those says whom to tell:

    CHANGES
    Student  Exam   Was                            Now
    Ada      Latin  Mon 2027-05-10 16:00, Library  Mon 2027-05-10 13:00, Library
    Kai      Latin  Mon 2027-05-10 16:00, Library  Mon 2027-05-10 13:00, Library
    Lena     Latin  none                           Mon 2027-05-10 13:00, Library

    Latin can't stay at Mon 2027-05-10 16:00
      clashes with Music for Lena

Keep revised.csv next time. Never write over the file that's being kept, since the shell empties it
before it's read. Give the same `--pins`, `--lent` and `--break` on every run, as the kept file holds
none of them.

The search aims at these, each outranking any amount of the next:

1. Leave out as few pinned papers as it can.
2. Leave out as few other papers as it can.
3. Take as few kept papers as it can out of their periods.
4. Give as few of the rest as it can another room.
5. Spread out the exams that are new or had to move.

So if the kept timetable left exams out, a revision may move many papers to place one more, even
though nothing has changed. The first run has made that search once, but another may still gain, so
revise such a timetable before you publish it. Revising 6,000 students after a few dozen changes
takes about half as long as planning them afresh, or less. If a hall or a period has gone, another
seed may disturb some 10% fewer papers.

A revision never leaves out more than the same command without `--keep`, by aims 1 and 2. If it would
leave exams out, it makes that first run too, and searches on until it has done as well. That takes up
to three times as long as the first run. As a last resort it starts from the first run's timetable,
and then most papers move. That can happen when the exams barely fit, or don't all fit, and another
seed or more effort may avoid it.

## Lending a room

Each row of the `--lent` file gives a room to other people for one period, from its start to its end.
No exam gets the room then, even a pinned one, and nobody's extra time runs into it from an earlier
period. The room is still on offer in other periods. An unlisted room or period is refused, and a
repeated row counts once.

    printf 'room,date,start\nLibrary,2027-05-10,16:00\n' > lent.csv
    tmp/main example --keep published.csv --lent lent.csv --only changes

Kept papers that lose their room are seated again by the five aims above:

    CHANGES
    Student  Exam   Was                            Now
    Ada      Latin  Mon 2027-05-10 16:00, Library  Mon 2027-05-10 16:00, Gym
    Bea      Music  Mon 2027-05-10 16:00, Library  Mon 2027-05-10 16:00, Gym
    Kai      Latin  Mon 2027-05-10 16:00, Library  Mon 2027-05-10 16:00, Gym
    Lena     Music  Mon 2027-05-10 16:00, Library  Mon 2027-05-10 16:00, Gym

**Give `--lent` on every run,** with or without `--keep`. The loans are recorded nowhere else, so a
run without it may put an exam in a lent room.

## How far to trust it

The checks and proofs below start from the values that were read, and end before the timetable is put
into words. Reading the options and files, matching names however they're typed, and printing are only
tested. So a loan or a pin that isn't read isn't protected, and a student whose name is read as two
names may get two exams at once. The proofs say nothing of a run that panics.

**Checked on every run.** A timetable is audited before it's printed, and the program stops with a
panic if the audit fails. The audit is proved to accept exactly the timetables that keep these rules,
which [src/rules.stet](src/rules.stet) states:

- No student has overlapping exams, counting extra time, or less than `--break` minutes between the
  end of one and the start of the next.
- All parts of a split exam start together, in different rooms at one site. None is empty, their
  seats add up to its enrollment, and everyone who is enrolled has one.
- No room is overfull. Only exams of equal length and start share one, and no later exam starts in a
  room while someone is still writing there.
- Each exam fits its period, not counting extra time. A pinned exam is in no other period.
- No exam is in a room in a period for which it's lent, and nobody is still writing there when that
  period starts.
- Each exam that has students is either seated, or listed with at least one reason for every period.
  The reasons take every other exam as fixed, so moving others might still make room for it.

Three things are proved to follow from those rules ([src/harms.stet](src/harms.stet)):

- No two exams that a student is enrolled in overlap or cut into their break.
- A placed exam has one seat for each of its students, and none for anyone else.
- Nobody writes in a room at any time during its loan.

A revision is also checked on every run, with a panic if it fails: a kept exam has left a period
that's still listed only if something blocks it there in the new timetable. It's proved that the
check lets nothing else through ([src/notice.stet](src/notice.stet)). That doesn't show that the move
was needed, since the revision may itself have moved the blocking exam there. Nor does it cover a
needless change of room.

**Proved for every input.**

- Every enrollment that was read puts that student on that exam, and nobody else is on it. Each exam
  has its listed length, and each student has just the extra time that they were granted. No grant
  goes unused ([src/roster.stet](src/roster.stet)).
- Every listed exam is either planned or set aside as empty. No row that's read from the five files,
  the loans or the kept papers is dropped ([src/input.stet](src/input.stet)). For pins, that's only
  tested.
- The periods are in order and don't overlap. Each enrollment counts once, and the lists of each
  student's exams and each exam's students agree ([src/session.stet](src/session.stet)).
- Just the exams with no seats are listed as unplaced, once each. Each reason against a period is
  true of the room lists and loans, with the right kind, students and seat figure. Every exam that
  would overlap or leave too short a break is named, and so is the first thing that's wrong with the
  rooms ([src/reasons.stet](src/reasons.stet)). The exception is a pinned exam, whose only reason
  against any other period is its pin. Extra time is never blamed where there is none. The rooms are
  judged by counting seats, and it's only tested that this agrees with trying every seating. The
  order of the reasons is only tested too, and so is when their words mention a loan.
- The list of changes has every paper whose start or room differs from the kept papers, with where
  it was and where it is, and no other paper. Each kept exam that still has students and has left its
  period is explained, and no other is. Either the period has gone, or the reasons are the proved
  ones above, with the exam itself taken out ([src/notice.stet](src/notice.stet)).
- Extra time is never rounded down, and is rounded up by less than a minute.
- An exam's seats add up to its enrollment, in different rooms at one site. This is proved where it's
  seated afresh. Where a revision keeps some of its rooms, it's checked on every run, by the audit.

**Only tested.**

- That the search passes the audit, and how few papers it leaves out. Generated sessions of five
  exams, with and without loans, are compared with the best plan that brute force can find. At full
  size there's only one session that's built to fit, and a loose bound on a crowded one.
- That a revision never leaves out more than a first run, on generated sessions of up to 24 exams with
  pins and loans, and on two tight ones at full size, which also bound its time and its moves.
- That a kept timetable which still seats every paper within the rules and pins comes back unchanged,
  on generated timetables with any seed and a range of efforts, and at full size.
- How few papers a revision moves, and how few get another room. Generated revisions of five exams,
  with and without pins and loans, are compared with brute force on aims 1 to 4. At any effort, no
  exam in its period could keep more rooms with the others where they are. At full size there are
  only loose bounds, and a check that one with periods to spare is no slower than planning afresh.
- That an exam which could never be placed changes nobody's seat.
- How well it spreads exams, and that spreading costs none its place. Small sessions with rooms to
  spare are compared with brute force. In small ones with full halls, no two exams of one size could
  trade seats and spare someone a hard day.
- The summary's counts and the hardest days, against a model on generated timetables.
- Reading dates, times, numbers, sites, pins, loans and kept papers, refusing bad input, and naming
  exams with no students.
- That a file of loans with just the headings changes nothing.
- That every filled line of a file is read as a row, or else the file is refused with its line.
- Reading the options, and the exit codes.
- The printed text. At full size, a script checks the room lists against the input files, and works
  out the timetable's seat counts, every reason, the summary and the hardest days again from them.
  Another does the same for the changes. The order of the changes and the rows of `--csv` are only
  tested too.
