# Reviews

## 2027-01-08, at 378b6b1
I tried 26,000 random sessions of up to 16 exams with loans, pins, extra time, breaks and periods up
to midnight. Each was planned, changed and revised, and checked by a script of my own. None panicked,
broke a rule on seats, times, pins or loans, or had a wrong set of papers in CHANGES. Every complete
timetable came back unchanged from `--keep`. I also tried files that were cut short, doubled, piped
or linked, odd names, 6,000 students with rooms lent and periods gone, and 50,000 at `--effort 200`.
The first runs that I timed against the build before the ticket stayed within twice as long.

### Bugs, worst first
**1. A second `--lent` silently cancels the first, and exams are seated in the lent room.**

    printf 'room,date,start\nGym,2027-05-10,16:00\n' > a.csv
    printf 'room,date,start\nLibrary,2027-05-10,16:00\n' > b.csv
    tmp/main example --lent a.csv --lent b.csv --only timetable

- Right: keep both files' loans, or refuse the options with exit code 2. No exam may be in a room
  that's lent, and no row may be lost without a word (NOTES.md, rules 12 and 7).
- Seen: `Mon 2027-05-10 16:00  17:30  Latin  Gym`, exit code 0 and no warning. With `--keep` of the
  example's own `--csv`, Music is moved into the lent Gym as well. The first file needn't even exist.
- `--pins` does the same. With Latin pinned to 2027-05-10 13:00 in one file, and Music to 2027-05-11
  09:00 in a second, Latin is put in another period (rule 9).

**2. A revision leaves exams out where a first run of the same files places them all.**

    PYTHONPATH=test python3 -B -c '
    from university import *
    write_session("/tmp/u", 6000, 25)
    print("room,date,start")
    for date, (start, _) in list(product(DATES, TIMES))[-5:]:
        for hall in range(12): print(f"Hall{hall},{date},{start}")' > /tmp/lent.csv
    tmp/main /tmp/u --csv > /tmp/published.csv
    tmp/main /tmp/u --lent /tmp/lent.csv --only summary
    tmp/main /tmp/u --lent /tmp/lent.csv --only summary --keep /tmp/published.csv

- Right: all 500 exams placed, as the run without `--keep` does in 9 s. Leaving out fewer papers
  outranks moving any number (README.md, aims 2 and 3). NOTES.md allows a miss "when every seat must
  be filled", and here 56% are.
- Seen: the revision moves 11,715 papers, still leaves out 4 exams (266 papers), and exits with 1.
- It isn't one unlucky seed. Over seeds 1 to 4, a first run always places everything, and a revision
  leaves out 4, 2, 0 and 3 exams. With those five periods deleted and no loans, it's none against 1,
  2, 4 and 3. With the last two days deleted, it's 1 exam (34 papers) against 15 (762 papers).
- README.md does say that the search isn't exhaustive, and `--effort 20000` places all in the case
  above. With two days deleted, it still leaves out 2.

**3. One Turkish name in two cases is two students, who get two exams at once.** Add `Işık,Latin` and
`IŞIK,Music` to the example's enrollments.csv.

- Right: one student, with the exams apart. "Names match whatever their case" (NOTES.md).
- Seen: both papers start on 2027-05-10 at 16:00, with exit code 0. `İpek` and `ipek` don't match
  either. Student ids in ASCII aren't affected.

### For the owner to decide
- **Extra time before a loan** (the open question in NOTES.md). Take one hall, periods at 09:00 and
  13:00, and the hall lent at 13:00. One student with 50% extra keeps a whole 180-minute exam out of
  09:00. The reason starts "its extra time would run into later exams", though there are none.
- **A loan's `end` column is ignored,** as any other column is. `Gym,2027-05-10,13:00,18:00` lends
  just the 13:00 period, and Latin gets the Gym at 16:00 with no warning.
- **A kept file that's cut short is accepted.** Its lost papers count as new, so they may move.
  CHANGES lists them, but says that they were `none`.
- **Names that look alike.** `O'Neil` and `O’Neil` are two students, who may get two exams at once. A
  name with an invisible direction mark (U+200E) is refused for its "control character", though
  NOTES.md says that invisible characters make no difference.
- **Many sites are slow.** Adding 120 classrooms to the dozen halls takes a 6,000-student run from 7 s
  to 36 s if they're at 30 sites, and to 88 s if each is a site of its own.

## 2027-01-08, a second review, at 3378d80
The code is the same, so the findings above stand. I looked at the spread, at inputs with a known
answer, and at what a revision doesn't tell.

- I compared 8,000 sessions of up to six exams, with rooms to spare, with brute force. None left out
  an exam where all could be placed, but 333 missed the best spread (bug 4).
- At full size, I pinned a tenth, half or all of the exams to a timetable that fits, renamed halls,
  and took 5 to 250 exams out of the kept file. Everything was placed, even with 95% of the seats
  filled. One of those 20 revisions moved papers where none had to move (63 of them).
- In 43 revisions after late enrollments, lost periods or a longer break, no group of moved exams
  could simply have gone back.
- Ten large runs against the build before the ticket took at most a third longer. Nine printed the
  same report, and the tenth placed two more exams.
- Nothing panicked or took much over half a minute with 150 rooms at one site, 252 periods, or exams
  of 50,000 students. Files with just headings, other encodings and line ends, stray quote marks,
  extreme dates and numbers, and odd paths were all read properly or refused.

### Bugs
**4. Everyone gets back-to-back papers that nobody needs to, and no seed or effort helps.**

    mkdir /tmp/s
    (cd /tmp/s
    printf 'date,start,end\n2027-05-10,09:00,12:00\n2027-05-10,13:00,16:00\n' > periods.csv
    printf '2027-05-10,16:30,18:30\n' >> periods.csv
    printf 'room,seats,site\nHall,100,Main\n' > rooms.csv
    printf 'exam,minutes\nArt,120\nLaw,180\n' > exams.csv
    printf 'student,exam\nAda,Art\nAda,Law\nBea,Art\nBea,Law\n' > enrollments.csv
    printf 'student,percent\nAda,25\n' > extra_time.csv)
    tmp/main /tmp/s --only summary --only timetable

- Right: Law at 09:00 and Art at 16:30, with nobody back to back. SPEC.md asks for that to be
  spared, and the program finds it if Ada's two rows change places. README.md and NOTES.md excuse a
  worse spread where every seat must be filled, and here 2 of 100 are.
- Seen: Art at 09:00 and Law at 13:00, with both students back to back. It's the same for seeds 1 to
  100, and at `--effort 1000000`. With no extra time, `--break 90` does it too.
- It grows with the session. Take five such days, a hall of 500, and 200 students who each sit ten
  exams of 120 and 180 minutes by turns, one student with 25% extra. All 1,000 student days are back
  to back. With the long exams' rows first, none is. With nine exams it doesn't happen, and I found
  no such pair of exams in two timetables for the 6,000 students of test/university.py.

**More of bug 2.** One lost period is enough. Publish `write_session(folder, 6000, 25, days=9)`, and
delete its first period. The revision drops a published exam of 362 students, while a first run, or
`--seed 2`, places everything.

### For the owner to decide
- **A ditto mark from a spreadsheet is taken for a name.** A spreadsheet saves `"` as `""""`. Change
  the example's `Ada,Latin` to `"""",Latin`: a student called `"` sits Latin during Ada's Calculus,
  and Ada has no seat for it. Dittoed sites are all one site, so an exam can be split between
  campuses. There's no warning, though bare ditto marks are refused.
- **`1:00` is one in the morning.** With the example's `13:00,15:00` typed as `1:00,3:00`, exams are
  printed at 01:00. Pin Calculus to 9:00 and Physics to 1:00 that day, and Ivan gets both, though he
  writes Calculus until 13:30. README.md doesn't say that times are on the 24-hour clock.
- **Seat numbers and end times change without notice.** Withdraw Ada from Physics and revise. The
  other four all get new numbers in ROOM LISTS, and CHANGES names just Ada. Lengthen Latin to 120
  minutes, and CHANGES says nothing of it, as NOTES.md allows.
- **A period that starts a little earlier loses its exams.** With 6,000 students, moving every 09:00
  period to 08:45 sends 7,898 of their 11,314 papers to another day. All could have kept their day
  and room, as they do if the starts are edited in the kept file too, but CHANGES then says `None.`
