# Notes

## Open questions
- A timetable that was published while `O'Neil` and `O’Neil` were two students may give both a seat
  for one exam. Should `--keep` accept it? They're now one student, so we refuse it as a paper that's
  given twice, with its line, and don't choose which seat to drop. Deleting either row mends it.

## Rules that must always hold
1. No student has overlapping exams, counting any extra time they are granted.
2. All parts of a split exam start together, in nearby rooms, and their seat counts add up to its
   enrollment. Everyone who is enrolled has one seat.
3. No room has more students than seats.
4. Exams share a room only if they start together and are equally long. Nobody is sent into a room
   where someone is still writing.
5. No exam is put in a period that is too short for it.
6. No exam goes missing. One that can't be placed is listed with what really blocks each period,
   including the break, its pin and lent rooms.
7. No row of the files is lost without a word. A cell with a line break in it is refused, in any
   column or heading of any file, with the line where its row starts.
8. No student starts a paper sooner than the break allows, counted from their own end time with
   extra time. It's the same in any room or site and across midnight, and holds even if an exam goes
   unplaced. Exactly the break is enough.
9. A pinned exam is never in another period. It gets its own, or goes unplaced.
10. No published paper moves without need, or without the registrar being told. A kept exam leaves
    its period only if something really blocks it there, and every changed paper is listed.
11. If the kept timetable still seats every paper within the rules and pins, it comes back unchanged,
    whatever the seed or effort.
12. No exam is seated in a room in a period for which it's lent, even if it's pinned or kept there.
    Nobody is still writing in the room when that period starts, counting extra time.
13. A file of loans with just the headings changes nothing.
14. No file that the registrar names is ignored without a word.
15. A revision never leaves out more than a first run with the same files and options, counting pinned
    papers first and then the others.
16. A ditto mark is never taken for a name, in any file.

## Other rules
- Only an exam's ordinary length has to fit in its period. Extra time may run past the end, and the
  student, and the room that they sit in, stay busy until they finish.
- The break is for students alone. Others may start in a room the minute that it's empty. The break
  adds nothing to printed end times or minutes, and needn't fit in the period.
- Rooms are nearby if rooms.csv gives them the same site.
- An exam may share a room if it fits the seats that are left. So may a part of a split exam.
- Back-to-back means two periods in a row on one date, however long the gap between them.
- A paper is one student's sitting of one exam. The search aims at these, each outranking any amount
  of the next: the fewest pinned papers left out, the fewest other papers left out, the fewest kept
  papers out of their periods, the fewest of the rest in another room, and the best spread. So it
  gives up two tiny exams before one large one. It may miss the ideal plan when every seat must be
  filled.
- A first run, with or without pins, that would leave out an exam which fits an empty timetable
  searches on as a revision does. It never leaves out more for that, and takes up to twice as long.
  A session of a few dozen exams or fewer may take longer than that, by a tenth of a second or two
  at the default effort, since a shorter search misses plans that a revision finds.
- A revision that would leave out an exam which fits an empty timetable also makes the first run, and
  takes up to three times as long as that. If that run leaves out less, the revision searches on until
  it has caught up. Failing that, it starts from that run's timetable, and most papers may move.
  Like a small first run, a small revision may take a tenth of a second or two beyond its limit.
- Names match whatever their case, the spaces around them, the kind or number of spaces between their
  words, and any invisible characters. A repeated enrollment counts once.
- Any numeral, such as `Ⅳ` or `②`, is enough for a name. What Unicode calls a modifier letter, such as
  `ʺ` or `々`, isn't, since it may be a ditto mark.
- Blank rows are skipped. Any other row needs a cell for each heading. Only a heading that isn't read
  may be repeated. A quote mark with no partner is refused as a quote that isn't closed.
- A room, an exam or a grant of extra time that's listed twice is refused. So is an enrollment in an
  unlisted exam, and a grant for a student with no enrollments, which may be a typing slip.
- extra_time.csv is required, so that a misnamed file can't silently drop everyone's extra time.
- One of the five files that's a link out of the folder is refused. The files of `--pins`, `--keep`
  and `--lent` may be anywhere, and a refusal names them as they were typed.
- Periods may be listed in any order, and may touch but not overlap. Times are read off the wall
  clock, with no allowance for clock changes. Extra time that passes midnight prints as `00:30+1d`.
- Seats, minutes and percents are whole numbers up to a billion. Only a percent may be 0.
- An exam that's too long for a period is also told which later exams and rooms it would run into.
  Extra time is named as the cause only if the ordinary length wouldn't have been in the way.
- Each exam that's too close to a period gets a line, such as `leaves less than 30 minutes after Law
  for Ada`, or `before Law` if Law is the later. It names just the students whose two papers
  wouldn't overlap, and comes straight after any line for those whose papers would. The figure is
  written as other counts are, from `1 minute` to `1,440 minutes`.
- An exam with no students gets no place. The summary names it, and it doesn't count as a failure.
- A student's hardest day is the one with the most papers, then the longest run, then the most
  minutes. Students who never have two papers in a day aren't listed.
- Spreading never costs an exam its place, and leaves alone an exam that's in its kept period. It
  avoids three papers in a row most, then two in a row, two in a day, and papers on nearby days. It
  also avoids needless splits. src/penalty.stet has the weights.
- Where either of two exams of one size could be left out, the spread doesn't decide which.
- `--csv` has a row for each seated paper, by student's name and then time, with the student's own
  end. Only a cell with a comma or a quote mark is quoted.
- A pin, a loan or a kept paper names its period by date and start, so a period whose end changes is
  still the same one.
- A pin of an unlisted exam or period is refused, and so is a second pin of an exam, even to the same
  period. A pin of an exam with no students does nothing. Against every other period, a pinned
  exam's only reason is `is pinned to another period`.
- A loan of an unlisted room or period is refused. A repeated loan counts once.
- A student may write in a room until the minute that its loan starts. In the period before, those
  who finish in time may have the room while the rest of their exam sits nearby.
- A lent room's seats aren't counted in `the most that it can get at one site`. They are in `the
  largest site has`, which is said only of an exam that would be too big with nothing lent.
- Where an exam would still be running when a loan starts, a reason that ends `later exams in the
  free rooms` goes on with `, or into a period for which one is lent`.
- A kept paper that's given twice is refused, and so is a kept exam with two starts, even if they've
  since gone. The kept file needs no `end` column.
- A kept paper whose student has withdrawn counts for nothing in the search. An exam whose students
  are all new still stays in its kept period unless something blocks it there.
- CHANGES lists a paper if its start or room differs, and not if only its end does. It spells a
  student or an exam as the rest of the report does, and one that has gone as the kept file first did.
- What blocks a kept exam's period is judged in the new timetable, with that exam taken out. If the
  period has gone, the only reason is `the period is no longer listed`, even for a pinned exam.
