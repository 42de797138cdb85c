# Notes

## Rules that must always hold
1. No student has overlapping exams, or starts one sooner than the break allows. Both are counted
   from their own end time, with any extra time. It's the same in any room or site and across
   midnight, and holds even if an exam goes unplaced. Exactly the break is enough.
2. All parts of a split exam start together, in nearby rooms, and their seat counts add up to its
   enrollment. Everyone who is enrolled has one seat.
3. No room has more students than seats. Exams share a room only if they start together and are
   equally long. Nobody is sent into a room where someone is still writing.
4. No exam is seated in a room in a period for which it's lent, even if it's pinned or kept there.
   Nobody is still writing in the room when that period starts, counting extra time.
5. No exam is put in a period that is too short for it.
6. A pinned exam is never in another period. It gets its own, or goes unplaced.
7. No exam goes missing. One that can't be placed is listed with what really blocks each period,
   including the break, its pin and lent rooms.
8. No file that the registrar names, and no row of a file, is ignored without a word. So a cell with
   a line break in it is refused, in any column or heading, with the line where its row starts.
9. A ditto mark is never taken for a name, in any file.
10. No published paper moves without need, or without the registrar being told. A kept exam leaves
    its period only if something really blocks it there, and every changed paper is listed. A kept
    timetable that still seats every paper within the rules and pins comes back unchanged, whatever
    the seed or effort.
11. A revision never leaves out more than a first run with the same files and options, counting pinned
    papers first and then the others.

## Other rules

### Reading the files
- Names match whatever the spaces around them, and the kind or number of spaces between their words.
  An invisible character, such as a zero-width space or a soft hyphen, makes no difference, unless
  it's a direction mark (such as U+200E), a line or paragraph separator, or a control character (such
  as a tab). A name with one of those in it is refused.
- Any numeral, such as `Ⅳ` or `②`, is enough for a name. What Unicode calls a modifier letter, such as
  `ʺ` or `々`, isn't, since it may be a ditto mark.
- Blank rows are skipped. Any other row needs a cell for each heading. Only a heading that isn't read
  may be repeated. A quote mark with no partner is refused as a quote that isn't closed.
- A room, an exam or a grant of extra time that's listed twice is refused. So is an enrollment in an
  unlisted exam, and a grant for a student with no enrollments, which may be a typing slip. A repeated
  enrollment counts once.
- extra_time.csv is required, so that a misnamed file can't silently drop everyone's extra time.
- One of the five files that's a link out of the folder is refused. The files of `--pins`, `--keep`
  and `--lent` may be anywhere, and a refusal names them as they were typed.
- Periods may be listed in any order, and may touch but not overlap. Times are read off the wall
  clock, with no allowance for clock changes.
- Seats, minutes and percents are whole numbers up to a billion. Only a percent may be 0.
- A pin, a loan or a kept paper names its period by date and start, so a period whose end changes is
  still the same one.
- A pin of an unlisted exam or period is refused, and so is a second pin of an exam, even to the same
  period. A pin of an exam with no students does nothing.
- A kept paper that's given twice is refused, even under two spellings of one name, such as `O'Neil`
  and `O’Neil`. So is a kept exam with two starts. Both hold even for a student or an exam that has
  since gone. The kept file needs no `end` column.

### Planning
- The break is for students alone, and needn't fit in the period. Others may start in a room the
  minute that it's empty, and a student may write there until the minute that a loan starts. In the
  period before a loan, those who finish in time may have the room while the rest sit nearby.
- An exam may share a room if it fits the seats that are left. So may a part of a split exam.
- An exam with no students gets no place. The summary names it, and it doesn't count as a failure.
- Spreading never costs an exam its place, and leaves alone an exam that's in its kept period. It
  avoids three papers in a row most, then two in a row, two in a day, and papers on nearby days. It
  also avoids needless splits. src/penalty.stet has the weights.
- Where either of two exams of one size could be left out, the spread doesn't decide which.
- A first run searches on, and a revision makes the first run too, only for an exam that's left out
  though it would fit an empty timetable. Searching on never leaves out more. A session of a few dozen
  exams or fewer may then go over README.md's times by a tenth of a second or two at the default
  effort, since a shorter search misses plans.
- A kept paper whose student has withdrawn counts for nothing in the search. An exam whose students
  are all new still stays in its kept period unless something blocks it there.

### What's printed
- The break adds nothing to end times or minutes. Extra time that passes midnight prints as
  `00:30+1d`.
- Back-to-back means two periods in a row on one date, however long the gap between them.
- A student's hardest day is the one with the most papers, then the longest run, then the most
  minutes. Students who never have two papers in a day aren't listed.
- An exam that's too long for a period is also told which later exams and rooms it would run into.
  Extra time is named as the cause only if the ordinary length wouldn't have been in the way.
- Each exam that's too close to a period gets a line, such as `leaves less than 30 minutes after Law
  for Ada`, or `before Law` if Law is the later. It names just the students whose two papers
  wouldn't overlap, and comes straight after any line for those whose papers would. The figure is
  written as other counts are, from `1 minute` to `1,440 minutes`.
- Against every period but its own, a pinned exam's only reason is `is pinned to another period`.
- A lent room's seats aren't counted in `the most that it can get at one site`. They are in `the
  largest site has`, which is said only of an exam that would be too big with nothing lent.
- Where an exam would still be running when a loan starts, a reason that ends `later exams in the
  free rooms` goes on with `, or into a period for which one is lent`.
- `--csv` lists the papers by student's name and then time, with the student's own end. Only a cell
  with a comma or a quote mark is quoted.
- CHANGES spells a student or an exam as the rest of the report does, and one that has gone as the
  kept file first did.
- What blocks a kept exam's period is judged in the new timetable, with that exam taken out. If the
  period has gone, the only reason is `the period is no longer listed`, even for a pinned exam.
