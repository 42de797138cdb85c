# Notes

## Open questions
SPEC.md leaves these open. Each has the answer that the program gives today.

- **May extra time run past the end of a period?** Yes. Only an exam's ordinary length has to fit.
  The student, and the room that they sit in, stay busy until they finish.
- **Does a student need a break between papers?** No. One may start the minute that their extra time
  ends, even at another site. The alternative is a least break, which would leave less room for exams.
- **Which rooms are nearby?** Those that rooms.csv gives the same site.
- **How small must an exam be to share a room?** Small enough for the seats that are left. A part of
  a split exam may share too, since an awkward seating is better than an exam with no place.
- **What is back-to-back?** Two periods in a row on one date, however long the break between them.
- **Which exams are left out when not all fit?** The search leaves out as few students' papers as it
  can, so it gives up two tiny exams before one large one.

## Rules that must always hold
1. No student has overlapping exams, counting any extra time they are granted.
2. All parts of a split exam start together, in nearby rooms, and their seat counts add up to its
   enrollment. Everyone who is enrolled has one seat.
3. No room has more students than seats.
4. Exams share a room only if they start together and are equally long. Nobody is sent into a room
   where someone is still writing.
5. No exam is put in a period that is too short for it.
6. No exam goes missing. One that can't be placed is listed with what really blocks each period.
7. No row of the files is lost without a word. A cell with a line break in it is refused, in any
   column or heading of any file, with the line where its row starts.

## Other rules
- Names match whatever their case, the spaces around them, the kind or number of spaces between their
  words, and any invisible characters. A repeated enrollment counts once.
- Blank rows are skipped. Any other row needs a cell for each heading. Only a heading that isn't read
  may be repeated.
- A room, an exam or a grant of extra time that's listed twice is refused. So is an enrollment in an
  unlisted exam, and a grant for a student with no enrollments, which may be a typing slip.
- extra_time.csv is required, so that a misnamed file can't silently drop everyone's extra time.
- Periods may be listed in any order, and may touch but not overlap. Times are read off the wall
  clock, with no allowance for clock changes. Extra time that passes midnight prints as `00:30+1d`.
- Seats, minutes and percents are whole numbers up to a billion. Only a percent may be 0.
- An exam that's too long for a period is also told which later exams and rooms it would run into.
  Extra time is named as the cause only if the ordinary length wouldn't have been in the way.
- An exam with no students gets no place. The summary names it, and it doesn't count as a failure.
- A student's hardest day is the one with the most papers, then the longest run, then the most
  minutes. Students who never have two papers in a day aren't listed.
- Spreading never costs an exam its place. It avoids three papers in a row most, then two in a row,
  two in a day, and papers on nearby days. It also avoids needless splits. src/penalty.stet has the
  weights.
