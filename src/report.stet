// Puts a timetable into words and tables.
import time
import unicode { format_table }
import ./blockers { Blocker }
import ./changes { changed_papers, departures }
import ./days { BusyDay }
import ./kept { Kept, Place, Start }
import ./session { ExamId, Period, Session, StudentId, midnight, minutes_per_day }
import ./sheet { key_of }
import ./timetable { RoomList, Timetable }

const weekdays: [Str; 7] = ["Mon", "Tue", "Wed", "Thu", "Fri", "Sat", "Sun"]

// A clash names this many of its students, and counts the rest.
const names_per_clash = 3

fn day_text(date: time.Date) -> Text { "{weekdays[date.weekday() - 1]} {date}" }

// A time on the period's day, such as 09:00, or after it, such as 00:30+1d.
fn clock_text(period: Period, minute: Int) -> Text { clock_text_on(period.date, minute) }

fn clock_text_on(date: time.Date, minute: Int) -> Text {
  elapsed = minute - midnight(date)
  clock = "{(elapsed / 60 % 24).zero_pad(2)}:{(elapsed % 60).zero_pad(2)}"
  if elapsed < minutes_per_day { clock } else { "{clock}+{elapsed / minutes_per_day}d" }
}

fn start_text(start: Start) -> Text {
  "{day_text(start.date)} {clock_text_on(start.date, start.minute)}"
}

fn period_text(period: Period) -> Text {
  start_text(Start { date: period.date, minute: period.start })
}

fn counted(count: Int, noun: Str) -> Text { count.with_noun(noun, "{noun}s") }

pub fn summary(session: Session, timetable: Timetable, busy_days: [BusyDay]) -> Text {
  counts = [
    ("Students", session.students.size),
    ("Exams placed", session.exams.size - timetable.unplaced.size),
    ("Exams not placed", timetable.unplaced.size),
    ("Student days with two or more papers", busy_days.size),
    ("  with two or more back to back", busy_days.count(day => day.longest_run >= 2)),
    ("  with three or more back to back", busy_days.count(day => day.longest_run >= 3)),
  ]

  var rows = List<List<Text>>()
  for (label, count) in counts { rows.push([label, count.with_commas()]) }
  var text = "SUMMARY\n" + format_table(rows, [:left, :right])
  if not session.empty_exams.is_empty() {
    text.add("Left out because nobody is enrolled: {session.empty_exams.join(", ")}\n")
  }

  text
}

// Whom to tell, and why each exam that left its period had to.
pub fn changes(session: Session, kept: Kept, lists: [RoomList]) -> Text {
  var text = "CHANGES\n" + change_table(session, kept, lists)
  for departure in departures(session, kept, lists).sorted_by(one => one.exam.name[..]) {
    exam = departure.exam
    text.add("\n{exam.name} can't stay at {start_text(departure.start)}\n")
    match departure.cause {
      :period_gone => text.add("  the period is no longer listed\n")
      :blocked(period, blockers) => for blocker in blockers {
        text.add("  {blocker_text(session, exam, session.periods[period], blocker)}\n")
      }
    }
  }

  text
}

fn change_table(session: Session, kept: Kept, lists: [RoomList]) -> Text {
  changed = changed_papers(session, kept, lists)
  if changed.is_empty() { return "None.\n" }

  // Each name has one spelling, so that a student's rows stay together.
  var students = Map.of(session.students, student => (copy student.key, copy student.name))
  var exams = Map.of(session.exams, exam => (copy exam.key, copy exam.name))
  for name in session.empty_exams { exams[key_of(name)] = name }
  for (student, exam), paper in kept.papers {
    if not students.has(student) { students[student] = paper.student.text }
    if not exams.has(exam) { exams[exam] = paper.exam.text }
  }

  var rows: List<List<Text>> = [["Student", "Exam", "Was", "Now"]]
  for change in changed {
    (student, exam) = change.paper
    rows.push([students[student], exams[exam], place_text(change.was), place_text(change.now)])
  }

  rows[1..].sort()
  format_table(rows, [])
}

fn place_text(place: Place?) -> Text {
  if place is some(given) { "{start_text(given.start)}, {given.room.text}" } else { "none" }
}

// One row for each exam in each of its rooms.
pub fn schedule(session: Session, timetable: Timetable) -> Text {
  var rows: List<List<Text>> = [["Start", "End", "Exam", "Room", "Seats", "Notes"]]
  for list in timetable.lists.sorted_by(list => (Int(list.period), list.exam.name[..])) {
    period = session.periods[list.period]
    seats = list.students.size
    enrolled = list.exam.students.size
    rows.push([
      period_text(period),
      clock_text(period, period.start + list.exam.minutes),
      list.exam.name,
      list.room.name,
      if seats == enrolled { "{seats}" } else { "{seats} of {enrolled}" },
      notes(session, timetable, list),
    ])
  }

  "TIMETABLE\n" + format_table(rows, [])
}

fn notes(session: Session, timetable: Timetable, list: RoomList) -> Text {
  var found = List<Text>()
  if timetable.lists.count(other => other.period == list.period and other.room == list.room) > 1 {
    found.push("shared room")
  }

  granted = list.students.filter(student => student.extra_percent > 0)
  if granted.map(student => session.finish(list.exam, list.period, student)).max() is some(last) {
    found.push("extra time until {clock_text(session.periods[list.period], last)}")
  }

  found.join(", ")
}

// A list for each room in each period, for the door and the invigilator.
pub fn room_lists(session: Session, timetable: Timetable) -> Text {
  in_order =
    timetable.lists.sorted_by(list => (Int(list.period), Int(list.room), list.exam.name[..]))
  var text = "ROOM LISTS\n"
  for together in in_order.chunks_by(list => (list.period, list.room)) {
    room = session.rooms[together[0].room]
    used = together.sum(list => list.students.size)
    text.add("\n{period_text(session.periods[together[0].period])}, ")
    text.add("{room.name} ({session.sites[room.site]}), {used} of {counted(room.seats, "seat")}\n")
    text.add(seat_table(session, together))
  }

  text
}

fn seat_table(session: Session, lists: [RoomList]) -> Text {
  var rows: List<List<Text>> = [["Seat", "Student", "Exam", "End"]]
  for list in lists {
    for student in list.students.sorted_by(student => student.name[..]) {
      end = clock_text(
        session.periods[list.period],
        session.finish(list.exam, list.period, student),
      )
      grant = if student.extra_percent > 0 { " (+{student.extra_percent}%)" } else { "" }
      rows.push(["{rows.size}", student.name, list.exam.name, end + grant])
    }
  }

  format_table(rows, [:right])
}

// One row for each paper, for other programs and for a later run to read.
pub fn as_csv(session: Session, timetable: Timetable) -> Text {
  papers = timetable.lists.flat_map(list => {
    list.students.map(student => (student, list.period, list.exam, list.room))
  })

  var text = "student,exam,date,start,end,room\n"
  for (student, id, exam, room) in papers.sorted_by(paper => (paper.0.name[..], Int(paper.1))) {
    period = session.periods[id]
    start = clock_text(period, period.start)
    end = clock_text(period, session.finish(exam, id, student))
    text.add("{csv_cell(student.name)},{csv_cell(exam.name)},")
    text.add("{period.date},{start},{end},{csv_cell(room.name)}\n")
  }

  text
}

fn csv_cell(name: Str) -> Text {
  if name.has(',') or name.has('"') { "\"{name.replace("\"", "\"\"")}\"" } else { name }
}

// The `count` students with the hardest days, each with their hardest.
pub fn hardest_days(session: Session, busy_days: [BusyDay], count: Size) -> Text {
  heading = "STUDENTS WITH THE HARDEST DAYS\n"
  if busy_days.is_empty() {
    return heading + "Nobody has more than one paper in a day.\n"
  }

  var rows: List<List<Text>> = [["Student", "Day", "Papers", "In a row", "Minutes", "Exams"]]
  for day in days.one_per_student(busy_days).first_items(count) {
    exams = day.papers.map(paper => {
      "{clock_text(session.periods[paper.period], paper.period.start)} {paper.exam.name}"
    })

    rows.push([
      day.student.name,
      day_text(day.papers[0].period.date),
      "{day.papers.size}",
      "{day.longest_run}",
      "{day.minutes}",
      exams.join(", "),
    ])
  }

  heading + format_table(rows, [:left, :left, :right, :right, :right])
}

pub fn unplaced(session: Session, timetable: Timetable) -> Text {
  var text = "EXAMS THAT COULDN'T BE PLACED\n"
  if timetable.unplaced.is_empty() { text.add("None.\n") }
  for entry in timetable.unplaced.sorted_by(entry => entry.exam.name[..]) {
    exam = entry.exam
    size = counted(exam.students.size, "student")
    text.add("\n{exam.name} ({size}, {counted(exam.minutes, "minute")})\n")
    for at, period in session.periods {
      text.add("  {period_text(period)}\n")
      for blocker in entry.blockers[at] {
        text.add("    {blocker_text(session, exam, period, blocker)}\n")
      }
    }
  }

  text
}

fn blocker_text(session: Session, exam: ExamId, period: Period, blocker: Blocker) -> Text {
  needs = "needs {counted(exam.students.size, "seat")}"
  leaves = "leaves less than {counted(session.break_minutes, "minute")}"
  match blocker {
    :pinned_elsewhere => "is pinned to another period"
    :too_short => "the period lasts only {counted(period.minutes(), "minute")}"
    :clash(other, students) => "clashes with {other.name} for {some_names(session, students)}"
    :runs_into(other, students) => "would run into {other.name} for {some_names(session, students)}"
    :overrun(other, students) => {
      "overlaps {other.name} through extra time for {some_names(session, students)}"
    }
    :too_close_after(other, students) =>
      "{leaves} after {other.name} for {some_names(session, students)}"
    :too_close_before(other, students) =>
      "{leaves} before {other.name} for {some_names(session, students)}"
    :too_big(seats) => "{needs}, and the largest site has {seats.with_commas()}"
    :too_few_seats(seats) =>
      "{needs}, and the most that it can get at one site is {seats.with_commas()}"
    :outlasts_rooms => "it would run into {later_uses(session, period, exam.minutes)}"
    :rooms_needed_later => {
      longest_stay = session.minutes_allowed(exam, exam.students[0])
      "its extra time would run into {later_uses(session, period, longest_stay)}"
    }
  }
}

// Loans are mentioned only if one starts before this many minutes are up.
fn later_uses(session: Session, period: Period, stay: Int) -> Text {
  exams = "later exams in the free rooms"
  meets_a_loan = session.loans.any(loan => 0 < loan.period.start - period.start < stay)
  if meets_a_loan { "{exams}, or into a period for which one is lent" } else { exams }
}

fn some_names(session: Session, students: [StudentId]) -> Text {
  named = students.first_items(names_per_clash).map(student => student.name).join(", ")
  others = students.size - names_per_clash
  if others > 0 { "{named} and {others.with_commas()} more" } else { named }
}
