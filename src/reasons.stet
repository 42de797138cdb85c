// What it means for a blocker to be real, as statements about the room lists. Like rules.stet, they
// never run, and they share no code with what they judge. Times are in minutes.
import ./blockers { Blocker }
import ./session { ExamId, Session, StudentId }
import ./timetable { RoomList, Timetable }

// Just the exams with no seats are listed, once each, and with just what blocks each period.
pub spec fn explains_the_unplaced(session: Session, timetable: Timetable) -> Bool {
  lists = timetable.lists
  timetable.unplaced.all_distinct(entry => entry.exam)
    and (every exam: ExamId {
      (any entry in timetable.unplaced { entry.exam == exam })
        == (Int(exam) < session.exams.size and every list in lists { list.exam != exam })
    })
    and every entry in timetable.unplaced { explains(session, lists, entry.exam, entry.blockers) }
}

pub spec fn explains(
  session: Session,
  lists: [RoomList],
  exam: ExamId,
  blockers: [List<Blocker>],
) -> Bool {
  blockers.size == session.periods.size and every period, found in blockers {
    every blocker: Blocker {
      found.has(blocker) == blocks(session, lists, exam, period, blocker)
    }
  }
}

pub spec fn blocks(
  session: Session,
  lists: [RoomList],
  exam: ExamId,
  period: Int,
  blocker: Blocker,
) -> Bool {
  if session.pins.get(exam) is some(pin) and Int(pin) != period {
    return blocker is :pinned_elsewhere
  }

  start = start_of(session, period)
  (blocker is :too_short
      and start + length_of(session, exam) > (session.periods.get(period)?.end else 0))
    or blocks_students(session, lists, exam, start, blocker)
    or cuts_a_break(session, lists, exam, start, blocker)
    or blocks_rooms(session, lists, exam, start, blocker)
}

pub spec fn blocks_students(
  session: Session,
  lists: [RoomList],
  exam: ExamId,
  start: Int,
  blocker: Blocker,
) -> Bool {
  (:clash(other, students) | :runs_into(other, students) | :overrun(other, students)) =
    blocker else return false
  list = lists.first_where(list => list.exam == other) else return false
  gap = start_of(session, Int(list.period)) - start
  students.size > 0
    and students == overlapping(session, exam, other, in_both(session, exam, other), gap)
    and match blocker {
      :clash(_, _) => gap == 0
      :runs_into(_, _) => 0 < gap < length_of(session, exam)
      else => gap < 0 or gap >= length_of(session, exam)
    }
}

pub spec fn in_both(session: Session, exam: ExamId, other: ExamId) -> [StudentId] {
  students_of(session, exam).filter(student => students_of(session, other).has(student))
}

// Those who would be writing both exams at once, if the other started `gap` minutes later.
pub spec fn overlapping(
  session: Session,
  exam: ExamId,
  other: ExamId,
  students: [StudentId],
  gap: Int,
) -> [StudentId] {
  students.filter(student => {
    gap < time_allowed(session, exam, student) and -gap < time_allowed(session, other, student)
  })
}

pub spec fn cuts_a_break(
  session: Session,
  lists: [RoomList],
  exam: ExamId,
  start: Int,
  blocker: Blocker,
) -> Bool {
  (:too_close_after(other, students) | :too_close_before(other, students)) =
    blocker else return false
  list = lists.first_where(list => list.exam == other) else return false
  gap = start_of(session, Int(list.period)) - start
  students.size > 0
    and students == hurried(session, exam, other, in_both(session, exam, other), gap)
    and if blocker is :too_close_after(_, _) { gap < 0 } else { gap > 0 }
}

// Those who would finish one exam by the start of the next, but with less than the break to spare,
// if the other started `gap` minutes later.
pub spec fn hurried(
  session: Session,
  exam: ExamId,
  other: ExamId,
  students: [StudentId],
  gap: Int,
) -> [StudentId] {
  students.filter(student => {
    0 <= gap - time_allowed(session, exam, student) < session.break_minutes
      or 0 <= -gap - time_allowed(session, other, student) < session.break_minutes
  })
}

// At most one of these applies: the first that keeps the exam out of every site.
pub spec fn blocks_rooms(
  session: Session,
  lists: [RoomList],
  exam: ExamId,
  start: Int,
  blocker: Blocker,
) -> Bool {
  needed = students_of(session, exam).size
  when_empty = largest_site(session)
  at_the_start = most_seats(session, lists, exam, start, 0)
  to_the_end = most_seats(session, lists, exam, start, length_of(session, exam))
  if when_empty < needed { return blocker is :too_big(seats) and seats == when_empty }
  if at_the_start < needed {
    return blocker is :too_few_seats(seats) and seats == at_the_start
  }

  if to_the_end < needed { return blocker is :outlasts_rooms }
  blocker is :rooms_needed_later
    and every site in 0..session.sites.size { lacks_time(session, lists, exam, start, site) }
}

// Some student, and the ones before them, who all write at least as long, outnumber the seats that
// stay free for that long.
pub spec fn lacks_time(
  session: Session,
  lists: [RoomList],
  exam: ExamId,
  start: Int,
  site: Int,
) -> Bool {
  any at, student in students_of(session, exam) {
    at + 1 > site_seats(session, lists, exam, start, time_allowed(session, exam, student), site)
  }
}

// The most seats that one site has, in use, lent or free.
pub spec fn largest_site(session: Session) -> Int {
  largest(range_list(0, session.sites.size).map(site => site_size(session, site)))
}

pub spec fn site_size(session: Session, site: Int) -> Int {
  session.rooms.filter(room => Int(room.site) == site).sum(room => Int(room.seats))
}

// The most seats at one site that this exam could have from `start`, for `stay` minutes.
pub spec fn most_seats(
  session: Session,
  lists: [RoomList],
  exam: ExamId,
  start: Int,
  stay: Int,
) -> Int {
  largest(
    range_list(0, session.sites.size)
      .map(site => site_seats(session, lists, exam, start, stay, site))
  )
}

pub spec fn largest(counts: [Int]) -> Int {
  last = counts.last() else return 0
  max(largest(counts[..counts.size - 1]), last)
}

pub spec fn site_seats(
  session: Session,
  lists: [RoomList],
  exam: ExamId,
  start: Int,
  stay: Int,
  site: Int,
) -> Int {
  range_list(0, session.rooms.size).sum(room => {
    if session.rooms.get(room) is some(it) and Int(it.site) == site {
      room_seats(session, lists, exam, start, stay, room)
    } else {
      0
    }
  })
}

pub spec fn room_seats(
  session: Session,
  lists: [RoomList],
  exam: ExamId,
  start: Int,
  stay: Int,
  room: Int,
) -> Int {
  if is_lent(session, room, start, stay) { return 0 }
  if any list in lists {
    Int(list.room) == room and keeps_out(session, list, exam, start, stay)
  } {
    return 0
  }

  together =
    lists.filter(list => Int(list.room) == room and start_of(session, Int(list.period)) == start)
  (session.rooms.get(room)?.seats else 0) - together.sum(list => list.students.size)
}

// Whether others have the room from `start`, or would before `stay` minutes are up.
pub spec fn is_lent(session: Session, room: Int, start: Int, stay: Int) -> Bool {
  any loan in session.loans {
    gap = start_of(session, Int(loan.period)) - start
    Int(loan.room) == room and (gap == 0 or 0 < gap < stay)
  }
}

pub spec fn keeps_out(
  session: Session,
  list: RoomList,
  exam: ExamId,
  start: Int,
  stay: Int,
) -> Bool {
  gap = start_of(session, Int(list.period)) - start
  if gap > 0 { return gap < stay }
  if gap == 0 {
    return length_of(session, list.exam) != length_of(session, exam)
  }

  any student in list.students { -gap < time_allowed(session, list.exam, student) }
}

pub spec fn time_allowed(session: Session, exam: ExamId, student: StudentId) -> Int {
  percent = session.students.get(Int(student))?.extra_percent else 0
  (length_of(session, exam) * (100 + percent)).ceil_div(100)
}

// A spec needs a value for every id, but the audit lets only real ones through.
pub spec fn start_of(session: Session, period: Int) -> Int {
  session.periods.get(period)?.start else 0
}

pub spec fn length_of(session: Session, exam: ExamId) -> Int {
  session.exams.get(Int(exam))?.minutes else 0
}

pub spec fn students_of(session: Session, exam: ExamId) -> [StudentId] {
  if Int(exam) < session.exams.size { session.exams[exam].students } else { [] }
}
