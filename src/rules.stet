// The rules of NOTES.md, as statements about the room lists. They never run, and they share no
// code with the search or the audit, so that one slip can't change both.
import ./session { ExamId, Loan, Session, StudentId }
import ./timetable { RoomList, Timetable }

pub spec fn keeps_the_rules(session: Session, timetable: Timetable) -> Bool {
  lists = timetable.lists
  (every list in lists { has_real_ids(session, list) })
    and (every list in lists {
      list.students.size > 0 and fits_period(session, list) and fits_room(session, lists, list)
    })
    and (every list in lists { keeps_its_pin(session, list) })
    and (every list in lists { respects_loans(session, list) })
    and (every i, a in lists {
      every j, b in lists { i == j or can_coexist(session, a, b) }
    })
    and every exam in 0..session.exams.size { is_accounted_for(session, timetable, exam) }
}

pub spec fn has_real_ids(session: Session, list: RoomList) -> Bool {
  Int(list.exam) < session.exams.size
    and Int(list.period) < session.periods.size
    and Int(list.room) < session.rooms.size
    and every student in list.students { Int(student) < session.students.size }
}

pub spec fn fits_period(session: Session, list: RoomList) -> Bool {
  period = session.periods[list.period]
  period.start + session.exams[list.exam].minutes <= period.end
}

pub spec fn keeps_its_pin(session: Session, list: RoomList) -> Bool {
  if session.pins.get(list.exam) is some(pin) { list.period == pin } else { true }
}

pub spec fn respects_loans(session: Session, list: RoomList) -> Bool {
  every loan in session.loans { respects_loan(session, list, loan) }
}

// A lent room has no exam in that period, and nobody is still entitled to be writing there from an
// earlier one.
pub spec fn respects_loan(session: Session, list: RoomList, loan: Loan) -> Bool {
  elapsed = session.periods[loan.period].start - session.periods[list.period].start
  list.room != loan.room
    or (list.period != loan.period and every student in list.students {
      percent = 100 + session.students[student].extra_percent
      not (0 <= elapsed * 100 < session.exams[list.exam].minutes * percent)
    })
}

pub spec fn fits_room(session: Session, lists: [RoomList], list: RoomList) -> Bool {
  together = lists.filter(other => other.room == list.room and other.period == list.period)
  together.sum(other => other.students.size) <= session.rooms[list.room].seats
}

// Whether `other` starts while a student on `list` is still entitled to be writing, or less than
// `margin` minutes after that. This is exact, with no rounding.
pub spec fn writes_into(
  session: Session,
  list: RoomList,
  student: StudentId,
  other: RoomList,
  margin: Int,
) -> Bool {
  elapsed = session.periods[other.period].start - session.periods[list.period].start
  percent = 100 + session.students[student].extra_percent
  0 <= elapsed * 100 < session.exams[list.exam].minutes * percent + margin * 100
}

pub spec fn can_coexist(session: Session, a: RoomList, b: RoomList) -> Bool {
  // The parts of a split exam start together, in different rooms that are nearby.
  stay_together = a.period == b.period and session.rooms[a.room].site == session.rooms[b.room].site
  may_share =
    a.period == b.period and session.exams[a.exam].minutes == session.exams[b.exam].minutes
  (a.exam != b.exam or (stay_together and a.room != b.room)) and every student in a.students {
    // Nothing else starts for someone who's writing or on their break, or in a room that's in use.
    (if writes_into(session, a, student, b, session.break_minutes) { not b.students.has(student) })
      and if writes_into(session, a, student, b, 0) { a.room != b.room or may_share }
  }
}

// An exam either has a seat for each of its students and no more, or has no seats at all and is
// listed with something against every period.
pub spec fn is_accounted_for(session: Session, timetable: Timetable, exam: Int) -> Bool {
  enrolled = session.exams[exam].students
  parts = timetable.lists.filter(list => Int(list.exam) == exam)
  if timetable.unplaced.first_where(entry => Int(entry.exam) == exam) is some(listed) {
    parts.is_empty()
      and listed.blockers.size == session.periods.size
      and every blockers in listed.blockers { blockers.size > 0 }
  } else {
    parts.sum(part => part.students.size) == enrolled.size and every student in enrolled {
      any part in parts { part.students.has(student) }
    }
  }
}
