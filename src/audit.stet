// Checks a finished timetable from scratch. It's proved to accept just those that keep the rules,
// so the search is free to be clever.
import ./rules
import ./session { Loan, Session }
import ./timetable { RoomList, Timetable }

pub fn passes(session: Session, timetable: Timetable) -> Bool {
  claim result == rules.keeps_the_rules(session, timetable)

  lists = timetable.lists
  if not lists.all(list => has_real_ids(session, list)) { return false }
  if lists.any(list => breaks_its_pin(session, list)) { return false }
  if lists.any(list => breaks_a_loan(session, list)) { return false }
  for list in lists {
    if list.students.is_empty() { return false }
    if not session.is_long_enough(list.period, list.exam) { return false }
    if is_overfull(session, lists, list) { return false }
  }

  prove every list in lists {
    list.students.size > 0
      and rules.fits_period(session, list)
      and rules.fits_room(session, lists, list)
  }

  for i, a in lists {
    for j, b in lists {
      if i != j and interferes(session, a, b) { return false }
    }
  }

  prove every i, a in lists {
    every j, b in lists { i == j or rules.can_coexist(session, a, b) }
  }

  for exam in 0..session.exams.size {
    if not is_accounted_for(session, timetable, exam) { return false }
  }

  true
}

fn has_real_ids(session: Session, list: RoomList) -> Bool {
  claim result == rules.has_real_ids(session, list)

  Int(list.exam) < session.exams.size
    and Int(list.period) < session.periods.size
    and Int(list.room) < session.rooms.size
    and list.students.all(student => Int(student) < session.students.size)
}

fn breaks_its_pin(session: Session, list: RoomList) -> Bool {
  claim result == not rules.keeps_its_pin(session, list)

  session.is_pinned_elsewhere(list.period, list.exam)
}

fn breaks_a_loan(session: Session, list: RoomList) -> Bool {
  proved require rules.has_real_ids(session, list)
  claim result == not rules.respects_loans(session, list)

  session.loans.any(loan => breaks_loan(session, list, loan))
}

fn breaks_loan(session: Session, list: RoomList, loan: Loan) -> Bool {
  proved require rules.has_real_ids(session, list) and session.loans.has(loan)
  claim result == not rules.respects_loan(session, list, loan)

  if list.room != loan.room or loan.period.start < list.period.start { return false }
  list.period == loan.period or list.students.any(student => {
    loan.period.start < session.finish(list.exam, list.period, student)
  })
}

fn is_overfull(session: Session, lists: [RoomList], list: RoomList) -> Bool {
  claim result == not rules.fits_room(session, lists, list)

  together = lists.filter(other => other.room == list.room and other.period == list.period)
  together.sum(other => other.students.size) > list.room.seats
}

fn interferes(session: Session, a: RoomList, b: RoomList) -> Bool {
  proved require rules.has_real_ids(session, a) and rules.has_real_ids(session, b)
  claim result == not rules.can_coexist(session, a, b)

  if a.exam == b.exam and (a.period != b.period or a.room.site != b.room.site) { return true }
  if a.exam == b.exam and a.room == b.room { return true }
  if b.period.start < a.period.start { return false }
  takes_room = a.room == b.room and (a.period != b.period or a.exam.minutes != b.exam.minutes)
  for student in a.students {
    to_spare = b.period.start - session.finish(a.exam, a.period, student)
    if to_spare < 0 and takes_room { return true }
    if to_spare < session.break_minutes and b.students.has(student) { return true }
  }

  false
}

fn is_accounted_for(session: Session, timetable: Timetable, exam: Int) -> Bool {
  claim result == rules.is_accounted_for(session, timetable, exam)

  enrolled = session.exams[exam].students
  parts = timetable.lists.filter(list => Int(list.exam) == exam)
  if timetable.unplaced.first_where(entry => Int(entry.exam) == exam) is some(listed) {
    return parts.is_empty()
      and listed.blockers.size == session.periods.size
      and listed.blockers.all(blockers => not blockers.is_empty())
  }

  parts.sum(part => part.students.size) == enrolled.size
    and enrolled.all(student => parts.any(part => part.students.has(student)))
}
