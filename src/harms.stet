// What must never happen to a student, proved from the rules. A rule that's too weak fails here.
import ./blockers { Blocker }
import ./kept { Kept, PaperKey }
import ./notice { keeps_away, moves_only_if_blocked }
import ./reasons { blocks }
import ./rules { keeps_the_rules }
import ./session { ExamId, Loan, Session, StudentId, sits }
import ./timetable { RoomList, Timetable }

// Nobody is kept from one of their exams by another, or goes without their break between the two.
// This goes by the enrollments, and holds whichever rooms the student was given.
pub proof fn exams_never_overlap(
  session: Session,
  timetable: Timetable,
  student: StudentId,
  first: RoomList,
  second: RoomList,
) {
  require keeps_the_rules(session, timetable)
  require timetable.lists.has(first), timetable.lists.has(second), first.exam != second.exam
  require sits(session.exams, first.exam, student), sits(session.exams, second.exam, student)
  require first.period <= second.period
  claim (session.periods[second.period].start - session.periods[first.period].start) * 100
    >= session.exams[first.exam].minutes * (100 + session.students[student].extra_percent)

  // The break starts at the end time that the room lists print.
  claim session.finish(first.exam, first.period, student) + session.break_minutes
    <= session.periods[second.period].start

  has_a_seat(session, timetable, student, first)
  has_a_seat(session, timetable, student, second)
}

proof fn has_a_seat(session: Session, timetable: Timetable, student: StudentId, list: RoomList) {
  require keeps_the_rules(session, timetable),
    timetable.lists.has(list),
    sits(session.exams, list.exam, student)
  claim any part in timetable.lists { part.exam == list.exam and part.students.has(student) }

  prove rules.is_accounted_for(session, timetable, Int(list.exam))
}

// Nobody is called to an exam that they don't take, or given two seats in one that they do.
pub proof fn just_the_enrolled_are_seated(session: Session, timetable: Timetable, exam: ExamId) {
  require keeps_the_rules(session, timetable), any list in timetable.lists { list.exam == exam }

  spec parts = timetable.lists.filter(list => Int(list.exam) == Int(exam))
  spec seated = parts.flat_map(part => part.students)
  claim seated.all_distinct(student => student)
  claim every student: StudentId { seated.has(student) == sits(session.exams, exam, student) }

  prove rules.is_accounted_for(session, timetable, Int(exam))
  prove parts.size > 0
  sizes_add_up(parts)
  prove seated.size == session.exams[exam].students.size
  pigeonhole(session.exams[exam].students, student => student, seated)
}

proof fn sizes_add_up(parts: [RoomList]) {
  claim parts.flat_map(part => part.students).size == parts.sum(part => part.students.size)
}

// Those who borrow a room have it to themselves, from their period's start to its end. This goes by
// the end times that the room lists print.
pub proof fn borrowers_are_never_disturbed(
  session: Session,
  timetable: Timetable,
  loan: Loan,
  list: RoomList,
  student: StudentId,
) {
  require keeps_the_rules(session, timetable), session.loans.has(loan)
  require timetable.lists.has(list), list.room == loan.room, list.students.has(student)
  claim list.period != loan.period
  claim session.finish(list.exam, list.period, student) <= session.periods[loan.period].start
    or session.periods[loan.period].end <= session.periods[list.period].start
}

// Extra time is never blamed where there is none.
pub proof fn only_real_extra_time_is_blamed(
  session: Session,
  timetable: Timetable,
  exam: ExamId,
  period: Int,
  blocker: Blocker,
) {
  require keeps_the_rules(session, timetable),
    Int(exam) < session.exams.size,
    0 <= period < session.periods.size
  require blocks(session, timetable.lists, exam, period, blocker)
  claim if blocker is :overrun(_, students) {
    every student in students { session.students[student].extra_percent > 0 }
  }

  claim if blocker is :rooms_needed_later {
    any student in session.exams[exam].students { session.students[student].extra_percent > 0 }
  }
}

// Nobody's published paper is given another start while nothing is wrong with the one that it had.
// This goes by the kept papers themselves, and not by the starts that were gathered from them.
pub proof fn no_paper_moves_for_nothing(
  session: Session,
  kept: Kept,
  timetable: Timetable,
  paper: PaperKey,
  list: RoomList,
  period: Int,
) {
  require keeps_the_rules(session, timetable), moves_only_if_blocked(session, kept, timetable.lists)
  require timetable.lists.has(list), session.exams[list.exam].key == paper.1
  require 0 <= period < session.periods.size, Int(list.period) != period
  require kept.papers.get(paper)?.place.start.minute == session.periods[period].start
  claim any blocker: Blocker {
    keeps_away(session, timetable.lists, list.exam, period, blocker)
  }
}
