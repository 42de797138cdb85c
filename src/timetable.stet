// A finished timetable, in the form that's audited and printed.
import ./blockers { Blocker, find_blockers }
import ./draft { Draft }
import ./openings { Openings }
import ./reasons
import ./seating { Sitting }
import ./session { ExamId, PeriodId, RoomId, Session, StudentId }

// The students who sit one exam in one room.
pub data RoomList { exam: ExamId, period: PeriodId, room: RoomId, students: List<StudentId> }

// `blockers` has an entry for each period, in order.
pub data Unplaced { exam: ExamId, blockers: List<List<Blocker>> }

pub data Timetable { lists: List<RoomList>, unplaced: List<Unplaced> }

// Every exam that's on none of the lists is unplaced.
pub fn Timetable.new(session: Session, take lists: List<RoomList>) -> Timetable {
  claim reasons.explains_the_unplaced(session, result)

  placed = Set.of(lists.map(list => list.exam))
  by_period = session.periods.map(period => Openings.new(session, lists, period.start))
  unplaced = session.exam_ids().filter(exam => not placed.has(exam)).map(exam => {
    Unplaced { exam, blockers: find_blockers(session, lists, by_period, exam) }
  })

  Timetable { lists, unplaced }
}

pub fn room_lists(draft: Draft) -> List<RoomList> {
  draft.session.period_ids().flat_map(period => {
    draft.sittings[period].flat_map(sitting => lists_for(draft.session, period, sitting))
  })
}

fn lists_for(session: Session, period: PeriodId, sitting: Sitting) -> List<RoomList> {
  var lists = List<RoomList>(), seated = 0
  in_order = sitting.students else sitting.exam.students
  for part in sitting.parts {
    students = in_order[seated..seated + part.seats]
    lists.push(RoomList { exam: sitting.exam, period, room: part.room, students })
    seated += part.seats
  }

  lists
}
