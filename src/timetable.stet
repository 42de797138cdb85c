// A finished timetable, in the form that's audited and printed.
import ./blockers { Blocker, find_blockers }
import ./draft { Draft, Sitting }
import ./session { ExamId, PeriodId, RoomId, Session, StudentId }

// The students who sit one exam in one room.
pub data RoomList { exam: ExamId, period: PeriodId, room: RoomId, students: List<StudentId> }

// `blockers` has an entry for each period, in order.
pub data Unplaced { exam: ExamId, blockers: List<List<Blocker>> }

pub data Timetable { lists: List<RoomList>, unplaced: List<Unplaced> }

pub fn Timetable.from_draft(draft: Draft) -> Timetable {
  periods = draft.session.period_ids()
  Timetable {
    lists: periods.flat_map(period => {
      draft.sittings[period].flat_map(sitting => room_lists(draft.session, period, sitting))
    }),
    unplaced: draft.unplaced().map(exam => {
      Unplaced { exam, blockers: periods.map(period => find_blockers(draft, exam, period)) }
    }),
  }
}

fn room_lists(session: Session, period: PeriodId, sitting: Sitting) -> List<RoomList> {
  var lists = List<RoomList>(), seated = 0
  for part in sitting.parts {
    students = sitting.exam.students[seated..seated + part.seats]
    lists.push(RoomList { exam: sitting.exam, period, room: part.room, students })
    seated += part.seats
  }

  lists
}
