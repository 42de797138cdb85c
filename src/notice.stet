// What the registrar has to be told of a revision, as statements about the room lists. Like
// rules.stet, they never run, and they share no code with what they judge.
import ./blockers { Blocker }
import ./changes { Change, Departure }
import ./kept { Kept, PaperKey, Place }
import ./reasons { blocks, start_of }
import ./session { ExamId, PeriodId, Session, StudentId }
import ./timetable { RoomList }

// Every paper whose start or room differs is listed, with where it was and is, and no other is.
pub spec fn tells_every_change(
  session: Session,
  kept: Kept,
  lists: [RoomList],
  changes: [Change],
) -> Bool {
  (every list in lists {
    every student in list.students { is_told(session, kept, changes, list, student) }
  })
    and (every paper, _ in kept.papers {
      is_seated(session, lists, paper)
        or any change in changes { change.paper == paper and change.now is none }
    })
    and every change in changes { is_real(session, kept, lists, change) }
}

pub spec fn is_told(
  session: Session,
  kept: Kept,
  changes: [Change],
  list: RoomList,
  student: StudentId,
) -> Bool {
  (any paper, published in kept.papers {
    is_paper(session, list, student, paper) and is_at(session, list, published.place)
  })
    or any change in changes {
      is_paper(session, list, student, change.paper)
        and change.now is some(now)
        and is_at(session, list, now)
    }
}

pub spec fn is_real(session: Session, kept: Kept, lists: [RoomList], change: Change) -> Bool {
  change.was == kept.papers.get(change.paper)?.place
    and if change.now is some(now) {
      any list in lists {
        has_paper(session, list, change.paper)
          and is_at(session, list, now)
          and not (change.was is some(was) and is_at(session, list, was))
      }
    } else {
      change.was is not none and not is_seated(session, lists, change.paper)
    }
}

pub spec fn is_seated(session: Session, lists: [RoomList], paper: PaperKey) -> Bool {
  any list in lists { has_paper(session, list, paper) }
}

pub spec fn has_paper(session: Session, list: RoomList, paper: PaperKey) -> Bool {
  any student in list.students { is_paper(session, list, student, paper) }
}

pub spec fn is_paper(
  session: Session,
  list: RoomList,
  student: StudentId,
  paper: PaperKey,
) -> Bool {
  session.students.get(Int(student))?.key == paper.0
    and session.exams.get(Int(list.exam))?.key == paper.1
}

pub spec fn is_at(session: Session, list: RoomList, place: Place) -> Bool {
  place.start.minute == start_of(session, Int(list.period))
    and session.rooms.get(Int(list.room))?.key == place.room.key
}

// When the exam was kept to start, if it no longer does.
pub spec fn start_left(session: Session, kept: Kept, lists: [RoomList], exam: ExamId) -> Int? {
  start = (try kept.starts.get((try session.exams.get(Int(exam))).key)).minute
  if any list in lists {
    list.exam == exam and start_of(session, Int(list.period)) == start
  } {
    none
  } else {
    start
  }
}

// Whether this blocks the exam from the period, once the exam itself is taken out.
pub spec fn keeps_away(
  session: Session,
  lists: [RoomList],
  exam: ExamId,
  period: Int,
  blocker: Blocker,
) -> Bool {
  blocks(session, lists.filter(list => list.exam != exam), exam, period, blocker)
}

pub spec fn is_explained(
  session: Session,
  kept: Kept,
  lists: [RoomList],
  departure: Departure,
) -> Bool {
  start_left(session, kept, lists, departure.exam) == departure.start.minute
    and match departure.cause {
      :period_gone => every period in session.periods { period.start != departure.start.minute }
      :blocked(period, found) => Int(period) < session.periods.size
        and start_of(session, Int(period)) == departure.start.minute
        and every blocker: Blocker {
          found.has(blocker) == keeps_away(session, lists, departure.exam, Int(period), blocker)
        }
    }
}

// Just the kept exams that have left their periods are listed, with just what blocks each there.
pub spec fn explains_departures(
  session: Session,
  kept: Kept,
  lists: [RoomList],
  departures: [Departure],
) -> Bool {
  (every departure in departures { is_explained(session, kept, lists, departure) })
    and every exam: ExamId {
      if start_left(session, kept, lists, exam) is not none {
        any departure in departures { departure.exam == exam }
      }
    }
}

// No exam has left a period that's still listed, unless something blocks it there.
pub spec fn moves_only_if_blocked(session: Session, kept: Kept, lists: [RoomList]) -> Bool {
  every exam: ExamId { stays_unless_blocked(session, kept, lists, exam) }
}

pub spec fn stays_unless_blocked(
  session: Session,
  kept: Kept,
  lists: [RoomList],
  exam: ExamId,
) -> Bool {
  every at, period in session.periods {
    if start_left(session, kept, lists, exam) == period.start {
      any blocker: Blocker { keeps_away(session, lists, exam, at, blocker) }
    }
  }
}
