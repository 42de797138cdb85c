// How a finished timetable differs from the kept one. It goes by the room lists, and trusts nothing
// else that the search worked out.
import ./blockers { Blocker }
import ./kept { Kept, PaperKey, Place, Start }
import ./notice
import ./session { ExamId, PeriodId, Session, StudentId }
import ./sheet { Name }
import ./timetable { RoomList }

// `was` is none for a new paper, and `now` for one that's withdrawn or unplaced.
pub data Change { paper: PaperKey, was: Place?, now: Place? }

// A kept exam that still has students, and no longer starts when it did.
pub data Departure { exam: ExamId, start: Start, cause: Cause }

// The blockers are those of the new timetable, with the exam itself taken out.
pub type Cause = period_gone | blocked(PeriodId, List<Blocker>)

pub fn changed_papers(session: Session, kept: Kept, lists: [RoomList]) -> List<Change> {
  claim notice.tells_every_change(session, kept, lists, result)

  lists.flat_map(list => changes_on(session, kept, list)) + unseated(session, kept, lists)
}

fn changes_on(session: Session, kept: Kept, list: RoomList) -> List<Change> {
  claim every student in list.students { notice.is_told(session, kept, result, list, student) }
  claim every change in result {
    notice.is_real(session, kept, [list], change) and change.now is not none
  }

  list.students.filter_map(student => change_for(session, kept, list, student))
}

fn change_for(session: Session, kept: Kept, list: RoomList, student: StudentId) -> Change? {
  paper: PaperKey = (student.key, list.exam.key)
  was = kept.papers.get(paper)?.place
  now = place_of(session, list)
  if was is some(place) and is_same_place(place, now) { none } else { Change { paper, was, now } }
}

fn unseated(session: Session, kept: Kept, lists: [RoomList]) -> List<Change> {
  claim every paper, _ in kept.papers {
    notice.is_seated(session, lists, paper)
      or any change in result { change.paper == paper and change.now is none }
  }

  claim every change in result { notice.is_real(session, kept, lists, change) }

  seated = seated_papers(session, lists)
  kept.papers.filter_map((paper, published) => {
    if seated.has(paper) { none } else { Change { paper, was: published.place, now: none } }
  })
}

fn seated_papers(session: Session, lists: [RoomList]) -> Set<PaperKey> {
  claim every paper: PaperKey { result.has(paper) == notice.is_seated(session, lists, paper) }

  Set.of(
    lists.flat_map(list => list.students.map(student => (copy student.key, copy list.exam.key)))
  )
}

fn place_of(session: Session, list: RoomList) -> Place {
  Place {
    start: Start { date: list.period.date, minute: list.period.start },
    room: Name { text: list.room.name, key: list.room.key },
  }
}

fn is_same_place(a: Place, b: Place) -> Bool {
  a.start.minute == b.start.minute and a.room.key == b.room.key
}

// Whether something blocks each exam from the kept period that it has left.
pub fn are_all_needed(session: Session, kept: Kept, lists: [RoomList]) -> Bool {
  claim if result { notice.moves_only_if_blocked(session, kept, lists) }

  session.exam_ids().all(exam => is_needed(session, kept, lists, exam))
}

fn is_needed(session: Session, kept: Kept, lists: [RoomList], exam: ExamId) -> Bool {
  claim if result { notice.stays_unless_blocked(session, kept, lists, exam) }

  some(:blocked(period, found)) = departure(session, kept, lists, exam)?.cause else return true
  first = found.first() else return false
  prove notice.keeps_away(session, lists, exam, Int(period), first)
  true
}

pub fn departures(session: Session, kept: Kept, lists: [RoomList]) -> List<Departure> {
  claim notice.explains_departures(session, kept, lists, result)

  session.exam_ids().filter_map(exam => departure(session, kept, lists, exam))
}

fn departure(session: Session, kept: Kept, lists: [RoomList], exam: ExamId) -> Departure? {
  claim (result is none) == (notice.start_left(session, kept, lists, exam) is none)
  claim if result is some(found) {
    found.exam == exam and notice.is_explained(session, kept, lists, found)
  }

  start = try kept.starts.get(exam.key)
  if lists.any(list => list.exam == exam and list.period.start == start.minute) { return none }
  period = session.period_at(start.minute)
    else return Departure { exam, start, cause: :period_gone }

  others = lists.filter(list => list.exam != exam)
  Departure {
    exam,
    start,
    cause: :blocked(period, blockers.against(session, others, exam, period)),
  }
}
