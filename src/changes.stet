// How a finished timetable differs from the kept one. It goes by the room lists, and trusts nothing
// else that the search worked out.
import ./blockers { Blocker }
import ./kept { Kept, PaperKey, Place, Start }
import ./session { ExamId, PeriodId, Session }
import ./sheet { Name }
import ./timetable { RoomList }

// `was` is none for a new paper, and `now` for one that's withdrawn or unplaced.
pub data Change { paper: PaperKey, was: Place?, now: Place? }

// A kept exam that still has students, and no longer starts when it did.
pub data Departure { exam: ExamId, start: Start, cause: Cause }

// The blockers are those of the new timetable, with the exam itself taken out.
pub type Cause = period_gone | blocked(PeriodId, List<Blocker>)

pub fn changed_papers(session: Session, kept: Kept, lists: [RoomList]) -> List<Change> {
  var found = List<Change>(), seated = Set<PaperKey>()
  for list in lists {
    now = place_of(session, list)
    for student in list.students {
      paper: PaperKey = (student.key, list.exam.key)
      seated.add(paper)
      was = kept.papers.get(paper)?.place
      if was is some(place) and is_same_place(place, now) { continue }
      found.push(Change { paper, was, now })
    }
  }

  for paper, published in kept.papers {
    if not seated.has(paper) {
      found.push(Change { paper, was: published.place, now: none })
    }
  }

  found
}

fn place_of(session: Session, list: RoomList) -> Place {
  Place {
    start: Start { date: list.period.date, minute: list.period.start },
    room: Name { text: list.room.name, key: list.room.key },
  }
}

fn is_same_place(a: Place, b: Place) -> Bool {
  a.start.minute == b.start.minute and a.room.key == b.room.key
}

// Whether something blocks each exam from the kept period that it has left.
pub fn are_all_needed(session: Session, kept: Kept, lists: [RoomList]) -> Bool {
  not departures(session, kept, lists)
    .any(one => one.cause is :blocked(_, found) and found.is_empty())
}

pub fn departures(session: Session, kept: Kept, lists: [RoomList]) -> List<Departure> {
  session.exam_ids().filter_map(exam => departure(session, kept, lists, exam))
}

fn departure(session: Session, kept: Kept, lists: [RoomList], exam: ExamId) -> Departure? {
  start = try kept.starts.get(exam.key)
  if lists.any(list => list.exam == exam and list.period.start == start.minute) { return none }
  period = session.period_at(start.minute)
    else return Departure { exam, start, cause: :period_gone }

  others = lists.filter(list => list.exam != exam)
  Departure {
    exam,
    start,
    cause: :blocked(period, blockers.against(session, others, exam, period)),
  }
}
