// Where each exam was published, and how to seat it there again with the fewest changes of room.
import ./kept { Kept }
import ./seating { Part, Sitting, Vacancies, Vacancy, is_better }
import ./session { ExamId, PeriodId, RoomId, Session, SiteId, StudentId }

// An exam's kept period, which is still listed and allows it. Withdrawn papers are left out.
pub data Home {
  period: PeriodId,
  papers: Int,
  // For each of the exam's students, unless they're new, or the room has gone or is lent.
  rooms: List<RoomId?>,
  parts: List<Part>,     // What those students would take of their rooms.
  most_rooms_kept: Int,  // How many of them those rooms still have seats for.
}

pub type Homes = SideTable<ExamId, Home?>

// What the rooms of a period have for one more exam. `spare` is what would still be free if the
// kept exams that have no seats yet went back to theirs.
pub data Offer { free: Vacancies, spare: Vacancies }

// The room of each of an exam's students.
type Choices = List<RoomId?>

pub fn find_homes(session: Session, kept: Kept) -> Homes {
  Homes.filled_by(session.exam_ids(), exam => home_of(session, kept, exam))
}

fn home_of(session: Session, kept: Kept, exam: ExamId) -> Home? {
  period = try session.period_at((try kept.starts.get(exam.key)).minute)
  if not session.allows(period, exam) { return none }
  unlent = seating.unlent_rooms(session, period)
  var papers = 0, rooms = Choices()
  for student in exam.students {
    paper = kept.papers.get((student.key, exam.key))
    if paper is not none { papers += 1 }
    listed = session.rooms.find_where(room => room.key == paper?.place.room.key)
    rooms.push(
      if listed is some(at) and has_seat(session, exam, student, unlent[RoomId(at)], taken: 0) {
        RoomId(at)
      } else {
        none
      }
    )
  }

  parts = parts_of(session, exam, rooms)
  most_rooms_kept = parts.sum(part => min(part.seats, part.room.seats))
  Home { period, papers, rooms, parts, most_rooms_kept }
}

fn parts_of(session: Session, exam: ExamId, rooms: Choices) -> List<Part> {
  var parts = List<Part>()
  for at, student in exam.students {
    room = rooms[at] else continue
    if edit parts.first_where(part => part.room == room) is some(part) {
      part.seats += 1
    } else {
      parts.push(Part { room, seats: 1, minutes: session.minutes_allowed(exam, student) })
    }
  }

  parts
}

// Finds seats whenever there are any. At the exam's home, it keeps as many papers in their rooms as
// it can. The other papers take spare seats if they can.
pub fn closest_sitting(
  session: Session,
  exam: ExamId,
  home: Home?,
  period: PeriodId,
  offer: Offer,
) -> Sitting? {
  parts = try (seating.find_seats(session, exam, offer.spare)
    else seating.find_seats(session, exam, offer.free))
  var best = Sitting { exam, parts }
  if home is some(kept) and kept.period == period {
    for site: SiteId, _ in session.sites {
      at_most = kept.parts.sum(part => if part.room.site == site { part.seats } else { 0 })
      if at_most <= best.rooms_kept { continue }
      rooms = choose_rooms(session, exam, kept, site, offer) else continue
      sitting = sitting_of(session, exam, kept, rooms)
      if sitting.rooms_kept > best.rooms_kept { best = sitting }
    }
  }

  best
}

fn sitting_of(session: Session, exam: ExamId, home: Home, rooms: Choices) -> Sitting {
  parts = parts_of(session, exam, rooms)
  var students = List<StudentId>(), rooms_kept = 0
  for part in parts {
    for at, student in exam.students {
      if rooms[at] != part.room { continue }
      students.push(student)
      if home.rooms[at] == part.room { rooms_kept += 1 }
    }
  }

  Sitting { exam, parts, students, rooms_kept }
}

// Everyone whose room still suits them keeps it. The rest follow, and since those who write longest
// come first, a room that suits one suits all who are left. If no such room has a seat, one is
// given up by whoever finishes soonest, as they're the easiest to seat elsewhere.
fn choose_rooms(
  session: Session,
  exam: ExamId,
  home: Home,
  site: SiteId,
  offer: Offer,
) -> Choices? {
  var rooms = Choices.filled(exam.students.size, none), waiting = exam.students.size
  var taken = SideTable<RoomId, Int>.filled(session.rooms, 0)
  for at, student in exam.students {
    room = home.rooms[at] else continue
    if room.site != site or not has_seat(session, exam, student, offer.free[room], taken[room]) {
      continue
    }

    rooms[at] = room
    taken[room] += 1
    waiting -= 1
  }

  for at, student in exam.students {
    if rooms[at] is not none { continue }
    found = best_room(session, exam, student, site, offer.spare, taken, waiting)
      else best_room(session, exam, student, site, offer.free, taken, waiting)
    if found is some(room) {
      rooms[at] = room
      taken[room] += 1
      waiting -= 1
    } else {
      stay = session.minutes_allowed(exam, student)
      later = try rooms[at..].find_last_where(held => {
        held is some(room) and stay <= offer.free[room].free_minutes
      })

      rooms.swap(at, at + later)
    }
  }

  rooms
}

fn has_seat(
  session: Session,
  exam: ExamId,
  student: StudentId,
  vacancy: Vacancy,
  taken: Int,
) -> Bool {
  taken < vacancy.seats_for(exam.minutes)
    and session.minutes_allowed(exam, student) <= vacancy.free_minutes
}

// A room that the exam is already in is best, since it needs no further split.
fn best_room(
  session: Session,
  exam: ExamId,
  student: StudentId,
  site: SiteId,
  vacancies: Vacancies,
  taken: SideTable<RoomId, Int>,
  waiting: Int,
) -> RoomId? {
  var best: RoomId? = none
  for id: RoomId, room in session.rooms {
    if room.site != site or not has_seat(session, exam, student, vacancies[id], taken[id]) {
      continue
    }

    if taken[id] > 0 { return id }
    if best is some(other) and not is_better(vacancies[id], vacancies[other], waiting) { continue }
    best = id
  }

  best
}
