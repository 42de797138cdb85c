// Finds seats for one exam in one period: in one room if it can, and else split among nearby ones.
import random { Rng }
import ./session { ExamId, PeriodId, RoomId, Session, SiteId, StudentId }

// What one room still has to offer in a period.
pub data Vacancy {
  seats: Int,
  exam_minutes: Int? = none,            // The length of the exams that are already there.
  free_minutes: Int = Int.max_value(),  // How long it is until a later exam or a loan needs it.
}

pub type Vacancies = SideTable<RoomId, Vacancy>

// The share of an exam that sits in one room. `minutes` is how long the room is needed, with extra
// time.
pub data Part { room: RoomId, seats: Int, minutes: Int }

// An exam with its rooms. It belongs to one period, so all its parts start together.
pub data Sitting {
  exam: ExamId,
  parts: List<Part>,
  // The order that the parts take them in, if not the exam's own.
  students: List<StudentId>? = none,
  rooms_kept: Int = 0,  // The papers that were given their kept rooms.
}

pub fn empty_rooms(session: Session) -> Vacancies {
  Vacancies.filled_by(session.rooms, room => Vacancy { seats: room.seats })
}

// What the rooms have to offer in a period while no exam is placed. Extra time may not run into a
// later loan.
pub fn unlent_rooms(session: Session, period: PeriodId) -> Vacancies {
  var vacancies = empty_rooms(session)
  for loan in session.loans {
    edit vacancy = vacancies[loan.room]
    gap = loan.period.start - period.start
    if gap == 0 { vacancy.seats = 0 }
    if gap > 0 { vacancy.free_minutes = min(vacancy.free_minutes, gap) }
  }

  vacancies
}

// Only exams of equal length may share a room.
pub fn Vacancy.seats_for(self, exam_minutes: Int) -> Int {
  if @exam_minutes is none or @exam_minutes == exam_minutes { @seats } else { 0 }
}

pub fn Vacancy.fill(edit self, seats: Int, exam_minutes: Int) {
  @seats -= seats
  @exam_minutes = exam_minutes
}

// Takes out what a part of an exam needs, if that starts `gap` minutes after this period does.
pub fn Vacancy.set_aside(edit self, part: Part, exam_minutes: Int, gap: Int) {
  if gap == 0 {
    @fill(part.seats, exam_minutes)
  } else if gap > 0 {
    @free_minutes = min(@free_minutes, gap)
  } else if part.minutes > -gap {
    @seats = 0
  }
}

// Closes some rooms and shrinks others, so that `find_seats` can come up with any seating at all.
pub fn hide_some_seats(take vacancies: Vacancies, edit rng: Rng) -> Vacancies {
  for edit vacancy in vacancies.items {
    match rng.below(8) {
      0 | 1 => vacancy.seats = 0
      2 => vacancy.seats = rng.below(vacancy.seats + 1)
      else => {}
    }
  }

  vacancies
}

// The seat counts add up to the enrollment, and the parts are in different rooms at one site.
spec fn is_seating(session: Session, exam: ExamId, vacancies: Vacancies, parts: [Part]) -> Bool {
  Int(exam) < session.exams.size
    and parts.sum(part => part.seats) == session.exams[exam].students.size
    and (every part in parts { fits(session, session.exams[exam].minutes, vacancies, part) })
    and (every part in parts {
      session.rooms[part.room].site == session.rooms[parts[0].room].site
    })
    and has_different_rooms(parts)
}

// The room has the seats free, and holds no exam of another length.
spec fn fits(session: Session, exam_minutes: Int, vacancies: Vacancies, part: Part) -> Bool {
  Int(part.room) < session.rooms.size
    and vacancies.get(part.room) is some(vacancy)
    and part.seats <= vacancy.seats
    and (vacancy.exam_minutes else exam_minutes) == exam_minutes
}

spec fn has_different_rooms(parts: [Part]) -> Bool {
  every i in 0..parts.size {
    every j in 0..i { parts[j].room != parts[i].room }
  }
}

// Chooses the site that needs the fewest rooms, and then the one that leaves the most seats in
// empty rooms, which an exam of any length can still use.
pub fn find_seats(session: Session, exam: ExamId, vacancies: Vacancies) -> List<Part>? {
  claim if result is some(parts) { is_seating(session, exam, vacancies, parts) }

  var best: List<Part>? = none
  for site: SiteId, _ in session.sites {
    parts = seats_at_site(session, exam, site, vacancies) else continue
    if best is some(other) and footprint(other, vacancies) <= footprint(parts, vacancies) {
      continue
    }

    best = parts
  }

  best
}

fn footprint(parts: [Part], vacancies: Vacancies) -> (Int, Int) {
  seats_opened = parts.sum(part => {
    vacancy = vacancies[part.room]
    if vacancy.exam_minutes is none { vacancy.seats } else { 0 }
  })

  (parts.size, seats_opened)
}

// The students who write longest are seated first, so each room that suits one student suits all
// the rest. That's why no choice here can spoil a seating that exists.
fn seats_at_site(
  session: Session,
  exam: ExamId,
  site: SiteId,
  vacancies: Vacancies,
) -> List<Part>? {
  claim if result is some(parts) { is_seating(session, exam, vacancies, parts) }

  students = exam.students
  exam_minutes = exam.minutes
  var parts = List<Part>(), seated = 0
  while seated < students.size {
    invariant every part in parts { session.rooms[part.room].site == site }

    waiting = students.size - seated
    minutes = session.minutes_allowed(exam, students[seated])
    var best: RoomId? = none
    for id: RoomId, room in session.rooms {
      invariant if best is some(chosen) {
        Int(chosen) < session.rooms.size
          and session.rooms[chosen].site == site
          and vacancies.get(chosen) is some(offer)
          and offer.seats_for(exam_minutes) != 0
      }

      vacancy = vacancies[id]
      if room.site != site or vacancy.seats_for(exam_minutes) == 0 { continue }
      if vacancy.free_minutes < minutes or parts.any(part => part.room == id) { continue }
      if best is some(other) and not is_better(vacancy, vacancies[other], waiting) { continue }
      best = id
    }

    room = try best
    seats = min(waiting, vacancies[room].seats)
    parts.push(Part { room, seats, minutes })
    seated += seats
  }

  parts
}

// Of two rooms that both hold everyone, one that's in use is better, and then the tighter fit.
// Otherwise the larger is.
pub fn is_better(room: Vacancy, other: Vacancy, waiting: Int) -> Bool {
  if min(room.seats, other.seats) < waiting { return room.seats > other.seats }
  (room.exam_minutes is none, room.seats) < (other.exam_minutes is none, other.seats)
}
