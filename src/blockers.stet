// Says why an exam can't be added to a period, with the other exams where they are.
import ./draft { Draft }
import ./seating { Vacancies }
import ./session { ExamId, PeriodId, RoomId, Session, SiteId, StudentId }

pub type Blocker =
  | too_short
  | clash(other: ExamId, students: List<StudentId>)  // They sit another exam in this period.
  | runs_into(other: ExamId, students: List<StudentId>)  // Theirs starts before its ordinary end.
  | overrun(other: ExamId, students: List<StudentId>)  // Their extra time joins two periods.
  | too_big(seats: Int)  // Even empty, no site has more than this.
  | too_few_seats(seats: Int)  // No site has more than this many free.
  | outlasts_rooms  // Its ordinary length would run into their next use.
  | rooms_needed_later  // Extra time would run into their next use.

pub fn find_blockers(draft: Draft, exam: ExamId, period: PeriodId) -> List<Blocker> {
  var found = List<Blocker>()
  if not draft.session.is_long_enough(period, exam) { found.push(:too_short) }
  for other in draft.clashes(exam, period) {
    other_period = draft.period_of[other] else panic("only placed exams clash")
    students = students_in_both(draft.session, exam, period, other, other_period)
    gap = draft.session.periods[other_period].start - draft.session.periods[period].start
    found.push(
      if gap == 0 {
        :clash(other, students)
      } else if 0 < gap < draft.session.exams[exam].minutes {
        :runs_into(other, students)
      } else {
        :overrun(other, students)
      }
    )
  }

  if room_blocker(draft.session, exam, draft.vacancies(period)) is some(blocker) {
    found.push(blocker)
  }

  found
}

// Those who would be writing both exams at once.
fn students_in_both(
  session: Session,
  exam: ExamId,
  period: PeriodId,
  other: ExamId,
  other_period: PeriodId,
) -> List<StudentId> {
  exam.students.filter(student => {
    student.exams.has(other)
      and other_period.start < session.finish(exam, period, student)
      and period.start < session.finish(other, other_period, student)
  })
}

fn room_blocker(session: Session, exam: ExamId, vacancies: Vacancies) -> Blocker? {
  if seating.find_seats(session, exam, vacancies) is not none { return none }
  when_empty = most_seats_at_a_site(session, exam, seating.empty_rooms(session), 0)
  if when_empty < exam.students.size { return :too_big(when_empty) }
  free = most_seats_at_a_site(session, exam, vacancies, 0)
  if free < exam.students.size { return :too_few_seats(free) }
  free_to_the_end = most_seats_at_a_site(session, exam, vacancies, exam.minutes)
  if free_to_the_end < exam.students.size { :outlasts_rooms } else { :rooms_needed_later }
}

// Counts just the rooms that stay free for `minutes`.
fn most_seats_at_a_site(session: Session, exam: ExamId, vacancies: Vacancies, minutes: Int) -> Int {
  var seats = SideTable<SiteId, Int>.filled(session.sites, 0)
  for id: RoomId, room in session.rooms {
    if vacancies[id].free_minutes < minutes { continue }
    seats[room.site] += vacancies[id].seats_for(exam.minutes)
  }

  seats.items.max() else 0
}
