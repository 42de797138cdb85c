// Says why an exam can't be added to a period, with the other exams where they are. It goes by the
// finished room lists, and trusts nothing else that the search worked out.
import ./openings { Openings, largest_site }
import ./reasons {
  blocks, blocks_rooms, blocks_students, cuts_a_break, in_both, start_of, students_of,
}
import ./session { ExamId, PeriodId, Session, StudentId }
import ./timetable { RoomList }

pub type Blocker =
  | pinned_elsewhere
  | too_short
  | clash(other: ExamId, students: List<StudentId>)  // They sit another exam in this period.
  | runs_into(other: ExamId, students: List<StudentId>)  // Theirs starts before its ordinary end.
  | overrun(other: ExamId, students: List<StudentId>)  // Their extra time joins two periods.
  | too_close_after(other: ExamId, students: List<StudentId>)  // Too short a break after theirs.
  | too_close_before(other: ExamId, students: List<StudentId>)  // Too short a break before theirs.
  | too_big(seats: Int)  // Even empty and with nothing lent, no site has more than this.
  | too_few_seats(seats: Int)  // No site has more than this many free.
  | outlasts_rooms  // Its ordinary length would run into their next exam or loan.
  | rooms_needed_later  // Extra time would run into their next exam or loan.

// A placed exam that has these students in common with the unplaced one.
data Neighbor { exam: ExamId, start: Int, students: List<StudentId> }

// What blocks each period, in order.
pub fn find_blockers(
  session: Session,
  lists: [RoomList],
  by_period: [Openings],
  exam: ExamId,
) -> List<List<Blocker>> {
  proved require by_period.size == session.periods.size and every at, openings in by_period {
    openings.is_for(session, lists, session.periods[at].start)
  }

  claim reasons.explains(session, lists, exam, result)

  neighbors = neighbors_of(session, lists, exam)
  List.filled_by(
    session.periods.size,
    at => blockers_in(session, lists, by_period[at], neighbors, exam, at),
  )
}

// What blocks just this period.
pub fn against(
  session: Session,
  lists: [RoomList],
  exam: ExamId,
  period: PeriodId,
) -> List<Blocker> {
  claim every blocker: Blocker {
    result.has(blocker) == blocks(session, lists, exam, Int(period), blocker)
  }

  openings = Openings.new(session, lists, period.start)
  blockers_in(session, lists, openings, neighbors_of(session, lists, exam), exam, Int(period))
}

fn blockers_in(
  session: Session,
  lists: [RoomList],
  openings: Openings,
  neighbors: [Neighbor],
  exam: ExamId,
  at: Size,
) -> List<Blocker> {
  proved require openings.is_for(session, lists, start_of(session, at))
  proved require are_neighbors(session, lists, exam, neighbors)
  claim every blocker: Blocker {
    result.has(blocker) == blocks(session, lists, exam, at, blocker)
  }

  if session.is_pinned_elsewhere(PeriodId(at), exam) { return [:pinned_elsewhere] }
  period = session.periods[at]
  var found = List<Blocker>()
  if period.minutes() < session.exams[exam].minutes { found.push(:too_short) }
  found.append(student_blockers(session, lists, neighbors, exam, period.start))
  if room_blocker(openings, exam) is some(blocker) { found.push(blocker) }
  found
}

spec fn is_neighbor(session: Session, lists: [RoomList], exam: ExamId, neighbor: Neighbor) -> Bool {
  lists.first_where(list => list.exam == neighbor.exam) is some(list)
    and neighbor.start == start_of(session, Int(list.period))
    and neighbor.students == in_both(session, exam, neighbor.exam)
}

spec fn are_neighbors(
  session: Session,
  lists: [RoomList],
  exam: ExamId,
  neighbors: [Neighbor],
) -> Bool {
  (every neighbor in neighbors { is_neighbor(session, lists, exam, neighbor) })
    and every list in lists {
      if any student in students_of(session, exam) {
        students_of(session, list.exam).has(student)
      } {
        any neighbor in neighbors { neighbor.exam == list.exam }
      }
    }
}

fn neighbors_of(session: Session, lists: [RoomList], exam: ExamId) -> List<Neighbor> {
  claim are_neighbors(session, lists, exam, result)

  linked_exams(session, exam).filter_map(other => neighbor(session, lists, exam, other))
}

fn linked_exams(session: Session, exam: ExamId) -> List<ExamId> {
  claim every other: ExamId {
    every student in students_of(session, exam) {
      if students_of(session, other).has(student) { result.has(other) }
    }
  }

  var linked = Set<ExamId>()
  for student in exam.students { linked.extend(student.exams) }
  linked.keys()
}

fn neighbor(session: Session, lists: [RoomList], exam: ExamId, other: ExamId) -> Neighbor? {
  claim (result is none) == every list in lists { list.exam != other }
  claim if result is some(found) {
    found.exam == other and is_neighbor(session, lists, exam, found)
  }

  list = try lists.first_where(list => list.exam == other)
  students = exam.students.filter(student => student.exams.has(other))
  Neighbor { exam: other, start: list.period.start, students }
}

fn student_blockers(
  session: Session,
  lists: [RoomList],
  neighbors: [Neighbor],
  exam: ExamId,
  start: Int,
) -> List<Blocker> {
  proved require are_neighbors(session, lists, exam, neighbors)
  claim every blocker: Blocker {
    result.has(blocker)
      == (blocks_students(session, lists, exam, start, blocker)
        or cuts_a_break(session, lists, exam, start, blocker))
  }

  var found = List<Blocker>()
  for at, neighbor in neighbors {
    invariant every blocker: Blocker {
      found.has(blocker)
        == ((blocks_students(session, lists, exam, start, blocker)
            or cuts_a_break(session, lists, exam, start, blocker))
          and any done in neighbors[..at] { is_about(blocker, done.exam) })
    }

    if student_blocker(session, lists, neighbor, exam, start) is some(blocker) {
      found.push(blocker)
    }

    if break_blocker(session, lists, neighbor, exam, start) is some(blocker) { found.push(blocker) }
  }

  found
}

fn student_blocker(
  session: Session,
  lists: [RoomList],
  neighbor: Neighbor,
  exam: ExamId,
  start: Int,
) -> Blocker? {
  proved require is_neighbor(session, lists, exam, neighbor)
  claim every blocker: Blocker {
    (result == blocker)
      == (is_about(blocker, neighbor.exam)
        and blocks_students(session, lists, exam, start, blocker))
  }

  other = neighbor.exam
  gap = neighbor.start - start
  students = writing_both(session, exam, other, neighbor.students, gap)
  if students.is_empty() { return none }
  if gap == 0 { return :clash(other, students) }
  if 0 < gap < exam.minutes { :runs_into(other, students) } else { :overrun(other, students) }
}

fn writing_both(
  session: Session,
  exam: ExamId,
  other: ExamId,
  shared: [StudentId],
  gap: Int,
) -> List<StudentId> {
  claim result == reasons.overlapping(session, exam, other, shared, gap)

  shared.filter(student => {
    gap < session.minutes_allowed(exam, student) and -gap < session.minutes_allowed(other, student)
  })
}

fn break_blocker(
  session: Session,
  lists: [RoomList],
  neighbor: Neighbor,
  exam: ExamId,
  start: Int,
) -> Blocker? {
  proved require is_neighbor(session, lists, exam, neighbor)
  claim every blocker: Blocker {
    (result == blocker)
      == (is_about(blocker, neighbor.exam) and cuts_a_break(session, lists, exam, start, blocker))
  }

  other = neighbor.exam
  gap = neighbor.start - start
  students = short_of_a_break(session, exam, other, neighbor.students, gap)
  if students.is_empty() { return none }
  if gap < 0 { :too_close_after(other, students) } else { :too_close_before(other, students) }
}

fn short_of_a_break(
  session: Session,
  exam: ExamId,
  other: ExamId,
  shared: [StudentId],
  gap: Int,
) -> List<StudentId> {
  claim result == reasons.hurried(session, exam, other, shared, gap)

  shared.filter(student => {
    end = session.minutes_allowed(exam, student)
    other_end = gap + session.minutes_allowed(other, student)
    0 <= max(gap, 0) - min(end, other_end) < session.break_minutes
  })
}

spec fn is_about(blocker: Blocker, exam: ExamId) -> Bool {
  match blocker {
    :clash(other, _) | :runs_into(other, _) | :overrun(other, _) => other == exam
    :too_close_after(other, _) | :too_close_before(other, _) => other == exam
    else => false
  }
}

fn room_blocker(openings: Openings, exam: ExamId) -> Blocker? {
  claim every blocker: Blocker {
    (result == blocker)
      == blocks_rooms(openings.session, openings.lists, exam, openings.start, blocker)
  }

  session = openings.session
  needed = session.exams[exam].students.size
  when_empty = largest_site(session)
  if when_empty < needed { return :too_big(when_empty) }
  at_the_start = openings.most_at_a_site(exam, stay: 0)
  if at_the_start < needed { return :too_few_seats(at_the_start) }
  if openings.most_at_a_site(exam, stay: session.exams[exam].minutes) < needed {
    return :outlasts_rooms
  }

  for site in 0..session.sites.size {
    if not lacks_time(openings, exam, site) { return none }
  }

  :rooms_needed_later
}

fn lacks_time(openings: Openings, exam: ExamId, site: Size) -> Bool {
  claim result == reasons.lacks_time(openings.session, openings.lists, exam, openings.start, site)

  for at, student in openings.session.exams[exam].students {
    stay = openings.session.minutes_allowed(exam, student)
    if openings.seats_at(site, exam, stay) <= at { return true }
  }

  false
}
