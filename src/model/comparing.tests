// Gives a world to the program, and holds what comes back against the slow model.
import time
import ../blockers { Blocker }
import ../kept { Kept, Place }
import ../samples { published, sample, with_loans, with_pins }
import ../session { ExamId, Session, StudentId }
import ../timetable { Timetable }
import ./world { Past, Pins, Slot, Stay, World, all_courses, all_halls, all_people }

// How a pin, a loan or a kept paper names this slot.
fn Slot.date_and_start(self) -> Text { @row.cut_last(',').0 }

pub fn to_session(world: World, more_exams: Str = "") -> Session {
  rooms = all_halls.map(at => "{at},{world.halls[at].seats},{world.halls[at].is_north}")
  exams = all_courses.map(at => {
    course = world.courses[at]
    "{at},{course.length.minutes},{course.people().map(one => "{one}").join(" ")}"
  })

  enrolled = Set.of(world.courses.flat_map(course => course.people()))
  grants = enrolled.map(person => "{person},{world.grants[person].percent}")
  loans = world.loans().map(loan => "{loan.hall},{loan.slot.date_and_start()}")
  given = sample(
    world.slots().map(slot => slot.row),
    rooms.join(";"),
    "{exams.join(";")};{more_exams}",
    grants.join(";"),
    world.rest.minutes,
  )
  with_loans(given, loans.join(";"))
}

pub fn to_pinned_session(world: World, pins: Pins) -> Session {
  rows = all_courses.filter_map(course => "{course},{(try pins[course]).date_and_start()}")
  with_pins(to_session(world), rows.join(";"))
}

pub fn to_kept(past: Past) -> Kept {
  published(
    all_courses
      .flat_map(course => all_people.filter_map(person => {
        "{person},{course},{past[course].slot.date_and_start()},{try past[course].halls[person]}"
      }))
      .join(";")
  )
}

pub fn number(name: Str) -> Int { name.to_int() else panic("every name here is a number") }

fn as_obstacles(session: Session, blocker: Blocker) -> List<Text> {
  match blocker {
    :pinned_elsewhere => ["pinned"]
    :too_short => ["length"]
    :clash(other, students) => for_each_student(session, "clash", other, students)
    :runs_into(other, students) => for_each_student(session, "runs into", other, students)
    :overrun(other, students) => for_each_student(session, "overrun", other, students)
    :too_close_after(other, students) => for_each_student(session, "after", other, students)
    :too_close_before(other, students) => for_each_student(session, "before", other, students)
    :too_big(seats) => ["too big for {seats}"]
    :too_few_seats(seats) => ["only {seats} free"]
    :outlasts_rooms => ["outlasts the rooms"]
    :rooms_needed_later => ["extra time outlasts the rooms"]
  }
}

fn for_each_student(
  session: Session,
  kind: Str,
  other: ExamId,
  students: [StudentId],
) -> List<Text> {
  expect not students.is_empty()
  students.map(student => "{kind}: {student.name} in {other.name}")
}

// A place as `World.differences` writes it.
pub fn place_text(place: Place?) -> Text {
  given = place else return "none"
  first_day = time.Date.parse("2027-05-10") else panic("a date")
  "{given.start.minute - session.midnight(first_day)} {given.room.text}"
}

pub fn expect_reasons(
  world: World,
  given: Session,
  found: [Blocker],
  stays: [Stay],
  course: Int,
  slot: Slot,
  pin: Slot?,
) {
  real: List<Text> = if (pin else slot) == slot {
    world.obstacles(stays, course, slot)
  } else {
    ["pinned"]
  }

  expect not real.is_empty()
  expect found.flat_map(blocker => as_obstacles(given, blocker)).sorted() == real
}

// Checks every rule and every reason, and returns the stays.
pub fn expect_sound(world: World, pins: Pins, given: Session, planned: Timetable) -> List<Stay> {
  var stays = List<Stay>()
  for list in planned.lists {
    course = number(given.exams[list.exam].name)
    slot = world.slots()[Int(list.period)]
    expect world.courses[course].length.minutes <= slot.minutes
    expect (pins[course] else slot) == slot
    for student in list.students {
      added = world.stay(number(given.students[student].name), course, Int(list.room), slot)
      expect world.has_room_for(stays, added)
      expect not stays.any(stay => world.is_too_close(stay, added))
      stays.push(added)
    }
  }

  for at, course in world.courses {
    seated = stays.filter(stay => stay.course == at).map(stay => stay.person).sorted()
    listed = planned.unplaced.first_where(entry => given.exams[entry.exam].name == "{at}") else {
      expect seated == course.people()
      continue
    }

    expect seated.is_empty()
    for period, slot in world.slots() {
      expect_reasons(world, given, listed.blockers[period], stays, at, slot, pins[at])
    }
  }

  stays
}
