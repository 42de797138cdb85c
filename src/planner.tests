// Plans small, crowded sessions, and judges each result by brute force from the generated values.
import ./blockers { Blocker }
import ./samples { sample }

type Few = Int where 1 <= it <= 4

table Length | minutes: Int {
  short      | 60
  medium     | 120
  long       | 180
}

table Grant | percent: Int {
  no_grant  | 0
  half      | 50
  double    | 100
  huge      | 900
}

table Slot  | row: Str                 | start: Int | minutes: Int {
  morning   | "2027-05-10,9:00,12:00"  | 540        | 180
  noon      | "2027-05-10,12:00,14:00" | 720        | 120
  afternoon | "2027-05-10,14:30,17:30" | 870        | 180
  next_day  | "2027-05-11,9:00,12:00"  | 1980       | 180
}

data Hall { seats: Few, is_north: Bool }
data Course { length: Length, takers: [Bool; 6] }
data World { is_closed: [Bool; 4], halls: [Hall; 3], courses: [Course; 5], grants: [Grant; 6] }

// One student in one seat, from `start` until `end`.
data Stay { person: Int, course: Int, hall: Int, start: Int, end: Int }

fn World.slots(self) -> List<Slot> { Slot.all.filter(slot => not @is_closed[Int(slot)]) }
fn Course.people(self) -> List<Int> { [0, 1, 2, 3, 4, 5].filter(person => @takers[person]) }

fn World.to_session(self) -> Session {
  rooms = List.filled_by(@halls.size, at => "{at},{@halls[at].seats},{@halls[at].is_north}")
  exams = List.filled_by(@courses.size, at => {
    "{at},{@courses[at].length.minutes},{@courses[at].people().map(one => "{one}").join(" ")}"
  })

  enrolled = Set.of(@courses.flat_map(course => course.people()))
  grants = enrolled.map(person => "{person},{@grants[person].percent}")
  sample(@slots().map(slot => slot.row), rooms.join(";"), exams.join(";"), grants.join(";"))
}

fn World.stay(self, person: Int, course: Int, hall: Int, slot: Slot) -> Stay {
  minutes = @courses[course].length.minutes * (100 + @grants[person].percent) / 100
  Stay { person, course, hall, start: slot.start, end: slot.start + minutes }
}

fn Stay.overlaps(self, other: Stay) -> Bool { @start < other.end and other.start < @end }

fn World.has_room_for(self, stays: [Stay], added: Stay) -> Bool {
  neighbors = stays.filter(stay => stay.hall == added.hall and stay.overlaps(added))
  classmates = stays.filter(stay => stay.course == added.course)
  neighbors.size < @halls[added.hall].seats
    and (neighbors + classmates).all(stay => stay.start == added.start)
    and neighbors.all(stay => @courses[stay.course].length == @courses[added.course].length)
    and classmates.all(stay => @halls[stay.hall].is_north == @halls[added.hall].is_north)
}

// What this course would ask for in this slot, before any halls are chosen.
fn World.wanted(self, course: Int, slot: Slot) -> List<Stay> {
  @courses[course].people().map(person => @stay(person, course, 0, slot))
}

// Tries every hall for everyone who's waiting.
fn World.can_seat(self, stays: [Stay], waiting: [Stay]) -> Bool {
  next = waiting.first() else return true
  [0, 1, 2].any(hall => {
    added = Stay { ..next, hall }
    @has_room_for(stays, added) and @can_seat(stays + [added], waiting[1..])
  })
}

fn World.obstacles(self, stays: [Stay], course: Int, slot: Slot) -> List<Text> {
  people = @courses[course].people()
  var found = List<Text>()
  if slot.minutes < @courses[course].length.minutes { found.push("length") }
  if not @can_seat(stays, @wanted(course, slot)) { found.push("rooms") }
  for stay in stays {
    if people.has(stay.person) and stay.overlaps(@stay(stay.person, course, 0, slot)) {
      found.push("{stay.person} in {stay.course}")
    }
  }

  found.sorted()
}

fn as_obstacles(session: Session, blocker: Blocker) -> List<Text> {
  match blocker {
    :too_short => ["length"]
    :too_big(_) | :too_few_seats(_) | :rooms_needed_later => ["rooms"]
    :clash(other, students) | :overrun(other, students) => {
      expect not students.is_empty()
      students.map(student => "{student.name} in {other.name}")
    }
  }
}

fn number(name: Str) -> Int { name.to_int() else panic("every name here is a number") }

test "a plan keeps the rules, and its blockers are exactly the real ones" (world: World, seed: u8) {
  given = world.to_session()
  planned = plan(given, seed, effort: 20)
  var stays = List<Stay>()
  for list in planned.lists {
    course = number(given.exams[list.exam].name)
    slot = world.slots()[Int(list.period)]
    expect world.courses[course].length.minutes <= slot.minutes
    for student in list.students {
      added = world.stay(number(given.students[student].name), course, Int(list.room), slot)
      expect world.has_room_for(stays, added)
      expect not stays.any(stay => stay.person == added.person and stay.overlaps(added))
      stays.push(added)
    }
  }

  for at, course in world.courses {
    seated = stays.filter(stay => stay.course == at).map(stay => stay.person).sorted()
    listed = planned.unplaced.first_where(entry => given.exams[entry.exam].name == "{at}") else {
      expect seated == course.people()
      continue
    }

    expect seated.is_empty()
    for period, slot in world.slots() {
      found = listed.blockers[period].flat_map(blocker => as_obstacles(given, blocker))
      expect not found.is_empty() and found.sorted() == world.obstacles(stays, at, slot)
    }
  }
}

// Grows `group` by each course in `stays` that overlaps it, directly or through others.
fn with_linked(group: [Stay], stays: [Stay]) -> List<Stay> {
  linked =
    Set.of(stays.filter(stay => group.any(other => other.overlaps(stay))).map(stay => stay.course))
  if linked.is_empty() { return copy group }
  with_linked(
    group + stays.filter(stay => linked.has(stay.course)),
    stays.filter(stay => not linked.has(stay.course)),
  )
}

// Whether the courses from `course` on can join `chosen` with fewer than `limit` papers left out.
// It tries every slot for each, and seats again all that it could compete with for a hall.
fn World.can_beat(self, limit: Int, chosen: [Stay] = [], course: Size = 0) -> Bool {
  if limit <= 0 { return false }
  if course == @courses.size { return true }
  can_place = @slots().any(slot => {
    added = @wanted(course, slot)
    @courses[course].length.minutes <= slot.minutes
      and not added.any(one => chosen.any(stay => stay.person == one.person and stay.overlaps(one)))
      and @can_seat([], with_linked(added, chosen))
      and @can_beat(limit, chosen + added, course + 1)
  })

  can_place or @can_beat(limit - @courses[course].people().size, chosen, course + 1)
}

test "no other plan leaves out fewer papers" (world: World, seed: u8) {
  given = world.to_session()
  planned = plan(given, seed, effort: 2000)
  left_out = planned.unplaced.sum(entry => given.exams[entry.exam].students.size)
  expect world.can_beat(left_out + 1) and not world.can_beat(left_out)
}
