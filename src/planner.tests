// Plans small, crowded sessions, and judges each result by brute force from the generated values.
import time
import ./blockers { Blocker }
import ./changes { changed_papers, departures }
import ./input
import ./kept { Kept, Place }
import ./report
import ./samples { published, sample, with_loans, with_pins }
import ./session { BreakMinutes, ExamId, StudentId }

// A world is small enough for brute force. Its courses, people and halls go by their numbers.
const course_count = 5
const person_count = 6
const hall_count = 3
const slot_count = 4
const most_loans = 4
const most_papers = course_count * person_count

const all_courses: List<Int> = List.filled_by(course_count, course => course)
const all_people: List<Int> = List.filled_by(person_count, person => person)
const all_halls: List<Int> = List.filled_by(hall_count, hall => hall)

type Few = Int where 1 <= it <= 4

table Length | minutes: Int {
  short      | 60
  medium     | 120
  long       | 180
}

// Between these slots, 50% ends just as the next one starts, and 83% does once it's rounded up.
// 151% and 201% run into the next one by less than a minute.
table Grant             | percent: Int {
  no_grant              | 0
  half                  | 50
  rounds_up_to_touch    | 83
  double                | 100
  barely_into_afternoon | 151
  barely_into_noon      | 201
  huge                  | 900
}

table Slot  | row: Str                 | start: Int | minutes: Int {
  morning   | "2027-05-10,9:00,12:00"  | 540        | 180
  noon      | "2027-05-10,12:00,14:00" | 720        | 120
  afternoon | "2027-05-10,14:30,17:30" | 870        | 180
  next_day  | "2027-05-11,9:00,12:00"  | 1980       | 180
}

// Some of these are just what a pair of slots leaves, and some are a minute more.
table Rest  | minutes: BreakMinutes {
  no_break  | 0
  minute    | 1
  usual     | 30
  just_over | 31
  long      | 150
  overnight | 931
  whole_day | 1440
}

data Hall { seats: Few, is_north: Bool }
data Course { length: Length, takers: [Bool; person_count] }

type HallId = Int where 0 <= it < hall_count
data Lending { hall: HallId, slot: Slot }

data World {
  is_closed: [Bool; slot_count],
  halls: [Hall; hall_count],
  courses: [Course; course_count],
  grants: [Grant; person_count],
  rest: Rest,
  lendings: [Lending?; most_loans],
}

// One student in one seat, from `start` until `end`. Those are in hundredths of a minute, so that
// nothing is rounded here.
data Stay { person: Int, course: Int, hall: Int, start: Int, end: Int }

fn World.slots(self) -> List<Slot> { Slot.all.filter(slot => not @is_closed[Int(slot)]) }
fn Course.people(self) -> List<Int> { all_people.filter(person => @takers[person]) }

// A loan for a closed slot would be refused, so there's none.
fn World.loans(self) -> List<Lending> {
  @lendings.filter_map(lending => lending).filter(loan => @slots().has(loan.slot))
}

fn World.without_loans(self) -> World { World { ..self, lendings: [none; most_loans] } }

// Has a test run both with and without the loans.
fn World.each_way(self) -> World {
  if each(false, true) { self } else { @without_loans() }
}

fn World.to_session(self, more_exams: Str = "") -> Session {
  rooms = all_halls.map(at => "{at},{@halls[at].seats},{@halls[at].is_north}")
  exams = all_courses.map(at => {
    "{at},{@courses[at].length.minutes},{@courses[at].people().map(one => "{one}").join(" ")}"
  })

  enrolled = Set.of(@courses.flat_map(course => course.people()))
  grants = enrolled.map(person => "{person},{@grants[person].percent}")
  loans = @loans().map(loan => "{loan.hall},{loan.slot.row.cut_last(',').0}")
  given = sample(
    @slots().map(slot => slot.row),
    rooms.join(";"),
    "{exams.join(";")};{more_exams}",
    grants.join(";"),
    @rest.minutes,
  )
  with_loans(given, loans.join(";"))
}

fn World.stay(self, person: Int, course: Int, hall: Int, slot: Slot) -> Stay {
  length = @courses[course].length.minutes * (100 + @grants[person].percent)
  Stay { person, course, hall, start: slot.start * 100, end: slot.start * 100 + length }
}

fn Stay.overlaps(self, other: Stay) -> Bool { @start < other.end and other.start < @end }

// Whether one person would have both of these, and less than the break between them.
fn World.is_too_close(self, a: Stay, b: Stay) -> Bool {
  a.person == b.person and max(a.start, b.start) - min(a.end, b.end) < @rest.minutes * 100
}

fn Lending.overlaps(self, stay: Stay) -> Bool {
  @hall == stay.hall
    and @slot.start * 100 < stay.end
    and stay.start < (@slot.start + @slot.minutes) * 100
}

fn World.has_room_for(self, stays: [Stay], added: Stay) -> Bool {
  neighbors = stays.filter(stay => stay.hall == added.hall and stay.overlaps(added))
  classmates = stays.filter(stay => stay.course == added.course)
  neighbors.size < @halls[added.hall].seats
    and not @loans().any(loan => loan.overlaps(added))
    and (neighbors + classmates).all(stay => stay.start == added.start)
    and neighbors.all(stay => @courses[stay.course].length == @courses[added.course].length)
    and classmates.all(stay => @halls[stay.hall].is_north == @halls[added.hall].is_north)
}

// What this course would ask for in this slot, before any halls are chosen.
fn World.wanted(self, course: Int, slot: Slot) -> List<Stay> {
  @courses[course].people().map(person => @stay(person, course, 0, slot))
}

// Tries every hall for everyone who's waiting.
fn World.can_seat(self, stays: [Stay], waiting: [Stay]) -> Bool {
  next = waiting.first() else return true
  all_halls.any(hall => {
    added = Stay { ..next, hall }
    @has_room_for(stays, added) and @can_seat(stays + [added], waiting[1..])
  })
}

// The most that can sit at one site, if they stay from `first.start` until `end`.
fn World.most_seats(self, stays: [Stay], first: Stay, end: Int) -> Int {
  var north = 0, south = 0
  for hall in all_halls {
    // Each hall is filled by itself, so that none is ruled out by the site of the one before.
    var seated = copy stays
    added = Stay { ..first, hall, end }
    while @has_room_for(seated, added) {
      seated.push(added)
      if @halls[hall].is_north { north += 1 } else { south += 1 }
    }
  }

  max(north, south)
}

fn World.room_obstacle(self, stays: [Stay], wanted: [Stay]) -> Text? {
  if @can_seat(stays, wanted) { return none }
  first = wanted[0]
  when_empty = @without_loans().most_seats([], first, end: first.start + 1)
  if when_empty < wanted.size { return "too big for {when_empty}" }
  free = @most_seats(stays, first, end: first.start + 1)
  if free < wanted.size { return "only {free} free" }
  is_enough = @most_seats(stays, first, @ordinary_end(first)) >= wanted.size
  if is_enough { "extra time outlasts the rooms" } else { "outlasts the rooms" }
}

fn World.ordinary_end(self, stay: Stay) -> Int {
  stay.start + @courses[stay.course].length.minutes * 100
}

fn World.obstacles(self, stays: [Stay], course: Int, slot: Slot) -> List<Text> {
  wanted = @wanted(course, slot)
  var found = List<Text>()
  if slot.minutes < @courses[course].length.minutes { found.push("length") }
  if @room_obstacle(stays, wanted) is some(obstacle) { found.push(obstacle) }
  for one in wanted {
    for stay in stays.filter(stay => @is_too_close(stay, one)) {
      needs_extra_time = @ordinary_end(one) <= stay.start or @ordinary_end(stay) <= one.start
      kind = if stay.end <= one.start {
        "after"
      } else if one.end <= stay.start {
        "before"
      } else if stay.start == one.start {
        "clash"
      } else if needs_extra_time {
        "overrun"
      } else {
        "runs into"
      }

      found.push("{kind}: {stay.person} in {stay.course}")
    }
  }

  found.sorted()
}

fn as_obstacles(session: Session, blocker: Blocker) -> List<Text> {
  match blocker {
    :pinned_elsewhere => ["pinned"]
    :too_short => ["length"]
    :clash(other, students) => for_each_student(session, "clash", other, students)
    :runs_into(other, students) => for_each_student(session, "runs into", other, students)
    :overrun(other, students) => for_each_student(session, "overrun", other, students)
    :too_close_after(other, students) => for_each_student(session, "after", other, students)
    :too_close_before(other, students) => for_each_student(session, "before", other, students)
    :too_big(seats) => ["too big for {seats}"]
    :too_few_seats(seats) => ["only {seats} free"]
    :outlasts_rooms => ["outlasts the rooms"]
    :rooms_needed_later => ["extra time outlasts the rooms"]
  }
}

fn for_each_student(
  session: Session,
  kind: Str,
  other: ExamId,
  students: [StudentId],
) -> List<Text> {
  expect not students.is_empty()
  students.map(student => "{kind}: {student.name} in {other.name}")
}

fn number(name: Str) -> Int { name.to_int() else panic("every name here is a number") }

// The slot that each course is pinned to, if any.
type Pins = [Slot?; course_count]
const no_pins: Pins = [none; course_count]

// A pin to a closed slot would be refused, so that course goes without one.
fn World.usable(self, take pins: Pins) -> Pins {
  for edit pin in pins {
    if pin is some(slot) and not @slots().has(slot) { pin = none }
  }

  pins
}

fn World.to_pinned_session(self, pins: Pins) -> Session {
  rows = all_courses.filter_map(course => "{course},{(try pins[course]).row.cut_last(',').0}")
  with_pins(@to_session(), rows.join(";"))
}

fn World.expect_reasons(
  self,
  given: Session,
  found: [Blocker],
  stays: [Stay],
  course: Int,
  slot: Slot,
  pin: Slot?,
) {
  real: List<Text> = if (pin else slot) == slot {
    @obstacles(stays, course, slot)
  } else {
    ["pinned"]
  }

  expect not real.is_empty()
  expect found.flat_map(blocker => as_obstacles(given, blocker)).sorted() == real
}

// Checks every rule and every reason, and returns the stays.
fn expect_sound(world: World, pins: Pins, given: Session, planned: Timetable) -> List<Stay> {
  var stays = List<Stay>()
  for list in planned.lists {
    course = number(given.exams[list.exam].name)
    slot = world.slots()[Int(list.period)]
    expect world.courses[course].length.minutes <= slot.minutes
    expect (pins[course] else slot) == slot
    for student in list.students {
      added = world.stay(number(given.students[student].name), course, Int(list.room), slot)
      expect world.has_room_for(stays, added)
      expect not stays.any(stay => world.is_too_close(stay, added))
      stays.push(added)
    }
  }

  for at, course in world.courses {
    seated = stays.filter(stay => stay.course == at).map(stay => stay.person).sorted()
    listed = planned.unplaced.first_where(entry => given.exams[entry.exam].name == "{at}") else {
      expect seated == course.people()
      continue
    }

    expect seated.is_empty()
    for period, slot in world.slots() {
      world.expect_reasons(given, listed.blockers[period], stays, at, slot, pins[at])
    }
  }

  stays
}

test "a plan keeps the rules, and its blockers are exactly the real ones" (
  generated: World,
  seed: u8,
) {
  world = generated.each_way()
  given = world.to_session()
  _ = expect_sound(world, no_pins, given, plan(given, seed, effort: 20))
}

// Grows `group` by each course in `stays` that overlaps it, directly or through others.
fn with_linked(group: [Stay], stays: [Stay]) -> List<Stay> {
  linked =
    Set.of(stays.filter(stay => group.any(other => other.overlaps(stay))).map(stay => stay.course))
  if linked.is_empty() { return copy group }
  with_linked(
    group + stays.filter(stay => linked.has(stay.course)),
    stays.filter(stay => not linked.has(stay.course)),
  )
}

fn World.can_join(self, pins: Pins, chosen: [Stay], course: Int, slot: Slot) -> Bool {
  added = @wanted(course, slot)
  @courses[course].length.minutes <= slot.minutes
    and (pins[course] else slot) == slot
    and not added.any(one => chosen.any(stay => @is_too_close(stay, one)))
    and @can_seat([], with_linked(added, chosen))
}

// A pinned paper outranks all the rest.
fn World.stake(self, pins: Pins, course: Int) -> Int {
  @courses[course].people().size * if pins[course] is none { 1 } else { most_papers + 1 }
}

// Whether the courses from `course` on can join `chosen` with a stake of less than `limit` left
// out. It tries every slot for each, and seats again all that it could compete with for a hall.
fn World.can_beat(
  self,
  limit: Int,
  pins: Pins = no_pins,
  chosen: [Stay] = [],
  course: Size = 0,
) -> Bool {
  if limit <= 0 { return false }
  if course == course_count { return true }
  can_place = @slots().any(slot => {
    @can_join(pins, chosen, course, slot)
      and @can_beat(limit, pins, chosen + @wanted(course, slot), course + 1)
  })

  can_place or @can_beat(limit - @stake(pins, course), pins, chosen, course + 1)
}

test "no other plan leaves out fewer papers" (generated: World, seed: u8) {
  world = generated.each_way()
  given = world.to_session()
  planned = plan(given, seed, effort: 2000)
  left_out = planned.unplaced.sum(entry => given.exams[entry.exam].students.size)
  expect world.can_beat(left_out + 1) and not world.can_beat(left_out)
}

test "a plan keeps its pins, and none leaves out fewer pinned papers, or then fewer others" (
  generated: World,
  wanted: Pins,
  seed: u8,
) {
  world = generated.each_way()
  pins = world.usable(wanted)
  given = world.to_pinned_session(pins)
  planned = plan(given, seed, effort: 2000)
  _ = expect_sound(world, pins, given, planned)
  left_out = planned.unplaced.sum(entry => world.stake(pins, number(given.exams[entry.exam].name)))
  expect world.can_beat(left_out + 1, pins) and not world.can_beat(left_out, pins)
}

// With most seeds, C is left out here unless the search goes on by chains.
test "a plan that's easily missed is found in a first run, with a pin, or in a revision" {
  exams = "A,180,a c d f;B,180,a c;C,180,b d;D,180,d e f"
  rooms = "P,2,N;Q,1,N;R,2,N"
  session = sample(Slot.all.map(slot => slot.row), rooms, exams, "a,151;b,900;e,83;f,151", 31)
  seed = each(0..6)
  expect plan(session, seed, effort: 2000).unplaced.is_empty()
  expect plan(with_pins(session, "C,2027-05-10,14:30"), seed, effort: 2000).unplaced.is_empty()
  expect plan(session, seed, effort: 2000, published("a,A,2027-05-10,9:00,P")).unplaced.is_empty()
}

// C is left out here unless the search goes on by chains.
test "a first run or a revision finds room that depends on where two long stays sit" {
  periods = [Slot.noon.row, Slot.afternoon.row]
  given = sample(
    periods,
    "P,2,N;Q,2,N;R,1,N",
    "A,60,a b c d e;B,60,c e;C,120,a f",
    "b,151;e,50;f,900",
    30,
  )
  kept = published(each("", "a,A,2027-05-10,12:00,P"))
  expect plan(given, seed: each(0..6), effort: 2000, kept).unplaced.is_empty()
}

table Misfit | row: Str {
  too_long   | "misfit,181,a"
  lasts_days | "misfit,20160,a"
  too_big    | "misfit,60,a b c d e f g h i j k l m"
}

test "an exam that could never be placed changes nobody's seat" (
  generated: World,
  misfit: Misfit,
  seed: u8,
) {
  world = generated.each_way()
  expect plan(world.to_session(misfit.row), seed, effort: 20).lists
    == plan(world.to_session(), seed, effort: 20).lists
}

const gone_hall = hall_count
type KeptHall = Int where 0 <= it <= gone_hall

// A kept course has a slot, which may be closed, and a hall for each person who was on it. The
// hall may have gone. Nothing says that this was ever a sound timetable.
data KeptCourse { slot: Slot, halls: [KeptHall?; person_count] }
type Past = [KeptCourse; course_count]

fn to_kept(past: Past) -> Kept {
  published(
    all_courses
      .flat_map(course => all_people.filter_map(person => {
        "{person},{course},{past[course].slot.row.cut_last(',').0},{try past[course].halls[person]}"
      }))
      .join(";")
  )
}

// The stake that's left out, the kept papers that are out of their slots, and those in other halls.
type Score = (Int, Int, Int)

fn World.kept_papers(self, past: Past, course: Int) -> Int {
  @courses[course].people().count(person => past[course].halls[person] is not none)
}

fn is_reseated(past: Past, stay: Stay) -> Bool {
  was = past[stay.course]
  stay.start == was.slot.start * 100 and (was.halls[stay.person] else stay.hall) != stay.hall
}

fn World.score(self, pins: Pins, past: Past, stays: [Stay]) -> Score {
  var stake = 0, moved = 0
  for course in all_courses {
    start = stays.first_where(stay => stay.course == course)?.start
    if start is none { stake += @stake(pins, course) }
    if start != past[course].slot.start * 100 { moved += @kept_papers(past, course) }
  }

  (stake, moved, stays.count(stay => is_reseated(past, stay)))
}

// The fewest changes of hall, if that's less than `limit`. It tries every hall for everyone.
fn World.fewest_reseated(self, past: Past, stays: [Stay], waiting: [Stay], limit: Int) -> Int {
  next = waiting.first() else return min(0, limit)
  var fewest = limit
  for hall in all_halls {
    added = Stay { ..next, hall }
    cost = if is_reseated(past, added) { 1 } else { 0 }
    if cost < fewest and @has_room_for(stays, added) {
      fewest = cost + @fewest_reseated(past, stays + [added], waiting[1..], fewest - cost)
    }
  }

  fewest
}

// The same for stays that are known to fit, taking each group that competes for halls by itself.
fn World.fewest_in_all(self, past: Past, stays: [Stay]) -> Int {
  first = stays.first() else return 0
  is_first = stays.filter(stay => stay.course == first.course)
  group = with_linked(is_first, stays.filter(stay => stay.course != first.course))
  @fewest_reseated(past, [], group, limit: most_papers + 1)
    + @fewest_in_all(past, stays.filter(stay => not group.has(stay)))
}

// Whether the courses from `course` on can join `chosen` for a score that's less than `limit`, once
// what they lose is taken off it.
fn World.can_revise(
  self,
  limit: Score,
  pins: Pins,
  past: Past,
  chosen: [Stay] = [],
  course: Size = 0,
) -> Bool {
  (stake, moved, reseated) = limit
  if limit <= (0, 0, 0) { return false }
  if course == course_count { return (0, 0, @fewest_in_all(past, chosen)) < limit }
  kept = @kept_papers(past, course)
  can_place = @slots().any(slot => {
    added = @wanted(course, slot)
    left = (stake, if slot == past[course].slot { moved } else { moved - kept }, reseated)
    @can_join(pins, chosen, course, slot)
      and @can_revise(left, pins, past, chosen + added, course + 1)
  })

  can_place
    or @can_revise(
      (stake - @stake(pins, course), moved - kept, reseated),
      pins,
      past,
      chosen,
      course + 1,
    )
}

test "no other revision leaves out less, or then moves fewer papers, or then changes fewer rooms" (
  generated: World,
  wanted: Pins,
  is_pinned: Bool,
  past: Past,
  seed: u8,
) {
  world = generated.each_way()
  pins = if is_pinned { world.usable(wanted) } else { no_pins }
  given = world.to_pinned_session(pins)
  stays = expect_sound(world, pins, given, plan(given, seed, effort: 2000, to_kept(past)))
  (stake, moved, reseated) = world.score(pins, past, stays)
  expect world.can_revise((stake, moved, reseated + 1), pins, past)
  expect not world.can_revise((stake, moved, reseated), pins, past)
}

type Effort = Int where 0 <= it <= 20

fn place_text(place: Place?) -> Text {
  given = place else return "none"
  "{given.start.minute - session.midnight(time.Date.parse("2027-05-10") else panic("a date"))} {given.room.text}"
}

// A line for each paper that's no longer just where it was.
fn World.differences(self, past: Past, stays: [Stay]) -> List<Text> {
  all_courses.flat_map(course => all_people.filter_map(person => {
    was = past[course].halls[person].map(hall => "{past[course].slot.start} {hall}") else "none"
    stay = stays.first_where(one => one.course == course and one.person == person)
    now = stay.map(one => "{one.start / 100} {one.hall}") else "none"
    if was == now { none } else { "{person} {course}: {was}, {now}" }
  }))
}

test "at any effort, no paper moves without need, and every change is told" (
  generated: World,
  wanted: Pins,
  is_pinned: Bool,
  past: Past,
  seed: u8,
  effort: Effort,
) {
  world = generated.each_way()
  pins = if is_pinned { world.usable(wanted) } else { no_pins }
  (given, kept) = (world.to_pinned_session(pins), to_kept(past))
  planned = plan(given, seed, u32(effort), kept)
  stays = expect_sound(world, pins, given, planned)
  told = changed_papers(given, kept, planned.lists).map(change => {
    "{change.paper.0} {change.paper.1}: {place_text(change.was)}, {place_text(change.now)}"
  })

  expect told.sorted() == world.differences(past, stays).sorted()
  departed = departures(given, kept, planned.lists)
  for course, was in past {
    own = stays.filter(stay => stay.course == course)
    others = stays.filter(stay => stay.course != course)
    cause = departed.first_where(one => given.exams[one.exam].name == "{course}")?.cause
    if world.courses[course].people().is_empty() or was.halls.all(hall => hall is none) {
      expect cause is none
    } else if own.any(stay => stay.start == was.slot.start * 100) {
      reseated = own.count(stay => is_reseated(past, stay))
      expect cause is none
        and world.fewest_reseated(past, others, own, limit: most_papers + 1) == reseated
    } else if cause is some(:blocked(period, found)) {
      expect world.slots()[Int(period)] == was.slot
      world.expect_reasons(given, found, others, course, was.slot, pins[course])
    } else {
      expect cause == :period_gone and not world.slots().has(was.slot)
    }
  }
}

test "any timetable that seats every paper within the rules and pins comes back unchanged" (
  generated: World,
  past: Past,
  is_pinned: [Bool; course_count],
  seed: u8,
  effort: Effort,
) {
  // Just those are enrolled whose kept seats suit the ones before. The rest have withdrawn.
  var world = generated.each_way(), stays = List<Stay>(), pins = no_pins
  for course, was in past {
    world.courses[course].takers = [false; person_count]
    if not world.slots().has(was.slot) { continue }
    if is_pinned[course] { pins[course] = was.slot }
    if was.slot.minutes < world.courses[course].length.minutes { continue }
    for person in all_people {
      added = world.stay(person, course, was.halls[person] else continue, was.slot)
      if added.hall == gone_hall or not world.has_room_for(stays, added) { continue }
      if stays.any(stay => world.is_too_close(stay, added)) { continue }
      world.courses[course].takers[person] = true
      stays.push(added)
    }
  }

  given = world.to_pinned_session(pins)
  planned = plan(given, seed, u32(effort), to_kept(past))
  expect Set.of(expect_sound(world, pins, given, planned)) == Set.of(stays)
}

// The pinned papers that are left out, and then the others.
fn papers_left_out(session: Session, planned: Timetable) -> (Int, Int) {
  var pinned = 0, others = 0
  for entry in planned.unplaced {
    papers = session.exams[entry.exam].students.size
    if session.pins.has(entry.exam) { pinned += papers } else { others += papers }
  }

  (pinned, others)
}

// Up to 24 exams in three days, which is too many for the search to be sure of the best plan.
fn tight_session(edit rng: Rng) -> Session {
  starts = [10, 11, 12].flat_map(day => ["09", "13", "17"].map(hour => "2027-05-{day},{hour}:00"))
  lengths = [90, 120, 180]
  people = List.filled_by(40, at => "{at}")
  exams = List.filled_by(rng.between(12, 24), at => {
    "{at},{lengths[rng.below(3)]},{rng.sample(people, 2 + rng.below(7)).join(" ")}"
  })

  periods = starts.map(start => "{start},{number(start[11..13]) + 3}:00")
  pins = List.filled_by(rng.below(5), exam => "{exam},{starts[rng.below(9)]}")
  loans = List.filled_by(rng.below(5), _ => "{rng.below(2)},{starts[rng.below(9)]}")
  given = sample(periods.map(row => row[..]), "0,6,N;1,9,N", exams.join(";"), break_minutes: 90)
  with_loans(with_pins(given, pins.join(";")), loans.join(";"))
}

test "a revision never leaves out more than a first run, whatever was kept and at any effort" (
  drawn: u16,
  seed: u8,
  effort: Effort,
) {
  var rng = random.new(drawn)
  (before, given) = (tight_session(edit rng), tight_session(edit rng))
  source = if each(false, true) { before } else { given }
  kept = input.read_kept("kept.csv", report.as_csv(source, plan(source, drawn, effort: 5)))
  expect papers_left_out(given, plan(given, seed, u32(effort), kept))
    <= papers_left_out(given, plan(given, seed, u32(effort)))
}
