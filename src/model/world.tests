// A slow model of a small, crowded session. First come the values that tests generate, then the
// rules on seats and the reasons against a slot, and last the searches that try every plan. It
// calls no code of the program, so that one slip can't change both.
import ../session { BreakMinutes }

// A world is small enough for brute force. Its courses, people and halls go by their numbers.
pub const course_count = 5
pub const person_count = 6
const hall_count = 3
const slot_count = 4
const most_loans = 4
pub const most_papers = course_count * person_count

pub const all_courses: List<Int> = List.filled_by(course_count, course => course)
pub const all_people: List<Int> = List.filled_by(person_count, person => person)
pub const all_halls: List<Int> = List.filled_by(hall_count, hall => hall)

type Few = Int where 1 <= it <= 4

pub table Length | minutes: Int {
  short          | 60
  medium         | 120
  long           | 180
}

// Between these slots, 50% ends just as the next one starts, and 83% does once it's rounded up.
// 151% and 201% run into the next one by less than a minute.
pub table Grant         | percent: Int {
  no_grant              | 0
  half                  | 50
  rounds_up_to_touch    | 83
  double                | 100
  barely_into_afternoon | 151
  barely_into_noon      | 201
  huge                  | 900
}

pub table Slot | row: Str                 | start: Int | minutes: Int {
  morning      | "2027-05-10,9:00,12:00"  | 540        | 180
  noon         | "2027-05-10,12:00,14:00" | 720        | 120
  afternoon    | "2027-05-10,14:30,17:30" | 870        | 180
  next_day     | "2027-05-11,9:00,12:00"  | 1980       | 180
}

// Some of these are just what a pair of slots leaves, and some are a minute more.
pub table Rest | minutes: BreakMinutes {
  no_break     | 0
  minute       | 1
  usual        | 30
  just_over    | 31
  long         | 150
  overnight    | 931
  whole_day    | 1440
}

pub data Hall { seats: Few, is_north: Bool }
pub data Course { length: Length, takers: [Bool; person_count] }

type HallId = Int where 0 <= it < hall_count
pub data Lending { hall: HallId, slot: Slot }

pub data World {
  is_closed: [Bool; slot_count],
  halls: [Hall; hall_count],
  courses: [Course; course_count],
  grants: [Grant; person_count],
  rest: Rest,
  lendings: [Lending?; most_loans],
}

pub fn World.slots(self) -> List<Slot> { Slot.all.filter(slot => not @is_closed[Int(slot)]) }
pub fn Course.people(self) -> List<Int> { all_people.filter(person => @takers[person]) }

// A loan for a closed slot would be refused, so there's none.
pub fn World.loans(self) -> List<Lending> {
  @lendings.filter_map(lending => lending).filter(loan => @slots().has(loan.slot))
}

pub fn World.without_loans(self) -> World { World { ..self, lendings: [none; most_loans] } }

// The slot that each course is pinned to, if any.
pub type Pins = [Slot?; course_count]
pub const no_pins: Pins = [none; course_count]

// A pin to a closed slot would be refused, so that course goes without one.
pub fn World.usable(self, take pins: Pins) -> Pins {
  for edit pin in pins {
    if pin is some(slot) and not @slots().has(slot) { pin = none }
  }

  pins
}

pub const gone_hall = hall_count
type KeptHall = Int where 0 <= it <= gone_hall

// A kept course has a slot, which may be closed, and a hall for each person who was on it. The
// hall may have gone. Nothing says that this was ever a sound timetable.
pub data KeptCourse { slot: Slot, halls: [KeptHall?; person_count] }
pub type Past = [KeptCourse; course_count]

// One student in one seat, from `start` until `end`. Those are in hundredths of a minute, so that
// nothing is rounded here.
pub data Stay { person: Int, course: Int, hall: Int, start: Int, end: Int }

pub fn World.stay(self, person: Int, course: Int, hall: Int, slot: Slot) -> Stay {
  length = @courses[course].length.minutes * (100 + @grants[person].percent)
  Stay { person, course, hall, start: slot.start * 100, end: slot.start * 100 + length }
}

// What this course would ask for in this slot, before any halls are chosen.
fn World.wanted(self, course: Int, slot: Slot) -> List<Stay> {
  @courses[course].people().map(person => @stay(person, course, 0, slot))
}

fn World.ordinary_end(self, stay: Stay) -> Int {
  stay.start + @courses[stay.course].length.minutes * 100
}

fn Stay.overlaps(self, other: Stay) -> Bool { @start < other.end and other.start < @end }

// Whether one person would have both of these, and less than the break between them.
pub fn World.is_too_close(self, a: Stay, b: Stay) -> Bool {
  a.person == b.person and max(a.start, b.start) - min(a.end, b.end) < @rest.minutes * 100
}

fn Lending.overlaps(self, stay: Stay) -> Bool {
  @hall == stay.hall
    and @slot.start * 100 < stay.end
    and stay.start < (@slot.start + @slot.minutes) * 100
}

pub fn World.has_room_for(self, stays: [Stay], added: Stay) -> Bool {
  neighbors = stays.filter(stay => stay.hall == added.hall and stay.overlaps(added))
  classmates = stays.filter(stay => stay.course == added.course)
  neighbors.size < @halls[added.hall].seats
    and not @loans().any(loan => loan.overlaps(added))
    and (neighbors + classmates).all(stay => stay.start == added.start)
    and neighbors.all(stay => @courses[stay.course].length == @courses[added.course].length)
    and classmates.all(stay => @halls[stay.hall].is_north == @halls[added.hall].is_north)
}

// Tries every hall for everyone who's waiting.
fn World.can_seat(self, stays: [Stay], waiting: [Stay]) -> Bool {
  next = waiting.first() else return true
  all_halls.any(hall => {
    added = Stay { ..next, hall }
    @has_room_for(stays, added) and @can_seat(stays + [added], waiting[1..])
  })
}

// The most that can sit at one site, if they stay from `first.start` until `end`.
fn World.most_seats(self, stays: [Stay], first: Stay, end: Int) -> Int {
  var north = 0, south = 0
  for hall in all_halls {
    // Each hall is filled by itself, so that none is ruled out by the site of the one before.
    var seated = copy stays
    added = Stay { ..first, hall, end }
    while @has_room_for(seated, added) {
      seated.push(added)
      if @halls[hall].is_north { north += 1 } else { south += 1 }
    }
  }

  max(north, south)
}

fn World.room_obstacle(self, stays: [Stay], wanted: [Stay]) -> Text? {
  if @can_seat(stays, wanted) { return none }
  first = wanted[0]
  when_empty = @without_loans().most_seats([], first, end: first.start + 1)
  if when_empty < wanted.size { return "too big for {when_empty}" }
  free = @most_seats(stays, first, end: first.start + 1)
  if free < wanted.size { return "only {free} free" }
  is_enough = @most_seats(stays, first, @ordinary_end(first)) >= wanted.size
  if is_enough { "extra time outlasts the rooms" } else { "outlasts the rooms" }
}

pub fn World.obstacles(self, stays: [Stay], course: Int, slot: Slot) -> List<Text> {
  wanted = @wanted(course, slot)
  var found = List<Text>()
  if slot.minutes < @courses[course].length.minutes { found.push("length") }
  if @room_obstacle(stays, wanted) is some(obstacle) { found.push(obstacle) }
  for one in wanted {
    for stay in stays.filter(stay => @is_too_close(stay, one)) {
      needs_extra_time = @ordinary_end(one) <= stay.start or @ordinary_end(stay) <= one.start
      kind = if stay.end <= one.start {
        "after"
      } else if one.end <= stay.start {
        "before"
      } else if stay.start == one.start {
        "clash"
      } else if needs_extra_time {
        "overrun"
      } else {
        "runs into"
      }

      found.push("{kind}: {stay.person} in {stay.course}")
    }
  }

  found.sorted()
}

// Grows `group` by each course in `stays` that overlaps it, directly or through others.
fn with_linked(group: [Stay], stays: [Stay]) -> List<Stay> {
  linked =
    Set.of(stays.filter(stay => group.any(other => other.overlaps(stay))).map(stay => stay.course))
  if linked.is_empty() { return copy group }
  with_linked(
    group + stays.filter(stay => linked.has(stay.course)),
    stays.filter(stay => not linked.has(stay.course)),
  )
}

fn World.can_join(self, pins: Pins, chosen: [Stay], course: Int, slot: Slot) -> Bool {
  added = @wanted(course, slot)
  @courses[course].length.minutes <= slot.minutes
    and (pins[course] else slot) == slot
    and not added.any(one => chosen.any(stay => @is_too_close(stay, one)))
    and @can_seat([], with_linked(added, chosen))
}

// A pinned paper outranks all the rest.
pub fn World.stake(self, pins: Pins, course: Int) -> Int {
  @courses[course].people().size * if pins[course] is none { 1 } else { most_papers + 1 }
}

// Whether the courses from `course` on can join `chosen` with a stake of less than `limit` left
// out. It tries every slot for each, and seats again all that it could compete with for a hall.
pub fn World.can_beat(
  self,
  limit: Int,
  pins: Pins = no_pins,
  chosen: [Stay] = [],
  course: Size = 0,
) -> Bool {
  if limit <= 0 { return false }
  if course == course_count { return true }
  can_place = @slots().any(slot => {
    @can_join(pins, chosen, course, slot)
      and @can_beat(limit, pins, chosen + @wanted(course, slot), course + 1)
  })

  can_place or @can_beat(limit - @stake(pins, course), pins, chosen, course + 1)
}

// The stake that's left out, the kept papers that are out of their slots, and those in other halls.
pub type Score = (Int, Int, Int)

fn World.kept_papers(self, past: Past, course: Int) -> Int {
  @courses[course].people().count(person => past[course].halls[person] is not none)
}

pub fn is_reseated(past: Past, stay: Stay) -> Bool {
  was = past[stay.course]
  stay.start == was.slot.start * 100 and (was.halls[stay.person] else stay.hall) != stay.hall
}

pub fn World.score(self, pins: Pins, past: Past, stays: [Stay]) -> Score {
  var stake = 0, moved = 0
  for course in all_courses {
    start = stays.first_where(stay => stay.course == course)?.start
    if start is none { stake += @stake(pins, course) }
    if start != past[course].slot.start * 100 { moved += @kept_papers(past, course) }
  }

  (stake, moved, stays.count(stay => is_reseated(past, stay)))
}

// The fewest changes of hall, if that's less than `limit`. It tries every hall for everyone.
pub fn World.fewest_reseated(self, past: Past, stays: [Stay], waiting: [Stay], limit: Int) -> Int {
  next = waiting.first() else return min(0, limit)
  var fewest = limit
  for hall in all_halls {
    added = Stay { ..next, hall }
    cost = if is_reseated(past, added) { 1 } else { 0 }
    if cost < fewest and @has_room_for(stays, added) {
      fewest = cost + @fewest_reseated(past, stays + [added], waiting[1..], fewest - cost)
    }
  }

  fewest
}

// The same for stays that are known to fit, taking each group that competes for halls by itself.
fn World.fewest_in_all(self, past: Past, stays: [Stay]) -> Int {
  first = stays.first() else return 0
  own = stays.filter(stay => stay.course == first.course)
  group = with_linked(own, stays.filter(stay => stay.course != first.course))
  @fewest_reseated(past, [], group, limit: most_papers + 1)
    + @fewest_in_all(past, stays.filter(stay => not group.has(stay)))
}

// Whether the courses from `course` on can join `chosen` for a score that's less than `limit`, once
// what they lose is taken off it.
pub fn World.can_revise(
  self,
  limit: Score,
  pins: Pins,
  past: Past,
  chosen: [Stay] = [],
  course: Size = 0,
) -> Bool {
  (stake, moved, reseated) = limit
  if limit <= (0, 0, 0) { return false }
  if course == course_count { return (0, 0, @fewest_in_all(past, chosen)) < limit }
  kept = @kept_papers(past, course)
  can_place = @slots().any(slot => {
    added = @wanted(course, slot)
    left = (stake, if slot == past[course].slot { moved } else { moved - kept }, reseated)
    @can_join(pins, chosen, course, slot)
      and @can_revise(left, pins, past, chosen + added, course + 1)
  })

  can_place
    or @can_revise(
      (stake - @stake(pins, course), moved - kept, reseated),
      pins,
      past,
      chosen,
      course + 1,
    )
}

// A line for each paper that's no longer just where it was.
pub fn World.differences(self, past: Past, stays: [Stay]) -> List<Text> {
  all_courses.flat_map(course => all_people.filter_map(person => {
    was = past[course].halls[person].map(hall => "{past[course].slot.start} {hall}") else "none"
    stay = stays.first_where(one => one.course == course and one.person == person)
    now = stay.map(one => "{one.start / 100} {one.hall}") else "none"
    if was == now { none } else { "{person} {course}: {was}, {now}" }
  }))
}
