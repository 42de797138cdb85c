// Works out the summary and the hardest days of generated timetables again, from the generated
// values.
import ./samples { exam_named, sample }
import ./session { PeriodId, RoomId }

// Each slot has an exam of its own, which is named after it.
table Slot | date: Str        | start: Str | end: Str | minutes: Int {
  a        | "Mon 2027-05-10" | "08:00"    | "10:00"  | 90
  b        | "Mon 2027-05-10" | "11:00"    | "13:00"  | 45
  c        | "Mon 2027-05-10" | "14:00"    | "16:00"  | 90
  d        | "Mon 2027-05-10" | "17:00"    | "19:00"  | 50
  e        | "Tue 2027-05-11" | "08:00"    | "10:00"  | 45
  f        | "Tue 2027-05-11" | "11:00"    | "13:00"  | 90
  g        | "Tue 2027-05-11" | "14:00"    | "16:00"  | 70
}

table Grant | percent: Int {
  no_grant  | 0
  third     | 33
  quarter   | 25
}

type Seating = whole | split | unplaced
type Count = Int where 1 <= it <= 6
data Person { takes: [Bool; 7], grant: Grant }
data World { people: [Person; 5], seatings: [Seating; 7] }

// In order of name, these aren't in order of enrollment.
const names: [Str; 5] = ["eve", "cy", "ann", "di", "bo"]

fn World.takers(self, slot: Slot) -> List<Str> {
  [0, 1, 2, 3, 4].filter(at => @people[at].takes[Int(slot)]).map(at => names[at])
}

fn World.enrolled(self) -> List<Int> { [0, 1, 2, 3, 4].filter(at => @people[at].takes.has(true)) }

fn World.to_session(self) -> Session {
  periods = Slot.all.map(slot => "{slot.date[4..]},{slot.start},{slot.end}")
  exams = Slot.all.map(slot => "{slot.name},{slot.minutes},{@takers(slot).join(" ")}")
  grants = @enrolled().map(at => "{names[at]},{@people[at].grant.percent}")
  sample(periods.map(row => row[..]), "Hall,5,N;Annex,5,N", exams.join(";"), grants.join(";"))
}

// The lists are in reverse order of time, since nothing says what order they come in.
fn World.to_timetable(self, session: Session) -> Timetable {
  var lists = List<RoomList>()
  for slot in reverse Slot.all {
    seating = @seatings[Int(slot)]
    if seating is :unplaced or @takers(slot).is_empty() { continue }
    exam = exam_named(session, slot.name)
    for room, students in exam.students.chunks(if seating is :split { 3 } else { 5 }).list() {
      lists.push(RoomList { exam, period: PeriodId(Int(slot)), room: RoomId(room), students })
    }
  }

  Timetable.new(session, lists)
}

// One student's day, with its row of the table.
data Day { name: Text, papers: Int, run: Int, minutes: Int, row: Text }

fn World.day(self, person: Int, date: Str) -> Day {
  slots = Slot.all.filter(slot => slot.date == date)
  sat = slots.filter(
    slot => @people[person].takes[Int(slot)] and @seatings[Int(slot)] is not :unplaced
  )
  run = slots.split_where(slot => not sat.has(slot)).map(part => Int(part.size)).max() else 0
  minutes = sat.sum(slot => (slot.minutes * (100 + @people[person].grant.percent) + 99) / 100)
  exams = sat.map(slot => "{slot.start} {slot.name}").join(", ")
  row = "{names[person]} {date} {sat.size} {run} {minutes} {exams}"
  Day { name: names[person], papers: sat.size, run, minutes, row }
}

fn World.days(self, person: Int) -> List<Day> {
  ["Mon 2027-05-10", "Tue 2027-05-11"]
    .map(date => @day(person, date))
    .filter(day => day.papers >= 2)
}

fn Day.ease(self) -> (Int, Int, Int) { (-@papers, -@run, -@minutes) }

fn rows_of(text: Str) -> List<Text> { text.lines().map(line => line.words().list().join(" ")) }

test "the summary counts what's in the room lists" (world: World) {
  given = world.to_session()
  planned = world.to_timetable(given)
  taken = Slot.all.filter(slot => not world.takers(slot).is_empty())
  left_out = taken.count(slot => world.seatings[Int(slot)] is :unplaced)
  busy = world.enrolled().flat_map(person => world.days(person))
  expect rows_of(summary(given, planned, days.busy_days(given, planned)))[1..7] == [
    "Students {world.enrolled().size}",
    "Exams placed {taken.size - left_out}",
    "Exams not placed {left_out}",
    "Student days with two or more papers {busy.size}",
    "with two or more back to back {busy.count(day => day.run >= 2)}",
    "with three or more back to back {busy.count(day => day.run >= 3)}",
  ]
}

test "each listed student has their hardest day, and nobody with a harder one is left off" (
  world: World,
  count: Count,
) {
  given = world.to_session()
  printed = rows_of(hardest_days(given, days.busy_days(given, world.to_timetable(given)), count))
  hardest = world.enrolled().filter_map(person => copy world.days(person).min_by(day => day.ease()))
  ranked = hardest.sorted_by(day => (day.ease(), day.name[..])).map(day => day.row)
  if ranked.is_empty() {
    expect printed[1..] == ["Nobody has more than one paper in a day."]
  } else {
    expect printed[2..] == ranked.first_items(count)
  }
}
