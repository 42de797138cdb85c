import ./planner
import ./samples { afternoon, morning, sample, with_loans }
import ./session { Session }

// The exams that are left out after `fill_gaps`, and after `make_room`.
fn left_out(session: Session) -> (Text, Text) {
  var draft = Draft.new(session), rng = random.new(1)
  _ = fill_gaps(edit draft)
  at_first = draft.unplaced()
  make_room(edit draft, 1000, edit rng)
  (names(session, at_first), names(session, draft.unplaced()))
}

fn names(session: Session, exams: [ExamId]) -> Text { exams.map(exam => exam.name).join(" ") }

test "exams move aside for one that clashes with every period" {
  exams = "A,60,ab x y;D,60,cd v w;B,60,ab bc;C,60,bc cd"
  expect left_out(sample([morning, afternoon], "Hall,9,N", exams)) == ("C", "")
}

test "a short exam gives up the only long period" {
  periods = [morning, "2027-05-10,13:00,14:00"]
  expect left_out(sample(periods, "Hall,9,N", "Short,60,a b;Long,180,c")) == ("Long", "")
}

test "a paper whose extra time overruns goes last in the day" {
  given = sample([morning, afternoon], "A,9,N;B,9,N", "Long,180,a b;Short,60,a", "a,50")
  expect left_out(given) == ("Short", "")
}

test "an exam moves aside for a student's break, though it's in the way of no room" {
  periods = ["2027-05-10,9:00,10:00", "2027-05-10,11:00,14:00", "2027-05-11,9:00,10:00"]
  given = sample(periods, "Hall,9,N", "Short,60,a b;Long,180,a", break_minutes: 61)
  expect left_out(given) == ("Long", "")
}

test "when not all fit, the fewest papers are left out" {
  exams = "Big,60,a b c;Art,60,a x;Law,60,b y"
  expect left_out(sample([morning], "Hall,9,N", exams)) == ("Art Law", "Big")
}

test "an exam that can never fit displaces nothing" {
  exams = "Huge,60,a b c;Endless,181,a;Art,60,a"
  expect left_out(sample([morning], "Hall,2,N", exams)) == ("Huge Endless", "Huge Endless")
  expect left_out(sample([], "", "Art,60,a")) == ("Art", "Art")
}

test "an exam moves aside for one whose extra time would run into a loan" {
  periods = ["2027-05-09,9:00,12:00", morning, afternoon]
  given = sample(periods, "Hall,9,N", "Art,60,a b;Law,180,a", "a,50")
  expect left_out(with_loans(given, "Hall,2027-05-10,13:00")) == ("Law", "")
}

// An exam's row for `sample`, with students who take nothing else.
fn exam_row(name: Str, minutes: Int, students: Size) -> Text {
  "{name},{minutes},{List.filled_by(students, at => "{name}.{at}").join(" ")}"
}

test "exams that fit only if the largest don't choose first are all placed, with no split" {
  exams = [("A", 90, 40), ("B", 90, 60), ("C", 90, 20), ("D", 120, 60)]
  rows = exams.map(((name, minutes, students)) => exam_row(name, minutes, students))
  given = sample([morning], "Hall,80,N;Annex,60,N;Gym,40,S", rows.join(";"))
  planned = planner.plan(given, seed: each(1..=10), effort: 2000)
  expect planned.lists
      .map(list => "{given.exams[list.exam].name} {given.rooms[list.room].name}")
      .sorted()
    == ["A Gym", "B Hall", "C Hall", "D Annex"]
}

test "an exam passes over the largest rooms if another needs one of them" {
  exams = "{exam_row("A", 60, 10)};{exam_row("B", 90, 10)}"
  expect left_out(sample([morning], "P,6,N;Q,5,N;R,5,N;S,2,N;T,2,N", exams)) == ("B", "")
}

// Exams with no student in common compete for the rooms of one period.
type Seats = Int where 1 <= it <= 9

table Length | minutes: Int {
  short      | 60
  medium     | 90
  long       | 120
}

data Hall { seats: Seats, is_north: Bool }
data Course { students: Seats, length: Length }

// The most students that two sites with this many seats can take, if no course is cut in two.
fn most_seated(courses: [Course], north: Int, south: Int) -> Int {
  size = Int(courses.first()?.students else return 0)
  var most = most_seated(courses[1..], north, south)
  if size <= north {
    most = max(most, size + most_seated(courses[1..], north - size, south))
  }

  if size <= south {
    most = max(most, size + most_seated(courses[1..], north, south - size))
  }

  most
}

// Tries every way to give each hall to one length of exam.
fn most_papers(halls: [Hall], courses: [Course], given: [(Hall, Length)] = []) -> Int {
  if halls.first() is some(hall) {
    return Length.all
        .map(length => most_papers(halls[1..], courses, given + [(hall, length)]))
        .max()
      else 0
  }

  Length.all.sum(length => {
    usable = given.filter(((_, its_length)) => its_length == length).map(((hall, _)) => hall)
    north = usable.filter(hall => hall.is_north).sum(hall => Int(hall.seats))
    south = usable.filter(hall => not hall.is_north).sum(hall => Int(hall.seats))
    most_seated(courses.filter(course => course.length == length), north, south)
  })
}

test "a period takes as many papers as any packing of its rooms could" (
  halls: [Hall; 4],
  courses: [Course; 5],
  seed: u8,
) {
  rooms = List.filled_by(halls.size, at => "{at},{halls[at].seats},{halls[at].is_north}")
  exams = List.filled_by(
    courses.size,
    at => exam_row("{at}", courses[at].length.minutes, courses[at].students),
  )
  planned = planner.plan(sample([morning], rooms.join(";"), exams.join(";")), seed, effort: 2000)
  expect planned.lists.sum(list => list.students.size) == most_papers(halls, courses)
}
