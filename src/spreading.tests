import ./audit
import ./days
import ./placing
import ./planner
import ./samples { afternoon, evening, morning, sample, tuesday }
import ./session { Session }
import ./timetable { Timetable }

const friday = "2027-05-14,9:00,12:00"

// The penalty before and after spreading.
fn penalties_for(session: Session) -> (Int, Int) {
  var draft = Draft.new(session), rng = random.new(1)
  _ = placing.fill_gaps(edit draft)
  penalties = Penalties.new(session)
  before = penalties.total(draft)
  spread(edit draft, 1000, edit rng)
  expect draft.unplaced().is_empty()
  (before, penalties.total(draft))
}

test "a run of three is spread over the week" {
  periods = [morning, afternoon, evening, tuesday, friday]
  expect penalties_for(sample(periods, "Hall,9,N", "A,60,x;B,60,x;C,60,x")) == (300, 3)
}

test "unlinked exams trade places when every period is full" {
  given = sample([morning, afternoon, friday], "Hall,1,N", "A,60,x;B,60,x;C,60,y")
  expect penalties_for(given) == (40, 0)
}

test "settling tries no more swaps than it's given" {
  // A tries the afternoon alone and in exchange for B, and only then Friday.
  (swaps, period) = each((0, 0), (2, 0), (3, 2))
  given = sample([morning, afternoon, friday], "Hall,9,N", "A,60,x;B,60,x")
  var draft = Draft.new(given), rng = random.new(1)
  _ = placing.fill_gaps(edit draft)
  settle(edit draft, swaps, edit rng)
  expect draft.period_of[ExamId(0)] == PeriodId(period)
}

test "a swap takes along the whole linked group, and nothing else" {
  given = sample([morning, friday], "Hall,9,N", "A,60,x;B,60,x y;C,60,y;D,60,z")
  var draft = Draft.new(given)
  _ = placing.fill_gaps(edit draft)
  swap = trade(draft, PeriodId(0), PeriodId(1), [ExamId(0)])
  expect swap?.moves.map(move => move.exam) == [ExamId(0), ExamId(1), ExamId(2)]
}

test "a swap changes the penalty by just what it reports" (seed: u8) {
  given = sample(
    [morning, afternoon, evening, tuesday],
    rooms: "Hall,3,N;Annex,2,N;Gym,2,S",
    exams: "A,180,a b c d;B,60,a b e;C,60,a f;D,90,e f;E,60,g h;F,60,g c",
    extra_time: "c,50",
  )
  var draft = Draft.new(given), rng = random.new(seed)
  _ = placing.fill_gaps(edit draft)
  penalties = Penalties.new(given)
  var scores = period_scores(draft, penalties), total = penalties.total(draft)
  for _ in 0..50 {
    swap = random_swap(draft, given.exam_ids(), edit rng) else continue
    total += try_swap(edit draft, edit scores, penalties, swap, 300.0, edit rng)
    expect total == penalties.total(draft) and draft.unplaced().is_empty()
  }
}

// Exams of these lengths and sizes have to be sat three times over: twice by the same students, and
// once by others. Nobody needs two papers in a day, since one of the three periods is on Friday.
fn three_rounds(rooms: Str, exams: [(Int, Size)]) -> Session {
  var rows = List<Text>()
  for round, cohort in ["x", "x", "y"] {
    for at, (minutes, size) in exams {
      students = List.filled_by(size, one => "{cohort}{at}.{one}")
      rows.push("{round}.{at},{minutes},{students.join(" ")}")
    }
  }

  sample([morning, afternoon, friday], rooms, rows.join(";"))
}

test "papers are spread even if their periods only fit when the largest exams don't choose first" {
  given = three_rounds("Hall,80,N;Annex,60,N;Gym,40,S", [(90, 40), (90, 60), (90, 20), (120, 60)])
  planned = planner.plan(given, seed: each(1..=6), effort: 2000)
  expect planned.unplaced.is_empty()
  expect days.busy_days(given, planned).size == 0
}

type Few = Int where 1 <= it <= 4

// A hall that one or two exams of these sizes fill exactly.
data FullHall { first: Few, second: Few?, is_long: Bool, is_north: Bool }

fn FullHall.exams(self) -> List<(Int, Size)> {
  minutes = if @is_long { 120 } else { 90 }
  [(minutes, @first), (minutes, @second else 0)]
}

// Gives each of two exams of the same size the period and the seats of the other.
fn traded(session: Session, take timetable: Timetable, a: ExamId, b: ExamId) -> Timetable {
  for edit list in timetable.lists {
    if list.exam != a and list.exam != b { continue }
    (leaving, arriving) = if list.exam == a { (a, b) } else { (b, a) }
    list.exam = arriving
    for edit student in list.students {
      student = arriving.students[leaving.students.find(student) else panic("not enrolled")]
    }
  }

  timetable
}

fn expect_no_better_trade(halls: [FullHall], seed: Int) {
  rooms = List.filled_by(halls.size, at => {
    "{at},{halls[at].exams().sum(((_, size)) => Int(size))},{halls[at].is_north}"
  })

  given = three_rounds(rooms.join(";"), halls.flat_map(hall => hall.exams()))
  planned = planner.plan(given, seed, effort: 2000)
  hard_days = days.busy_days(given, planned).size
  for a in given.exam_ids() {
    for b in given.exam_ids() {
      if a >= b or given.exams[a].students.size != given.exams[b].students.size { continue }
      other = traded(given, planned, a, b)
      if audit.passes(given, other) { expect days.busy_days(given, other).size >= hard_days }
    }
  }
}

test "however full the halls are, no two exams could trade seats and spare someone a hard day" (
  halls: [FullHall; 3],
  seed: u8,
) {
  expect_no_better_trade(halls, seed)
}

fn full_hall(first: Few, second: Few?, is_long: Bool, is_north: Bool) -> FullHall {
  FullHall { first, second, is_long, is_north }
}

test "a trade that the random swaps missed is still made" {
  halls = [full_hall(3, 4, true, true), full_hall(2, 3, true, false), full_hall(3, 2, false, false)]
  expect_no_better_trade(halls, seed: 12)
  others = [
    full_hall(2, 1, true, false),
    full_hall(2, none, true, false),
    full_hall(3, 3, false, false),
  ]
  expect_no_better_trade(others, seed: 27)
}

test "an exam that only fits once the others have been spread is spread too" {
  (halls, seed) = each(
    ([full_hall(3, 2, true, true), full_hall(3, 2, true, true), full_hall(3, 4, false, false)], 81),
    (
      [full_hall(1, 2, true, true), full_hall(1, 2, true, false), full_hall(1, 3, false, false)],
      77,
    ),
    ([full_hall(1, 2, true, true), full_hall(1, 3, false, false), full_hall(2, 1, true, true)], 33),
  )
  expect_no_better_trade(halls, seed)
}
