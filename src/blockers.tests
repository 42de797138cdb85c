import ./draft { Draft }
import ./samples { afternoon, evening, morning, sample, with_loans, with_pins }
import ./session { PeriodId }
import ./timetable { Timetable }

// Seats the first exam in `taken`, and asks what keeps the second out of `wanted`.
fn blockers_of_second(session: Session, taken: Int = 0, wanted: Int = 0) -> List<Blocker> {
  var draft = Draft.new(session)
  expect draft.seat(PeriodId(taken), ExamId(0))
  Timetable.new(session, timetable.room_lists(draft)).unplaced[0].blockers[wanted]
}

test "every obstacle in a period is given" {
  given = sample([morning], "A,2,N;B,1,S", "Art,60,ann;Math,181,ann bo cy")
  expect blockers_of_second(given) == [:too_short, :clash(ExamId(0), [StudentId(0)]), :too_big(2)]
}

test "free seats are those at one site, beside no exam of another length" {
  (minutes, free) = each((60, 4), (90, 3))
  given = sample([morning], "A,2,N;B,3,N;C,3,S", "Art,{minutes},ann;Math,60,a b c d e")
  expect blockers_of_second(given) == [:too_few_seats(free)]
}

test "an overrun names only the students whose extra time reaches the next period" {
  exams = "Art,180,ann bo cy;Math,180,ann bo cy"
  given = sample([morning, afternoon], "A,3,N;B,3,N", exams, "ann,25;bo,50")
  (taken, wanted) = each((0, 1), (1, 0))
  expect blockers_of_second(given, taken, wanted) == [:overrun(ExamId(0), [StudentId(1)])]
}

test "extra time blocks a room in both directions" {
  given = sample([morning, afternoon], "A,9,N", "Art,180,ann;Math,180,bo", "ann,50;bo,50")
  expect blockers_of_second(given, taken: 0, wanted: 1) == [:too_few_seats(0)]
  expect blockers_of_second(given, taken: 1, wanted: 0) == [:rooms_needed_later]
  expect blockers_of_second(given, taken: 0, wanted: 0).is_empty()
}

test "those who are short of a break are named straight after those who would overlap" {
  // The earlier paper ends at 13:30 for ann, 13:00 for bo, 12:32 for cy and 12:30 for di.
  exams = "Art,150,ann bo cy di;Math,150,ann bo cy di"
  grants = "ann,80;bo,60;cy,41;di,40"
  given = sample([morning, afternoon], "A,4,N;B,4,N", exams, grants, break_minutes: 30)
  (art, ann, bo, cy) = (ExamId(0), StudentId(0), StudentId(1), StudentId(2))
  expect blockers_of_second(given, taken: 0, wanted: 1)
    == [:overrun(art, [ann]), :too_close_after(art, [bo, cy])]
  expect blockers_of_second(given, taken: 1, wanted: 0)
    == [:overrun(art, [ann]), :too_close_before(art, [bo, cy])]
}

test "the break blocks no room" {
  given = sample([morning, afternoon], "A,9,N", "Art,180,ann;Math,180,bo", break_minutes: 1440)
  (taken, wanted) = each((0, 1), (1, 0))
  expect blockers_of_second(given, taken, wanted).is_empty()
}

test "a pin is the only reason against another period, and none against its own" {
  session = sample([morning, afternoon], "A,9,N", "Art,60,ann;Math,181,bo")
  given = with_pins(session, "Math,2027-05-10,13:00")
  expect blockers_of_second(given, wanted: 0) == [:pinned_elsewhere]
  expect blockers_of_second(given, wanted: 1) == [:too_short]
}

// What keeps the only exam out of each period.
fn blockers_alone(session: Session) -> List<List<Blocker>> {
  Timetable.new(session, []).unplaced[0].blockers
}

test "a lent room's seats aren't free in that period, and are in the others" {
  given = sample([morning, afternoon, evening], "A,3,N;B,2,N", "Math,60,a b c")
  expect blockers_alone(with_loans(given, "A,2027-05-10,13:00")) == [[], [:too_few_seats(2)], []]
}

test "a lent room still counts toward the largest site" {
  given = sample([morning], "A,3,N;B,2,N", "Math,60,a b c d e f")
  expect blockers_alone(with_loans(given, "A,2027-05-10,9:00")) == [[:too_big(5)]]
}

test "a room can be had until the minute that its loan starts" {
  (minutes, grants, is_blocked) = each((160, "a,50", false), (161, "a,50", true), (180, "", false))
  given = sample([morning, afternoon], "A,9,N", "Math,{minutes},a b", grants)
  found = blockers_alone(with_loans(given, "A,2027-05-10,13:00"))[0]
  if is_blocked { expect found == [:rooms_needed_later] } else { expect found.is_empty() }
}
