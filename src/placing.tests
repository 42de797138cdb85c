import ./samples { afternoon, morning, sample }

// The exams that are left out after `fill_gaps`, and after `make_room`.
fn left_out(session: Session) -> (Text, Text) {
  var draft = Draft.new(session), rng = random.new(1)
  fill_gaps(edit draft)
  at_first = draft.unplaced()
  make_room(edit draft, 1000, edit rng)
  (names(session, at_first), names(session, draft.unplaced()))
}

fn names(session: Session, exams: [ExamId]) -> Text { exams.map(exam => exam.name).join(" ") }

test "exams move aside for one that clashes with every period" {
  exams = "A,60,ab x y;D,60,cd v w;B,60,ab bc;C,60,bc cd"
  expect left_out(sample([morning, afternoon], "Hall,9,N", exams)) == ("C", "")
}

test "a short exam gives up the only long period" {
  periods = [morning, "2027-05-10,13:00,14:00"]
  expect left_out(sample(periods, "Hall,9,N", "Short,60,a b;Long,180,c")) == ("Long", "")
}

test "a paper whose extra time overruns goes last in the day" {
  given = sample([morning, afternoon], "A,9,N;B,9,N", "Long,180,a b;Short,60,a", "a,50")
  expect left_out(given) == ("Short", "")
}

test "when not all fit, the fewest papers are left out" {
  exams = "Big,60,a b c;Art,60,a x;Law,60,b y"
  expect left_out(sample([morning], "Hall,9,N", exams)) == ("Art Law", "Big")
}

test "an exam that can never fit displaces nothing" {
  exams = "Huge,60,a b c;Endless,181,a;Art,60,a"
  expect left_out(sample([morning], "Hall,2,N", exams)) == ("Huge Endless", "Huge Endless")
  expect left_out(sample([], "", "Art,60,a")) == ("Art", "Art")
}
