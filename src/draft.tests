import ./samples { afternoon, evening, exam_named, morning, sample }

test "exams clash in one period, and in the next if extra time runs into it" {
  // 33% of three hours ends at 13:00 exactly, and 34% at 13:02.
  (grant, expected) = each(
    ("ann,33", [true, false, false]),
    ("ann,34", [true, true, false]),
    ("ann,200", [true, true, true]),
    ("bo,200", [true, false, false]),
  )
  given = sample([morning, afternoon, evening], "A,9,N", "Math,180,ann bo;Art,60,ann", grant)
  var draft = Draft.new(given)
  expect draft.seat(PeriodId(0), exam_named(given, "Math"))
  art = exam_named(given, "Art")
  expect given.period_ids().map(period => not draft.clashes(art, period).is_empty()) == expected
}

test "an exam clashes with a later one that its extra time would run into" {
  given = sample([morning, afternoon], "A,9,N", "Math,180,ann;Art,60,ann", "ann,50")
  var draft = Draft.new(given)
  art = exam_named(given, "Art")
  expect draft.seat(PeriodId(1), art)
  expect draft.clashes(exam_named(given, "Math"), PeriodId(0)) == [art]
}

test "a room is busy until its last student finishes, whichever exam is seated first" {
  given = sample([morning, afternoon], "A,9,N", "Math,180,ann;Art,180,bo", "ann,50")
  (first, second) = each((0, 1), (1, 0))
  var draft = Draft.new(given)
  expect draft.seat(PeriodId(first), ExamId(first))
  expect not draft.seat(PeriodId(second), ExamId(second))
  _ = draft.clear(PeriodId(first))
  expect draft.seat(PeriodId(second), ExamId(second))
}

test "a student and a room are free from the minute that extra time ends" {
  given = sample([morning, afternoon], "A,9,N", "Math,160,ann;Art,60,ann", "ann,50")
  (first, second) = each((0, 1), (1, 0))
  var draft = Draft.new(given)
  expect draft.seat(PeriodId(first), ExamId(first))
  expect draft.clashes(ExamId(second), PeriodId(second)).is_empty()
  expect draft.seat(PeriodId(second), ExamId(second))
}

test "a long stay only links the periods that it runs through" {
  given = sample([morning, afternoon, evening], "A,9,N", "Math,180,ann;Art,60,bo", "ann,900")
  (math, art, first, last) = (ExamId(0), ExamId(1), PeriodId(0), PeriodId(2))
  var draft = Draft.new(given)
  expect draft.periods_in_reach(first, [math, art]) == given.period_ids()
  expect draft.periods_in_reach(first, [art]) == [first]
  expect draft.seat(first, math)
  expect draft.periods_in_reach(last, [art]) == [first, last]
  cleared = draft.clear(first)
  expect draft.periods_in_reach(last, [art]) == [last]
  draft.put_back(first, cleared)
  expect draft.periods_in_reach(last, [art]) == [first, last]
}

test "a draft goes back to a saved state" {
  given = sample([morning, afternoon], "A,9,N", "Math,60,ann;Art,60,bo")
  var draft = Draft.new(given)
  expect draft.seat(PeriodId(0), ExamId(0))
  saved = draft.save_all()
  _ = draft.clear(PeriodId(0))
  for exam in given.exam_ids() { expect draft.seat(PeriodId(1), exam) }
  draft.restore(saved)
  expect draft.period_of[ExamId(0)] == PeriodId(0) and draft.unplaced() == [ExamId(1)]
  expect draft.exams_in(PeriodId(1)).is_empty()
}

test "restoring some periods undoes a trade between them, and leaves the rest alone" {
  given = sample([morning, afternoon, evening], "A,9,N", "Math,60,ann;Art,60,bo;Law,60,cy")
  (math, art, law) = (ExamId(0), ExamId(1), ExamId(2))
  (first, second, third) = (PeriodId(0), PeriodId(1), PeriodId(2))
  var draft = Draft.new(given)
  expect draft.seat(first, math) and draft.seat(second, art)
  saved = draft.save([first, second])
  for period in [first, second] { _ = draft.clear(period) }
  expect draft.seat(first, art) and draft.seat(second, math) and draft.seat(third, law)
  draft.restore(saved)
  expect given.exam_ids().filter_map(exam => draft.period_of[exam]) == [first, second, third]
}
