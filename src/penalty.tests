import ./samples { afternoon, evening, morning, sample, tuesday }

// The total when each exam, in turn, is seated in the period at that position.
fn total_for(session: Session, periods: [Int]) -> Int {
  var draft = Draft.new(session)
  for exam, period in periods { expect draft.seat(PeriodId(period), ExamId(exam)) }
  Penalties.new(session).total(draft)
}

test "papers cost less the further apart they are, and a run of three costs most" {
  periods = [morning, afternoon, evening, tuesday, "2027-05-12,9:00,12:00", "2027-05-13,9:00,12:00"]
  given = sample(periods, "Hall,9,N", "A,60,ann;B,60,ann;C,60,ann")
  expect [1, 2, 3, 4, 5].map(second => total_for(given, [0, second])) == [40, 20, 3, 1, 0]
  expect total_for(given, [1, 2, 3]) == 40 + 5 + 3
  expect total_for(given, [0, 1, 2]) == 40 + 40 + 20 + run_penalty
}

test "only a split that empty rooms would avoid has a cost" {
  rooms = "Hall,3,N;Annex,1,N"
  expect total_for(sample([morning], rooms, "A,60,a b c d"), [0]) == 0
  expect total_for(sample([morning], rooms, "A,60,a b;B,60,c d"), [0, 0]) == split_penalty
}
