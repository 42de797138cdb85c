// Gets as many exams as it can into the timetable, with no thought for how tiring it is.
import random { Rng }
import ./draft { Draft, largest_first }
import ./seating
import ./session { ExamId, PeriodId, Session }

// The search gives up after this many moves in a row that bring no new best.
const patience = 5_000

// How reluctant the search is to displace each exam.
type Weights = SideTable<ExamId, Int>

// Puts each unplaced exam in the first period that will take it, and moves nothing else.
pub fn fill_gaps(edit draft: Draft) {
  for exam in largest_first(draft.session, draft.unplaced()) {
    for period in draft.session.period_ids() {
      if not draft.session.is_long_enough(period, exam) { continue }
      if draft.clashes(exam, period).is_empty() and draft.seat(period, [exam]) { break }
    }
  }
}

// Forces unplaced exams in, and then those that they displace, and keeps the best state seen. An
// exam weighs more each time that it has to be placed, which stops the search going in circles.
pub fn make_room(edit draft: Draft, edit rng: Rng) {
  hopeless = Set.of(draft.unplaced().filter(exam => not fits_alone(draft.session, exam)))
  var weights = Weights.filled_by(draft.session.exams, exam => exam.students.size)
  var best = draft.sittings, fewest_left_out = papers_left_out(draft), moves_left = patience
  while moves_left > 0 {
    exam = rng.choice(draft.unplaced().filter(id => not hopeless.has(id))) else break
    period = cheapest_period(edit draft, exam, weights, edit rng)
    _ = force(edit draft, exam, period)
    weights[exam] += draft.session.exams[exam].students.size
    moves_left -= 1
    left_out = papers_left_out(draft)
    if left_out < fewest_left_out {
      best = draft.sittings
      fewest_left_out = left_out
      moves_left = patience
    }
  }

  draft.restore(best)
}

fn fits_alone(session: Session, exam: ExamId) -> Bool {
  session.period_ids().any(period => session.is_long_enough(period, exam))
    and seating.find_seats(session, exam, seating.empty_rooms(session)) is not none
}

fn papers_left_out(draft: Draft) -> Int {
  draft.unplaced().sum(exam => draft.session.exams[exam].students.size)
}

// The period where this exam would displace the least weight. The draft ends as it began.
fn cheapest_period(edit draft: Draft, exam: ExamId, weights: Weights, edit rng: Rng) -> PeriodId {
  var periods = draft.session.period_ids().filter(id => draft.session.is_long_enough(id, exam))
  rng.shuffle(edit periods)
  var cheapest = periods[0], least_weight = Int.max_value()
  for period in periods {
    if draft.clashes(exam, period).sum(other => weights[other]) >= least_weight { continue }
    saved = draft.periods_in_reach(period).map(id => (id, draft.sittings[id]))
    weight = force(edit draft, exam, period).sum(other => weights[other])
    for (id, sittings) in take saved {
      _ = draft.clear(id)
      draft.put_back(id, sittings)
    }

    if weight < least_weight {
      cheapest = period
      least_weight = weight
    }
  }

  cheapest
}

// Gives this exam first choice of the rooms, and seats the others again around it. Returns the
// exams that lost their place, to a clash or for lack of seats.
fn force(edit draft: Draft, exam: ExamId, period: PeriodId) -> List<ExamId> {
  clashing = draft.clashes(exam, period)
  before = draft.periods_in_reach(period).map(id => (id, draft.exams_in(id)))
  for (id, _) in before { _ = draft.clear(id) }
  if not draft.seat(period, [exam]) { panic("an exam that fits alone has seats in empty rooms") }
  for (id, exams) in before {
    _ = draft.seat(id, largest_first(draft.session, exams.filter(other => not clashing.has(other))))
  }

  before.flat_map(((_, exams)) => exams.filter(other => draft.period_of[other] is none))
}
