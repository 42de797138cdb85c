// Gets as many exams as it can into the timetable, with no thought for how tiring it is.
import random { Rng }
import ./annealing
import ./draft { Draft, largest_first }
import ./seating
import ./session { ExamId, PeriodId, Session }

// The size of setback that's often accepted, as a share of the average exam's enrollment. These
// were tuned on made-up sessions that were too crowded to place in full.
const first_temperature = 0.6
const last_temperature = 0.06

// Giving the largest exams the best rooms usually packs a period well, but some packings can't be
// reached that way. So this share of the tries seats the exams at random.
const random_seating_share = 0.3

// Puts each unplaced exam in the first period that will take it, and moves nothing else. Returns
// whether it placed any.
pub fn fill_gaps(edit draft: Draft) -> Bool {
  waiting = draft.unplaced()
  for exam in largest_first(draft.session, waiting) {
    for period in draft.session.period_ids() {
      if not draft.session.is_long_enough(period, exam) { continue }
      if draft.clashes(exam, period).is_empty() and draft.seat(period, [exam]) { break }
    }
  }

  draft.unplaced().size < waiting.size
}

// Forces unplaced exams into random periods, and then those that they displace, and keeps the state
// that leaves out the fewest papers. It accepts setbacks, but smaller ones as it goes on.
pub fn make_room(edit draft: Draft, tries: Size, edit rng: Rng) {
  exams = placeable(draft.session)
  var waiting = exams.filter(exam => draft.period_of[exam] is none)
  var best = draft.sittings, fewest_papers = papers(draft.session, waiting)
  average_size = F64(papers(draft.session, exams)) / F64(exams.size)
  for done in 0..tries {
    exam = rng.choice(waiting) else break
    period = PeriodId(rng.below(draft.session.periods.size))
    temperature = annealing.temperature(first_temperature, last_temperature, done, tries)
    budget =
      F64(papers(draft.session, [exam])) + annealing.tolerance(temperature * average_size, edit rng)
    displaced = try_to_force(edit draft, exam, period, budget, edit rng) else continue
    waiting.retain(other => other != exam)
    waiting.append(displaced)
    if papers(draft.session, waiting) < fewest_papers {
      best = draft.sittings
      fewest_papers = papers(draft.session, waiting)
    }
  }

  draft.restore(best)
}

// The exams that would fit an empty timetable. The others have no bearing on the search.
pub fn placeable(session: Session) -> List<ExamId> {
  session.exam_ids().filter(exam => fits_alone(session, exam))
}

fn fits_alone(session: Session, exam: ExamId) -> Bool {
  session.period_ids().any(period => session.is_long_enough(period, exam))
    and seating.find_seats(session, exam, seating.empty_rooms(session)) is not none
}

fn papers(session: Session, exams: [ExamId]) -> Int { exams.sum(exam => exam.students.size) }

// Like `force`, but changes nothing if that would displace more than `budget` papers.
fn try_to_force(
  edit draft: Draft,
  exam: ExamId,
  period: PeriodId,
  budget: F64,
  edit rng: Rng,
) -> List<ExamId>? {
  if not draft.session.is_long_enough(period, exam) { return none }
  clashing = draft.clashes(exam, period)
  if F64(papers(draft.session, clashing)) > budget { return none }
  var at_stake = draft.periods_in_reach(period, [exam])
  for id in clashing.filter_map(other => draft.period_of[other]) { at_stake.push_unique(id) }
  saved = at_stake.map(id => (id, draft.sittings[id]))
  displaced = force(edit draft, exam, period, edit rng)
  if F64(papers(draft.session, displaced)) <= budget { return displaced }
  for (id, sittings) in take saved {
    _ = draft.clear(id)
    draft.put_back(id, sittings)
  }

  none
}

// Gives this exam first choice of the rooms, and seats the others again around it. Returns the
// exams that lost their place, to a clash or for lack of seats.
fn force(edit draft: Draft, exam: ExamId, period: PeriodId, edit rng: Rng) -> List<ExamId> {
  clashing = draft.clashes(exam, period)
  before = draft.periods_in_reach(period, [exam]).map(id => (id, draft.exams_in(id)))
  for (id, _) in before { _ = draft.clear(id) }

  // A student's break can reach periods whose rooms aren't affected.
  further_off = clashing.filter(other => draft.period_of[other] is not none)
  for other in further_off { draft.remove(other) }
  is_random = rng.chance(random_seating_share)
  seat(edit draft, period, [exam], is_random, edit rng)
  if draft.period_of[exam] is none { panic("an exam that fits alone has seats in empty rooms") }
  for (id, exams) in before {
    seat(edit draft, id, exams.filter(other => not clashing.has(other)), is_random, edit rng)
  }

  before.flat_map(((_, exams)) => exams.filter(other => draft.period_of[other] is none))
    + further_off
}

fn seat(edit draft: Draft, period: PeriodId, exams: [ExamId], is_random: Bool, edit rng: Rng) {
  in_turn = largest_first(draft.session, exams)
  if is_random {
    _ = draft.seat_at_random(period, in_turn, edit rng)
  } else {
    _ = draft.seat(period, in_turn)
  }
}
