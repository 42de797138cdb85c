// Gets as many exams as it can into the timetable, with no thought for how tiring it is.
import random { Rng }
import ./annealing
import ./draft { Draft, Packing, stake_of_a_pinned_paper }
import ./session { ExamId, PeriodId }

// The size of setback that's often accepted, as a share of the average exam's enrollment. These
// were tuned on made-up sessions that were too crowded to place in full.
const first_temperature = 0.6
const last_temperature = 0.06

// Giving the largest exams the best rooms usually packs a period well, but some packings can't be
// reached that way. So this share of the tries seats the exams at random.
const random_seating_share = 0.3

// Puts each unplaced exam in the first period that will take it, and moves nothing else. Returns
// whether it placed any.
pub fn fill_gaps(edit draft: Draft) -> Bool {
  waiting = draft.unplaced()
  for exam in draft.by_stake(waiting) {
    for period in draft.session.period_ids() {
      if not draft.fits_alone(period, exam) { continue }
      if draft.is_clear(exam, period) and draft.seat(period, exam) { break }
    }
  }

  draft.unplaced().size < waiting.size
}

// Leaves out as few pinned papers as it can, and then as few others.
pub fn make_room(edit draft: Draft, tries: Size, edit rng: Rng) {
  session = draft.session
  exams = draft.placeable()
  pinned = exams.filter(exam => session.pins.has(exam))
  pinned_stake = stake_of_a_pinned_paper(session)
  if not pinned.is_empty() {
    anneal(edit draft, pinned, pinned_stake, 0, tries * pinned.size / exams.size, edit rng)
  }

  left_out = draft.stake(pinned.filter(exam => draft.period_of[exam] is none))
  anneal(edit draft, exams, 1, left_out, tries, edit rng)
}

// Forces those of these exams that are unplaced into random periods, and then those that they
// displace, and keeps the state that leaves out the least. It accepts setbacks of some papers worth
// `paper_stake` each, but fewer as it goes on, and stops early if it leaves out just `goal`.
fn anneal(
  edit draft: Draft,
  exams: [ExamId],
  paper_stake: Int,
  goal: Int,
  tries: Int,
  edit rng: Rng,
) {
  var waiting = exams.filter(exam => draft.period_of[exam] is none)
  var best = draft.save_all(), least = draft.stake(waiting)
  papers = exams.sum(exam => draft.session.exams[exam].students.size)
  average_stake = F64(papers * paper_stake) / F64(exams.size)
  for done in 0..tries {
    if least == goal { break }
    exam = rng.choice(waiting) else break
    period = PeriodId(rng.below(draft.session.periods.size))
    temperature = annealing.temperature(first_temperature, last_temperature, done, tries)
    budget = F64(draft.stakes[exam]) + annealing.tolerance(temperature * average_stake, edit rng)
    displaced = try_to_force(edit draft, exam, period, budget, edit rng) else continue
    waiting.retain(other => other != exam)
    waiting.append(displaced.filter(other => exams.has(other)))
    if draft.stake(waiting) < least {
      best = draft.save_all()
      least = draft.stake(waiting)
    }
  }

  draft.restore(best)
}

// Like `force`, but changes nothing if that would displace a stake of more than `budget`.
fn try_to_force(
  edit draft: Draft,
  exam: ExamId,
  period: PeriodId,
  budget: F64,
  edit rng: Rng,
) -> List<ExamId>? {
  if not draft.fits_alone(period, exam) { return none }
  clashing = draft.clashes(exam, period)
  if F64(draft.stake(clashing)) > budget { return none }
  var at_stake = draft.periods_in_reach(period, [exam])
  for id in clashing.filter_map(other => draft.period_of[other]) { at_stake.push_unique(id) }
  saved = draft.save(at_stake)
  displaced = force(edit draft, exam, period, edit rng)
  if F64(draft.stake(displaced)) <= budget { return displaced }
  draft.restore(saved)
  none
}

// Gives this exam first choice of the rooms, and seats the others again around it. Returns the
// exams that lost their place, to a clash or for lack of seats.
fn force(edit draft: Draft, exam: ExamId, period: PeriodId, edit rng: Rng) -> List<ExamId> {
  clashing = draft.clashes(exam, period)
  before = draft.periods_in_reach(period, [exam]).map(id => (id, draft.exams_in(id)))
  for (id, _) in before { _ = draft.clear(id) }

  // A student's break can reach periods whose rooms aren't affected.
  further_off = clashing.filter(other => draft.period_of[other] is not none)
  for other in further_off { _ = draft.remove(other) }
  packing: Packing = if rng.chance(random_seating_share) { :at_random } else { :in_turn }
  is_seated = draft.pack(period, [exam], packing, edit rng)
  if not is_seated { panic("an exam that fits alone has seats in empty rooms") }
  for (id, exams) in before {
    staying = exams.filter(other => not clashing.has(other))
    _ = draft.pack(id, draft.by_stake(staying), packing, edit rng)
  }

  before.flat_map(((_, exams)) => exams.filter(other => draft.period_of[other] is none))
    + further_off
}
