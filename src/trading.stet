// Finds a way for exams to change places between two periods: each takes along those in the other
// period that share its students. In the literature, such a group is a Kempe chain. Whether they
// all find seats is left to the caller.
import random { Rng }
import ./draft { Draft, Move }
import ./session { ExamId, PeriodId }

// A full period can only take an exam in exchange for others, even if they aren't linked.
const odds_of_another_seed = 0.3

// The second seed is from the target. Any more may be from either period.
const odds_of_a_seed_from_the_source = 0.5

// The exams that a trade starts from, when `exam` is to go from `source` to `target`.
pub fn draw_seeds(
  draft: Draft,
  exam: ExamId,
  source: PeriodId,
  target: PeriodId,
  edit rng: Rng,
) -> List<ExamId> {
  var seeds: List<ExamId> = [exam]
  while rng.chance(odds_of_another_seed) {
    is_from_source = seeds.size > 1 and rng.chance(odds_of_a_seed_from_the_source)
    period = if is_from_source { source } else { target }
    seeds.push_unique(rng.choice(draft.exams_in(period)) else break)
  }

  seeds
}

// Grows the group to take in every exam of the two periods that shares a student with it. Returns
// none if the trade would move an exam from its pinned or kept period, or put one in too short a
// period or too close to a student's next or last paper.
pub fn find_moves(
  draft: Draft,
  first: PeriodId,
  second: PeriodId,
  take group: List<ExamId>,
) -> List<Move>? {
  session = draft.session

  // With few periods a group can have hundreds of exams, too many to search for each link.
  var is_in_group = SideTable<ExamId, Bool>.filled(session.exams, false), visited = 0
  for seed in group { is_in_group[seed] = true }
  while visited < group.size {
    exam = group[visited]
    visited += 1
    (source, target) = if draft.period_of[exam] == first {
      (first, second)
    } else {
      (second, first)
    }

    if draft.is_home(exam) or not session.allows(target, exam) { return none }
    start = session.periods[target].start
    for link in draft.links[exam] {
      var other = draft.period_of[link.other] else continue
      if other == target {
        if not is_in_group[link.other] { group.push(link.other) }
        is_in_group[link.other] = true
        other = source
      }

      if link.is_too_close(start, session.periods[other].start) { return none }
    }
  }

  group.map(exam => Move { exam, to: if draft.period_of[exam] == first { second } else { first } })
}
