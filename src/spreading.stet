// Spreads out each student's papers by swapping linked groups of exams between two periods. In the
// literature, this is simulated annealing over Kempe chains.
import random { Rng }
import ./annealing
import ./draft { Draft, largest_first }
import ./penalty { Penalties, periods_affected }
import ./session { ExamId, PeriodId }

// The temperature is the size of setback that's often accepted. It falls in this many stages.
const stages = 100
const last_temperature = 1.0

// Each exam of `group` leaves one of the two periods for the other.
data Swap { first: PeriodId, second: PeriodId, group: List<ExamId>, pair_change: Int }

// `Penalties.of_period` for each period, kept up to date because it's slow to work out.
type PeriodScores = SideTable<PeriodId, Int>

// Tries this many swaps. Every placed exam stays placed, and the penalty never ends higher.
pub fn spread(edit draft: Draft, swaps: Size, edit rng: Rng) {
  placed = draft.session.exam_ids().filter(exam => draft.period_of[exam] is not none)
  penalties = Penalties.new(draft.session)
  var total = penalties.total(draft), best = draft.sittings, lowest = total
  if total == 0 { return }
  var scores = period_scores(draft, penalties)

  // At a few times the average exam's penalty, even the big exams can move.
  first_temperature = last_temperature + 3.0 * F64(total) / F64(placed.size)
  for stage in 0..stages {
    temperature = annealing.temperature(first_temperature, last_temperature, stage, stages)
    for _ in stage..swaps by stages {
      swap = random_swap(draft, penalties, placed, edit rng) else continue
      tolerance = annealing.tolerance(temperature, edit rng)
      total += try_swap(edit draft, edit scores, penalties, swap, tolerance)
      if total == 0 { return }
    }

    if total < lowest {
      best = draft.sittings
      lowest = total
    }
  }

  draft.restore(best)
}

fn period_scores(draft: Draft, penalties: Penalties) -> PeriodScores {
  PeriodScores.filled_by(draft.session.period_ids(), period => penalties.of_period(draft, period))
}

fn random_swap(draft: Draft, penalties: Penalties, placed: [ExamId], edit rng: Rng) -> Swap? {
  exam = try rng.choice(placed)
  source = draft.period_of[exam] else panic("a swap never leaves an exam out")
  target = PeriodId(rng.below(draft.session.periods.size))
  if target == source { return none }

  // A full period can only take an exam in exchange for another, even if the two aren't linked.
  var seeds: List<ExamId> = [exam]
  if rng.chance(0.25) and rng.choice(draft.exams_in(target)) is some(other) { seeds.push(other) }
  linked_swap(draft, penalties, min(source, target), max(source, target), seeds)
}

// Grows the group to take in every exam of the two periods that shares a student with it. Returns
// none if the swap would put an exam in too short a period, or make extra time overlap a paper.
fn linked_swap(
  draft: Draft,
  penalties: Penalties,
  first: PeriodId,
  second: PeriodId,
  take group: List<ExamId>,
) -> Swap? {
  periods = draft.session.periods
  var pair_change = 0, visited = 0
  while visited < group.size {
    exam = group[visited]
    visited += 1
    (source, target) = if draft.period_of[exam] == first {
      (first, second)
    } else {
      (second, first)
    }

    if not draft.session.is_long_enough(target, exam) { return none }
    for link in draft.links[exam] {
      var other = draft.period_of[link.other] else continue
      if other == target {
        group.push_unique(link.other)
        other = source
      } else {
        change = penalties.of_pair(target, other) - penalties.of_pair(source, other)
        pair_change += link.students * change
      }

      if link.overlaps(periods[Int(target)].start, periods[Int(other)].start) { return none }
    }
  }

  Swap { first, second, group, pair_change }
}

// Makes the swap if everyone gets a seat and the penalty rises by no more than `tolerance`. Returns
// the change in the penalty.
fn try_swap(
  edit draft: Draft,
  edit scores: PeriodScores,
  penalties: Penalties,
  swap: Swap,
  tolerance: F64,
) -> Int {
  affected = periods_affected(draft.session, swap.first, swap.second)

  // Most swaps are too costly even at their best, and those needn't be seated.
  least_change = swap.pair_change - affected.sum(period => scores[period])
  if F64(least_change) > tolerance { return 0 }

  first_exams = exams_after(draft, swap, swap.first)
  second_exams = exams_after(draft, swap, swap.second)
  first_before = draft.clear(swap.first)
  second_before = draft.clear(swap.second)
  if draft.seat(swap.first, first_exams) and draft.seat(swap.second, second_exams) {
    new_scores = affected.map(period => penalties.of_period(draft, period))
    change = least_change + new_scores.sum()
    if F64(change) <= tolerance {
      for at, period in affected { scores[period] = new_scores[at] }
      return change
    }
  }

  _ = draft.clear(swap.first)
  _ = draft.clear(swap.second)
  draft.put_back(swap.first, first_before)
  draft.put_back(swap.second, second_before)
  0
}

fn exams_after(draft: Draft, swap: Swap, period: PeriodId) -> List<ExamId> {
  staying = draft.exams_in(period).filter(exam => not swap.group.has(exam))
  arriving = swap.group.filter(exam => draft.period_of[exam] != period)
  largest_first(draft.session, staying + arriving)
}
