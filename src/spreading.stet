// Spreads out each student's papers, by simulated annealing over three kinds of swap. A trade
// exchanges linked groups of exams between two periods, a shunt moves exams on through several, and
// a change of rooms moves none. An exam that's in its kept period is left alone, seats and all.
import random { Rng }
import ./annealing
import ./draft { Draft, Move, Packing }
import ./penalty { Penalties, periods_affected }
import ./session { ExamId, PeriodId }
import ./shunting
import ./trading

// The temperature is the size of setback that's often accepted. It falls in this many stages.
const stages = 100
const last_temperature = 1.0

// Penalties are whole numbers, so this tolerance accepts just the swaps that lower them.
const only_gains = -1.0

// How a swap gives out the rooms. Starting afresh usually packs them best, but a tightly packed
// period can seldom be packed again that way, and no exam could then leave it.
table Reseating  | packing: Packing {
  just_the_group | :in_turn
  afresh         | :in_turn
  at_random      | :at_random
}

const reseatings: [Reseating; 5] = [:just_the_group, :just_the_group, :afresh, :afresh, :at_random]

// A trade between two periods can't get past an exam in a third, so some swaps are shunts.
const odds_of_shunting = 0.1

// `periods` are those that the swap touches, in the order that they're seated again.
data Swap { periods: List<PeriodId>, moves: List<Move>, reseating: Reseating = :just_the_group }

// `Penalties.of_period` for each period, kept up to date because it's slow to work out.
type PeriodScores = SideTable<PeriodId, Int>

// Tries this many swaps. Every placed exam stays placed, and the penalty never ends higher.
pub fn spread(edit draft: Draft, swaps: Size, edit rng: Rng) {
  loose = loose_exams(draft)
  penalties = Penalties.new(draft.session)
  var total = penalties.total(draft), best = draft.save_all(), lowest = total
  if total == 0 { return }
  var scores = period_scores(draft, penalties)

  // At a few times the average exam's penalty, even the big exams can move.
  first_temperature = last_temperature + 3.0 * F64(total) / F64(draft.placed().size)
  for stage in 0..stages {
    temperature = annealing.temperature(first_temperature, last_temperature, stage, stages)
    for _ in stage..swaps by stages {
      swap = random_swap(draft, loose, edit rng) else continue
      tolerance = annealing.tolerance(temperature, edit rng)
      total += try_swap(edit draft, edit scores, penalties, swap, tolerance, edit rng)
      if total == 0 { return }
    }

    if total < lowest {
      best = draft.save_all()
      lowest = total
    }
  }

  draft.restore(best)
}

// Random swaps can miss a plain improvement. So this tries each exam in each period, alone and in
// exchange for each exam of its size, until none of that helps or it has tried this many swaps.
pub fn settle(edit draft: Draft, swaps: Size, edit rng: Rng) {
  penalties = Penalties.new(draft.session)
  var scores = period_scores(draft, penalties), tried = 0
  loop {
    var change = 0
    for exam in loose_exams(draft) {
      for target in draft.session.period_ids() {
        for seeds in plain_exchanges(draft, exam, target) {
          source = period_of(draft, exam)
          if source == target { break }
          if tried == swaps { return }
          tried += 1
          swap = trade(draft, source, target, seeds) else continue
          change += try_swap(edit draft, edit scores, penalties, swap, only_gains, edit rng)
        }
      }
    }

    if change == 0 { return }
  }
}

fn loose_exams(draft: Draft) -> List<ExamId> {
  draft.placed().filter(exam => not draft.is_home(exam))
}

fn plain_exchanges(draft: Draft, exam: ExamId, target: PeriodId) -> List<List<ExamId>> {
  var found: List<List<ExamId>> = [[exam]]
  for other in draft.exams_in(target) {
    if draft.session.exams[other].students.size == draft.session.exams[exam].students.size {
      found.push([exam, other])
    }
  }

  found
}

fn period_scores(draft: Draft, penalties: Penalties) -> PeriodScores {
  PeriodScores.filled_by(draft.session.period_ids(), period => penalties.of_period(draft, period))
}

fn random_swap(draft: Draft, loose: [ExamId], edit rng: Rng) -> Swap? {
  exam = try rng.choice(loose)
  source = period_of(draft, exam)
  target = PeriodId(rng.below(draft.session.periods.size))
  reseating = reseatings[rng.below(reseatings.size)]
  swap = if target == source {
    change_of_rooms(source)
  } else if rng.chance(odds_of_shunting) {
    try shunt(draft, Move { exam, to: target }, edit rng)
  } else {
    seeds = trading.draw_seeds(draft, exam, source, target, edit rng)
    try trade(draft, min(source, target), max(source, target), seeds)
  }

  Swap { ..swap, reseating }
}

fn change_of_rooms(period: PeriodId) -> Swap { Swap { periods: [period], moves: [] } }

fn trade(draft: Draft, first: PeriodId, second: PeriodId, take seeds: List<ExamId>) -> Swap? {
  moves = try trading.find_moves(draft, first, second, seeds)
  Swap { periods: [first, second], moves }
}

fn shunt(draft: Draft, first: Move, edit rng: Rng) -> Swap? {
  moves = try shunting.find_moves(draft, first, edit rng)
  var periods = List<PeriodId>()
  for move in moves {
    periods.push_unique(period_of(draft, move.exam))
    periods.push_unique(move.to)
  }

  Swap { periods, moves }
}

fn period_of(draft: Draft, exam: ExamId) -> PeriodId {
  draft.period_of[exam] else panic("a swap never leaves an exam out")
}

// Makes the swap if everyone gets a seat and the penalty rises by no more than `tolerance`. Returns
// the change in the penalty.
fn try_swap(
  edit draft: Draft,
  edit scores: PeriodScores,
  penalties: Penalties,
  swap: Swap,
  tolerance: F64,
  edit rng: Rng,
) -> Int {
  affected = periods_affected(draft.session, swap.periods)

  // Most swaps are too costly even at their best, and those needn't be seated.
  least_change = penalties.pair_change(draft, swap.moves) - affected.sum(period => scores[period])
  if F64(least_change) > tolerance { return 0 }

  saved = draft.save(swap.periods)
  if reseat(edit draft, swap, edit rng) {
    new_scores = affected.map(period => penalties.of_period(draft, period))
    change = least_change + new_scores.sum()
    if F64(change) <= tolerance {
      for at, period in affected { scores[period] = new_scores[at] }
      return change
    }
  }

  draft.restore(saved)
  0
}

// Makes the swap's moves. Returns whether every exam still has seats.
fn reseat(edit draft: Draft, swap: Swap, edit rng: Rng) -> Bool {
  Swap { periods, moves, reseating, .. } = swap
  var waiting =
    periods.map(period => moves.filter(move => move.to == period).map(move => move.exam))
  for at, period in periods {
    for sitting in take draft.clear(period) {
      exam = sitting.exam
      if moves.any(move => move.exam == exam) { continue }
      if reseating is :just_the_group or draft.homes[exam]?.period == period {
        draft.put(period, sitting)
      } else {
        waiting[at].push(exam)
      }
    }
  }

  for at, period in periods {
    exams = draft.largest_first(waiting[at])
    if not draft.pack(period, exams, reseating.packing, edit rng) { return false }
  }

  true
}
