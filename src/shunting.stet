// Finds a way for one exam to take another period: those that it clashes with there move on to
// periods of their own, and so on. Whether they all find seats is left to the caller.
import random { Rng }
import ./conflicts { Layout }
import ./draft { Draft, Move }
import ./session { ExamId, PeriodId }

// A longer shunt is hardly ever a gain, and would slow a large session down.
const most_moves = 6

// A displaced exam looks for a period with no clash. Otherwise it takes any that it fits.
const odds_of_a_clear_period = 0.8

// An exam also displaces one that may have the rooms that it needs.
const odds_of_freeing_rooms = 0.3

// Moves that start with `first`, and leave nobody with two papers too close together. No exam moves
// twice, leaves its pinned or kept period, or gets one that it doesn't fit.
pub fn find_moves(draft: Draft, first: Move, edit rng: Rng) -> List<Move>? {
  // In this layout, an exam that's waiting for its turn has no period.
  var layout = copy draft.period_of, moves = List<Move>(), waiting = List<ExamId>(), next = first
  loop {
    if draft.is_home(next.exam) or not draft.fits_alone(next.to, next.exam) { return none }
    layout[next.exam] = next.to
    moves.push(next)
    var displaced = conflicts.clashes(draft.session, layout, draft.links[next.exam], next.to)
    if rng.chance(odds_of_freeing_rooms) {
      nearby = draft.periods_in_reach(next.to, [next.exam]).flat_map(id => draft.exams_in(id))
      unmoved = nearby.filter(other => layout[other] == draft.period_of[other])
      if rng.choice(unmoved) is some(other) { displaced.push_unique(other) }
    }

    if moves.any(move => displaced.has(move.exam)) { return none }
    for other in displaced { layout[other] = none }
    waiting.append(displaced)
    if moves.size + waiting.size > most_moves { return none }
    exam = waiting.pop() else return moves
    next = Move { exam, to: try choose_period(draft, layout, exam, edit rng) }
  }
}

fn choose_period(draft: Draft, layout: Layout, exam: ExamId, edit rng: Rng) -> PeriodId? {
  var periods = draft.session.period_ids().filter(period => draft.fits_alone(period, exam))
  rng.shuffle(edit periods)
  if rng.chance(odds_of_a_clear_period) {
    for period in periods {
      if conflicts.is_clear(draft.session, layout, draft.links[exam], period) { return period }
    }
  }

  periods.first()
}
