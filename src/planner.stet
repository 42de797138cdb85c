// Runs the stages of the search, and lets no timetable out until it has been audited.
import random { Rng }
import ./audit
import ./changes
import ./draft { Draft }
import ./kept { Kept }
import ./notice
import ./placing
import ./reasons
import ./revising
import ./rules
import ./session { Session }
import ./spreading
import ./timetable { Timetable }

// Trying to place an exam is quicker than trying a swap, so it gets more tries.
const placings_per_swap = 4

// A step of a chain is slower than a swap, so it gets fewer. Even a few exams can be revised in a
// great many ways, so a small session gets as many steps as one of this size.
const swaps_per_step = 4
const fewest_exams = 100

// `effort` is how many swaps to try for each exam.
pub fn plan(session: Session, seed: Int, effort: u32, kept: Kept = Kept.new()) -> Timetable {
  claim rules.keeps_the_rules(session, result)
  claim reasons.explains_the_unplaced(session, result)
  claim notice.moves_only_if_blocked(session, kept, result.lists)

  // No exam is left in the first period that would take it, with no try at a kinder one.
  claim after placing.fill_gaps returned true { spreading.settle called }

  var draft = Draft.new(session, kept), rng = random.new(seed)
  exams = draft.placeable()
  is_first_run = kept.papers.is_empty()
  _ = revising.send_home(edit draft)
  _ = placing.fill_gaps(edit draft)

  // This stirs up the whole timetable, so it's no way to revise one.
  if is_first_run {
    placing.make_room(edit draft, exams.size * effort * placings_per_swap, edit rng)
  }

  steps = max(exams.size, fewest_exams) * effort / swaps_per_step
  if not is_first_run or not session.pins.is_empty() {
    revising.improve(edit draft, steps, edit rng)
  }

  swaps = exams.count(exam => not draft.is_home(exam)) * effort
  spread_out(edit draft, swaps, edit rng)

  // Spreading may have made room for the rest, so only now is it known whether to search on. If
  // that places more, half as many swaps follow, to keep the run under twice as long.
  if is_first_run and exams.any(exam => draft.period_of[exam] is none) {
    left_out = draft.stake(draft.unplaced())
    revising.improve(edit draft, steps, edit rng)
    if draft.stake(draft.unplaced()) < left_out { spread_out(edit draft, swaps / 2, edit rng) }
  }

  finished = Timetable.new(session, timetable.room_lists(draft))
  if not audit.passes(session, finished) { panic("the search broke one of the timetable's rules") }
  if not changes.are_all_needed(session, kept, finished.lists) {
    panic("the search moved an exam that could have stayed")
  }

  finished
}

fn spread_out(edit draft: Draft, swaps: Size, edit rng: Rng) {
  settling_swaps = swaps / 10
  spreading.spread(edit draft, swaps, edit rng)
  spreading.settle(edit draft, settling_swaps, edit rng)

  // Swaps can open gaps. Once none is filled, whatever is unplaced is blocked from every period,
  // and whatever has left its kept period is blocked from that.
  while revising.send_home(edit draft) or placing.fill_gaps(edit draft) {
    spreading.settle(edit draft, settling_swaps, edit rng)
  }
}
