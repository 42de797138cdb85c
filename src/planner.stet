// Runs the searches, and lets no timetable out until it has been audited. There are three:
//
// - `placing` forces exams in. It ignores kept papers, so only a first run uses it.
// - `repairing` moves chains of exams, to leave out less and then to disturb fewer kept papers.
// - `spreading` swaps the placed exams, to ease the students' days.
import random { Rng }
import ./audit
import ./changes
import ./draft { Draft }
import ./kept { Kept }
import ./notice
import ./placing
import ./promises
import ./reasons
import ./repairing
import ./rules
import ./session { Session }
import ./spreading
import ./timetable { Timetable }

// Trying to place an exam is quicker than trying a swap, so it gets more tries.
const placings_per_swap = 4

// A step of a chain is slower than a swap, so it gets fewer. Even a few exams can be rearranged in
// a great many ways, so a small session gets as many steps as one of this size.
const swaps_per_step = 4
const fewest_exams = 100

// `effort` is how many swaps to try for each exam.
pub fn plan(session: Session, seed: Int, effort: u32, kept: Kept = Kept.new()) -> Timetable {
  claim rules.keeps_the_rules(session, result)
  claim reasons.explains_the_unplaced(session, result)
  claim notice.moves_only_if_blocked(session, kept, result.lists)

  // No exam is left in the first period that would take it, with no try at a kinder one.
  claim after placing.fill_gaps returned true { spreading.settle called }

  var draft = Draft.new(session, kept)
  if kept.papers.is_empty() {
    first_run(edit draft, seed, effort)
  } else {
    revise(edit draft, seed, effort)
  }

  finished = Timetable.new(session, timetable.room_lists(draft))
  if not audit.passes(session, finished) { panic("the search broke one of the timetable's rules") }
  if not changes.are_all_needed(session, kept, finished.lists) {
    panic("the search moved an exam that could have stayed")
  }

  finished
}

fn first_run(edit draft: Draft, seed: Int, effort: u32) {
  var rng = random.new(seed)
  exams = draft.placeable()
  _ = promises.honor_all(edit draft)
  _ = placing.fill_gaps(edit draft)
  placing.make_room(edit draft, exams.size * effort * placings_per_swap, edit rng)
  steps = chain_steps(draft, effort)
  if not draft.session.pins.is_empty() { repairing.repair(edit draft, steps, edit rng) }
  spread_out(edit draft, effort, edit rng)

  // Spreading may have made room for the rest, so only now is it known whether to search on. If
  // that places more, half as many swaps follow, to keep the run under twice as long.
  left_out = draft.stake_left_out()
  if left_out > 0 {
    repairing.repair(edit draft, steps, edit rng)
    if draft.stake_left_out() < left_out { spread_out(edit draft, effort / 2, edit rng) }
  }
}

// Never leaves out more than a first run with this seed and effort.
fn revise(edit draft: Draft, seed: Int, effort: u32) {
  var rng = random.new(seed)
  _ = promises.honor_all(edit draft)
  _ = placing.fill_gaps(edit draft)
  repairing.repair(edit draft, chain_steps(draft, effort), edit rng)
  spread_out(edit draft, effort, edit rng)
  if draft.stake_left_out() == 0 { return }

  // Only making that run can show what it leaves out.
  var afresh = Draft.new(draft.session)
  first_run(edit afresh, seed, effort)
  if draft.stake_left_out() <= afresh.stake_left_out() { return }

  // A small session gets no extra steps here, to keep within three times as long as that run.
  steps = draft.placeable().size * effort / swaps_per_step
  repairing.catch_up(edit draft, afresh, steps, edit rng)
  spread_out(edit draft, effort / 2, edit rng)
}

fn chain_steps(draft: Draft, effort: u32) -> Size {
  max(draft.placeable().size, fewest_exams) * effort / swaps_per_step
}

fn spread_out(edit draft: Draft, effort: u32, edit rng: Rng) {
  swaps = draft.placeable().count(exam => not draft.is_home(exam)) * effort
  settling_swaps = swaps / 10
  spreading.spread(edit draft, swaps, edit rng)
  spreading.settle(edit draft, settling_swaps, edit rng)

  // Swaps can open gaps. Once none is filled, whatever is unplaced is blocked from every period,
  // and whatever has left its kept period is blocked from that.
  while promises.honor_all(edit draft) or placing.fill_gaps(edit draft) {
    spreading.settle(edit draft, settling_swaps, edit rng)
  }
}
