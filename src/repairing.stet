// Mends a draft by chains of moves, so that it leaves out less, and then disturbs fewer kept
// papers. Every revision uses it, and so does a first run that has pins or would leave exams out.
import random { Rng }
import ./annealing
import ./chains { Chain, Limit }
import ./draft { Draft }
import ./promises
import ./session { ExamId }

// What's wrong with a draft. Each count outranks any amount of the next.
data Loss {
  stake: Int = 0,     // Of the exams that are left out.
  moved: Int = 0,     // Kept papers that are out of their periods.
  reseated: Int = 0,  // Kept papers that are in their periods, but not in their rooms.
}

Loss is Ordered

// Which exams a stage starts its chains from. `largest_left_out` draws them in proportion to their
// size. By stake, a pin that can't be met would get nearly every chain.
type Starts = left_out | largest_left_out | troubled

// A rescue works on the exams that are left out, and may leave out more on the way. A cleanup
// undoes needless changes to the kept papers, and never leaves out more.
//
// `share` is a stage's steps, in percent. `loyalty` scales what it makes of moving a kept paper, so
// a disloyal one moves them freely. The temperatures are setbacks in papers, as shares of the
// average exam's enrollment.
table Stage | starts: Starts | share: Int | loyalty: F64 | first_temperature: F64
    | last_temperature: F64 {
  loyal_rescue         | :left_out         | 40  | 1.0 | 1.0  | 0.03
  less_loyal_rescue    | :largest_left_out | 30  | 0.3 | 1.0  | 0.2
  barely_loyal_rescue  | :largest_left_out | 60  | 0.1 | 1.6  | 0.3
  disloyal_rescue      | :largest_left_out | 50  | 0.0 | 2.5  | 0.3
  long_disloyal_rescue | :largest_left_out | 170 | 0.0 | 3.0  | 0.3
  rough_cleanup        | :troubled         | 40  | 1.0 | 0.7  | 0.1
  fine_cleanup         | :troubled         | 20  | 1.0 | 0.02 | 0.002
}

fn Stage.is_rescue(self) -> Bool { @starts != :troubled }

// In a setback, these weigh a moved paper against one that's left out, and a change of room against
// a move. The draft that's kept is the best by `Loss`, whatever they are.
const weight_of_a_move = 0.03
const weight_of_a_room = 0.1

// Looks for the draft with the least loss, by chains that give about this many exams a turn. It
// starts chains only where there's trouble, so the rest of the timetable stays as it is.
pub fn repair(edit draft: Draft, steps: Size, edit rng: Rng) {
  run_stage(edit draft, :loyal_rescue, steps, edit rng)
  clean_up(edit draft, steps, edit rng)
}

// Leaves out no more than `afresh` does, which was planned with nothing kept. It makes ever freer
// with the kept papers until it gets there, and as a last resort it starts from `afresh`.
pub fn catch_up(edit draft: Draft, afresh: Draft, steps: Size, edit rng: Rng) {
  goal = afresh.stake_left_out()

  // A first run that leaves exams out takes longer, so there's more time to match it.
  last: Stage = if goal == 0 { :disloyal_rescue } else { :long_disloyal_rescue }
  for stage in [Stage.less_loyal_rescue, :barely_loyal_rescue, last] {
    run_stage(edit draft, stage, steps, edit rng, goal)
  }

  if draft.stake_left_out() > goal { draft.restore(afresh.save_all()) }
  _ = promises.honor_all(edit draft)
  clean_up(edit draft, steps, edit rng)
}

fn clean_up(edit draft: Draft, steps: Size, edit rng: Rng) {
  run_stage(edit draft, :rough_cleanup, steps, edit rng)
  run_stage(edit draft, :fine_cleanup, steps, edit rng)
}

// A rescue stops early once the stake that's left out is down to `goal`.
fn run_stage(edit draft: Draft, stage: Stage, all_steps: Size, edit rng: Rng, goal: Int = 0) {
  steps = all_steps * stage.share / 100
  exams = draft.placeable()
  average_size = F64(exams.sum(exam => draft.session.exams[exam].students.size)) / F64(exams.size)
  var (loss, troubled) = troubles(draft, exams)
  var best = draft.save_all(), least = loss, chain = Chain.new(draft, stage.loyalty)
  while chain.steps < steps {
    if stage.is_rescue() and least.stake <= goal { break }
    first = draw_start(draft, stage.starts, troubled, edit rng) else break
    temperature =
      annealing.temperature(stage.first_temperature, stage.last_temperature, chain.steps, steps)
    tolerance = annealing.tolerance(temperature * average_size, edit rng)
    papers = tolerance.to_int() else panic("a tolerance is finite")
    limit: Limit = if stage.is_rescue() { :stake(papers) } else { :moved(papers) }
    if chain.run(edit draft, first, troubled, limit, edit rng) {
      (after, now_troubled) = troubles(draft, exams)
      if after < least or setback(stage, loss, after) <= tolerance {
        (loss, troubled) = (after, now_troubled)
        if loss < least { (best, least) = (draft.save_all(), loss) }
        continue
      }
    }

    chain.undo(edit draft)
  }

  draft.restore(best)
}

fn draw_start(draft: Draft, starts: Starts, troubled: [ExamId], edit rng: Rng) -> ExamId? {
  left_out = troubled.filter(exam => draft.period_of[exam] is none)
  match starts {
    :left_out => rng.choice(left_out)
    :largest_left_out => {
      sizes = left_out.map(exam => F64(draft.session.exams[exam].students.size))
      left_out[try rng.weighted(sizes)]
    }
    :troubled => rng.choice(troubled)
  }
}

fn setback(stage: Stage, before: Loss, after: Loss) -> F64 {
  disturbance =
    F64(after.moved - before.moved) + F64(after.reseated - before.reseated) * weight_of_a_room
  if stage.is_rescue() {
    return F64(after.stake - before.stake) + disturbance * weight_of_a_move * stage.loyalty
  }

  if after <= before { 0.0 } else { disturbance }
}

// The loss over these exams, and those of them that a better draft might do better by.
fn troubles(draft: Draft, exams: [ExamId]) -> (Loss, List<ExamId>) {
  var loss = Loss {}, troubled = List<ExamId>()
  for exam in exams {
    is_out = draft.period_of[exam] is none
    if is_out { loss.stake += draft.stakes[exam] }
    if draft.homes[exam] is some(home) and not draft.is_home(exam) {
      loss.moved += home.papers
      troubled.push(exam)
    } else if is_out {
      troubled.push(exam)
    }
  }

  for period in draft.session.period_ids() {
    for sitting in draft.sittings[period] {
      home = draft.homes[sitting.exam] else continue
      if home.period != period { continue }
      loss.reseated += home.papers - sitting.rooms_kept
      if sitting.rooms_kept < home.most_rooms_kept { troubled.push(sitting.exam) }
    }
  }

  (loss, troubled)
}
