// Scores how hard a draft is on its students. Lower is better.
import time
import ./draft { Draft, Move }
import ./seating
import ./session { ExamId, PeriodId, Session }

// For each student, and each paper that is their third or later in a row.
const run_penalty = 200

// For each room that an exam uses beyond the fewest that could hold it.
const split_penalty = 40

// For each student, and each two of their papers.
table closeness_penalty(days_apart: Int, is_next_period: Bool) -> Int {
  0 | true  => 40
  0 | false => 20
  1 | true  => 5
  1 | false => 3
  2 | _     => 1
  _ | _     => 0
}

pub type Penalties {
  pairs: SideTable<PeriodId, SideTable<PeriodId, Int>>,
  fewest_rooms: SideTable<ExamId, Int?>,
}

pub fn Penalties.new(session: Session) -> Penalties {
  periods = session.period_ids()
  empty = seating.empty_rooms(session)
  Penalties {
    pairs: SideTable.filled_by(periods, a => SideTable.filled_by(periods, b => {
      closeness_penalty(time.days_between(a.date, b.date).abs(), (Int(a) - Int(b)).abs() == 1)
    })),
    fewest_rooms: SideTable.filled_by(session.exam_ids(), exam => {
      seating.find_seats(session, exam, empty)?.size
    }),
  }
}

// The penalty for one student with a paper in each of these periods.
fn Penalties.of_pair(self, a: PeriodId, b: PeriodId) -> Int { @pairs[a][b] }

// What these moves of placed exams would add to the penalty for pairs of papers.
pub fn Penalties.pair_change(self, draft: Draft, moves: [Move]) -> Int {
  var layout = copy draft.period_of, change = 0
  for move in moves {
    source = layout[move.exam] else panic("only placed exams are moved")

    // This is `of_pair`, with its first lookup taken out of the loop.
    before = @pairs[source]
    after = @pairs[move.to]
    for link in draft.links[move.exam] {
      other = layout[link.other] else continue
      change += link.students * (after[other] - before[other])
    }

    layout[move.exam] = move.to
  }

  change
}

// The penalty that pairs don't cover: this period's needless splits, and the runs that reach it.
pub fn Penalties.of_period(self, draft: Draft, period: PeriodId) -> Int {
  extra_rooms = draft.sittings[period].sum(sitting => {
    sitting.parts.size - (@fewest_rooms[sitting.exam] else panic("a placed exam fits empty rooms"))
  })

  extra_rooms * split_penalty + third_papers_in_a_row(draft, period) * run_penalty
}

// The periods for which `of_period` may change when these do.
pub fn periods_affected(session: Session, changed: [PeriodId]) -> List<PeriodId> {
  session.period_ids().filter(id => changed.any(other => 0 <= Int(id) - Int(other) <= 2))
}

fn third_papers_in_a_row(draft: Draft, period: PeriodId) -> Int {
  first = Int(period) - 2
  periods = draft.session.periods
  if first < 0 or periods[first].date != periods[Int(period)].date { return 0 }
  var count = 0
  for sitting in draft.sittings[period] {
    for student in draft.session.exams[sitting.exam].students {
      just_before = draft.session.students[student].exams.count(exam => {
        draft.period_of[exam] is some(other) and first <= Int(other) < Int(period)
      })

      if just_before == 2 { count += 1 }
    }
  }

  count
}

pub fn Penalties.total(self, draft: Draft) -> Int {
  var total = draft.session.period_ids().sum(period => @of_period(draft, period))
  for exam in draft.session.exam_ids() {
    period = draft.period_of[exam] else continue
    for link in draft.links[exam] {
      other_period = draft.period_of[link.other] else continue
      if period < other_period { total += link.students * @of_pair(period, other_period) }
    }
  }

  total
}
