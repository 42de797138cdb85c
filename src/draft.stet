// A timetable that's being worked on, and what it leaves free.
import random { Rng }
import ./conflicts { Layout, Links }
import ./homes { Homes, Offer }
import ./kept { Kept }
import ./seating { Part, Sitting, Vacancies }
import ./session { ExamId, PeriodId, Session }

// Seating every exam of a busy period at random would almost never pack it well.
const exams_to_disturb = 3.0

// How a period's exams choose their seats. In turn, each takes the best that are left. At random, a
// few of them go out of turn, and a few pass over their best rooms.
pub type Packing = in_turn | at_random

type Sittings = SideTable<PeriodId, List<Sitting>>

pub data Move { exam: ExamId, to: PeriodId }

// What some periods held at one time.
pub type Snapshot { periods: List<(PeriodId, List<Sitting>)> }

pub type Draft {
  pub readonly session: read Session,
  pub readonly links: Links,
  pub readonly stakes: SideTable<ExamId, Int>,  // What it costs to leave each exam out.
  pub readonly homes: Homes,
  pub readonly sittings: Sittings,
  pub readonly period_of: Layout,
  longest_stay: SideTable<PeriodId, Int>,  // The most minutes that anyone there writes for.
  unlent_rooms: SideTable<PeriodId, Vacancies>,
  fitting: SideTable<ExamId, SideTable<PeriodId, Bool>>,  // The answers of `fits_alone`.
}

pub fn Draft.new(session: Session, kept: Kept = Kept.new()) -> Draft {
  pinned_stake = stake_of_a_pinned_paper(session)
  periods = session.period_ids()
  unlent_rooms =
    SideTable<PeriodId, Vacancies>.filled_by(periods, id => seating.unlent_rooms(session, id))
  Draft {
    session,
    links: conflicts.find_links(session),
    stakes: SideTable.filled_by(session.exam_ids(), exam => {
      exam.students.size * if session.pins.has(exam) { pinned_stake } else { 1 }
    }),
    homes: homes.find_homes(session, kept),
    sittings: Sittings.filled(session.periods, []),
    period_of: Layout.filled(session.exams, none),
    longest_stay: SideTable<PeriodId, Int>.filled(session.periods, 0),
    fitting: SideTable.filled_by(session.exam_ids(), exam => SideTable.filled_by(periods, id => {
      session.allows(id, exam) and seating.find_seats(session, exam, unlent_rooms[id]) is not none
    })),
    unlent_rooms,
  }
}

// A pinned paper outranks any number of others, which count for one each.
pub fn stake_of_a_pinned_paper(session: Session) -> Int {
  session.exams.sum(exam => exam.students.size) + 1
}

pub fn Draft.stake(self, exams: [ExamId]) -> Int { exams.sum(exam => @stakes[exam]) }

// The order for seating exams when any that finds no seats is left out. Those that would cost most
// choose first, which is the pinned ones and then the big ones.
pub fn Draft.by_stake(self, exams: [ExamId]) -> List<ExamId> {
  exams.sorted_by(exam => (-@stakes[exam], Int(exam)))
}

// The order for seating exams when it's all or none, as in a swap. No pin is at risk then, so all
// that matters is that rooms fill best when the big exams choose first.
pub fn Draft.largest_first(self, exams: [ExamId]) -> List<ExamId> {
  exams.sorted_by(exam => (-@session.exams[exam].students.size, Int(exam)))
}

// Whether the exam could have this period in an empty timetable.
pub fn Draft.fits_alone(self, period: PeriodId, exam: ExamId) -> Bool { @fitting[exam][period] }

// The exams that would fit an empty timetable. The others have no bearing on the search.
pub fn Draft.placeable(self) -> List<ExamId> {
  @session.exam_ids().filter(exam => @fitting[exam].items.has(true))
}

pub fn Draft.exams_in(self, period: PeriodId) -> List<ExamId> {
  @sittings[period].map(sitting => sitting.exam)
}

// Whether the exam is in its kept period. A pin alone gives it no home.
pub fn Draft.is_home(self, exam: ExamId) -> Bool {
  @homes[exam] is some(home) and @period_of[exam] == home.period
}

pub fn Draft.placed(self) -> List<ExamId> {
  @session.exam_ids().filter(exam => @period_of[exam] is not none)
}

pub fn Draft.unplaced(self) -> List<ExamId> {
  @session.exam_ids().filter(exam => @period_of[exam] is none)
}

// The stake of the exams that are left out, though they would fit an empty timetable.
pub fn Draft.stake_left_out(self) -> Int {
  @stake(@placeable().filter(exam => @period_of[exam] is none))
}

// The placed exams that one of this exam's students would be writing at the same time, or within
// the break.
pub fn Draft.clashes(self, exam: ExamId, period: PeriodId) -> List<ExamId> {
  conflicts.clashes(@session, @period_of, @links[exam], period)
}

// Whether `clashes` is empty.
pub fn Draft.is_clear(self, exam: ExamId, period: PeriodId) -> Bool {
  conflicts.is_clear(@session, @period_of, @links[exam], period)
}

// This period, the earlier ones that run into it, and the later ones that these exams would run
// into from it.
pub fn Draft.periods_in_reach(self, period: PeriodId, exams: [ExamId]) -> List<PeriodId> {
  stay = exams.map(exam => @session.minutes_allowed(exam, exam.students[0])).max() else 0
  @session.period_ids().filter(other => {
    other == period or -@longest_stay[other] < other.start - period.start < stay
  })
}

// What the rooms can offer these exams.
fn Draft.vacancies(self, period: PeriodId, exams: [ExamId]) -> Vacancies {
  var vacancies = copy @unlent_rooms[period]
  for other in @periods_in_reach(period, exams) {
    for sitting in @sittings[other] {
      for part in sitting.parts {
        vacancies[part.room].set_aside(part, sitting.exam.minutes, other.start - period.start)
      }
    }
  }

  vacancies
}

pub fn Draft.offer(self, period: PeriodId, exam: ExamId) -> Offer {
  free = @vacancies(period, [exam])
  var spare = copy free
  for other: ExamId, listed in @session.exams {
    if @period_of[other] is not none or other == exam { continue }
    home = @homes[other] else continue
    gap = home.period.start - period.start
    for part in home.parts {
      // A room may no longer hold all who were kept in it.
      edit vacancy = spare[part.room]
      if gap == 0 {
        vacancy.seats = max(vacancy.seats_for(listed.minutes), part.seats)
      }

      vacancy.set_aside(part, listed.minutes, gap)
    }
  }

  Offer { free, spare }
}

// The seats that disturb the kept papers least, if there are any.
pub fn Draft.find_sitting(self, period: PeriodId, exam: ExamId) -> Sitting? {
  homes.closest_sitting(@session, exam, @homes[exam], period, @offer(period, exam))
}

// Gives the exam the best seats that are free, and returns whether there were any. The caller sees
// to clashes and to the period's length.
pub fn Draft.seat(edit self, period: PeriodId, exam: ExamId) -> Bool {
  require @period_of[exam] is none

  parts = seating.find_seats(@session, exam, @vacancies(period, [exam])) else return false
  @put(period, Sitting { exam, parts })
  true
}

// Seats several exams beside those that are already there. It leaves out any that finds no seats,
// and returns whether all did. The caller sees to clashes and to the period's length.
pub fn Draft.pack(
  edit self,
  period: PeriodId,
  take exams: List<ExamId>,
  packing: Packing,
  edit rng: Rng,
) -> Bool {
  require exams.all(exam => @period_of[exam] is none)

  if exams.is_empty() { return true }
  for at in 0..exams.size {
    if packing.disturbs(exams.size, edit rng) { exams.swap(at, rng.below(exams.size)) }
  }

  var vacancies = @vacancies(period, exams)
  for exam in exams {
    var found: List<Part>? = none
    if packing.disturbs(exams.size, edit rng) {
      found = seating.find_seats(@session, exam, seating.hide_some_seats(vacancies, edit rng))
    }

    parts = found else seating.find_seats(@session, exam, vacancies) else continue
    for part in parts { vacancies[part.room].fill(part.seats, exam.minutes) }
    @put(period, Sitting { exam, parts })
  }

  exams.all(exam => @period_of[exam] is not none)
}

// Whether to disturb the next of this many exams.
fn Packing.disturbs(self, exams: Int, edit rng: Rng) -> Bool {
  self is :at_random and rng.chance(exams_to_disturb / F64(exams))
}

// The caller sees to it that the seats are free.
pub fn Draft.put(edit self, period: PeriodId, take sitting: Sitting) {
  @record(period, sitting)
  @sittings[period].push(sitting)
}

fn Draft.record(edit self, period: PeriodId, sitting: Sitting) {
  @period_of[sitting.exam] = period
  for part in sitting.parts {
    @longest_stay[period] = max(@longest_stay[period], part.minutes)
  }
}

// Empties a period, and returns what was in it.
pub fn Draft.clear(edit self, period: PeriodId) -> List<Sitting> {
  removed = replace(edit @sittings[period], [])
  for sitting in removed { @period_of[sitting.exam] = none }
  @longest_stay[period] = 0
  removed
}

// Undoes `clear`, for all or some of what it returned.
fn Draft.put_back(edit self, period: PeriodId, take sittings: List<Sitting>) {
  require @sittings[period].is_empty()

  for sitting in sittings { @record(period, sitting) }
  @sittings[period] = sittings
}

// Takes a placed exam out, and leaves the others in their seats. Returns the seats that it had.
pub fn Draft.remove(edit self, exam: ExamId) -> Sitting {
  period = @period_of[exam] else panic("only a placed exam is removed")
  var staying = @clear(period)
  at = staying.find_where(sitting => sitting.exam == exam) else panic("an exam is in its period")
  removed = staying.remove(at)
  @put_back(period, staying)
  removed
}

pub fn Draft.save(self, periods: [PeriodId]) -> Snapshot {
  Snapshot { periods: periods.map(period => (period, @sittings[period])) }
}

pub fn Draft.save_all(self) -> Snapshot { @save(@session.period_ids()) }

// Puts the saved periods back as they were. No exam may have moved from one of them to a period
// that wasn't saved.
pub fn Draft.restore(edit self, take saved: Snapshot) {
  for (period, _) in saved.periods { _ = @clear(period) }
  for (period, sittings) in take saved.periods { @put_back(period, sittings) }
}
