// An exam session as the registrar describes it: its periods, rooms, exams and students.
import time

pub const minutes_per_day = 24 * 60

// This is far beyond any real length, room or grant. It keeps their products from overflowing.
pub const max_number = 1_000_000_000

pub type Positive = Int where 1 <= it <= max_number
pub type Percent = Int where 0 <= it <= max_number
pub type BreakMinutes = Int where 0 <= it <= minutes_per_day

pub type PeriodId = index of Session.periods
pub type SiteId = index of Session.sites
pub type RoomId = index of Session.rooms
pub type ExamId = index of Session.exams
pub type StudentId = index of Session.students

// Times are wall-clock minutes since 1970, so that extra time can run past midnight.
pub data Period { date: time.Date, start: Int, end: Int }

// Two names stand for the same room, student or exam if they have the same key.
pub data Room { name: Text, key: Text, seats: Positive, site: SiteId }
pub data Student { name: Text, key: Text, extra_percent: Percent, exams: List<ExamId> }
pub data Exam { name: Text, key: Text, minutes: Positive, students: List<StudentId> }

// A pinned exam gets this period, or goes unplaced.
pub type Pins = Map<ExamId, PeriodId>

// Other people have this room from the period's start to its end.
pub data Loan { room: RoomId, period: PeriodId }

// The search, the audit and the report all rely on these claims.
pub type Session {
  pub readonly periods: List<Period>,
  pub readonly sites: List<Text>,  // Rooms at one site are near each other.
  pub readonly rooms: List<Room>,
  pub readonly exams: List<Exam>,
  pub readonly students: List<Student>,
  pub readonly empty_exams: List<Text>,      // Nobody is enrolled in these, so they need no place.
  pub readonly break_minutes: BreakMinutes,  // The least from a student's end to their next start.
  pub readonly pins: Pins = Map(),
  pub readonly loans: Set<Loan> = Set(),
}
  claim are_in_order(@periods)
  claim every room in @rooms { Int(room.site) < @sites.size }
  claim is_mirrored(@exams, @students)
  claim every exam in @exams { has_extra_time_first(exam, @students) }
  claim every loan in @loans { Int(loan.period) < @periods.size }

pub fn Session.new(
  take periods: List<Period>,
  take sites: List<Text>,
  take rooms: List<Room>,
  take exams: List<Exam>,
  take students: List<Student>,
  take empty_exams: List<Text>,
  break_minutes: BreakMinutes,
) -> Session {
  proved require are_in_order(periods)
  proved require every room in rooms { Int(room.site) < sites.size }
  proved require is_mirrored(exams, students)
  proved require every exam in exams { has_extra_time_first(exam, students) }

  Session { periods, sites, rooms, exams, students, empty_exams, break_minutes }
}

pub fn Session.set_pins(edit self, take pins: Pins) { @pins = pins }

pub fn Session.set_loans(edit self, loans: [Loan]) {
  proved require every loan in loans { Int(loan.period) < @periods.size }
  claim every loan: Loan { @loans.has(loan) == loans.has(loan) }

  @loans = Set.of(loans)
}

// Each period lies within its date, and ends before any later one starts.
pub spec fn are_in_order(periods: [Period]) -> Bool {
  (every period in periods { is_within_its_date(period) }) and every i in 0..periods.size {
    every j in 0..i { periods[j].end <= periods[i].start }
  }
}

pub spec fn is_within_its_date(period: Period) -> Bool {
  day = period.date.day_number()
  day * 24 * 60 <= period.start < period.end <= (day + 1) * 24 * 60
}

pub spec fn sits(exams: [Exam], exam: ExamId, student: StudentId) -> Bool {
  Int(exam) < exams.size and exams[Int(exam)].students.has(student)
}

pub spec fn takes(students: [Student], student: StudentId, exam: ExamId) -> Bool {
  Int(student) < students.size and students[Int(student)].exams.has(exam)
}

// Each enrollment is there once on the exam's side, and once on the student's. No exam is empty.
pub spec fn is_mirrored(exams: [Exam], students: [Student]) -> Bool {
  (every exam: ExamId {
    every student: StudentId { sits(exams, exam, student) == takes(students, student, exam) }
  })
    and (every exam in exams {
      exam.students.size > 0 and exam.students.all_distinct(id => id)
    })
    and every student in students { student.exams.all_distinct(id => id) }
}

pub spec fn has_extra_time_first(exam: Exam, students: [Student]) -> Bool {
  (every id in exam.students { Int(id) < students.size }) and every i, later in exam.students {
    every earlier in exam.students[..i] {
      students[Int(earlier)].extra_percent >= students[Int(later)].extra_percent
    }
  }
}

pub fn Session.period_ids(self) -> List<PeriodId> {
  List.filled_by(@periods.size, at => PeriodId(at))
}

pub fn Session.exam_ids(self) -> List<ExamId> { List.filled_by(@exams.size, at => ExamId(at)) }

pub fn Session.period_at(self, start: Int) -> PeriodId? {
  PeriodId(try @periods.find_where(period => period.start == start))
}

pub fn midnight(date: time.Date) -> Int { date.day_number() * minutes_per_day }

pub fn Period.minutes(self) -> Int { @end - @start }

// Only an exam's ordinary length has to fit in the period. Extra time may run past its end.
pub fn Session.is_long_enough(self, period: PeriodId, exam: ExamId) -> Bool {
  exam.minutes <= @periods[period].minutes()
}

pub fn Session.is_pinned_elsewhere(self, period: PeriodId, exam: ExamId) -> Bool {
  @pins.get(exam) is some(pin) and pin != period
}

// Whether the exam could have this period, if it had seats and no other were in the way.
pub fn Session.allows(self, period: PeriodId, exam: ExamId) -> Bool {
  @is_long_enough(period, exam) and not @is_pinned_elsewhere(period, exam)
}

pub fn with_extra_time(minutes: Positive, percent: Percent) -> Int {
  // A student gets all the time that they were granted, and less than a minute more.
  claim 0 <= result * 100 - minutes * (100 + percent) < 100

  minutes + (minutes * percent).ceil_div(100)
}

// How long this student may write this exam.
pub fn Session.minutes_allowed(self, exam: ExamId, student: StudentId) -> Int {
  with_extra_time(exam.minutes, student.extra_percent)
}

// When this student has to stop writing, if the exam is in this period.
pub fn Session.finish(self, exam: ExamId, period: PeriodId, student: StudentId) -> Int {
  period.start + @minutes_allowed(exam, student)
}

expect with_extra_time(120, 0) == 120
expect with_extra_time(90, 25) == 113
