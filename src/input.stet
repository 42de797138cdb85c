// Turns the registrar's CSV files into a Session, or fails with the first mistake in them.
// The readers claim to drop no row: each keeps one item for every `next_row` but the last.
import time
import ./kept { Kept, Paper, Place, Start }
import ./roster { Enrollment, ListedExam, Records, Roster }
import ./session {
  BreakMinutes, ExamId, Loan, Percent, Period, PeriodId, Pins, Room, RoomId, Session, SiteId,
  midnight, minutes_per_day,
}
import ./sheet { Sheet, key_of }

// The text of each file.
pub data Files { periods: Text, rooms: Text, exams: Text, enrollments: Text, extra_time: Text }

pub fn parse(files: Files, break_minutes: BreakMinutes) -> Session {
  claim if succeeds { result.break_minutes == break_minutes }
  claim if succeeds {
    read_records(files) returns records
      and roster.is_faithful(result.exams, result.students, records)
  }

  // No listed exam goes missing.
  claim if succeeds {
    read_records(files) returns records and every key, listed in records.listed {
      (any exam in result.exams { exam.key == key }) or result.empty_exams.has(listed.name)
    }
  }

  claim if succeeds {
    read_periods(files.periods) returns found and result.periods == found
  }

  claim if succeeds {
    read_rooms(files.rooms) returns found and result.sites == found.0 and result.rooms == found.1
  }

  periods = read_periods(files.periods)
  (sites, rooms) = read_rooms(files.rooms)
  records = read_records(files)
  Roster { exams, students } = Roster.new(records)
  taken = Set.of(exams.map(exam => exam.key))
  empty_exams =
    records.listed.filter_map((key, exam) => if taken.has(key) { none } else { copy exam.name })
  Session(periods, sites, rooms, exams, students, empty_exams, break_minutes)
}

fn read_periods(text: Str) -> List<Period> {
  claim if succeeds { result.size == Sheet.next_row.calls.size - 1 }
  claim if succeeds { session.are_in_order(result) }

  var sheet = Sheet.open("periods.csv", text, ["date", "start", "end"]), periods = List<Period>()
  while sheet.next_row() {
    invariant every i in 0..periods.size {
      every j in 0..i {
        periods[j].end <= periods[i].start or periods[i].end <= periods[j].start
      }
    }

    date = read_date(sheet)
    start = midnight(date) + read_time(sheet, "start")
    end = midnight(date) + read_time(sheet, "end")
    if end <= start { fail sheet.mistake("the period must end after it starts") }
    if periods.any(other => other.start < end and start < other.end) {
      fail sheet.mistake("the period overlaps one that is listed above it")
    }

    periods.push(Period { date, start, end })
  }

  periods.sorted_by(period => period.start)
}

fn read_date(sheet: Sheet) -> time.Date {
  time.Date.parse(sheet.cell("date")) else fail sheet.bad_cell("date", "like 2027-05-10")
}

fn read_start(sheet: Sheet) -> Start {
  date = read_date(sheet)
  Start { date, minute: midnight(date) + read_time(sheet, "start") }
}

fn read_time(sheet: Sheet, column: Str) -> Int {
  minutes_since_midnight(sheet.cell(column)) else fail sheet.bad_cell(column, "like 9:00 or 14:30")
}

fn minutes_since_midnight(text: Str) -> Int? {
  claim if result is some(minutes) { 0 <= minutes <= minutes_per_day }

  if text.strip_prefix("24:") is some(rest) and minutes_since_midnight("00:{rest}") == 0 {
    return minutes_per_day
  }

  padded = if text.find(':') == 1 { "0{text}" } else { "{text}" }
  clock = try time.TimeOfDay.parse(padded)
  if clock.second == 0 and clock.ms == 0 { Int(clock.hour) * 60 + clock.minute } else { none }
}

// Returns the sites, and the rooms.
fn read_rooms(text: Str) -> (List<Text>, List<Room>) {
  claim if succeeds { result.1.size == Sheet.next_row.calls.size - 1 }
  claim if succeeds {
    every room in result.1 { Int(room.site) < result.0.size }
  }

  var sheet = Sheet.open("rooms.csv", text, ["room", "seats", "site"])
  var sites = List<Text>(), rooms = List<Room>()
  var seen = Set<Text>(), site_ids = Map<Text, SiteId>()
  while sheet.next_row() {
    invariant sites.size == site_ids.size and every _, id in site_ids { Int(id) < sites.size }

    name = sheet.name("room")
    if not seen.add(name.key) { fail sheet.mistake("room {name.text} is listed twice") }
    site = sheet.name("site")
    if not site_ids.has(site.key) { sites.push(site.text) }
    rooms.push(Room {
      name: name.text,
      key: name.key,
      seats: sheet.number("seats", least: 1),
      site: site_ids.get_or_insert(site.key, SiteId(site_ids.size)),
    })
  }

  (sites, rooms)
}

fn read_records(files: Files) -> Records {
  claim if succeeds {
    read_exams(files.exams) returns found and result.listed == found
  }

  claim if succeeds {
    read_enrollments(files.enrollments, result.listed) returns found and result.enrollments == found
  }

  claim if succeeds {
    read_grants(files.extra_time, result.enrollments) returns found and result.grants == found
  }

  // No grant goes unused.
  claim if succeeds {
    every key, _ in result.grants {
      any row in result.enrollments { row.student.key == key }
    }
  }

  listed = read_exams(files.exams)
  enrollments = read_enrollments(files.enrollments, listed)
  grants = read_grants(files.extra_time, enrollments)
  Records { listed, enrollments, grants }
}

fn read_exams(text: Str) -> Map<Text, ListedExam> {
  claim if succeeds { result.size == Sheet.next_row.calls.size - 1 }

  var sheet = Sheet.open("exams.csv", text, ["exam", "minutes"]), listed = Map<Text, ListedExam>()
  while sheet.next_row() {
    name = sheet.name("exam")
    if listed.has(name.key) { fail sheet.mistake("exam {name.text} is listed twice") }
    listed[name.key] = ListedExam { name: name.text, minutes: sheet.number("minutes", least: 1) }
  }

  listed
}

fn read_enrollments(text: Str, listed: Map<Text, ListedExam>) -> List<Enrollment> {
  claim if succeeds { result.size == Sheet.next_row.calls.size - 1 }

  var sheet = Sheet.open("enrollments.csv", text, ["student", "exam"]), rows = List<Enrollment>()
  while sheet.next_row() {
    student = sheet.name("student")
    exam = sheet.name("exam")
    if not listed.has(exam.key) { fail sheet.mistake("exam {exam.text} isn't in exams.csv") }
    rows.push(Enrollment { student, exam_key: exam.key })
  }

  rows
}

fn read_grants(text: Str, enrollments: [Enrollment]) -> Map<Text, Percent> {
  claim if succeeds { result.size == Sheet.next_row.calls.size - 1 }
  claim if succeeds {
    every key, _ in result {
      any row in enrollments { row.student.key == key }
    }
  }

  enrolled = Set.of(enrollments.map(row => row.student.key))
  var sheet = Sheet.open("extra_time.csv", text, ["student", "percent"])
  var grants = Map<Text, Percent>()
  while sheet.next_row() {
    name = sheet.name("student")

    // Passing over an unknown name would let a typing slip cost a student their extra time.
    if not enrolled.has(name.key) {
      fail sheet.mistake("student {name.text} isn't in enrollments.csv")
    }

    if grants.has(name.key) { fail sheet.mistake("student {name.text} is listed twice") }
    grants[name.key] = sheet.number("percent", least: 0)
  }

  grants
}

// `file` is the name to give in a refusal. A pin of an exam with no students does nothing.
pub fn read_pins(session: Session, file: Str, text: Str) -> Pins {
  exam_ids = Map.of(session.exam_ids(), exam => (copy exam.key, exam))
  empty_exams = Set.of(session.empty_exams.map(name => key_of(name)))
  var sheet = Sheet.open(file, text, ["exam", "date", "start"]), pins = Pins(), seen = Set<Text>()
  while sheet.next_row() {
    name = sheet.name("exam")
    if not exam_ids.has(name.key) and not empty_exams.has(name.key) {
      fail sheet.mistake("exam {name.text} isn't in exams.csv")
    }

    if not seen.add(name.key) { fail sheet.mistake("exam {name.text} is pinned twice") }
    period = read_listed_period(session, sheet)
    if exam_ids.get(name.key) is some(exam) { pins[exam] = period }
  }

  pins
}

fn read_listed_period(session: Session, sheet: Sheet) -> PeriodId {
  session.period_at(read_start(sheet).minute) else fail sheet.mistake(
    "period {sheet.cell("date")} {sheet.cell("start")} isn't in periods.csv"
  )
}

// `file` is the name to give in a refusal.
pub fn read_loans(session: Session, file: Str, text: Str) -> List<Loan> {
  claim if succeeds { result.size == Sheet.next_row.calls.size - 1 }
  claim if succeeds {
    every loan in result { Int(loan.period) < session.periods.size }
  }

  var sheet = Sheet.open(file, text, ["room", "date", "start"]), loans = List<Loan>()
  while sheet.next_row() {
    name = sheet.name("room")
    room = session.rooms.find_where(room => room.key == name.key)
      else fail sheet.mistake("room {name.text} isn't in rooms.csv")
    loans.push(Loan { room: RoomId(room), period: read_listed_period(session, sheet) })
  }

  loans
}

// Reads what `--csv` printed. `file` is the name to give in a refusal.
pub fn read_kept(file: Str, text: Str) -> Kept {
  claim if succeeds { result.papers.size == Sheet.next_row.calls.size - 1 }

  var sheet = Sheet.open(file, text, ["student", "exam", "date", "start", "room"])
  var kept = Kept.new()
  while sheet.next_row() {
    student = sheet.name("student")
    exam = sheet.name("exam")
    place = Place { start: read_start(sheet), room: sheet.name("room") }
    kept.add(Paper { student, exam, place }) catch refusal {
      fail sheet.mistake(match refusal {
        :given_twice => "exam {exam.text} is listed twice for student {student.text}"
        :two_starts => "exam {exam.text} has another start above"
      })
    }
  }

  kept
}
