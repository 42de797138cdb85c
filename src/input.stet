// Turns the registrar's five CSV files into a Session, or fails with the first mistake in them.
import time
import ./session {
  Exam, ExamId, Period, Room, Session, SiteId, Student, StudentId, midnight, minutes_per_day,
}
import ./sheet { Name, Sheet }

// The text of each file.
pub data Files { periods: Text, rooms: Text, exams: Text, enrollments: Text, extra_time: Text }

// The session so far, and the ids of the names in it, by their keys.
type Builder {
  session: Session,
  exam_ids: Map<Text, ExamId> = Map(),
  student_ids: Map<Text, StudentId> = Map(),
}

data ListedExam { name: Name, minutes: session.Positive }

pub fn parse(files: Files) -> Session {
  periods = read_periods(files.periods)
  var builder = Builder {
    session: Session { periods, sites: [], rooms: [], exams: [], students: [], empty_exams: [] },
  }

  builder.read_rooms(files.rooms)
  builder.read_enrollments(files.enrollments, read_exams(files.exams))
  builder.read_extra_time(files.extra_time)
  builder.put_extra_time_first()
  builder.session
}

fn read_periods(text: Str) -> List<Period> {
  var sheet = Sheet.open("periods.csv", text, ["date", "start", "end"]), periods = List<Period>()
  while sheet.next_row() {
    date = time.Date.parse(sheet.cell("date")) else fail sheet.bad_cell("date", "like 2027-05-10")
    start = midnight(date) + read_time(sheet, "start")
    end = midnight(date) + read_time(sheet, "end")
    if end <= start { fail sheet.mistake("the period must end after it starts") }
    if periods.any(other => other.start < end and start < other.end) {
      fail sheet.mistake("the period overlaps one that is listed above it")
    }

    periods.push(Period { date, start, end })
  }

  periods.sorted_by(period => period.start)
}

fn read_time(sheet: Sheet, column: Str) -> Int {
  minutes_since_midnight(sheet.cell(column)) else fail sheet.bad_cell(column, "like 9:00 or 14:30")
}

fn minutes_since_midnight(text: Str) -> Int? {
  if text == "24:00" { return minutes_per_day }
  padded = if text.find(':') == 1 { "0{text}" } else { "{text}" }
  clock = try time.TimeOfDay.parse(padded)
  if clock.second == 0 and clock.ms == 0 { Int(clock.hour) * 60 + clock.minute } else { none }
}

fn read_exams(text: Str) -> Map<Text, ListedExam> {
  var sheet = Sheet.open("exams.csv", text, ["exam", "minutes"]), listed = Map<Text, ListedExam>()
  while sheet.next_row() {
    name = sheet.name("exam")
    if listed.has(name.key) { fail sheet.mistake("exam {name.text} is listed twice") }
    listed[name.key] = ListedExam { name, minutes: sheet.number("minutes", least: 1) }
  }

  listed
}

fn Builder.read_rooms(edit self, text: Str) {
  var sheet = Sheet.open("rooms.csv", text, ["room", "seats", "site"])
  var seen = Set<Text>(), site_ids = Map<Text, SiteId>()
  while sheet.next_row() {
    name = sheet.name("room")
    if not seen.add(name.key) { fail sheet.mistake("room {name.text} is listed twice") }
    site = sheet.name("site")
    if not site_ids.has(site.key) { @session.sites.push(site.text) }
    @session.rooms.push(Room {
      name: name.text,
      seats: sheet.number("seats", least: 1),
      site: site_ids.get_or_insert(site.key, SiteId(site_ids.size)),
    })
  }
}

// An exam or a student joins the session at its first enrollment.
fn Builder.read_enrollments(edit self, text: Str, listed: Map<Text, ListedExam>) {
  var sheet = Sheet.open("enrollments.csv", text, ["student", "exam"])
  while sheet.next_row() {
    student = @student_id(sheet.name("student"))
    name = sheet.name("exam")
    entry = listed.get(name.key) else fail sheet.mistake("exam {name.text} isn't in exams.csv")
    exam = @exam_id(entry)
    if @session.students[student].exams.has(exam) { continue }
    @session.students[student].exams.push(exam)
    @session.exams[exam].students.push(student)
  }

  for key, entry in listed {
    if not @exam_ids.has(key) { @session.empty_exams.push(entry.name.text) }
  }
}

fn Builder.student_id(edit self, name: Name) -> StudentId {
  if not @student_ids.has(name.key) {
    @session.students.push(Student { name: name.text, extra_percent: 0, exams: [] })
  }

  @student_ids.get_or_insert(name.key, StudentId(@student_ids.size))
}

fn Builder.exam_id(edit self, entry: ListedExam) -> ExamId {
  if not @exam_ids.has(entry.name.key) {
    @session.exams.push(Exam { name: entry.name.text, minutes: entry.minutes, students: [] })
  }

  @exam_ids.get_or_insert(entry.name.key, ExamId(@exam_ids.size))
}

fn Builder.read_extra_time(edit self, text: Str) {
  var sheet = Sheet.open("extra_time.csv", text, ["student", "percent"]), seen = Set<StudentId>()
  while sheet.next_row() {
    name = sheet.name("student")

    // Passing over an unknown name would let a typing slip cost a student their extra time.
    student = @student_ids.get(name.key)
      else fail sheet.mistake("student {name.text} isn't in enrollments.csv")
    if not seen.add(student) { fail sheet.mistake("student {name.text} is listed twice") }
    @session.students[student].extra_percent = sheet.number("percent", least: 0)
  }
}

fn Builder.put_extra_time_first(edit self) {
  students = @session.students
  for edit exam in @session.exams {
    exam.students.sort_by(id => (-students[Int(id)].extra_percent, students[Int(id)].name[..]))
  }
}
