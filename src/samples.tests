// Small sessions for tests, written in a line or two.
import ./input { Files }
import ./kept { Kept }
import ./session { BreakMinutes, ExamId, PeriodId, RoomId, Session, StudentId }
import ./timetable { RoomList }

// Monday has a morning, an afternoon that starts an hour later, and an evening.
pub const morning = "2027-05-10,9:00,12:00"
pub const afternoon = "2027-05-10,13:00,16:00"
pub const evening = "2027-05-10,17:00,20:00"
pub const tuesday = "2027-05-11,9:00,12:00"

// Semicolons separate rows. An exam's row ends with its students, as in "Math,120,ann bo".
pub fn files(periods: [Str], rooms: Str, exams: Str, extra_time: Str = "") -> Files {
  var enrollments = "student,exam\n"
  for row in exams.split(';') {
    for student in (row.cut_last(',').1 else "").words() {
      enrollments.add("{student},{row.cut(',').0}\n")
    }
  }

  Files {
    periods: "date,start,end\n{periods.join("\n")}",
    rooms: "room,seats,site\n{rooms.replace(";", "\n")}",
    exams: "exam,minutes,students\n{exams.replace(";", "\n")}",
    enrollments,
    extra_time: "student,percent\n{extra_time.replace(";", "\n")}",
  }
}

pub fn sample(
  periods: [Str],
  rooms: Str,
  exams: Str,
  extra_time: Str = "",
  break_minutes: BreakMinutes = 0,
) -> Session {
  input.parse(files(periods, rooms, exams, extra_time), break_minutes)
}

pub fn exam_named(session: Session, name: Str) -> ExamId {
  ExamId(session.exams.find_where(exam => exam.name == name) else panic("no such exam"))
}

// Each pin's row is like "Math,2027-05-10,9:00".
pub fn with_pins(take session: Session, pins: Str) -> Session {
  session.set_pins(
    input.read_pins(session, "pins.csv", "exam,date,start\n{pins.replace(";", "\n")}")
  )
  session
}

// Each loan's row is like "Hall,2027-05-10,9:00".
pub fn with_loans(take session: Session, loans: Str) -> Session {
  session.set_loans(
    input.read_loans(session, "lent.csv", "room,date,start\n{loans.replace(";", "\n")}")
  )
  session
}

// Each paper's row is like "ann,Math,2027-05-10,9:00,Hall".
pub fn published(papers: Str) -> Kept {
  input.read_kept("kept.csv", "student,exam,date,start,room\n{papers.replace(";", "\n")}")
}

// Each list is written as its exam, its period's position, its room and its students.
pub fn lists_of(session: Session, text: Str) -> List<RoomList> {
  text.split(';').map(row => {
    words = row.words().list()
    RoomList {
      exam: exam_named(session, words[0]),
      period: PeriodId(words[1].to_int() else panic("not a period")),
      room: RoomId(
        session.rooms.find_where(room => room.name == words[2]) else panic("not a room")
      ),
      students: words[3..].map(name => {
        StudentId(session.students.find_where(one => one.name == name) else panic("not a student"))
      }),
    }
  })
}
