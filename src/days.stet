// What a finished timetable asks of each student, day by day.
import ./session { ExamId, PeriodId, Session, StudentId }
import ./timetable { Timetable }

pub data Paper { period: PeriodId, exam: ExamId }

// A day on which a student has more than one paper.
pub data BusyDay {
  student: StudentId,
  papers: List<Paper>,  // In order of time.
  longest_run: Int,     // The most papers that are back to back.
  minutes: Int,         // With extra time.
}

// The hardest come first: the most papers, then the longest run, then the most time writing.
pub fn busy_days(session: Session, timetable: Timetable) -> List<BusyDay> {
  var papers_of = SideTable<StudentId, List<Paper>>.filled(session.students, [])
  for list in timetable.lists.sorted_by(list => Int(list.period)) {
    for student in list.students {
      papers_of[student].push(Paper { period: list.period, exam: list.exam })
    }
  }

  var days = List<BusyDay>()
  for student: StudentId, _ in session.students {
    for papers in papers_of[student].chunks_by(paper => paper.period.date) {
      if papers.size < 2 { continue }
      minutes = papers.sum(paper => session.minutes_allowed(paper.exam, student))
      days.push(BusyDay { student, papers, longest_run: longest_run(papers), minutes })
    }
  }

  days.sorted_by(day => (-day.papers.size, -day.longest_run, -day.minutes, day.student.name[..]))
}

fn longest_run(papers: [Paper]) -> Int {
  var longest = 1, run = 1
  for at in 1..papers.size {
    run = if Int(papers[at].period) == Int(papers[at - 1].period) + 1 { run + 1 } else { 1 }
    longest = max(longest, run)
  }

  longest
}

// Keeps only the first day of each student.
pub fn one_per_student(days: [BusyDay]) -> List<BusyDay> {
  var seen = Set<StudentId>()
  days.filter(day => seen.add(day.student))
}
