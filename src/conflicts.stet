// Which exams have students in common, and when that keeps one out of a period.
import ./session { ExamId, PeriodId, Session, StudentId }

// One exam's link to another that shares its students. Of those students, the one with the most
// extra time needs `minutes` for this exam and `other_minutes` for the other, with the break after.
pub data Link { other: ExamId, students: Int, minutes: Int, other_minutes: Int }

pub type Links = SideTable<ExamId, List<Link>>

// The period of each exam that has one, in a draft or in a change that's being worked out.
pub type Layout = SideTable<ExamId, PeriodId?>

pub fn find_links(session: Session) -> Links {
  Links.filled_by(session.exam_ids(), exam => links_of(session, exam))
}

fn links_of(session: Session, exam: ExamId) -> List<Link> {
  var links = Map<ExamId, Link>()
  for student in exam.students {
    for other in student.exams {
      if other == exam { continue }
      edit link =
        links.get_or_insert(other, Link { other, students: 0, minutes: 0, other_minutes: 0 })
      link.students += 1
      link.minutes = max(link.minutes, minutes_needed(session, exam, student))
      link.other_minutes = max(link.other_minutes, minutes_needed(session, other, student))
    }
  }

  links.values()
}

fn minutes_needed(session: Session, exam: ExamId, student: StudentId) -> Int {
  session.minutes_allowed(exam, student) + session.break_minutes
}

// Whether anyone would be in both exams at once, or short of a break between them, if they started
// at these times.
pub fn Link.is_too_close(self, start: Int, other_start: Int) -> Bool {
  other_start < start + @minutes and start < other_start + @other_minutes
}

// The exams that keep the one with these links out of this period.
pub fn clashes(session: Session, layout: Layout, links: [Link], period: PeriodId) -> List<ExamId> {
  links.filter_map(link => if link.is_clash(session, layout, period) { link.other } else { none })
}

// Whether `clashes` is empty. This stops at the first.
pub fn is_clear(session: Session, layout: Layout, links: [Link], period: PeriodId) -> Bool {
  not links.any(link => link.is_clash(session, layout, period))
}

fn Link.is_clash(self, session: Session, layout: Layout, period: PeriodId) -> Bool {
  layout[@other] is some(other) and @is_too_close(period.start, other.start)
}
