// Works out who sits which exam, and for how long, from the rows that were read.
import ./session {
  Exam, ExamId, Percent, Positive, Student, StudentId, has_extra_time_first, is_mirrored, sits,
}
import ./sheet { Name }

pub data ListedExam { name: Text, minutes: Positive }
pub data Enrollment { student: Name, exam_key: Text }

// What exams.csv, enrollments.csv and extra_time.csv say. The maps are by the names' keys.
pub data Records {
  listed: Map<Text, ListedExam>,
  enrollments: List<Enrollment>,
  grants: Map<Text, Percent>,
}

pub data Roster { exams: List<Exam>, students: List<Student> }

// The exams and students say all that the records do, and nothing else.
pub spec fn is_faithful(exams: [Exam], students: [Student], records: Records) -> Bool {
  exams.all_distinct(exam => exam.key)
    and students.all_distinct(student => student.key)
    and (every row in records.enrollments { is_entered(exams, students, row) })
    and has_only_rows_of(exams, students, records.enrollments)
    and (every exam in exams { is_as_listed(exam, records) })
    and every student in students { is_as_recorded(student, records) }
}

pub spec fn is_entered(exams: [Exam], students: [Student], row: Enrollment) -> Bool {
  any exam in exams {
    exam.key == row.exam_key and any id in exam.students {
      Int(id) < students.size and students[Int(id)].key == row.student.key
    }
  }
}

pub spec fn has_only_rows_of(exams: [Exam], students: [Student], rows: [Enrollment]) -> Bool {
  every exam in exams {
    every id in exam.students {
      Int(id) < students.size and any row in rows {
        row.exam_key == exam.key and row.student.key == students[Int(id)].key
      }
    }
  }
}

pub spec fn is_as_listed(exam: Exam, records: Records) -> Bool {
  records.listed.get(exam.key) is some(listed)
    and exam.name == listed.name
    and exam.minutes == listed.minutes
}

pub spec fn is_as_recorded(student: Student, records: Records) -> Bool {
  student.extra_percent == (records.grants.get(student.key) else 0)
    and any row in records.enrollments {
      row.student.key == student.key and row.student.text == student.name
    }
}

// An exam or a student joins the roster at its first enrollment.
pub fn Roster.new(records: Records) -> Roster {
  claim is_faithful(result.exams, result.students, records)
  claim is_mirrored(result.exams, result.students)
  claim every exam in result.exams { has_extra_time_first(exam, result.students) }

  var exams = List<Exam>(), exam_ids = Map<Text, ExamId>()
  var students = List<Student>(), student_ids = Map<Text, StudentId>()
  for at, row in records.enrollments {
    invariant exams.size == exam_ids.size and students.size == student_ids.size
    invariant every key, id in exam_ids { Int(id) < exams.size and exams[Int(id)].key == key }
    invariant every key, id in student_ids {
      Int(id) < students.size and students[Int(id)].key == key
    }

    invariant every i, exam in exams { exam_ids.get(exam.key) is some(id) and Int(id) == i }
    invariant every i, student in students {
      student_ids.get(student.key) is some(id) and Int(id) == i
    }

    invariant every exam in exams { is_as_listed(exam, records) }
    invariant every student in students { is_as_recorded(student, records) }
    invariant is_mirrored(exams, students)
    invariant has_only_rows_of(exams, students, records.enrollments)
    invariant every done in records.enrollments[..at] {
      exam_ids.get(done.exam_key) is some(exam)
        and student_ids.get(done.student.key) is some(student)
        and sits(exams, exam, student)
    }

    student = student_id(edit students, edit student_ids, row.student, records)
    exam = exam_id(edit exams, edit exam_ids, row.exam_key, records)
    if students[Int(student)].exams.has(exam) { continue }
    students[Int(student)].exams.push(exam)
    exams[Int(exam)].students.push(student)
  }

  put_extra_time_first(edit exams, students)
  Roster { exams, students }
}

fn student_id(
  edit students: List<Student>,
  edit ids: Map<Text, StudentId>,
  name: Name,
  records: Records,
) -> StudentId {
  if ids.get(name.key) is some(known) { return known }
  id = StudentId(students.size)
  extra_percent = records.grants.get(name.key) else 0
  students.push(Student { name: name.text, key: name.key, extra_percent, exams: [] })
  ids[name.key] = id
  id
}

fn exam_id(
  edit exams: List<Exam>,
  edit ids: Map<Text, ExamId>,
  key: Str,
  records: Records,
) -> ExamId {
  if ids.get(key) is some(known) { return known }
  id = ExamId(exams.size)
  listed = records.listed.get(key) else panic("an enrollment in an unlisted exam is refused")
  exams.push(Exam { name: listed.name, key, minutes: listed.minutes, students: [] })
  ids[key] = id
  id
}

fn put_extra_time_first(edit exams: List<Exam>, students: [Student]) {
  claim exams.size == old exams.size
  claim every i, exam in exams {
    exam.key == (old exams)[i].key
      and exam.name == (old exams)[i].name
      and exam.minutes == (old exams)[i].minutes
      and is_permutation(exam.students, (old exams)[i].students)
  }

  claim if every exam in old exams {
    every id in exam.students { Int(id) < students.size }
  } {
    every exam in exams { has_extra_time_first(exam, students) }
  }

  for edit exam in exams {
    exam.students.sort_by(id => (-students[Int(id)].extra_percent, students[Int(id)].name[..]))
  }
}
