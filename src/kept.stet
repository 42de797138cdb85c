// A timetable that was published. It goes by names and times, since its students, exams, periods
// and rooms may have gone.
import time
import ./sheet { Name }

// `minute` counts from 1970, as a period's start does.
pub data Start { date: time.Date, minute: Int }
pub data Place { start: Start, room: Name }

// One student's sitting of one exam.
pub data Paper { student: Name, exam: Name, place: Place }

// The keys of the student's name and the exam's.
pub type PaperKey = (Text, Text)

pub type Kept {
  pub readonly papers: Map<PaperKey, Paper> = Map(),
  pub readonly starts: Map<Text, Start> = Map(),  // By the exam's key.
}
  claim every key, paper in @papers {
    key.0 == paper.student.key
      and key.1 == paper.exam.key
      and @starts.get(key.1)?.minute == paper.place.start.minute
  }

pub type Refusal = given_twice | two_starts

pub fn Kept.new() -> Kept { Kept {} }

pub fn Kept.add(edit self, paper: Paper) {
  claim if succeeds { @papers.size == old @papers.size + 1 }

  key: PaperKey = (paper.student.key, paper.exam.key)
  if @papers.has(key) { fail Refusal.given_twice }
  if @starts.get(paper.exam.key) is some(start) and start.minute != paper.place.start.minute {
    fail Refusal.two_starts
  }

  @starts[paper.exam.key] = paper.place.start
  @papers[key] = paper
}
