import ./samples { afternoon, evening, morning, sample, tuesday }
import ./session { RoomId }
import ./timetable { RoomList }

test "days rank by papers, then by run, then by time, and a night breaks a run" {
  given = sample(
    [morning, afternoon, evening, tuesday, "2027-05-11,13:00,16:00"],
    rooms: "Hall,9,N",
    exams: "A,180,gap three;B,60,pair slow three;C,60,gap night pair slow three;"
      + "D,30,night three;E,30,three",
    extra_time: "slow,25",
  )
  lists = given.exam_ids().map(exam => {
    RoomList {
      exam,
      period: PeriodId(Int(exam)),
      room: RoomId(0),
      students: given.exams[exam].students,
    }
  })

  found = busy_days(given, Timetable { lists, unplaced: [] })
  expect found.map(day => (given.students[day.student].name, day.longest_run, day.minutes))
    == [("three", 3, 300), ("slow", 2, 150), ("pair", 2, 120), ("three", 2, 60), ("gap", 1, 240)]
  expect one_per_student(found).map(day => day.minutes) == [300, 150, 120, 240]
}
