// Spreading out each student's papers.
import random
import server/scenarios { CommandResult }
import ../main { run }
import ../samples { files }

fn three_a_day(days: Size) -> List<Text> {
  List.filled_by(days, at => 10 + at).flat_map(day => {
    ["09:00,12:00", "13:00,16:00", "16:30,18:30"].map(times => "2027-05-{day},{times}")
  })
}

// Ada's extra time keeps Art from the evening while Law is in the afternoon, and Law is too long
// for the evening. So the two have to move at once, to different periods.
test "nobody sits two papers back to back if both can move to spare them" with scenarios {
  exams = each("Art,120,Ada Bea;Law,180,Ada Bea", "Law,180,Bea Ada;Art,120,Bea Ada")
  given = files(three_a_day(days: 1), "Hall,100,Main", exams, "Ada,25")
  expect run(given, "in --only timetable --seed {each(1..=3)}", effort: 2000) == CommandResult {
    stdout: """
      TIMETABLE
      Start                 End    Exam  Room  Seats  Notes
      Mon 2027-05-10 09:00  12:00  Law   Hall  2      extra time until 12:45
      Mon 2027-05-10 16:30  18:30  Art   Hall  2      extra time until 19:00

      """,
  }
}

test "ten exams in five days are never back to back, in any order of rows" with scenarios {
  var exams = List.filled_by(10, at => "E{at},{120 + at % 2 * 60},Ada Bea Cy")
  shuffle = each(0..6)
  var rng = random.new(shuffle)
  if shuffle > 0 { rng.shuffle(edit exams) }
  given = files(three_a_day(days: 5), "Hall,100,Main", exams.join(";"), "Ada,25")
  expect run(given, "in --only summary", effort: 2000) == CommandResult {
    stdout: """
      SUMMARY
      Students                               3
      Exams placed                          10
      Exams not placed                       0
      Student days with two or more papers  15
        with two or more back to back        0
        with three or more back to back      0

      """,
  }
}
