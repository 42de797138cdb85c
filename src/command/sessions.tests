// Sessions that the tests of several subjects run the command on.
import ../input { Files }
import ../samples { files, morning }

pub fn split_and_shared() -> Files {
  exams = "Math,180,di cy bo ann;Art,60,ed;Law,60,flo"
  files([morning], "Hall,3,N;Annex,1,N;Gym,2,S", exams, "di,25")
}

// Law only fits the morning, and Art can only follow it.
pub fn law_then_art(rooms: Str, exams: Str, extra_time: Str = "") -> Files {
  files([morning, "2027-05-10,13:00,15:00"], rooms, exams, extra_time)
}

// With her extra time, Ada has 15 minutes between the two.
pub fn quarter_of_an_hour() -> Files {
  law_then_art("Hall,10,North", "Law,180,Ada Bea Chen;Art,120,Ada Bea", "Ada,25")
}

pub fn awkward_names() -> Files {
  var given = files([morning], "=Hall 'A' #1,9,N", `"Law, ""old""",60,;Epic,181,ann`)
  given.enrollments.add(`"Lee, Bo","Law, ""old"""`)
  given
}
