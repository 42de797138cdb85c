import ./samples { morning, sample }

// Seats each exam in turn, and describes the parts of each.
fn seat_all(session: Session, take vacancies: Vacancies) -> List<Text> {
  var found = List<Text>()
  for exam in session.exam_ids() {
    parts = find_seats(session, exam, vacancies) else []
    for part in parts { vacancies[part.room].fill(part.seats, exam.minutes) }
    found.push(parts.map(part => "{part.room.name}={part.seats}").join(" "))
  }

  found
}

fn seat(rooms: Str, exams: Str) -> List<Text> {
  given = sample([morning], rooms, exams)
  seat_all(given, empty_rooms(given))
}

test "an exam takes the smallest room that holds it whole" {
  expect seat("A,9,N;B,2,N;C,4,S;D,3,S", "Math,60,a b c") == ["D=3"]
}

test "a big exam is split among as few rooms as possible" {
  expect seat("A,2,N;B,2,N;C,2,N;D,1,S;E,3,S;F,4,S", "Math,60,a b c d e") == ["F=4 D=1"]
}

test "an exam is never split between sites" { expect seat("A,2,N;B,2,S", "Math,60,a b c") == [""] }

test "only exams of equal length share a room" {
  expect seat("A,4,N", "Art,60,a b;Law,90,c;Math,60,d e;Music,60,f") == ["A=2", "", "A=2", ""]
}

test "sharing comes before opening another room" {
  expect seat("A,9,N;B,1,N;C,1,S", "Art,60,a b;Math,60,c") == ["A=2", "A=1"]
}

test "students with extra time go to a room that's free for long enough" {
  (grants, expected) = each(("c,50", "B=1 A=2"), ("b,50;c,50", ""), ("b,25;c,25", "A=3"))
  given = sample([morning], "A,9,N;B,1,N", "Math,60,a b c", grants)
  var vacancies = empty_rooms(given)
  vacancies[RoomId(0)].free_minutes = 75
  expect seat_all(given, vacancies) == [expected]
}
