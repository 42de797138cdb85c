import ./draft { Draft }
import ./samples { afternoon, morning, published, sample, with_loans }
import ./timetable

// Each kept paper is written as its student, its exam and its room, and is in the morning.
fn kept_in(papers: [Text]) -> Kept {
  published(
    papers
      .map(paper => {
        words = paper.words().list()
        "{words[0]},{words[1]},2027-05-10,9:00,{words[2]}"
      })
      .join(";")
  )
}

// Seats each exam in turn, and describes the room lists.
fn seat_again(rooms: Str, exams: Str, papers: Str) -> Text {
  given = sample([morning], rooms, exams)
  var draft = Draft.new(given, kept_in(papers.split(';').map(paper => "{paper}")))
  for exam in given.exam_ids() {
    draft.put(PeriodId(0), draft.find_sitting(PeriodId(0), exam) else continue)
  }

  timetable.room_lists(draft)
    .map(list => {
      "{given.rooms[list.room].name}: {list.students.map(id => given.students[id].name).join(" ")}"
    })
    .join("; ")
}

test "each student of a split exam keeps their own room" {
  expect seat_again("A,9,N;B,2,N", "Law,60,a b c", "a Law B;b Law A;c Law B") == "B: a c; A: b"
}

test "a new student joins a room that the exam is in, and bumps nobody from a full one" {
  expect seat_again("A,9,N;B,2,N;C,1,N", "Law,60,a b", "b Law A") == "A: a b"
  expect seat_again("A,1,N;B,2,N", "Law,60,a b", "b Law A") == "B: a; A: b"
}

test "new papers leave alone the seats of an exam that's seated later" {
  minutes = each(60, 90)
  expect seat_again(
    "A,1,N;B,1,N;C,9,N;D,9,N",
    "New,60,n;Law,60,a b;Art,{minutes},c",
    "a Law A;c Art B",
  ) == "C: n; A: a; C: b; B: c"
}

test "an exam that outgrows its site moves whole" {
  expect seat_again("A,1,N;B,2,S", "Law,60,a b", "a Law A") == "B: a b"
}

test "the search doesn't try to win back a seat that a loan has taken" {
  (loan, expected) =
    each(("B,2027-05-10,9:00", 3), ("A,2027-05-10,9:00", 0), ("A,2027-05-10,13:00", 2))
  given = with_loans(sample([morning, afternoon], "A,9,N;B,9,N", "Law,180,a b c", "a,50"), loan)
  home = home_of(given, kept_in(["a Law A", "b Law A", "c Law A"]), ExamId(0))
  expect home?.papers == 3 and home?.most_rooms_kept == expected
}

type Few = Int where 0 <= it <= 3
data Hall { seats: Few, is_north: Bool, free_hours: Few, is_spare: Bool }
data Person { extra_hours: Few, kept_hall: Few? }  // There's no hall 3 any more.

// The most that can keep their halls, by trying every hall at this site for everyone.
fn most_kept(take halls: [Hall; 3], people: [Person], is_north: Bool) -> Int? {
  person = people.first() else return 0
  [0, 1, 2]
    .filter_map(at => {
      hall = halls[at]
      if hall.is_north != is_north or hall.seats == 0 or hall.free_hours < person.extra_hours {
        return none
      }

      var rest = copy halls
      rest[at].seats -= 1
      (try most_kept(rest, people[1..], is_north)) + if person.kept_hall == at { 1 } else { 0 }
    })
    .max()
}

test "seats are found whenever there are any, and no others keep more rooms" (
  halls: [Hall; 3],
  people: [Person; 4],
) {
  rooms = List.filled_by(3, at => "{at},3,{halls[at].is_north}").join(";")
  grants = List.filled_by(4, at => "{at},{people[at].extra_hours * 100}").join(";")
  given = sample([morning], rooms, "Law,60,0 1 2 3", grants)
  kept = kept_in([0, 1, 2, 3].filter_map(at => "{at} Law {try people[at].kept_hall}"))
  free = Vacancies.filled_by(halls, hall => Vacancy {
    seats: hall.seats,
    free_minutes: 60 + hall.free_hours * 60,
  })

  var spare = copy free
  for at, hall in halls {
    if not hall.is_spare { spare.items[at].seats = 0 }
  }

  law = ExamId(0)
  found = closest_sitting(given, law, home_of(given, kept, law), PeriodId(0), Offer { free, spare })
  expect found?.rooms_kept == [true, false].filter_map(site => most_kept(halls, people, site)).max()

  var draft = Draft.new(given), rooms_kept = 0
  draft.put(PeriodId(0), found else return)
  lists = timetable.room_lists(draft)
  expect lists.flat_map(list => list.students).sorted() == given.exams[law].students.sorted()
  for list in lists {
    hall = halls[Int(list.room)]
    expect list.students.size <= hall.seats and hall.is_north == halls[Int(lists[0].room)].is_north
    expect list.students.all(student => people[Int(student)].extra_hours <= hall.free_hours)
    rooms_kept += list.students.count(student => people[Int(student)].kept_hall == Int(list.room))
  }

  expect found?.rooms_kept == rooms_kept
}
