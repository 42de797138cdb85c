import ./samples { afternoon, files, morning, published, sample, tuesday, with_loans, with_pins }

fn complaint(given: Files) -> Text {
  _ = parse(given, break_minutes: 0) catch e { return "{e.file}:{e.line}: {e.message}" }
  "no complaint"
}

test "periods are put in order, and may touch or end at midnight" {
  found = sample([tuesday, "2027-05-10,12:00:00,24:00", morning], "", "")
  expect found.periods.map(period => "{period.date} {period.minutes()}")
    == ["2027-05-10 180", "2027-05-10 720", "2027-05-11 180"]
}

test "midnight can be written with seconds, as other times can" {
  expect complaint(files(["2027-05-10,21:00:00,24:00:00"], "", "")) == "no complaint"
}

test "every time of day is read in every spelling, and no later one is" {
  (width, seconds) = (each(1, 2), each("", ":00", ":00.000"))
  for minute in 0..26 * 60 {
    found =
      minutes_since_midnight("{(minute / 60).zero_pad(width)}:{(minute % 60).zero_pad(2)}{seconds}")
    if minute <= 24 * 60 { expect found == minute } else { expect found is none }
  }
}

test "a name is the same in any case, and a repeated enrollment counts once" {
  var given = files([morning], "A,5,North;B,5,South;C,5,NORTH", "Math,60,ann;Art,60,ANN")
  given.enrollments.add(" Ann ,math\n")
  found = parse(given, break_minutes: 0)
  expect found.students.map(student => (student.name, student.exams.size)) == [("ann", 2)]
  expect found.exams.map(exam => exam.students.size) == [1, 1]
  expect found.rooms.map(room => found.sites[room.site]) == ["North", "South", "North"]
}

test "an exam lists its students by extra time, and then by name" {
  found = sample([morning], "", "Math,60,di cy bo ann", "cy,25;di,50")
  expect found.exams[0].students.map(id => found.students[id].name) == ["di", "cy", "ann", "bo"]
}

test "an exam with no students is set aside" {
  found = sample([morning], "", "Latin,60,;Math,60,ann")
  expect found.empty_exams == ["Latin"] and found.exams.map(exam => exam.name) == ["Math"]
}

test "mistakes in the periods" {
  (row, message) = each(
    ("2027-02-30,9:00,10:00", `date must be like 2027-05-10, not "2027-02-30"`),
    ("2027-05-10,9am,10:00", `start must be like 9:00 or 14:30, not "9am"`),
    ("2027-05-10,9:00,10:00:30", `end must be like 9:00 or 14:30, not "10:00:30"`),
    ("2027-05-10,9:00,9:00", "the period must end after it starts"),
    ("2027-05-10,9:00,13:01", "the period overlaps one that is listed above it"),
  )
  expect complaint(files([afternoon, row], "", "")) == "periods.csv:3: {message}"
}

test "names that are repeated or unknown" {
  expect complaint(files([], "A,5,N;a,6,S", "")) == "rooms.csv:3: room a is listed twice"
  expect complaint(files([], "", "Art,60,;Art,90,")) == "exams.csv:3: exam Art is listed twice"
  expect complaint(Files { ..files([], "", ""), enrollments: "student,exam\nann,Art" })
    == "enrollments.csv:2: exam Art isn't in exams.csv"
  expect complaint(files([], "", "Art,60,ann", "anne,25"))
    == "extra_time.csv:2: student anne isn't in enrollments.csv"
  expect complaint(files([], "", "Art,60,ann", "ann,25;ann,50"))
    == "extra_time.csv:3: student ann is listed twice"
}

test "pins name their exams and periods however they're typed, and may name an empty exam" {
  given = sample([tuesday, morning], "", "Latin,60,;Math,60,ann;Art,60,bo;Law,60,cy")
  pins =
    with_pins(given, " ART ,2027-05-11,09:00:00;,,;latin,2027-05-10,9:00;Math,2027-05-10,9:00").pins
  expect pins == Map.of_pairs([(ExamId(0), PeriodId(0)), (ExamId(1), PeriodId(1))])
}

test "mistakes in the pins" {
  (row, message) = each(
    ("Law,2027-05-10,9:00", "exam Law isn't in exams.csv"),
    ("Art,2027-05-10,9:01", "period 2027-05-10 9:01 isn't in periods.csv"),
    ("Greek,2027-05-11,9:00", "period 2027-05-11 9:00 isn't in periods.csv"),
    ("math,2027-05-10,9:00", "exam math is pinned twice"),
    ("Latin,2027-05-10,13:00", "exam Latin is pinned twice"),
    ("Art,10 May,9:00", `date must be like 2027-05-10, not "10 May"`),
    ("Art,2027-05-10", "a row has a different number of cells than the header"),
  )
  given = sample([morning, afternoon], "", "Latin,60,;Greek,60,;Math,60,ann;Art,60,bo")
  expect with_pins(given, "Math,2027-05-10,9:00;Latin,2027-05-10,9:00;{row}") fails sheet.Mistake {
    file: "pins.csv",
    line: 4,
    message,
  }
}

test "loans name their rooms and periods however they're typed, and a repeated one counts once" {
  given = sample([tuesday, morning], "Hall,9,N;Old Gym,9,S", "")
  rows = " old  GYM ,2027-05-10,09:00:00;,,;Hall,2027-05-11,9:00;Old Gym,2027-05-10,9:00"
  expect with_loans(given, rows).loans.map(loan => (Int(loan.room), Int(loan.period)))
    == [(1, 0), (0, 1)]
}

test "mistakes in the loans" {
  (row, message) = each(
    ("Chapel,2027-05-10,9:00", "room Chapel isn't in rooms.csv"),
    ("Hall,2027-05-10,10:00", "period 2027-05-10 10:00 isn't in periods.csv"),
    ("Hall,2027-05-11,9:00", "period 2027-05-11 9:00 isn't in periods.csv"),
    (",2027-05-10,9:00", "room is blank"),
    ("Hall,2027-05-10,9am", `start must be like 9:00 or 14:30, not "9am"`),
    ("Hall,2027-05-10", "a row has a different number of cells than the header"),
    (`";",2027-05-10,9:00`, "a cell runs over more than one line, so check its quote marks"),
  )
  expect with_loans(
    sample([morning], "Hall,9,N", ""),
    "Hall,2027-05-10,9:00;{row}",
  ) fails sheet.Mistake { file: "lent.csv", line: 3, message }
}

test "a kept paper's end is ignored, and its start may be spelled in any way" {
  text = "Room,End,Start,Date,Exam,Student\nHall,?,9:00,2027-05-10,Law,Ada\n\nGym,,09:00:00,2027-05-10,LAW,Bea"
  found = read_kept("kept.csv", text)
  expect found.papers.map((key, paper) => "{key.0} {key.1} {paper.place.room.text}")
    == ["ada law Hall", "bea law Gym"]
  expect found.starts.size == 1
}

test "mistakes in the kept papers" {
  (row, message) = each(
    ("ADA,law,2027-05-10,9:00,Hall", "exam law is listed twice for student ADA"),
    ("Bea,law,2027-05-11,9:00,Hall", "exam law has another start above"),
    ("Bea,Law,2027-05-10,9:01,Hall", "exam Law has another start above"),
    ("Bea,Law,2027-05-10,9am,Hall", `start must be like 9:00 or 14:30, not "9am"`),
    ("Bea,Law,2027-05-10,9:00,", "room is blank"),
    (
      `Bea,Law,2027-05-10,9:00,";Cy,Law,2027-05-10,9:00,"`,
      "a cell runs over more than one line, so check its quote marks",
    ),
  )
  expect published("Ada,Law,2027-05-10,9:00,Hall;{row}") fails sheet.Mistake {
    file: "kept.csv",
    line: 3,
    message,
  }
}

// The claims start from the rows that were read. This covers the way there from the files' text.
type Person = ann | bo | cy | math  // A student may have the same name as an exam.

table Course | minutes: Int {
  math       | 60
  art        | 90
  law        | 120
}

type Spelling = plain | capitals | padded | quoted
data Row { person: Person, course: Course, spelling: Spelling }

fn Spelling.apply(self, name: Str) -> Text {
  match self {
    :plain => name
    :capitals => name.upper_ascii()
    :padded => " {name} "
    :quoted => "\"{name}\""
  }
}

test "every enrollment and grant reaches the right student and exam" (
  rows: List<Row>,
  percents: [u8?; 4],
  spelling: Spelling,
) {
  people = Person.all.filter(person => rows.any(row => row.person == person))
  var given = files([], "", Course.all.map(course => "{course.name},{course.minutes},").join(";"))
  given.enrollments = "Exam,Year,Student\n"
  for row in rows {
    given.enrollments.add(
      "{row.spelling.apply(row.course.name)},2,{row.spelling.apply(row.person.name)}\n"
    )
  }

  given.extra_time = "Percent,Student\n"
  for person in people {
    if percents[Int(person)] is some(percent) {
      given.extra_time.add("{percent},{spelling.apply(person.name)}\n,\n")
    }
  }

  found = parse(given, break_minutes: 0)
  papers = found.exams.flat_map(exam => exam.students.map(id => {
    student = found.students[id]
    "{student.name.lower_ascii()} +{student.extra_percent} {exam.name} {exam.minutes}"
  }))

  expected = Set.of(rows.map(row => {
    "{row.person.name} +{percents[Int(row.person)] else 0} {row.course.name} {row.course.minutes}"
  }))

  expect papers.sorted() == expected.keys().sorted() and found.students.size == people.size
  untaken = Course.all.filter(course => not rows.any(row => row.course == course))
  expect found.empty_exams.join(" ") == untaken.map(course => course.name).join(" ")
}

// Unicode counts the modifiers and the filler as letters, though they aren't read as any.
table Sign       | spelled: Str | is_letter_or_digit: Bool {
  quote          | `"`          | false
  curly_quote    | "”"          | false
  low_quote      | "„"          | false
  apostrophe     | "'"          | false
  comma          | ","          | false
  dash           | "—"          | false
  arrow          | "↑"          | false
  ditto          | "\u{3003}"   | false
  modifier_prime | "\u{2ba}"    | false
  modifier_quote | "\u{2ee}"    | false
  repeat_mark    | "々"         | false
  accented_dot   | ".\u{301}"   | false
  filled_dot     | ".\u{3164}"  | false
  latin          | "q"          | true
  cyrillic       | "Ж"          | true
  han            | "李"         | true
  digit          | "7"          | true
  arabic_digit   | "\u{663}"    | true
  roman_numeral  | "Ⅳ"          | true
  circled_digit  | "②"          | true
}

// Each cell of any file that holds a name. `?` stands for it in the file's second row.
table NameCell  | file: Str         | row: Str {
  room          | "rooms.csv"       | "?,5,North"
  site          | "rooms.csv"       | "Gym,5,?"
  exam          | "exams.csv"       | "?,60,"
  student       | "enrollments.csv" | "?,Law"
  enrolled_exam | "enrollments.csv" | "Ada,?"
  granted       | "extra_time.csv"  | "?,25"
  pinned_exam   | "pins.csv"        | "?,2027-05-10,9:00"
  lent_room     | "lent.csv"        | "?,2027-05-10,9:00"
  kept_student  | "kept.csv"        | "?,Law,2027-05-10,9:00,Hall"
  kept_exam     | "kept.csv"        | "Ada,?,2027-05-10,9:00,Hall"
  kept_room     | "kept.csv"        | "Bea,Law,2027-05-10,9:00,?"
}

fn read_with(cell: NameCell, name: Str) {
  row = cell.row.replace("?", "\"{name.replace(`"`, `""`)}\"")
  var given = files([morning], "Hall,9,North", "Law,60,Ada", "Ada,25")
  match cell {
    :room | :site => given.rooms.add("\n{row}")
    :exam => given.exams.add("\n{row}")
    :student | :enrolled_exam => given.enrollments.add(row)
    :granted => given.extra_time.add("\n{row}")
    :pinned_exam => _ = with_pins(parse(given, 0), "Law,2027-05-10,9:00;{row}")
    :lent_room => _ = with_loans(parse(given, 0), "Hall,2027-05-10,9:00;{row}")
    :kept_student | :kept_exam | :kept_room => _ = published("Ada,Law,2027-05-10,9:00,Hall;{row}")
  }

  _ = parse(given, 0)
}

test "in any file, a name is refused as a mere mark just if it has no letter or digit" (
  first: Sign,
  second: Sign?,
) {
  cell = each(NameCell.all)
  is_name = first.is_letter_or_digit or second?.is_letter_or_digit == true
  read_with(cell, "{first.spelled}{second?.spelled else ""}") catch e {
    expect (e.file, e.line) == (cell.file, 3)
    expect e.message.contains(if is_name { " isn't in " } else { " with a letter or digit" })
    return
  }

  expect is_name
}
