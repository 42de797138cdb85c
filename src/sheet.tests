fn read_rooms(text: Str) -> List<Text> {
  var sheet = Sheet.open("rooms.csv", text, ["room", "seats"]), rooms = List<Text>()
  while sheet.next_row() {
    rooms.push("{sheet.name("room").key}={sheet.number("seats", 1)}")
  }

  rooms
}

fn complaint(text: Str) -> Text {
  _ = read_rooms(text) catch e { return "{e.line}: {e.message}" }
  "no complaint"
}

test "reads a file as a spreadsheet saves it" {
  text = "\u{feff}Seats, Room ,Notes\r\n 30 ,\"Hall, North\",cold\r\n,,\r\n\r\n5, GYM ,\r\n"
  expect read_rooms(text) == ["hall, north=30", "gym=5"]
}

test "what isn't read doesn't get a file refused" {
  text = each(
    "room,name,seats,name\nA,x,1,y",
    "room,seats\n \nA,1",
    ",\nroom,seats\nA,1",
    "room\u{a0},seats\nA,1",
  )
  expect complaint(text) == "no complaint" and read_rooms(text) == ["a=1"]
}

test "a mistake names its line" {
  expect complaint("") == `1: there is no column headed "room"`
  expect complaint("room,size\n") == `1: there is no column headed "seats"`
  expect complaint("room,seats,Seats\nA,1,2") == "1: two columns have the same name"
  expect complaint("room,seats\nA,1\n\n ,2") == "4: room is blank"
  expect complaint("room,seats\n\"A,1") == "2: a quote isn't closed"
}

test "a name can't disturb the terminal or start a line" {
  control = each("\u{1b}", "\t", "\u{200e}", "\u{2028}")
  expect complaint("room,seats\n\"A{control}B\",1") == "2: room has a control character in it"
  expect complaint("room,seats\n\"A\nB\",1") == "2: {runs_over}"
}

test "a number has to be whole and in range" {
  seats = each("", "0", "-3", "2.5", "many", "1000000001", "99999999999999999999")
  expect complaint("room,seats\nA,{seats}")
    == "2: seats must be a whole number from 1 to 1,000,000,000, not \"{seats}\""
}

table Gap     | spelled: Str {
  space       | " "
  two_spaces  | "  "
  no_break    | "\u{a0}"
  narrow      | "\u{202f}"
  ideographic | "\u{3000}"
}

table Unseen      | spelled: Str {
  nothing         | ""
  zero_width      | "\u{200b}"
  joiner          | "\u{2060}"
  soft_hyphen     | "\u{ad}"
  byte_order_mark | "\u{feff}"
}

// `reads_as` is the same for letters that only differ in their case or their encoding.
table Letter | spelled: Str | reads_as: Int {
  small      | "e"          | 0
  capital    | "E"          | 0
  accented   | "\u{e9}"     | 1
  combined   | "e\u{301}"   | 1
  digit      | "0"          | 2
}

data Stroke { gap: Gap?, unseen: Unseen, letter: Letter }

fn typed(strokes: [Stroke]) -> Text {
  strokes.map(one => "{one.gap?.spelled else ""}{one.unseen.spelled}{one.letter.spelled}").join("")
}

test "two names match just if they read the same" (a: [Stroke; 2], b: [Stroke; 2], end: Unseen) {
  read_the_same = a[0].letter.reads_as == b[0].letter.reads_as
    and a[1].letter.reads_as == b[1].letter.reads_as
    and (a[1].gap is none) == (b[1].gap is none)
  rooms = read_rooms("room,seats\n{typed(a)},1\n{typed(b)} {end.spelled},1")
  expect (rooms[0] == rooms[1]) == read_the_same
}

test "every letter matches its capital and its small form, however it's encoded" {
  for code in 0..0x20000 {
    char = Char.of(u32(code)) else continue
    if not unicode.is_upper(char) and not unicode.is_lower(char) { continue }
    letter = "{char}"
    for other in [unicode.upper(letter), unicode.lower(letter), unicode.nfd(letter)] {
      expect (letter, key_of(other)) == (letter, key_of(letter))
    }
  }
}

// The spellings in each group are one letter or mark, and no two groups are.
const look_alikes = [
  "i I \u{131} \u{130} I\u{307} i\u{307}",
  "\u{ed} \u{cd} i\u{301} \u{131}\u{301} \u{130}\u{301}",
  "\u{1ecb} \u{131}\u{323} \u{130}\u{323}",
  "\u{ef} \u{cf}",
  "\u{456} \u{406}",
  "l L",
  "1",
  "z Z",
  "\u{17c} Z\u{307}",
  "' \u{2018} \u{2019}",
  "\u{2bc}",
  "\u{b4}",
  "`",
]

test "look-alikes match just if they're the same letter or mark, wherever they stand" {
  pattern = each("?Neil", "O?Neil", "Ali?", "Mi?i ?")
  for a, group in look_alikes {
    for b, other_group in look_alikes {
      for one in group.words() {
        for other in other_group.words() {
          is_match = key_of(pattern.replace("?", one)) == key_of(pattern.replace("?", other))
          expect (one, other, is_match) == (one, other, a == b)
        }
      }
    }
  }
}

test "a name with nothing to see is blank" (gap: Gap, unseen: Unseen) {
  expect complaint("room,seats\n{gap.spelled}{unseen.spelled},1") == "2: room is blank"
}

data BlankRow { cells: List<Gap?> }

fn BlankRow.line(self) -> Text { @cells.map(gap => gap?.spelled else "").join(",") + "\n" }

test "other columns and blank rows make no difference" (
  others: [List<Letter>; 2],
  blanks: [BlankRow?; 3],
  padding: Gap,
) {
  before = others[0].map(letter => "{letter.spelled},").join("")
  after = others[1].map(letter => ",{letter.spelled}").join("")
  var text = ""
  for at, row in ["Seats,Room", "1,A", "2,B"] {
    if blanks[at] is some(blank) { text.add(blank.line()) }
    text.add("{before}{row}{padding.spelled}{after}\n")
  }

  expect complaint(text) == "no complaint" and read_rooms(text) == ["a=1", "b=2"]
}

test "a row with a cell too many or too few is refused, since its cells may have shifted" {
  row = each("Hall,2,30,cold", "Hall,30")
  expect complaint("room,seats,notes\n{row}")
    == "2: a row has a different number of cells than the header"
}

const runs_over = "a cell runs over more than one line, so check its quote marks"

// What someone might type in a column that isn't read.
table Note  | spelled: Str   | ends_on_its_line: Bool {
  empty     | ""             | true
  plain     | "cold"         | true
  comma     | `"cold, dark"` | true
  one_quote | `""""`         | true
  ditto     | `"`            | false
  two_lines | "\"a\nb\""     | false
  old_mac   | "\"a\rb\""     | false
  just_ends | "\"\r\n\""     | false
}

data TypedRow { note: Note, has_room: Bool, follows_blank_line: Bool }

test "every typed row is read, or the file is refused at the first that doesn't end on its line" (
  heading: Note,
  rows: [TypedRow; 4],
  is_note_first: Bool,
  is_windows: Bool,
) {
  var lines: List<(Text, Note)> = [("room,seats", heading)], rooms = List<Text>()
  for at, row in rows {
    if row.follows_blank_line { lines.push((",", :empty)) }
    if row.has_room { rooms.push("{at}=1") } else if row.note.ends_on_its_line { continue }
    lines.push((if row.has_room { "{at},1" } else { "," }, row.note))
  }

  spelled = lines.map(((cells, note)) => {
    if is_note_first { "{note.spelled},{cells}" } else { "{cells},{note.spelled}" }
  })

  text = spelled.join(if is_windows { "\r\n" } else { "\n" }) + "\n"
  faulty = lines.find_where(((_, note)) => not note.ends_on_its_line) else {
    expect complaint(text) == "no complaint" and read_rooms(text) == rooms
    return
  }

  is_never_closed = spelled[faulty..].join("\n").replace(`""`, "").count(`"`) == 1
  message = if is_never_closed { "a quote isn't closed" } else { runs_over }
  expect complaint(text) == "{faulty + 1}: {message}"
}
