fn read_rooms(text: Str) -> List<Text> {
  var sheet = Sheet.open("rooms.csv", text, ["room", "seats"]), rooms = List<Text>()
  while sheet.next_row() {
    rooms.push("{sheet.name("room").key}={sheet.number("seats", 1)}")
  }

  rooms
}

fn complaint(text: Str) -> Text {
  _ = read_rooms(text) catch e { return "{e.line}: {e.message}" }
  "no complaint"
}

test "reads a file as a spreadsheet saves it" {
  text = "\u{feff}Seats, Room ,Notes\r\n 30 ,\"Hall, North\",cold\r\n,,\r\n\r\n5, GYM ,\r\n"
  expect read_rooms(text) == ["hall, north=30", "gym=5"]
}

test "a mistake names its line" {
  expect complaint("") == `1: there is no column headed "room"`
  expect complaint("room,size\n") == `1: there is no column headed "seats"`
  expect complaint("room,seats,Seats\nA,1,2") == "1: two columns have the same name"
  expect complaint("room,seats\nA,1\n\n ,2") == "4: room is blank"
  expect complaint("room,seats\n\"A,1") == "2: a quote isn't closed"
}

test "a name can't disturb the terminal or start a line" {
  control = each("\u{1b}", "\n", "\t")
  expect complaint("room,seats\n\"A{control}B\",1") == "2: room has a control character in it"
}

test "a number has to be whole and in range" {
  seats = each("", "0", "-3", "2.5", "many", "1000000001", "99999999999999999999")
  expect complaint("room,seats\nA,{seats}")
    == "2: seats must be a whole number from 1 to 1,000,000,000, not \"{seats}\""
}
