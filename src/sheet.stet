// Reads the cells of a CSV file by their headings, and says where any mistake is.
import csv
import unicode
import ./session { max_number }

// Two ditto marks look just like a note of several lines, and would swallow the rows between them.
const line_break_message = "a cell runs over more than one line, so check its quote marks"

pub data Mistake { file: Text, line: Int, message: Text }

// Two names stand for the same thing if they have the same key.
pub data Name { text: Text, key: Text }

// Case, the width of a gap, characters that can't be seen, the dot of an i and the curl of an
// apostrophe make no difference to a key.
pub fn key_of(text: Str) -> Text {
  visible = unicode.split_where(text, char => unicode.is_default_ignorable(char)).join("")
  key = unicode.name_key(unicode.words(visible).join(" "))
  if key.is_ascii() { return key }
  unicode.nfc(unicode.graphemes(unicode.nfd(key)).map(sign => plain_form(sign)).join(""))
}

// An i is the same with or without its dot, since Turkish pairs ı with I, and i with İ. `sign` is
// one character in lower case, followed by its accents.
fn plain_form(sign: Str) -> Text {
  dot_above = "\u{307}"
  plain = sign.replace("ı", "i").replace("‘", "'").replace("’", "'")
  if plain.starts_with("i") { plain.replace(dot_above, "") } else { plain }
}

pub type Sheet { file: Str, reader: csv.Reader, headings: List<Text> = [] }

// `columns` are the headings that the file must have, once each. It may have any others.
pub fn Sheet.open(file: Str, text: Str, columns: [Str]) -> Sheet {
  var sheet = Sheet { file, reader: csv.reader(text, ',') }
  if sheet.next_filled_row() { sheet.headings = sheet.reader.row.map(cell => key_of(cell)) }
  for column in columns {
    match sheet.headings.count(heading => heading == column) {
      0 => fail sheet.mistake("there is no column headed \"{column}\"")
      1 => {}
      else => fail sheet.mistake("two columns have the same name")
    }
  }

  sheet
}

// Moves to the next row that isn't blank, or returns false if there is none.
pub fn Sheet.next_row(edit self) -> Bool {
  if not @next_filled_row() { return false }
  if @reader.row.size != @headings.size {
    fail @mistake("a row has a different number of cells than the header")
  }

  true
}

fn Sheet.next_filled_row(edit self) -> Bool {
  loop {
    has_row = @reader.next() catch e {
      // Only a cell with a line break takes a row past the line that it starts on.
      fail @mistake(if e.line > @reader.line { line_break_message } else { "{e.kind.message()}" })
    }

    if not has_row { return false }
    if @reader.row.any(cell => cell.has('\n') or cell.has('\r')) {
      fail @mistake(line_break_message)
    }

    if @reader.row.any(cell => not cell.is_blank()) { return true }
  }
}

pub fn Sheet.mistake(self, message: Str) -> Mistake {
  Mistake { file: @file, line: @reader.line, message }
}

pub fn Sheet.bad_cell(self, column: Str, expected: Str) -> Mistake {
  @mistake("{column} must be {expected}, not \"{@cell(column)}\"")
}

pub fn Sheet.cell(self, column: Str) -> Text {
  at = @headings.find_where(heading => heading == column)
    else panic("the column was listed when the sheet was opened")
  unicode.trim(@reader.row[at])
}

pub fn Sheet.name(self, column: Str) -> Name {
  text = @cell(column)
  key = key_of(text)
  if key.is_empty() { fail @mistake("{column} is blank") }
  if text.chars.any(char => char.is_unsafe_to_print()) {
    fail @mistake("{column} has a control character in it")
  }

  // A name of nothing but marks may be a ditto.
  if not key.chars.any(char => is_letter_or_digit(char)) {
    fail @bad_cell(column, "a name with a letter or digit")
  }

  Name { key, text }
}

// Modifier letters don't count, since some of them are ditto marks, or look just like one.
fn is_letter_or_digit(char: Char) -> Bool {
  unicode.category(char) is :uppercase_letter | :lowercase_letter | :titlecase_letter
    | :other_letter | :decimal_number | :letter_number | :other_number
}

pub fn Sheet.number(self, column: Str, least: Int) -> Int {
  claim if succeeds { least <= result <= max_number }

  if @cell(column).to_int() is some(number) and least <= number <= max_number { return number }
  fail @bad_cell(column, "a whole number from {least} to {max_number.with_commas()}")
}
