import ./helpers { Sample, header, panel }

fn refusal(contents: [u8]) -> Text {
  _ = parse(contents) catch e { return e.message() }
  "accepted"
}

test "the modules that are written are read back in order" (first: Sample, rest: List<Sample>) {
  modules = ([first] + rest).map(sample => sample.module())
  expect parse(helpers.file_of(modules)).modules == modules
}

test "every value in range is read exactly, however large or small" (module: Module) {
  expect parse(helpers.file_of([module])).modules == [module]
}

test "columns come in any order, as a spreadsheet saves them" {
  file = parse(
    "\u{feff}Bypass_Drop, shunt_resistance,series_resistance,voltage_scale,saturation_current,"
      + "light_current,name\r\n\r\n0.5, 400 ,0.3,1.5,1E-10,9,\"roof, east\"\r\n"
  )
  expect file.modules == [panel(9.0)]
  expect file.names == ["roof, east"]
}

test "a line with only spaces is blank" {
  blank = each(" ", "\t", "  \r")
  row = "9,1e-10,1.5,0.3,400,0.5"
  expect parse("{blank}\n{header}\n{row}\n{blank}\n{row}\n  ").modules == [panel(9.0), panel(9.0)]
  expect parse("\u{feff}{blank}\n{header}\n{row}").modules == [panel(9.0)]
  expect refusal("{header}\n{blank}\n-{row}") == "line 3: light_current can't be negative"
}

test "spaces around a quoted cell are ignored" {
  file = parse("name,{header}\n \"roof, east\" , \"9\",1e-10,1.5,0.3,400,0.5\n west ,9,1,1,1,1,1")
  expect file.names == ["roof, east", "west"] and file.modules[0] == panel(9.0)
}

test "no-break spaces around a cell are ignored, as when it's pasted from a web page" {
  space = each("\u{a0}", "\u{202f}", "\u{3000}")
  file = parse("name,{header}{space}\n{space}west,9{space},1e-10,1.5,0.3,{space}400,0.5\n{space}")
  expect file.names == ["west"] and file.modules == [panel(9.0)]
}

test "a value that's out of range is refused, with its line" {
  start = "{header}\n9,1e-10,1.5,0.3,400,0.5\n\n"
  expect refusal("{start}-1,1e-10,1.5,0.3,400,0.5") == "line 4: light_current can't be negative"
  expect refusal("{start}9,0,1.5,0.3,400,0.5") == "line 4: saturation_current must be above 0"
  expect refusal("{start}9,1e-10,0,0.3,400,0.5") == "line 4: voltage_scale must be above 0"
  expect refusal("{start}9,1e-10,1.5,-1,400,0.5") == "line 4: series_resistance can't be negative"
  expect refusal("{start}9,1e-10,1.5,0.3,0,0.5") == "line 4: shunt_resistance must be above 0"
  expect refusal("{start}9,1e-10,1.5,0.3,400,-0.5") == "line 4: bypass_drop can't be negative"
  expect refusal("{start}0,1e-10,1.5,0,400,0") == "accepted"
}

test "a value has to be a finite number" {
  cell = each("", "9 A", "nan", "inf", "1e999")
  expect refusal("{header}\n{cell},1e-10,1.5,0.3,400,0.5")
    == "line 2: light_current must be a finite number, not \"{cell}\""
}

test "the header has to name each column once, and no others" {
  expect refusal("light_current\n9") == "line 1: the column saturation_current is missing"
  expect refusal("\n\nlight_current\n9") == "line 3: the column saturation_current is missing"
  expect refusal("{header},count\n").starts_with("line 1: \"count\" isn't a column; they are name,")
  expect parse("{header},Bypass_drop\n") fails InvalidFile {
    line: 1,
    mistake: :bad_csv(:duplicate_column),
  }
}

test "a row has to have a cell for each column" {
  expect parse(
    "{header}\n{each("9,1e-10,1.5,0.3,400", "9,1e-10,1.5,0,3,400,0.5")}"
  ) fails InvalidFile { line: 2, mistake: :bad_csv(:wrong_cell_count) }
}

test "a file needs a module" {
  expect refusal(each("", "\n", header)) == "the file has no modules"
}

test "bytes that aren't UTF-8 are a mistake on their line, unless an earlier line has one" {
  row = "9,1e-10,1.5,0.3,400,0.5\n"
  expect refusal([0xff, 0xfe, 'n', 0]) == "line 1: it isn't UTF-8 text"
  expect refusal(concat(["{header}\n{row}\n", [0xa0], "{row}-{row}"]))
    == "line 4: it isn't UTF-8 text"
  expect refusal(concat(["{header}\n-{row}", [0xa0], row]))
    == "line 2: light_current can't be negative"
}

test "stray quotes can't hide a row inside a name" {
  row = "9,1e-10,1.5,0.3,400,0.5"
  message = "line 2: a quote isn't closed before the line ends"
  expect refusal("name,{header}\n\",{row}\n\",{row}\n") == message
  expect refusal("{header},name\n{row},\"north\n{row},south\"\n") == message
}

test "stray quotes can't hide a row that's short, or that ends in a lone CR" {
  row = "9,1e-10,1.5,0.3,400,0.5"
  contents = each(
    "name,{header}\n\",2,1e-10,1.5,0.3,400\n\",{row}\n",
    "{header},name\n{row},\"\n2,\"\n",
    "name,{header}\n\",{row}\r\",{row}\n",
  )
  expect refusal(contents).starts_with("line 2: ")
}

test "a quote that isn't closed is a mistake on its own line, and not at the next quote" {
  row = "9,1e-10,1.5,0.3,400,0.5"
  expect refusal("name,{header}\n\"north,{row}\neast,{row}\n\"south\",{row}\n")
    .starts_with("line 2: ")
}

test "a name can have many commas, but no line break" {
  row = "9,1e-10,1.5,0.3,400,0.5"
  expect parse("name,{header}\n\"1,2,3,4,5,6,7\",{row}").names == ["1,2,3,4,5,6,7"]
  expect refusal("name,{header}\n\"roof,\neast\",{row}")
    == "line 2: a quote isn't closed before the line ends"
}

table BadCell | text: Str {
  empty       | ""
  negative    | "-1"
  unit        | "9 A"
  infinite    | "inf"
  two_cells   | "0,5"
  quote       | "9\""
}

data DamagedRow { sample: Sample, has_blank_line_above: Bool, bad_cell: BadCell?, bad_column: u8 }

test "the first bad cell is refused with its line, in any row and column" (rows: List<DamagedRow>) {
  var text = "{header}\n", first_bad_line: Int? = none
  for row in rows {
    if row.has_blank_line_above { text.add("\n") }
    good_line = helpers.file_of([row.sample.module()]).trim_prefix("{header}\n").trim().text()
    var cells = good_line.split(',').map(cell => "{cell}")
    if row.bad_cell is some(bad) {
      cells[Int(row.bad_column) % cells.size] = bad.text
      first_bad_line = first_bad_line else (text.count("\n") + 1)
    }

    text.add("{cells.join(",")}\n")
  }

  if first_bad_line is some(line) { expect refusal(text).starts_with("line {line}: ") }
}

table Label | text: Str {
  plain     | "north"
  quoted    | "\"roof, east\""
  ditto     | "\""
  opening   | "\"north"
  closing   | "south\""
}

type ValueCount = Int where 0 <= it <= 7

// A row as someone might type it. It has a value for each column, unless `value_count` is given.
data TypedRow { label: Label, value_count: ValueCount? }

fn TypedRow.line(self, is_name_first: Bool) -> Text {
  values: List<Text> = List.filled(@value_count else 6, "1")
  name: List<Text> = [@label.text]
  (if is_name_first { name + values } else { values + name }).join(",")
}

fn file_with(rows: [TypedRow], is_name_first: Bool, ending: Str = "\n") -> Text {
  headings = if is_name_first { "name,{header}" } else { "{header},name" }
  "{headings}\n{rows.map(row => row.line(is_name_first)).join(ending)}\n"
}

test "a file that's accepted has a module for each row that was typed" (rows: [TypedRow; 2]) {
  contents = file_with(rows, each(true, false), each("\n", "\r\n", "\r"))
  file = parse(contents) catch _ { return }
  expect file.modules.size == rows.size
}

test "a file is refused at the first row that's refused by itself" (rows: [TypedRow; 3]) {
  is_name_first = each(true, false)
  outcome = refusal(file_with(rows, is_name_first))
  match rows.find_where(row => refusal(file_with([row], is_name_first)) != "accepted") {
    some(index) => expect outcome.starts_with("line {index + 2}: ")
    none => expect outcome == "accepted"
  }
}

test "a short line of quotes, commas and invisible characters is blank or refused" {
  var line = ""
  for _ in 0..4 {
    line.add(each("", "\"", ",", " ", "\r", "\u{0}", "\u{feff}"))
  }

  outcome = refusal("{header}\n{line}\n9,1e-10,1.5,0.3,400,0.5")
  is_blank = line.is_blank() and not line.trim_suffix("\r").has('\r')
  expect if is_blank { outcome == "accepted" } else { outcome.starts_with("line 2: ") }
}

test "a row is counted or refused, whatever its first cell starts with" {
  var start = ""
  for _ in 0..3 { start.add(each("", "#", " ", "\"", ",", "2", "\u{a0}")) }

  row = "9,1e-10,1.5,0.3,400,0.5"
  contents = each("name,{header}\nsun,{row}\n{start},{row}", "{header}\n{row}\n{start}{row}")
  file = parse(contents) catch e {
    expect e.line == 3
    return
  }

  expect file.modules.size == 2
}

test "a note is passed over, wherever it stands" {
  row = "sun,9,1e-10,1.5,0.3,400,0.5"
  note = each("", " ", "\t", " \t ") + "#" + each("", "#", " 3 pm, 25 °C", "\"open", ",,,,,,")
  lines: List<Text> = [note, "name,{header}", note, row, note, note, row, note]
  file = parse(each("", "\u{feff}") + lines.join(each("\n", "\r\n")))
  expect file.names == ["sun", "sun"] and file.modules == [panel(9.0), panel(9.0)]
}

test "a # line with six pieces that aren't blank is refused, but only below the header" {
  filled = each("9", "\"a")
  blank = each("", " \u{a0}")
  var line = "#", pieces = 1
  for _ in 0..7 {
    is_filled = each(true, false)
    line.add(",{if is_filled { filled } else { blank }}")
    if is_filled { pieces += 1 }
  }

  contents = "{line}\n{header}\n9,1e-10,1.5,0.3,400,0.5\n{line}"
  if pieces >= 6 {
    expect parse(contents) fails InvalidFile { line: 4, mistake: :row_or_note }
  } else {
    expect parse(contents).modules == [panel(9.0)]
  }
}

test "any spaces and byte-order marks before a # act as plain spaces, on any line" {
  spaces = (
    "\t\u{a0}\u{1680}\u{2000}\u{2003}\u{2007}\u{200a}\u{200b}\u{202f}\u{205f}\u{2060}"
      + "\u{3000}\u{feff}"
  ).char_list()
  indentation = each("", " ", "\u{feff}") + "{spaces[each(0..spaces.size)]}"
  row = "sun,9,1e-10,1.5,0.3,400,0.5"
  note = each("# West roof", "#{row}")
  at = each(0..3)

  var plain: List<Text> = ["name,{header}", row]
  var indented = copy plain
  plain.insert(at, " {note}")
  indented.insert(at, "{indentation}{note}")
  expect refusal(indented.join("\n")) == refusal(plain.join("\n"))
  file = parse(indented.join("\n")) catch _ { return }
  expect file.names == ["sun"]
}

test "a # is ordinary text after anything that isn't blank" {
  row = "9,1e-10,1.5,0.3,400,0.5"
  expect parse("name,{header}\nroof #1,{row}\n\"#2\",{row}\n\"\u{a0}#3\",{row}").names
    == ["roof #1", "#2", "#3"]
  expect parse("{header},name\n{row},#1").names == ["#1"]
  expect refusal("{header}\n{row} # shaded")
    == "line 2: bypass_drop must be a finite number, not \"0.5 # shaded\""
}

test "a note can't hide a row behind a lone CR" {
  row = "9,1e-10,1.5,0.3,400,0.5"
  expect refusal("{header}\n{row}\n# oak\r{row}\n") == "line 3: a CR isn't followed by an LF"
  expect refusal("# roof\r{header}\r{row}\r") == "line 1: a CR isn't followed by an LF"
}

test "a stray break is refused anywhere in the header, a note, a row or a blank line" {
  var lines: List<Text> = ["# roof", " ", "name,{header}", "\"a b\",9,1,1,1,1,1", "# oak", " "]
  index = each(0..lines.size)
  stray = each(Ending.all)
  if stray is :lf | :cr_lf { return }

  lines[index].insert(each(0..=lines[index].size), stray.text)
  expect parse(lines.join("\r\n")) fails InvalidFile { mistake: :stray_break(_), .. }
  expect refusal(lines.join("\r\n")).starts_with("line {index + 1}: ")
}

test "a note has to be UTF-8, and counts in the line of bytes that aren't" {
  row = "9,1e-10,1.5,0.3,400,0.5"
  expect refusal(concat(["# roof\n# 25 ", [0xb0], "C", each("", "\n{header}\n{row}")]))
    == "line 2: it isn't UTF-8 text"
  expect refusal(concat(["# roof\n{header}\n# oak\n", [0xa0], row]))
    == "line 4: it isn't UTF-8 text"
}

data Note { is_indented: Bool, words: Text }

// It's one line, and has at most five pieces, so it can't be a row.
fn Note.line(self) -> Text {
  var words = copy @words
  for ending in Ending.all { words = words.replace(ending.text, "") }
  "{if @is_indented { " \t" } else { "" }}#{words.split(',').list().first_items(5).join(",")}\n"
}

table FileLine | text: Str {
  headings     | "name,{header}"
  sun          | "sun,9,1e-10,1.5,0.3,400,0.5"
  tree         | "tree #2,7.5,1e-10,1.5,0.3,480,0.5"
  blank        | ""
  negative     | "tree,-7.5,1e-10,1.5,0.3,480,0.5"
}

test "notes change nothing but the line of a mistake" (notes: [List<Note>; 4]) {
  lines = [each(FileLine.headings, :sun), each(FileLine.all), each(FileLine.all)]
  var plain = "", noted = "", line_numbers = List<Int>()
  for index, notes_above in notes {
    for note in notes_above { noted.add(note.line()) }
    if lines.get(index) is some(line) {
      plain.add("{line.text}\n")
      noted.add("{line.text}\n")
      line_numbers.push(noted.count("\n"))
    }
  }

  file = parse(plain) catch e {
    moved = InvalidFile { ..e, line: line_numbers[e.line - 1] }
    expect refusal(noted) == moved.message()
    return
  }

  expect parse(noted) == file
}

// All that an editor may show as the end of a line.
table Ending   | text: Str {
  lf           | "\n"
  cr_lf        | "\r\n"
  cr           | "\r"
  vertical_tab | "\u{b}"
  form_feed    | "\u{c}"
  next_line    | "\u{85}"
  line         | "\u{2028}"
  paragraph    | "\u{2029}"
}

type ShownLine = row | note | blank | negative | latin_1

fn ShownLine.bytes(self) -> List<u8> {
  match self {
    :row => copy FileLine.sun.text.bytes
    :note => copy "# oak".bytes
    :blank => copy " ".bytes
    :negative => copy FileLine.negative.text.bytes
    :latin_1 => concat(["# 25 ", [0xb0], "C"])
  }
}

test "a file has the rows that an editor shows, or is refused at its first wrong line" {
  var contents = concat(["name,{header}\n{FileLine.sun.text}\n"])
  var rows = 1, first_wrong_line: Int? = none
  for number in 3..=4 {
    line = each(ShownLine.all)
    ending = each(Ending.all)
    contents.extend(concat([line.bytes(), ending.text]))
    if line is :row { rows += 1 }
    if line is :negative | :latin_1 or ending is not :lf | :cr_lf {
      first_wrong_line = first_wrong_line else number
    }
  }

  match first_wrong_line {
    some(number) => expect refusal(contents).starts_with("line {number}: ")
    none => expect parse(contents).modules.size == rows
  }
}

test "a line isn't blamed for what an editor shows on the next" {
  start = concat(["name,{header}\n", each(ShownLine.all).bytes(), each(Ending.all).text])
  message = refusal(concat([start, each(ShownLine.all).bytes()]))
  if message.starts_with("line 2: ") { expect message == refusal(start) }
}
