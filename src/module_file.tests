import ./helpers { Sample, after_light, header, named_header, panel, sun }

const panel_row = "9,{after_light}"  // `panel(9.0)`, as a row below `header`

// Returns "accepted", or else the message about the file's first mistake.
fn verdict(contents: [u8]) -> Text {
  _ = parse(contents) catch e { return e.message() }
  "accepted"
}

// A line of each kind, for the tests that build whole files.
type FileLine = headings | row | hash_in_name | note | empty | spaces | negative | latin_1

fn FileLine.bytes(self) -> List<u8> {
  text: Text = match self {
    :headings => named_header
    :row => sun
    :hash_in_name => "tree #2,7.5,1e-10,1.5,0.3,480,0.5"
    :note => "# oak"
    :empty => ""
    :spaces => " "
    :negative => "tree,-7.5,1e-10,1.5,0.3,480,0.5"
    :latin_1 => return concat(["# 25 ", [0xb0], "C"])
  }

  text.into_bytes()
}

// ---- The header, the rows and their values ----

test "the modules that are written are read back in order" (first: Sample, rest: List<Sample>) {
  modules = helpers.modules_of([first] + rest)
  expect parse(helpers.file_of(modules)).modules == modules
}

test "every value in range is read exactly, however large or small" (module: Module) {
  expect parse(helpers.file_of([module])).modules == [module]
}

test "columns come in any order, as a spreadsheet saves them" {
  file = parse(
    "\u{feff}Bypass_Drop, shunt_resistance,series_resistance,voltage_scale,saturation_current,"
      + "light_current,name\r\n\r\n0.5, 400 ,0.3,1.5,1E-10,9,\"roof, east\"\r\n"
  )
  expect file.modules == [panel(9.0)]
  expect file.names == ["roof, east"]
}

test "a line with only spaces is blank" {
  blank = each(" ", "\t", "  \r")
  expect parse("{blank}\n{header}\n{panel_row}\n{blank}\n{panel_row}\n  ").modules
    == [panel(9.0), panel(9.0)]
  expect parse("\u{feff}{blank}\n{header}\n{panel_row}").modules == [panel(9.0)]
  expect verdict("{header}\n{blank}\n-{panel_row}") == "line 3: light_current can't be negative"
}

test "spaces around a quoted cell are ignored" {
  file = parse("{named_header}\n \"roof, east\" , \"9\",{after_light}\n west ,9,1,1,1,1,1")
  expect file.names == ["roof, east", "west"] and file.modules[0] == panel(9.0)
}

test "no-break spaces around a cell are ignored, as when it's pasted from a web page" {
  space = each("\u{a0}", "\u{202f}", "\u{3000}")
  file = parse("{named_header}{space}\n{space}west,9{space},1e-10,1.5,0.3,{space}400,0.5\n{space}")
  expect file.names == ["west"] and file.modules == [panel(9.0)]
}

test "a value that's out of range is refused, with its line" {
  start = "{header}\n{panel_row}\n\n"
  expect verdict("{start}-1,{after_light}") == "line 4: light_current can't be negative"
  expect verdict("{start}9,0,1.5,0.3,400,0.5") == "line 4: saturation_current must be above 0"
  expect verdict("{start}9,1e-10,0,0.3,400,0.5") == "line 4: voltage_scale must be above 0"
  expect verdict("{start}9,1e-10,1.5,-1,400,0.5") == "line 4: series_resistance can't be negative"
  expect verdict("{start}9,1e-10,1.5,0.3,0,0.5") == "line 4: shunt_resistance must be above 0"
  expect verdict("{start}9,1e-10,1.5,0.3,400,-0.5") == "line 4: bypass_drop can't be negative"
  expect verdict("{start}0,1e-10,1.5,0,400,0") == "accepted"
}

test "a value has to be a finite number" {
  cell = each("", "9 A", "nan", "inf", "1e999")
  expect verdict("{header}\n{cell},{after_light}")
    == "line 2: light_current must be a finite number, not \"{cell}\""
}

test "the header has to name each column once, and no others" {
  expect verdict("light_current\n9") == "line 1: the column saturation_current is missing"
  expect verdict("\n\nlight_current\n9") == "line 3: the column saturation_current is missing"
  expect verdict("{header},count\n").starts_with("line 1: \"count\" isn't a column; they are name,")
  expect parse("{header},Bypass_drop\n") fails InvalidFile {
    line: 1,
    mistake: :bad_csv(:duplicate_column),
  }
}

test "a row has to have a cell for each column" {
  expect parse(
    "{header}\n{each("9,1e-10,1.5,0.3,400", "9,1e-10,1.5,0,3,400,0.5")}"
  ) fails InvalidFile { line: 2, mistake: :bad_csv(:wrong_cell_count) }
}

test "a file needs a module" {
  expect verdict(each("", "\n", header)) == "the file has no modules"
}

table BadCell | text: Str {
  empty       | ""
  negative    | "-1"
  unit        | "9 A"
  infinite    | "inf"
  two_cells   | "0,5"
  quote       | "9\""
}

data DamagedRow { sample: Sample, has_blank_line_above: Bool, bad_cell: BadCell?, bad_column: u8 }

test "the first bad cell is refused with its line, in any row and column" (rows: List<DamagedRow>) {
  var text = "{header}\n", first_bad_line: Int? = none
  for row in rows {
    if row.has_blank_line_above { text.add("\n") }
    good_line = helpers.file_of([row.sample.module()]).trim_prefix("{header}\n").trim().text()
    var cells = good_line.split(',').map(cell => "{cell}")
    if row.bad_cell is some(bad) {
      cells[Int(row.bad_column) % cells.size] = bad.text
      first_bad_line = first_bad_line else (text.count("\n") + 1)
    }

    text.add("{cells.join(",")}\n")
  }

  if first_bad_line is some(line) { expect verdict(text).starts_with("line {line}: ") }
}

// ---- Bytes that aren't UTF-8 ----

test "bytes that aren't UTF-8 are a mistake on their line, unless an earlier line has one" {
  expect verdict([0xff, 0xfe, 'n', 0]) == "line 1: it isn't UTF-8 text"
  expect verdict(concat(["{header}\n{panel_row}\n\n", [0xa0], "{panel_row}\n-{panel_row}\n"]))
    == "line 4: it isn't UTF-8 text"
  expect verdict(concat(["{header}\n-{panel_row}\n", [0xa0], "{panel_row}\n"]))
    == "line 2: light_current can't be negative"
}

test "a note has to be UTF-8, and counts in the line of bytes that aren't" {
  expect verdict(concat(["# roof\n# 25 ", [0xb0], "C", each("", "\n{header}\n{panel_row}")]))
    == "line 2: it isn't UTF-8 text"
  expect verdict(concat(["# roof\n{header}\n# oak\n", [0xa0], panel_row]))
    == "line 4: it isn't UTF-8 text"
}

// ---- Quotes ----

test "stray quotes can't hide a row inside a name" {
  message = "line 2: a quote isn't closed before the line ends"
  expect verdict("{named_header}\n\",{panel_row}\n\",{panel_row}\n") == message
  expect verdict("{header},name\n{panel_row},\"north\n{panel_row},south\"\n") == message
}

test "stray quotes can't hide a row that's short, or that ends in a lone CR" {
  contents = each(
    "{named_header}\n\",2,1e-10,1.5,0.3,400\n\",{panel_row}\n",
    "{header},name\n{panel_row},\"\n2,\"\n",
    "{named_header}\n\",{panel_row}\r\",{panel_row}\n",
  )
  expect verdict(contents).starts_with("line 2: ")
}

test "a quote that isn't closed is a mistake on its own line, and not at the next quote" {
  expect verdict("{named_header}\n\"north,{panel_row}\neast,{panel_row}\n\"south\",{panel_row}\n")
    .starts_with("line 2: ")
}

test "a name can have many commas, but no line break" {
  expect parse("{named_header}\n\"1,2,3,4,5,6,7\",{panel_row}").names == ["1,2,3,4,5,6,7"]
  expect verdict("{named_header}\n\"roof,\neast\",{panel_row}")
    == "line 2: a quote isn't closed before the line ends"
}

table Label | text: Str {
  plain     | "north"
  quoted    | "\"roof, east\""
  ditto     | "\""
  opening   | "\"north"
  closing   | "south\""
}

type ValueCount = Int where 0 <= it <= 7

// A row as someone might type it. It has a value for each column, unless `value_count` is given.
data TypedRow { label: Label, value_count: ValueCount? }

fn TypedRow.line(self, is_name_first: Bool) -> Text {
  values: List<Text> = List.filled(@value_count else 6, "1")
  name: List<Text> = [@label.text]
  (if is_name_first { name + values } else { values + name }).join(",")
}

fn file_with(rows: [TypedRow], is_name_first: Bool, ending: Str = "\n") -> Text {
  headings = if is_name_first { named_header } else { "{header},name" }
  "{headings}\n{rows.map(row => row.line(is_name_first)).join(ending)}\n"
}

test "a file that's accepted has a module for each row that was typed" (rows: [TypedRow; 2]) {
  contents = file_with(rows, each(true, false), each("\n", "\r\n", "\r"))
  file = parse(contents) catch _ { return }
  expect file.modules.size == rows.size
}

test "a file is refused at the first row that's refused by itself" (rows: [TypedRow; 3]) {
  is_name_first = each(true, false)
  outcome = verdict(file_with(rows, is_name_first))
  match rows.find_where(row => verdict(file_with([row], is_name_first)) != "accepted") {
    some(index) => expect outcome.starts_with("line {index + 2}: ")
    none => expect outcome == "accepted"
  }
}

test "a short line of quotes, commas and invisible characters is blank or refused" {
  var line = ""
  for _ in 0..4 {
    line.add(each("", "\"", ",", " ", "\r", "\u{0}", "\u{feff}"))
  }

  outcome = verdict("{header}\n{line}\n{panel_row}")
  is_blank = line.is_blank() and not line.trim_suffix("\r").has('\r')
  expect if is_blank { outcome == "accepted" } else { outcome.starts_with("line 2: ") }
}

// ---- Line breaks ----

// All that an editor may show as the end of a line.
table Ending   | text: Str {
  lf           | "\n"
  cr_lf        | "\r\n"
  cr           | "\r"
  vertical_tab | "\u{b}"
  form_feed    | "\u{c}"
  next_line    | "\u{85}"
  line         | "\u{2028}"
  paragraph    | "\u{2029}"
}

test "a note can't hide a row behind a lone CR" {
  expect verdict("{header}\n{panel_row}\n# oak\r{panel_row}\n")
    == "line 3: a CR isn't followed by an LF"
  expect verdict("# roof\r{header}\r{panel_row}\r") == "line 1: a CR isn't followed by an LF"
}

test "a stray break is refused anywhere in the header, a note, a row or a blank line" {
  var lines: List<Text> = ["# roof", " ", named_header, "\"a b\",9,1,1,1,1,1", "# oak", " "]
  index = each(0..lines.size)
  stray = each(Ending.all)
  if stray is :lf | :cr_lf { return }

  lines[index].insert(each(0..=lines[index].size), stray.text)
  expect parse(lines.join("\r\n")) fails InvalidFile { mistake: :stray_break(_), .. }
  expect verdict(lines.join("\r\n")).starts_with("line {index + 1}: ")
}

test "a file has the rows that an editor shows, or is refused at its first wrong line" {
  // An empty line between a CR and an LF would make one ending of the two.
  kinds = FileLine.all.filter(line => line is not :empty)
  var contents = concat(["{named_header}\n{sun}\n"])
  var rows = 1, first_wrong_line: Int? = none
  for number in 3..=4 {
    line = each(kinds)
    ending = each(Ending.all)
    contents.extend(concat([line.bytes(), ending.text]))
    if line is :row | :hash_in_name { rows += 1 }
    if line is :headings | :negative | :latin_1 or ending is not :lf | :cr_lf {
      first_wrong_line = first_wrong_line else number
    }
  }

  match first_wrong_line {
    some(number) => expect verdict(contents).starts_with("line {number}: ")
    none => expect parse(contents).modules.size == rows
  }
}

test "a line isn't blamed for what an editor shows on the next" {
  start = concat(["{named_header}\n", each(FileLine.all).bytes(), each(Ending.all).text])
  message = verdict(concat([start, each(FileLine.all).bytes()]))
  if message.starts_with("line 2: ") { expect message == verdict(start) }
}

// ---- Notes ----

test "a row is counted or refused, whatever its first cell starts with" {
  var start = ""
  for _ in 0..3 { start.add(each("", "#", " ", "\"", ",", "2", "\u{a0}")) }

  contents =
    each("{named_header}\n{sun}\n{start},{panel_row}", "{header}\n{panel_row}\n{start}{panel_row}")
  file = parse(contents) catch e {
    expect e.line == 3
    return
  }

  expect file.modules.size == 2
}

test "a note is passed over, wherever it stands" {
  note = each("", " ", "\t", " \t ") + "#" + each("", "#", " 3 pm, 25 °C", "\"open", ",,,,,,")
  lines: List<Text> = [note, named_header, note, sun, note, note, sun, note]
  file = parse(each("", "\u{feff}") + lines.join(each("\n", "\r\n")))
  expect file.names == ["sun", "sun"] and file.modules == [panel(9.0), panel(9.0)]
}

test "a # line with six pieces that aren't blank is refused, but only below the header" {
  filled = each("9", "\"a")
  blank = each("", " \u{a0}")
  var line = "#", pieces = 1
  for _ in 0..7 {
    is_filled = each(true, false)
    line.add(",{if is_filled { filled } else { blank }}")
    if is_filled { pieces += 1 }
  }

  contents = "{line}\n{header}\n{panel_row}\n{line}"
  if pieces >= 6 {
    expect parse(contents) fails InvalidFile { line: 4, mistake: :row_or_note }
  } else {
    expect parse(contents).modules == [panel(9.0)]
  }
}

test "any spaces and byte-order marks before a # act as plain spaces, on any line" {
  spaces = (
    "\t\u{a0}\u{1680}\u{2000}\u{2003}\u{2007}\u{200a}\u{200b}\u{202f}\u{205f}\u{2060}"
      + "\u{3000}\u{feff}"
  ).char_list()
  indentation = each("", " ", "\u{feff}") + "{spaces[each(0..spaces.size)]}"
  note = each("# West roof", "#{sun}")
  at = each(0..3)

  var plain: List<Text> = [named_header, sun]
  var indented = copy plain
  plain.insert(at, " {note}")
  indented.insert(at, "{indentation}{note}")
  expect verdict(indented.join("\n")) == verdict(plain.join("\n"))
  file = parse(indented.join("\n")) catch _ { return }
  expect file.names == ["sun"]
}

test "a # is ordinary text after anything that isn't blank" {
  rows = "roof #1,{panel_row}\n\"#2\",{panel_row}\n\"\u{a0}#3\",{panel_row}"
  expect parse("{named_header}\n{rows}").names == ["roof #1", "#2", "#3"]
  expect parse("{header},name\n{panel_row},#1").names == ["#1"]
  expect verdict("{header}\n{panel_row} # shaded")
    == "line 2: bypass_drop must be a finite number, not \"0.5 # shaded\""
}

data Note { is_indented: Bool, words: Text }

// It's one line, and has at most five pieces, so it can't be a row.
fn Note.line(self) -> Text {
  var words = copy @words
  for ending in Ending.all { words = words.replace(ending.text, "") }
  "{if @is_indented { " \t" } else { "" }}#{words.split(',').list().first_items(5).join(",")}\n"
}

test "notes change nothing but the line of a mistake" (notes: [List<Note>; 4]) {
  not_notes = FileLine.all.filter(line => line is not :note | :latin_1)
  lines = [each(FileLine.headings, :row), each(not_notes), each(not_notes)]
  var plain = "", noted = "", line_numbers = List<Int>()
  for index, notes_above in notes {
    for note in notes_above { noted.add(note.line()) }
    if lines.get(index) is some(line) {
      text = "{line.bytes().utf8_lossy()}\n"
      plain.add(text)
      noted.add(text)
      line_numbers.push(noted.count("\n"))
    }
  }

  file = parse(plain) catch e {
    moved = InvalidFile { ..e, line: line_numbers[e.line - 1] }
    expect verdict(noted) == moved.message()
    return
  }

  expect parse(noted) == file
}
