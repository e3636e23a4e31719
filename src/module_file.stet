// Reads a string's modules from CSV text, one module to a line, and passes over its notes.
import csv
import unicode
import ./diode { Module, NonNegative, Positive }
import ./line_kind { could_be_row, has_no_stray_break, is_header_or_row, reads_as_note }

// `names[i]` is the name of `modules[i]`, and may be empty.
pub data ModuleFile { names: List<Text>, modules: List<Module> } where names.size == modules.size

pub type Column =
  | name
  | light_current
  | saturation_current
  | voltage_scale
  | series_resistance
  | shunt_resistance
  | bypass_drop

pub type Mistake =
  | not_utf8
  | stray_break(Char)
  | bad_csv(csv.ErrorKind)
  | unknown_column(Text)
  | missing_column(Column)
  | not_a_number(Column, Text)
  | negative(Column)
  | not_positive(Column)
  | row_or_note
  | no_modules

pub data InvalidFile { line: Size, mistake: Mistake }

pub fn InvalidFile.message(self) -> Text {
  reason = match @mistake {
    :not_utf8 => "it isn't UTF-8 text"
    :stray_break('\r') => "a CR isn't followed by an LF"
    :stray_break(char) => "U+{Int(char).hex(4).upper_ascii()} can look like a line break, "
      + "but only LF and CR LF end a line"
    :bad_csv(:unclosed_quote) => "a quote isn't closed before the line ends"
    :bad_csv(kind) => "{kind.message()}"
    :unknown_column(heading) =>
      "\"{heading}\" isn't a column; they are {Column.all.map(column => "{column}").join(", ")}"
    :missing_column(column) => "the column {column} is missing"
    :not_a_number(column, cell) => "{column} must be a finite number, not \"{cell}\""
    :negative(column) => "{column} can't be negative"
    :not_positive(column) => "{column} must be above 0"
    :row_or_note => "this starts with # but could be a module's row; "
      + "quote the name, or move a note above the header"
    :no_modules => return "the file has no modules"
  }

  "line {@line}: {reason}"
}

// Each line is split by itself. CSV lets a quoted cell span lines, but then two stray quotes, such
// as ditto marks, would hide a module inside a name.
fn split_cells(text: Str, line: Size) -> List<Text> {
  strict = csv.repair(text, ',', csv.Leniency { trim_around_quotes: true })
  rows = csv.rows(strict, ',') catch e { fail InvalidFile { line, mistake: :bad_csv(e.kind) } }
  [cells] = rows else panic("a line that isn't blank is one row")
  cells.map(cell => unicode.trim(cell).text())
}

// An unknown column is refused, since ignoring one such as "count" would solve the wrong string.
fn read_header(text: Str, line: Size) -> List<Column> {
  claim if fails InvalidFile(e) { e.line == line }

  var columns = List<Column>()
  for cell in split_cells(text, line) {
    heading = cell.lower_ascii()
    column = Column.from_name(heading)
      else fail InvalidFile { line, mistake: :unknown_column(heading) }
    if columns.has(column) {
      fail InvalidFile { line, mistake: :bad_csv(:duplicate_column) }
    }

    columns.push(column)
  }

  for column in Column.all {
    if column != :name and not columns.has(column) {
      fail InvalidFile { line, mistake: :missing_column(column) }
    }
  }

  columns
}

data Row { line: Size, cells: Map<Column, Text> }

fn read_row(text: Str, line: Size, columns: [Column]) -> Row {
  claim if fails InvalidFile(e) { e.line == line }
  claim if succeeds { result.line == line }

  cells = split_cells(text, line)
  if cells.size != columns.size {
    fail InvalidFile { line, mistake: :bad_csv(:wrong_cell_count) }
  }

  var row = Row { line, cells: Map() }
  for index, column in columns { row.cells[column] = cells[index] }
  row
}

fn invalid(row: Row, take mistake: Mistake) -> InvalidFile {
  InvalidFile { line: row.line, mistake }
}

fn read_number(row: Row, column: Column) -> F64 {
  cell = row.cells.get(column) else panic("the header was checked")
  if cell.to_float() is some(number) and number.is_finite() { return number }
  fail invalid(row, :not_a_number(column, cell))
}

fn read_non_negative(row: Row, column: Column) -> NonNegative {
  NonNegative.of(read_number(row, column)) else fail invalid(row, :negative(column))
}

fn read_positive(row: Row, column: Column) -> Positive {
  Positive.of(read_number(row, column)) else fail invalid(row, :not_positive(column))
}

fn read_module(row: Row) -> Module {
  claim if fails InvalidFile(e) { e.line == row.line }

  Module {
    light_current: read_non_negative(row, :light_current),
    saturation_current: read_positive(row, :saturation_current),
    voltage_scale: read_positive(row, :voltage_scale),
    series_resistance: read_non_negative(row, :series_resistance),
    shunt_resistance: read_positive(row, :shunt_resistance),
    bypass_drop: read_non_negative(row, :bypass_drop),
  }
}

// A row is any line below the header that isn't blank or a note.
spec fn has_module_for_each_row(file: ModuleFile, text: Str) -> Bool {
  file.modules.size == text.lines().count(line => is_header_or_row(line)) - 1
}

spec fn is_below_header(lines: [Str], index: Int) -> Bool {
  any above in 0..lines.size { above < index and is_header_or_row(lines[above]) }
}

spec fn has_no_row_in_a_note(text: Str) -> Bool {
  every index, line in text.lines() {
    if is_below_header(text.lines(), index) and reads_as_note(line) { not could_be_row(line) }
  }
}

// No row is skipped, taken for a note or hidden behind a stray break.
pub spec fn loses_no_module(file: ModuleFile, text: Str) -> Bool {
  has_module_for_each_row(file, text)
    and has_no_row_in_a_note(text)
    and every line in text.lines() { has_no_stray_break(line) }
}

// A note or a blank line is only blamed if it has a stray break, or could be a row.
spec fn may_be_blamed(lines: [Str], index: Int) -> Bool {
  line = lines.get(index) else return false
  is_header_or_row(line)
    or not has_no_stray_break(line)
    or (reads_as_note(line) and is_below_header(lines, index) and could_be_row(line))
}

// The mistake is on a line that can have one, and an editor shows that line under the same number.
spec fn blames_fair_line(failure: InvalidFile, text: Str) -> Bool {
  (failure.mistake is :no_modules or may_be_blamed(text.lines(), failure.line - 1))
    and every index, line in text.lines() {
      if index + 1 < failure.line { has_no_stray_break(line) }
    }
}

spec fn is_line_to_read(text: Str, number: Int, line: Str) -> Bool {
  text.lines().get(number - 1) == line and is_header_or_row(line)
}

fn parse_text(text: Str) -> ModuleFile {
  claim if succeeds { loses_no_module(result, text) and result.modules.size > 0 }
  claim if fails InvalidFile(e) { blames_fair_line(e, text) }

  // No mistake is passed over.
  claim if succeeds {
    csv.rows never failed
      and read_header never failed
      and read_row never failed
      and read_number never failed
      and read_module never failed
  }

  // No note is read as the header or as a row, and each line is read under its own number.
  claim before read_header(headings, number) { is_line_to_read(text, number, headings) }
  claim before read_row(cells, number, _) { is_line_to_read(text, number, cells) }

  lines = text.lines()
  var header: List<Column>? = none, names = List<Text>(), modules = List<Module>()
  for index, line in lines {
    invariant if header is none { modules.is_empty() }
    invariant lines[..index].count(earlier => is_header_or_row(earlier))
      == modules.size + if header is none { 0 } else { 1 }

    number = index + 1
    match line_kind.of(line, is_below_header: header is not none) {
      :blank | :note => {}
      :stray_break(char) => fail InvalidFile { line: number, mistake: :stray_break(char) }
      :row_or_note => fail InvalidFile { line: number, mistake: :row_or_note }
      :header_or_row => if header is some(columns) {
        row = read_row(line, number, columns)
        names.push(row.cells.get(:name) else "")
        modules.push(read_module(row))
      } else {
        header = read_header(line, number)
      }
    }
  }

  if modules.is_empty() { fail InvalidFile { line: lines.size, mistake: :no_modules } }
  ModuleFile { names, modules }
}

pub fn parse(contents: [u8]) -> ModuleFile {
  claim if succeeds {
    contents.utf8() is some(text) and loses_no_module(result, text)
  }

  if contents.utf8() is some(text) { return parse_text(text) }

  end = contents.find_invalid_utf8() else panic("some byte isn't UTF-8")
  start = contents[..end].utf8() else panic("the bytes before it are")
  line = start.count("\n") + 1

  // A mistake on an earlier line is the one to report. So is a stray break earlier on this one,
  // since an editor may show these bytes on a later line.
  _ = parse_text(start) catch e {
    if e.mistake is :stray_break(_) or (e.line < line and e.mistake is not :no_modules) { fail e }
  }

  fail InvalidFile { line, mistake: :not_utf8 }
}
