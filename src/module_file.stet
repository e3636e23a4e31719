// Reads a string's modules from CSV text, one module to a row.
import csv
import ./diode { Module, NonNegative, Positive }

// `names[i]` is the name of `modules[i]`, and may be empty.
pub data ModuleFile { names: List<Text>, modules: List<Module> } where names.size == modules.size

pub type Column =
  | name
  | light_current
  | saturation_current
  | voltage_scale
  | series_resistance
  | shunt_resistance
  | bypass_drop

pub type Mistake =
  | not_utf8
  | bad_csv(csv.ErrorKind)
  | unknown_column(Text)
  | missing_column(Column)
  | not_a_number(Column, Text)
  | negative(Column)
  | not_positive(Column)
  | row_in_name
  | no_modules

pub data InvalidFile { line: Size, mistake: Mistake }

pub fn InvalidFile.message(self) -> Text {
  reason = match @mistake {
    :not_utf8 => "it isn't UTF-8 text"
    :bad_csv(kind) => "{kind.message()}"
    :unknown_column(heading) =>
      "\"{heading}\" isn't a column; they are {Column.all.map(column => "{column}").join(", ")}"
    :missing_column(column) => "the column {column} is missing"
    :not_a_number(column, cell) => "{column} must be a finite number, not \"{cell}\""
    :negative(column) => "{column} can't be negative"
    :not_positive(column) => "{column} must be above 0"
    :row_in_name => "a quote in the name isn't closed until a later row"
    :no_modules => return "the file has no modules"
  }

  "line {@line}: {reason}"
}

fn invalid(row: csv.Reader, take mistake: Mistake) -> InvalidFile {
  InvalidFile { line: row.line, mistake }
}

// An unknown column is refused, since ignoring one such as "count" would solve the wrong string.
fn check_header(header: csv.Reader) {
  if header.names.is_empty() { fail invalid(header, :no_modules) }
  for heading in header.names {
    if Column.from_name(heading) is none { fail invalid(header, :unknown_column(heading)) }
  }

  for column in Column.all {
    if column != :name and not header.names.has(column.name) {
      fail invalid(header, :missing_column(column))
    }
  }
}

fn read_number(row: csv.Reader, column: Column) -> F64 {
  cell = (row.get(column.name) else panic("the header was checked")).trim()
  if cell.to_float() is some(number) and number.is_finite() { return number }
  fail invalid(row, :not_a_number(column, cell))
}

fn read_non_negative(row: csv.Reader, column: Column) -> NonNegative {
  NonNegative.of(read_number(row, column)) else fail invalid(row, :negative(column))
}

fn read_positive(row: csv.Reader, column: Column) -> Positive {
  Positive.of(read_number(row, column)) else fail invalid(row, :not_positive(column))
}

fn read_module(row: csv.Reader) -> Module {
  Module {
    light_current: read_non_negative(row, :light_current),
    saturation_current: read_positive(row, :saturation_current),
    voltage_scale: read_positive(row, :voltage_scale),
    series_resistance: read_non_negative(row, :series_resistance),
    shunt_resistance: read_positive(row, :shunt_resistance),
    bypass_drop: read_non_negative(row, :bypass_drop),
  }
}

// Stray quotes in two names, such as ditto marks, make valid CSV in which one name holds a whole
// row's cells. That would skip a module.
fn read_name(row: csv.Reader) -> Text {
  cell = row.get(Column.name.name) else ""
  if cell.has('\n') and cell.count(",") >= row.names.size - 1 { fail invalid(row, :row_in_name) }
  cell.trim()
}

// Strict CSV allows no spaces on a blank line or around a quoted cell. Line numbers stay the same.
fn to_strict_csv(text: Str) -> Text {
  lines = text.trim_prefix("\u{feff}").split('\n')
  emptied = lines.map(line => if line.trim().is_empty() { "" } else { line }).join("\n")
  csv.repair(emptied, ',', csv.Leniency { trim_around_quotes: true })
}

fn read_rows(text: Str) -> ModuleFile {
  // No module is skipped: each line that isn't blank gives one, except for the header.
  claim if succeeds {
    result.modules.size == text.lines().count(line => not line.is_blank()) - 1
  }

  // There's a module for each row that the CSV reader finds. The other two calls find the header
  // and the file's end.
  claim if succeeds { result.modules.size == csv.Reader.next.calls.size - 2 }
  claim if succeeds {
    result.modules.size > 0 and last csv.Reader.next returned false
  }

  // No mistake is passed over.
  claim if succeeds {
    csv.Reader.next never failed
      and read_name never failed
      and read_number never failed
      and read_module never failed
  }

  strict = to_strict_csv(text)
  var reader = csv.named_reader(strict, ',')
  reader.rename_columns(heading => heading.trim().lower_ascii())
  check_header(reader)

  var names = List<Text>(), modules = List<Module>()
  while reader.next() {
    invariant modules.size == csv.Reader.next.calls.size - 1

    names.push(read_name(reader))
    modules.push(read_module(reader))
  }

  if modules.is_empty() { fail invalid(reader, :no_modules) }
  ModuleFile { names, modules }
}

fn parse_text(text: Str) -> ModuleFile {
  read_rows(text) catch csv.ParseError(error) {
    fail InvalidFile { line: error.line, mistake: :bad_csv(error.kind) }
  }
}

pub fn parse(contents: [u8]) -> ModuleFile {
  if contents.utf8() is some(text) { return parse_text(text) }

  lines = contents.split('\n').list()
  index = lines.find_where(line => line.utf8() is none) else panic("some line isn't UTF-8")

  // A mistake on an earlier line is the one to report.
  _ = parse_text(contents.utf8_lossy()) catch e {
    if e.line <= index { fail e }
  }

  fail InvalidFile { line: index + 1, mistake: :not_utf8 }
}
