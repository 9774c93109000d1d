// Reads a CSV file that a person made in a spreadsheet, and says where it's wrong.
import csv
import unicode
import ./survey { Amount, Count, Fraction, Percent, Price }

pub data Mistake { line: Int? = none, message: Text }

pub Mistake is Shown {
  fn text(self) -> Text {
    if @line is some(line) { "line {line}: {@message}" } else { @message }
  }
}

pub type Row { line: Int, cells: Map<Text, Text> }

// An unknown column is a mistake, since it may be an optional one that's misspelled.
pub fn rows(text: Str, required: [Str], optional: [Str] = []) -> List<Row> {
  if text.lines().find_where(breaks_a_cell) is some(at) {
    fail Mistake {
      line: at + 1,
      message: "a quote isn't closed on this line, and a cell can't hold a line break. "
        + "A ditto mark (\") counts as a quote",
    }
  }

  read_rows(text, required, optional) catch csv.ParseError(e) {
    fail Mistake { line: e.line, message: "{e.kind.message()}" }
  }
}

// CSV lets a quoted cell run on, and take in the rows below it. The line is read by itself, so that
// it's the one that's named, whatever follows. Its other mistakes are left to `read_rows`.
fn breaks_a_cell(line: Str) -> Bool {
  _ = csv.rows(line, ',') catch e { return e.kind is :unclosed_quote }
  line.has('\r')
}

fn read_rows(text: Str, required: [Str], optional: [Str]) -> List<Row> {
  var reader = csv.named_reader(text, ',')
  reader.rename_columns(name => unicode.name_key(name))
  check_columns(reader.names, required, optional)

  var found = List<Row>()
  while reader.next() {
    if reader.row.all(cell => cell.is_blank()) { continue }
    var cells = Map<Text, Text>()
    for at, name in reader.names {
      cell = unicode.trim(reader.row[at])
      if name == "" and cell != "" {
        fail Mistake { line: reader.line, message: "\"{cell}\" is in a column that has no name" }
      }

      cells[name] = cell
    }

    found.push(Row { line: reader.line, cells })
  }

  if found.is_empty() {
    fail Mistake { message: "there are no rows under the header" }
  }

  found
}

fn check_columns(names: [Text], required: [Str], optional: [Str]) {
  for column in required {
    if not names.any(name => name == column) {
      fail Mistake { message: "there's no {column} column. The header needs {required.join(",")}" }
    }
  }

  for name in names {
    if not (required.has(name) or optional.has(name) or name is "notes" | "") {
      fail Mistake { message: "the column \"{name}\" is unknown" }
    }
  }
}

pub fn Row.mistake(self, message: Str) -> Mistake { Mistake { line: @line, message } }

pub fn Row.bad_cell(self, column: Str, wanted: Str) -> Mistake {
  @mistake("{column} is \"{@cell(column)}\", but must be {wanted}")
}

pub fn Row.has(self, column: Str) -> Bool { @cells.get(column) is some(cell) and cell != "" }

fn Row.cell(self, column: Str) -> Str {
  from self

  @cells.get(column) else panic("a column is required, or was tested by `has`")
}

pub fn Row.name(self, column: Str) -> Text {
  if not @has(column) { fail @mistake("{column} is blank") }
  @cell(column)
}

// Commas that don't mark thousands are left in, so that 1,5 isn't read as 15.
fn without_thousands(number: Str) -> Text {
  plain = number.replace(",", "")
  if plain.with_commas() == number and not number.starts_with("0") { plain } else { number }
}

pub fn read_count(text: Str) -> Count? { Count.of(try without_thousands(text).to_int()) }

pub fn Row.count(self, column: Str, at_least: Count = 1) -> Count {
  wanted = "a whole number from {at_least} to a billion"
  number = read_count(@cell(column)) else fail @bad_cell(column, wanted)
  if number < at_least { fail @bad_cell(column, wanted) }
  number
}

// Zeros count too, since 180.000 may be meant as thousands.
fn has_extra_decimals(number: Str) -> Bool {
  (_, some(decimals)) = number.cut('.') else return false
  decimals.size > 2 and decimals.bytes.all(byte => byte.is_digit())
}

pub fn read_price(text: Str) -> Price? {
  number = without_thousands(text)
  if has_extra_decimals(number) { return none }
  Price.of(try Amount.read(number))
}

pub fn Row.price(self, column: Str) -> Price {
  read_price(@cell(column))
    else fail @bad_cell(column, "an amount from 0 to a trillion, with at most two decimals")
}

// The sign is required, since 0.5 could mean a half or half a percent.
pub fn Row.percent(self, column: Str) -> Percent {
  wanted = "a percentage such as 7.5%, with its % sign and at most two decimals"
  number = @cell(column).strip_suffix("%") else fail @bad_cell(column, wanted)
  Percent.read(number.trim()) else fail @bad_cell(column, wanted)
}

pub fn Row.fraction(self, column: Str) -> Fraction {
  wanted = "a number from 0 to 1"
  number = @cell(column).to_float() else fail @bad_cell(column, wanted)
  Fraction.of(number) else fail @bad_cell(column, wanted)
}

// A blank cell, or a column that's left out, means no.
pub fn Row.is_yes(self, column: Str) -> Bool {
  if not @has(column) { return false }
  match @cell(column).lower_ascii() {
    "yes" => true
    "no" => false
    else => fail @bad_cell(column, "yes, no or blank")
  }
}
