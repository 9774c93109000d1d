fn row_of(cell: Str) -> Row { rows("x\n\"{cell}\"\n", ["x"])[0] }

fn mistake_in(text: Str) -> Text {
  _ = rows(text, ["a", "b"], optional: ["cap"]) catch e { return "{e}" }
  "none"
}

test "a spreadsheet's export is read, with its real line numbers" {
  found = rows("\u{feff} B ,A,Notes,,\r\n,,,,\r\n 2 , x ,why,,\r\n", ["a", "b"], optional: ["cap"])
  expect found.size == 1 and found[0].line == 3
  expect found[0].name("a") == "x" and found[0].count("b") == 2 and not found[0].has("cap")
}

test "a file of the wrong shape is refused" {
  expect mistake_in("") == "there's no a column. The header needs a,b"
  expect mistake_in("a\n1\n") == "there's no b column. The header needs a,b"
  expect mistake_in("a,b,cpa\n1,2,3\n") == `the column "cpa" is unknown`
  expect mistake_in("a,b\n") == "there are no rows under the header"
  expect mistake_in("a,b\n1,\"2\n")
    == "line 2: a quote isn't closed on this line, "
      + `and a cell can't hold a line break. A ditto mark (") counts as a quote`
  expect mistake_in("a,b\n1,2\n1,200,3\n").starts_with("line 3: ")
  expect mistake_in("a,b,A\n1,2,3\n").starts_with("line 1: ")
}

test "numbers are read as people write them" {
  expect row_of("1,000,000,000").count("x") == 1_000_000_000
  expect row_of("1,200.5").price("x") == 1200.50
  expect row_of("7.25 %").percent("x") == 7.25
  expect row_of("0.125").fraction("x") == 0.125
}

test "a bad count is refused" {
  expect row_of(each("0", "-3", "2.5", "1,5", "0,500", "1000000001", "ten"))
    .count("x") fails Mistake { .. }
}

test "a bad price is refused" {
  expect row_of(each("-1", "0.001", "12,50", "1000000000001", "$5")).price("x") fails Mistake { .. }
}

test "a bad percentage is refused" {
  expect row_of(each("0.5", "50", "1.234%", "%")).percent("x") fails Mistake { .. }
}

test "a bad fraction is refused" {
  expect row_of(each("1.01", "-0.1", "nan", "inf", "5%")).fraction("x") fails Mistake { .. }
}

test "a price with a point between thousands is refused" {
  expect row_of("180.000").price("x") fails Mistake { .. }
}

// The marks between thousands and before decimals, in each style that people write.
const styles = [("", "."), (",", "."), ("", ","), (".", ","), (" ", ","), ("'", ".")]

test "a number in any style is read as what was meant, or refused" (digits: u16) {
  cents = Int(digits) * 10.pow(each(0..7))
  (thousands, point) = each(styles)
  decimals: Text = if cents % 100 == 0 { "" } else { "{point}{(cents % 100).zero_pad(2)}" }
  row = row_of((cents / 100).with_commas().replace(",", thousands) + decimals)
  price = some(row.price("x").units) catch _ { none }
  count = some(row.count("x") * 100) catch _ { none }
  expect price == cents or (price is none and (thousands, point) is not ("" | ",", "."))
  expect count == cents or count is none
}

test "a value in a column with no name is refused" {
  expect mistake_in("a,b,\n1,2,\n1,0,3\n") == `line 3: "3" is in a column that has no name`
}

test "a file is accepted exactly when each value is in a column that's read, or is a note" {
  var header: List<Text> = ["a", "b"], cells: List<Text> = ["1", "2"]
  (name, value) = (each("cap", "notes", "", " ", "\u{a0}"), each("7", "x", "", " ", "\u{a0}"))
  at = each(0..=2)
  header.insert(at, name)
  cells.insert(at, value)
  padding = each("", ",")

  mistake = mistake_in("{header.join(",")}{padding}\n{cells.join(",")}{padding}\n")
  expect (mistake == "none") == (name is "cap" | "notes" or value is not "7" | "x")
}

table Typed | text: Str    | stays_on_line: Bool {
  blank     | ""           | true
  plain     | "census"     | true
  quoted    | `"a, ""b"""` | true
  ditto     | `"`          | false
  unclosed  | `"census`    | false
  wrapped   | "\"a\nb\""   | false
  only_lf   | "\"\n\""     | false
  only_crlf | "\"\r\n\""   | false
  only_cr   | "\"\r\""     | false
}

type Column = Int where 0 <= it < 3

// A row with that in one column. Unless it's a spacer, the others have values.
data TypedRow { cell: Typed, column: Column, is_spacer: Bool }

test "each line that was typed is a row, or the first row to leave its line is refused" (
  typed: List<TypedRow>,
) {
  ending = each("\n", "\r\n")
  var lines: List<Text> = ["a,notes,b", "1,,2"], row_lines: List<Int> = [2]
  for row in typed {
    var cells = List.filled(3, Text(if row.is_spacer { "" } else { "7" }))
    cells[row.column] = row.cell.text
    lines.push(cells.join(","))
    if not row.is_spacer or row.cell is not :blank { row_lines.push(lines.size) }
  }

  text = lines.join(ending) + each("", ending)
  if typed.find_where(row => not row.cell.stays_on_line) is some(at) {
    expect mistake_in(text).starts_with("line {at + 3}: a quote isn't closed")
  } else {
    expect rows(text, ["a", "b"]).map(row => row.line) == row_lines
  }
}

test "a line break in the header is refused at its line" {
  name = each("notes\n", "\r\n", "notes\r", "notes\n1,2,")
  expect mistake_in("\na,b,\"{name}\"\n1,2,\n").starts_with("line 2: a quote isn't closed")
}
