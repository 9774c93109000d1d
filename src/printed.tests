// Reads figures back from a report's text, for the other modules' tests.
import ./survey { Percent }

// A figure such as ±2.50, 69.1% or 1,282, in hundredths.
pub fn hundredths(figure: Str) -> i128 {
  (whole, decimals) = figure.replace(",", "").trim_prefix("±").trim_suffix("%").cut('.')
  i128.parse(whole + (decimals else "").pad_end(2, '0')) catch _ { panic("it isn't a figure") }
}

pub fn count(figure: Str) -> Int { Int(hundredths(figure) / 100) }

pub fn points(figure: Str) -> Percent { Percent.units(Int(hundredths(figure))) }

// The words of each line under a table's title and header, up to a blank line.
pub fn rows_under(text: Str, title: Str) -> List<List<Text>> {
  lines = text.lines()
  start = lines.find_where(line => line.starts_with(title)) else panic("the title is missing")
  var rows = List<List<Text>>()
  for line in lines[start + 2..] {
    if line.is_empty() { break }
    rows.push(line.words().map(word => Text(word)))
  }

  rows
}

// What follows the line on the minimum.
pub fn note_in(report: Str) -> Text {
  (_, some(rest)) = report.cut_text("\nThe minimum of ") else panic("the minimum is missing")
  rest.cut('\n').1 else panic("the line has an end")
}
