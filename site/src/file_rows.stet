// Finds the nine columns in a CSV file, and cuts it into rows. What their values mean is the job of
// customer_file.stet.
import csv
import unicode

// Excel needs this at the start of a file to read it as UTF-8.
pub const byte_order_mark = "\u{feff}"

pub table Column     | label: Str           | accepts: Str {
  account            | "Account"            | "any text that no other row has"
  customer           | "Customer"           | "a name"
  plan               | "Plan"               | "a plan’s name"
  price              | "Price"              | "a monthly price from 0 to 1,000,000, in digits with at most two decimals"
  seats              | "Seats"              | "a whole number from 1 to 1,000,000, in digits"
  billing            | "Billing"            | "monthly or yearly"
  renews             | "Renews"             | "a date like 2027-03-31, from 2000 to 2199"
  guaranteed_through | "Guaranteed through" | "a date like 2027-03-31, from 2000 to 2199, or nothing"
  features           | "Features"           | "names separated by semicolons, or nothing"
}

// Rows are numbered as a spreadsheet numbers them. A mistake in a whole row has no column.
pub data Mistake { row: Int, column: Text?, advice: Text }

pub type Refusal = no_customers | too_many_customers(Int) | mistakes(List<Mistake>)

pub data Row { number: Int, cells: List<Text> } where cells.size == Column.all.size

// `misshapen` has a mistake for each row that couldn't be cut into its values.
pub data Sheet { rows: List<Row> = [], misshapen: List<Mistake> = [] }

pub fn Row.value(self, column: Column) -> Str { unicode.trim(@cells[Int(column)]) }

// One at either end counts too, since that's where two stray quotes leave it.
pub fn Row.has_line_break(self, column: Column) -> Bool { @cells[Int(column)].has('\n') }

pub fn read_sheet(text: Str) -> Sheet fails Refusal {
  leniency = csv.Leniency { quotes: :allow_bare, trim_around_quotes: true }
  strict = csv.repair(end_lines_in_lf(text.strip_prefix(byte_order_mark) else text), ',', leniency)
  var reader = csv.reader_with_blank_lines(strict, ',')
  var sheet = Sheet {}, headings = List<Text>(), places = List<Int>()
  loop {
    has_row = reader.next() catch _ {
      sheet.misshapen.push(Mistake {
        row: reader.row_number,
        column: name_column(broken_cell(strict.lines()[reader.line - 1..].join("\n")), headings),
        advice: "Put quotes around the whole value, and double any quote inside it. Nothing after "
          + "this could be read.",
      })

      false
    }

    if not has_row { return sheet }
    cells = reader.row.map(cell => "{unicode.trim(cell)}")
    if cells.all(cell => cell.is_empty()) { continue }
    if headings.is_empty() {
      places = find_columns(cells, reader.row_number)
      headings = cells
    } else {
      sheet.add_row(reader.row_number, reader.row, places, headings.size)
    }
  }
}

fn Sheet.add_row(edit self, number: Int, cells: [Text], places: [Int], width: Int) {
  // A row that has lost or gained a cell may have any value in the wrong column.
  claim cells.size == width or @rows == old @rows

  // A row is empty if it has nothing in the nine columns, and nothing past the last column.
  counted = places.filter_map(place => cells.get(place)) + cells[min(width, cells.size)..]
  if counted.all(cell => unicode.trim(cell).is_empty()) { return }
  if cells.size == width {
    return @rows.push(Row { number, cells: places.map(place => cells[place]) })
  }

  remedy = if cells.size < width {
    "The file may have been cut off. A blank cell needs its comma too."
  } else {
    "Put quotes around a value that has a comma."
  }

  advice = "It has {cells.size.with_noun("cell", "cells")}, and the first row has {width.with_commas()}. {remedy}"
  @misshapen.push(Mistake { row: number, column: none, advice })
}

// Returns each Column's place in a row.
fn find_columns(headings: [Text], row: Int) -> List<Int> fails Refusal {
  keys = headings.map(heading => unicode.name_key(heading))
  var places = List<Int>(), mistakes = List<Mistake>()
  for column in Column.all {
    wanted = unicode.name_key(column.label)
    count = keys.count(it => it == wanted)
    if count == 1 and keys.find(wanted) is some(place) {
      places.push(place)
    } else {
      has = if count == 0 { "none" } else { "{count}" }
      advice = "The first row has to name one such column, and it has {has}."
      mistakes.push(Mistake { row, column: column.label, advice })
    }
  }

  if not mistakes.is_empty() { fail Refusal.mistakes(mistakes) }
  places
}

// The place of the cell whose quotes are wrong, in the row that `rest` starts with.
fn broken_cell(rest: Str) -> Int {
  var place = 0
  for i, part in rest.split('"').list() {
    is_quoted = i % 2 == 1
    if is_quoted or part.is_empty() { continue }
    if i > 0 and not part.starts_with(",") { break }
    place += part.bytes.count(byte => byte == ',')
  }

  place
}

fn name_column(place: Int, headings: [Text]) -> Text {
  if headings.get(place) is some(heading) and not heading.is_empty() { return heading }
  "column {place + 1}"
}

// The reader takes no mixture of line ends. Those inside quotes change too, but no value that's
// loaded has one.
fn end_lines_in_lf(text: Str) -> Text { text.replace("\r\n", "\n").replace("\r", "\n") }
