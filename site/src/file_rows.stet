// Finds the nine columns in a CSV file, and cuts it into rows. What their values mean is the job of
// customer_file.stet.
import csv
import unicode

// Excel needs this at the start of a file to read it as UTF-8.
pub const byte_order_mark = "\u{feff}"

pub table Column     | label: Str           | accepts: Str {
  account            | "Account"            | "any text that no other row has"
  customer           | "Customer"           | "a name"
  plan               | "Plan"               | "a plan’s name"
  price              | "Price"              | "a monthly price from 0 to 1,000,000, in digits with at most two decimals"
  seats              | "Seats"              | "a whole number from 1 to 1,000,000, in digits"
  billing            | "Billing"            | "monthly or yearly"
  renews             | "Renews"             | "a date like 2027-03-31, from 2000 to 2199"
  guaranteed_through | "Guaranteed through" | "a date like 2027-03-31, from 2000 to 2199, or nothing"
  features           | "Features"           | "names separated by semicolons, or nothing"
}

// Rows are numbered as a spreadsheet numbers them. A mistake in a whole row has no column.
pub data Mistake { row: Int, column: Text?, advice: Text }

pub type Refusal = no_customers | too_many_customers(Int) | mistakes(List<Mistake>)

pub data Row { number: Int, cells: List<Text> } where cells.size == Column.all.size

// `misshapen` has a mistake for each row that couldn't be cut into its values.
pub data FileRows { rows: List<Row> = [], misshapen: List<Mistake> = [] }

pub fn Row.value(self, column: Column) -> Str { unicode.trim(@cells[Int(column)]) }

// One at either end counts too, since that's where two stray quotes leave it.
pub fn Row.has_line_break(self, column: Column) -> Bool { @cells[Int(column)].has('\n') }

pub fn read_rows(text: Str) -> FileRows fails Refusal {
  strict = as_strict_csv(text)
  var reader = csv.reader_with_blank_lines(strict, ',')
  var file = FileRows {}, headings = List<Text>()
  {
    headings = read_headings(edit reader) else return file
    places = find_columns(headings, reader.row_number)
    while reader.next() {
      file.add_row(reader.row_number, reader.row, places, headings.size)
    }
  } catch csv.ParseError(_) {
    file.misshapen.push(broken_quote(strict, reader, headings))
  }

  file
}

// Mends what exports often get wrong: a quote inside a bare value, spaces around a quoted one, and
// mixed line ends. Those inside quotes change too, but no value that's loaded has one.
fn as_strict_csv(text: Str) -> Text {
  unmarked = text.strip_prefix(byte_order_mark) else text
  leniency = csv.Leniency { quotes: :allow_bare, trim_around_quotes: true }
  csv.repair(unmarked.replace("\r\n", "\n").replace("\r", "\n"), ',', leniency)
}

// The columns aren't known yet, so the first row is the first with anything in any cell.
fn read_headings(edit reader: csv.Reader) -> List<Text>? {
  while reader.next() {
    if not is_all_blank(reader.row) { return reader.row.map(cell => "{unicode.trim(cell)}") }
  }

  none
}

// Returns each Column's place in a row.
fn find_columns(headings: [Text], row: Int) -> List<Int> fails Refusal {
  keys = headings.map(heading => unicode.name_key(heading))
  var places = List<Int>(), mistakes = List<Mistake>()
  for column in Column.all {
    wanted = unicode.name_key(column.label)
    count = keys.count(it => it == wanted)
    if count == 1 and keys.find(wanted) is some(place) {
      places.push(place)
    } else {
      has = if count == 0 { "none" } else { "{count}" }
      advice = "The first row has to name one such column, and it has {has}."
      mistakes.push(Mistake { row, column: column.label, advice })
    }
  }

  if not mistakes.is_empty() { fail Refusal.mistakes(mistakes) }
  places
}

fn FileRows.add_row(edit self, number: Int, cells: [Text], places: [Int], width: Int) {
  // A row that has lost or gained a cell may have any value in the wrong column.
  claim cells.size == width or @rows == old @rows

  // By now the other columns are known, and ignored. So a row is empty if it has nothing in the
  // nine, and nothing past the last column, where a stray comma could have pushed a value.
  counted = places.filter_map(place => cells.get(place)) + cells[min(width, cells.size)..]
  if is_all_blank(counted) { return }
  if cells.size == width {
    return @rows.push(Row { number, cells: places.map(place => cells[place]) })
  }

  remedy = if cells.size < width {
    "The file may have been cut off. A blank cell needs its comma too."
  } else {
    "Put quotes around a value that has a comma."
  }

  advice = "It has {cells.size.with_noun("cell", "cells")}, and the first row has {width.with_commas()}. {remedy}"
  @misshapen.push(Mistake { row: number, column: none, advice })
}

fn is_all_blank(cells: [Text]) -> Bool { cells.all(cell => unicode.trim(cell).is_empty()) }

// The mistake in the row that the reader has just failed on.
fn broken_quote(strict: Str, reader: csv.Reader, headings: [Text]) -> Mistake {
  rest = strict.lines()[reader.line - 1..].join("\n")
  Mistake {
    row: reader.row_number,
    column: name_column(broken_cell(rest), headings),
    advice: "Put quotes around the whole value, and double any quote inside it. Nothing after "
      + "this could be read.",
  }
}

// The place of the cell whose quotes are wrong, in the row that `rest` starts with. That's the
// number of commas outside quotes, up to where it goes wrong.
//
// Each quote opens or closes a value, so cutting the text at them gives parts that are outside and
// inside by turns. A doubled quote closes and opens again, with an empty part between. Any other
// closing quote needs a comma after it, so the count ends at one that has none. If a quote is never
// closed, all that follows is inside, and adds nothing.
fn broken_cell(rest: Str) -> Int {
  var place = 0
  for i, part in rest.split('"').list() {
    (is_inside, is_after_quote) = (i % 2 == 1, i > 0)
    if is_inside or part.is_empty() { continue }
    if is_after_quote and not part.starts_with(",") { break }
    place += part.bytes.count(byte => byte == ',')
  }

  place
}

fn name_column(place: Int, headings: [Text]) -> Text {
  if headings.get(place) is some(heading) and not heading.is_empty() { return heading }
  "column {place + 1}"
}
