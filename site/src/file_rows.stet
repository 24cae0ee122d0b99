// Finds the nine columns in a CSV file, and cuts it into rows. What their values mean is the job of
// customer_file.stet.
import csv
import unicode

pub table Column     | label: Str           | accepts: Str {
  account            | "Account"            | "any text that no other row has"
  customer           | "Customer"           | "a name"
  plan               | "Plan"               | "a plan’s name"
  price              | "Price"              | "a monthly price from 0 to 1,000,000, in digits with at most two decimals"
  seats              | "Seats"              | "a whole number from 1 to 1,000,000, in digits"
  billing            | "Billing"            | "monthly or yearly"
  renews             | "Renews"             | "a date like 2027-03-31, from 2000 to 2199"
  guaranteed_through | "Guaranteed through" | "a date like 2027-03-31, from 2000 to 2199, or nothing"
  features           | "Features"           | "names separated by semicolons, or nothing"
}

// Rows are numbered as a spreadsheet numbers them.
pub data Mistake { row: Int, column: Text, advice: Text }

pub type Refusal = no_customers | too_many_customers(Int) | mistakes(List<Mistake>)

pub data Row { number: Int, values: List<Text> } where values.size == Column.all.size

// `misshapen` has a mistake for each row that couldn't be cut into its values.
pub data Sheet { rows: List<Row> = [], misshapen: List<Mistake> = [] }

pub fn Row.value(self, column: Column) -> Str { @values[Int(column)] }

pub fn read_sheet(text: Str) -> Sheet fails Refusal {
  leniency = csv.Leniency { quotes: :allow_bare, trim_around_quotes: true }
  strict = csv.repair(end_rows_in_lf(text.strip_prefix("\u{feff}") else text), ',', leniency)
  var reader = csv.reader_with_blank_lines(strict, ',')
  var sheet = Sheet {}, headings = List<Text>(), places = List<Int>()
  loop {
    has_row = reader.next() catch _ {
      sheet.misshapen.push(Mistake {
        row: reader.row_number,
        column: name_column(broken_cell(strict.lines()[reader.line - 1..].join("\n")), headings),
        advice: "Put quotes around the whole value, and double any quote inside it. Nothing after "
          + "this could be read.",
      })

      false
    }

    if not has_row { return sheet }
    cells = reader.row.map(cell => "{unicode.trim(cell)}")
    if cells.all(cell => cell.is_empty()) { continue }
    if headings.is_empty() {
      places = find_columns(cells, reader.row_number)
      headings = cells
    } else {
      sheet.add_row(reader.row_number, cells, places, headings.size)
    }
  }
}

fn Sheet.add_row(edit self, number: Int, cells: [Text], places: [Int], width: Int) {
  if cells.find_last_where(cell => not cell.is_empty()) is some(last) and last >= width {
    advice = "The first row names only {width} columns. Put quotes around a value that has a comma."
    return @misshapen.push(Mistake { row: number, column: name_column(last, []), advice })
  }

  // Some spreadsheets leave out the blank cells at the end of a row.
  values = places.map(place => if place < cells.size { copy cells[place] } else { Text() })
  if values.any(value => not value.is_empty()) { @rows.push(Row { number, values }) }
}

// Returns each Column's place in a row.
fn find_columns(headings: [Text], row: Int) -> List<Int> fails Refusal {
  keys = headings.map(heading => unicode.name_key(heading))
  var places = List<Int>(), mistakes = List<Mistake>()
  for column in Column.all {
    wanted = unicode.name_key(column.label)
    count = keys.count(it => it == wanted)
    if count == 1 and keys.find(wanted) is some(place) {
      places.push(place)
    } else {
      has = if count == 0 { "none" } else { "{count}" }
      advice = "The first row has to name one such column, and it has {has}."
      mistakes.push(Mistake { row, column: column.label, advice })
    }
  }

  if not mistakes.is_empty() { fail Refusal.mistakes(mistakes) }
  places
}

// The place of the cell whose quotes are wrong, in the row that `rest` starts with.
fn broken_cell(rest: Str) -> Int {
  var place = 0
  for i, part in rest.split('"').list() {
    is_quoted = i % 2 == 1
    if is_quoted or part.is_empty() { continue }
    if i > 0 and not part.starts_with(",") { break }
    place += part.bytes.count(byte => byte == ',')
  }

  place
}

fn name_column(place: Int, headings: [Text]) -> Text {
  if headings.get(place) is some(heading) and not heading.is_empty() { return heading }
  "column {place + 1}"
}

// The reader takes no mixture of line ends. Those inside quotes are part of a value, and stay.
fn end_rows_in_lf(text: Str) -> Text {
  var parts = text.split('"').list().map(part => "{part}")
  for i in 0..parts.size by 2 {
    parts[i] = parts[i].replace("\r\n", "\n").replace("\r", "\n")
  }

  parts.join("\"")
}
