// Writes the same customers to files of many shapes, and damages those in every place.
import random { Rng }
import ./customer_file { read_customers }
import ./drawing { pick }
import ./files { file_b }
import ./rules/customers { Customer }

const names: List<Text> = ["Acme", `The 12" Shop`, `"Q", Ltd`, `5" by 7"`, "Moss, Reed"]
const regions: List<Text> = ["", "", "North", `9" deep`, "North\nEast", "North\r\n", "\rEast"]
const line_ends: List<Text> = ["\n", "\r\n", "\r"]

// File B's cells, with other names and the nine columns in any order. Region is last.
fn draw_table(edit rng: Rng) -> (List<List<Text>>, List<Customer>) {
  var customers = read_customers(file_b), order = List.filled_by(9, i => i)
  var table = file_b.lines().map(line => line.split(',').list().map(cell => "{cell}"))
  for i in 0..customers.size {
    customers[i].name = pick(edit rng, names)
    table[i + 1][1] = customers[i].name
  }

  rng.shuffle(edit order)
  for i in 0..table.size {
    table[i] = order.map(place => table[i][place])
    table[i].push(if i == 0 { "Region" } else { pick(edit rng, regions) })
  }

  (table, customers)
}

fn draw_file(edit rng: Rng, table: [List<Text>]) -> Text {
  var text = ""
  for row in table {
    text.add(row.map(cell => write_cell(cell, rng.chance(0.2))).join(","))
    text.add(pick(edit rng, line_ends))
  }

  text
}

// A lone quote is written bare, since it stands for a ditto mark that someone has typed.
fn write_cell(cell: Str, is_quoted: Bool) -> Text {
  needs_quotes = cell.starts_with("\"") or cell.bytes.any(it => it is ',' | '\r' | '\n')
  if cell == "\"" or not (is_quoted or needs_quotes) { return cell }
  "\"{cell.replace("\"", "\"\"")}\""
}

fn loaded(text: Str) -> List<Customer>? {
  read_customers(text) catch _ { return none }
}

test "a sound file gives its customers, however it's quoted and its lines end" (seed: u32) {
  var rng = random.new(seed)
  (table, customers) = draw_table(edit rng)
  expect loaded(draw_file(edit rng, table)) == customers
}

test "wherever a file is cut off, a customer who's loaded is whole" (seed: u32) {
  var rng = random.new(seed)
  (table, customers) = draw_table(edit rng)
  text = draw_file(edit rng, table)
  for size in 0..=text.size {
    found = loaded(text[..size]) else continue
    expect found == customers[..found.size]
  }
}

test "a stray comma or line break that changes any customer is refused" (seed: u32) {
  var rng = random.new(seed)
  (table, customers) = draw_table(edit rng)

  // A comma inside quotes is a part of its value, so this file has none.
  text = table
    .map(
      row => row
        .map(cell => cell.replace("\"", "").replace(",", "").trim().lines().join(" "))
        .join(",")
    )
    .join("\n")
  sound = loaded(text) else panic("it's sound")
  expect sound.size == customers.size
  for at in 0..=text.size {
    for stray in [",", "\n"] {
      expect (loaded("{text[..at]}{stray}{text[at..]}") else sound) == sound
    }
  }
}

test "a line break anywhere in the nine columns is refused, as are ditto marks" (seed: u32) {
  var rng = random.new(seed)
  table = draw_table(edit rng).0
  for column in 0..9 {
    var broken = copy table, dittoed = copy table
    row = 1 + rng.below(2)
    cell = table[row][column]
    at = [0, cell.size / 2, cell.size][rng.below(3)]
    broken[row][column] = "{cell[..at]}{pick(edit rng, line_ends)}{cell[at..]}"
    expect loaded(draw_file(edit rng, broken)) is none

    for marked in [row, 3] { dittoed[marked][column] = "\"" }
    expect loaded(draw_file(edit rng, dittoed)) is none
  }
}
