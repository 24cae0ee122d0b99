import ./files { file_a, file_b, file_of, headings, places, repeated_a }
import ./rules/fixtures { acme, day }

fn mistakes_in(text: Str) -> List<Mistake> {
  _ = read_customers(text) catch refusal {
    :mistakes(mistakes) = refusal else panic("it should have been refused for its mistakes")
    return mistakes
  }

  []
}

// A file of one customer, who has that value in that column.
fn with_value(column: Column, value: Str) -> Text {
  var values: List<Text> = ["A1", "Acme", "Pro", "40", "3", "monthly", "2027-03-31", "", ""]
  values[Int(column)] = "\"{value}\""
  file_of([values.join(",")])
}

test "each of file A's customers is read as written" {
  customers = read_customers(file_a)
  expect customers.map(it => it.account) == ["A1", "A2", "A3", "A4", "A5"]
  expect customers[0].name == "Moss, Reed & Co"
  expect customers[0].features == [Name("Exports"), Name("Webhooks")]
  expect customers[1] == Customer {
    account: "A2",
    name: "Kiln Studio",
    plan: Name("pro"),
    price: 40.50,
    seats: 8,
    features: [Name("exports")],
    billing: :yearly,
    renews_on: day("2026-09-15"),
  }

  expect customers[2].guaranteed_through == day("2027-08-31") and customers[2].features.is_empty()
}

test "values at the edge of what's accepted are taken" {
  expect ["0", "1000000.00", "0.5", "007.05"].map(
    it => read_customers(with_value(:price, it))[0].price
  ) == [0, 1_000_000, 0.50, 7.05]
  expect ["1", "1000000"].map(it => read_customers(with_value(:seats, it))[0].seats)
    == [1, 1_000_000]
  date = each("2000-01-01", "2199-12-31", "2028-02-29")
  expect read_customers(with_value(:renews, date))[0].renews_on == day(date)
  expect read_customers(with_value(:features, " ;a, b;; c ;"))[0].features
    == [Name("a, b"), Name("c")]
}

test "any other value is one mistake, which says what's accepted" {
  column =
    each(Column.account, :customer, :plan, :price, :seats, :billing, :renews, :guaranteed_through)
  dates: List<Text> = ["1999-12-31", "2200-01-01", "2027-02-29", "2027-3-1", "2027-03-31 00:00"]
  values: List<Text> = match column {
    :price => [
      "", "$40", "-1", "-0", "+5", "1e3", "1,000", "1.500", "5.", ".5", "1.2.3", "1.e1",
      "1000000.01", "99999999999999999999",
    ]
    :seats => ["", "0", "-1", "+3", "3.0", "1,000", "1000001", "99999999999999999999"]
    :billing => ["", "annual"]
    :renews => dates + [""]
    :guaranteed_through => dates + ["none"]
    else => ["", " \u{a0}"]
  }

  for value in values {
    expect mistakes_in(with_value(column, value)) is [mistake]
      and mistake.row == 2
      and mistake.column == column.label
      and mistake.advice.ends_with("Give {column.accepts}.")
  }
}

test "accounts are compared exactly, and one that's repeated is found even in a faulty row" {
  expect places(mistakes_in(file_a.replace("A2,", "a1,"))).is_empty()
  expect places(mistakes_in(file_a.replace("A2,", " A1 ,").replace("Pro,40,", "Pro,,")))
    == ["2 Price", "3 Account"]
  expect places(mistakes_in(file_a.replace("A1,", ",").replace("A2,", ",")))
    == ["2 Account", "3 Account"]
}

test "mistakes of every kind come in the order of their rows" {
  text = file_a.replace("Pro,40,", "Pro,x,").replace("A2,Kiln", "A2,Kiln,").replace("A4,", "A3,")
  expect places(mistakes_in("{text}A6,\"Open")) == ["2 Price", "3 whole", "5 Account", "7 Customer"]
}

test "a file that's cut off in its last row is refused, though it needs no line end" {
  cut = file_b.replace("2027-03-20,,wh_out\n", "2027-03-20{each("", "\n", "\r\n", "\r")}")
  expect mistakes_in(cut) is [mistake]
    and mistake.row == 4
    and mistake.advice.starts_with("It has 7 cells, and the first row has 9.")
  expect read_customers(file_b.trim()) == read_customers(file_b)
}

test "a comma can't push a feature into a blank column, which may still have line breaks" {
  text = file_b.replace("\n", ",\n").replace("Features,", "Features,Region")
  expect read_customers(text) == read_customers(file_b)
  expect read_customers(text.replace("Sandbox,", "Sandbox,\"North\nEast\""))
    == read_customers(file_b)
  expect mistakes_in(text.replace("csv_exp; wh_out; Sandbox", "csv_exp, wh_out")) is [mistake]
    and mistake.row == 2
    and mistake.advice.starts_with("It has 11 cells, and the first row has 10.")
}

test "two ditto marks can't swallow a customer" {
  expect places(mistakes_in(file_b.replace(",,csv_exp\n", ",,\"\n").replace(",,wh_out", ",,\"")))
    == ["3 Features"]
}

test "a line break is one mistake, however much it swallowed, and hides no other in its row" {
  rows = List.filled_by(
    40,
    i => "N{i},Acme,Pro,{i},1,monthly,2027-03-31,,{if i % 39 == 0 { "\"" } else { "a;b" }}",
  )
  expect places(mistakes_in(file_of(rows).replace("Pro,0,", "Pro,x,"))) == ["2 Price", "2 Features"]
}

test "a quote in a name is read the same with any line ends" {
  text =
    file_b.replace("Moss & Reed", `The 12" Record Shop`).replace("\n", each("\n", "\r\n", "\r"))
  expect read_customers(text).map(it => it.name)
    == [`The 12" Record Shop`, "Kiln Studio", "Dune Books"]
  expect read_customers(text)[1..] == read_customers(file_b)[1..]
}

test "a file has 1 to 2,000 customers" {
  expect read_customers(each("", headings, "{headings}\n,,,\n")) fails :no_customers
  expect read_customers(repeated_a(2000)).size == 2000
  expect read_customers(repeated_a(2001)) fails :too_many_customers(2001)
}

test "a file has at most 20 plans and 30 features, however often they're spelled" {
  rows = List.filled_by(40, i => {
    (plan, feature) = if i < 20 { ("Plan", "Café") } else { ("PLAN", "CAFE\u{301}") }
    "N{i},Acme,{plan} {i % 20},1,1,monthly,2027-03-31,,{feature} {i % 30};{feature} 0"
  })

  expect places(mistakes_in(file_of(rows))).is_empty()
  extra = List.filled_by(2, i => "X{i},Acme,Gold,1,1,monthly,2027-03-31,,Fax")
  expect mistakes_in(file_of(rows + extra)) == [
    Mistake {
      row: 42,
      column: "Plan",
      advice: "“Gold” makes 21 plans. A file can have at most 20.",
    },
    Mistake {
      row: 42,
      column: "Features",
      advice: "“Fax” makes 31 features. A file can have at most 30.",
    },
  ]
}

test "no damage to a file makes the reader panic" (at: u16, size: u8, junk: Text, sign: u8) {
  from = Int(at) % file_a.size
  rest = file_a[min(from + Int(size) % 8, file_a.size)..]
  marks = ["", "\"", ",", "\r", "\n", ";"]
  _ = read_customers("{file_a[..from]}{marks[Int(sign) % marks.size]}{junk}{rest}") catch _ {
    return
  }
}

test "awkward text comes back from the customers' file as it was, and never as a formula" {
  text =
    each("=1+1", "+A", "-7", "@home", "'=1", "'t Hoekje", "007", "a,\"b\"", "a\rb\r\nc\nd", "é")
  customer = Customer {
    ..acme,
    account: text,
    name: text,
    plan: Name(text),
    features: [Name(text)],
  }

  file = customers_as_csv([customer])

  // Only an earlier version could have loaded a line break.
  if text.has('\n') {
    expect read_customers(file) fails :mistakes([_, _, _, _])
  } else {
    expect read_customers(file) == [customer]
  }

  expect csv.rows(file, ',')[1].all(cell => cell.bytes.first() is not some('=' | '+' | '-' | '@'))
}
