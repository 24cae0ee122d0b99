import ./files { headings, places }

fn numbered(text: Str) -> List<Text> {
  file = read_rows(text)
  expect file.misshapen.is_empty()
  file.rows.map(
    row => "{row.number}: {Column.all.map(column => Text(row.value(column))).join("|")}"
  )
}

test "columns are found in any order or case, and others are ignored" {
  text =
    "Note,FEATURES, guaranteed THROUGH ,renews,Billing,seats,Note,price,plan,customer,account\n"
      + "x,9,8,7,6,5,y,4,3,2,1"
  expect numbered(text) == ["2: 1|2|3|4|5|6|7|8|9"]
}

test "any line ends will do, even a mixture, and one in quotes doesn't end its row" {
  (first, second) = (each("\n", "\r\n", "\r"), each("\n", "\r\n", "\r"))
  text = "{each("", "\u{feff}")}\"Account\"{headings[7..]}{first}a,\"b{second}c\",,,,,,,{second}d,e,,,,,,,{each("", first)}"
  expect numbered(text) == ["2: a|b\nc|||||||", "3: d|e|||||||"]
}

test "quotes are read as spreadsheets write them, and spaces around a value are dropped" {
  text = "{headings}\n a\u{a0}, \"Moss, \"\"Reed\"\" \" ,5\" pipe,'=1,,,,,"
  expect numbered(text) == ["2: a|Moss, \"Reed\"|5\" pipe|'=1|||||"]
}

test "empty rows are skipped, and still counted" {
  text = "\n{headings},Region\n\n, ,,,,,,,,\n,,,,,,,,,North\na,,,,,,,,,\n,,,,,,,,,North,,\n\n"
  expect numbered(text) == ["6: a||||||||"]
  expect numbered(each("", "\n\n", headings)).is_empty()
}

test "each column that's missing or repeated is a mistake" {
  expect read_rows(headings.replace("Seats", "plan")) fails :mistakes([
    Mistake {
      row: 1,
      column: "Plan",
      advice: "The first row has to name one such column, and it has 2.",
    },
    Mistake {
      row: 1,
      column: "Seats",
      advice: "The first row has to name one such column, and it has none.",
    },
  ])
}

test "a row with more or fewer cells than the first is a mistake, even if they're blank" {
  row = each("a,b,c,d,e,f,g,h,Exports, Webhooks", "a,,,,,,,,,", ",,,,,,,,,x", "a,,,,,,,", "a")
  file = read_rows("{headings}\n{row}\nz,,,,,,,,")
  expect places(file.misshapen) == ["2 whole"] and file.rows.map(it => it.number) == [3]
}

test "a broken quote is a mistake in its own row and column" {
  file = read_rows("{headings}\n\"a\nb\",,,,,,,,\n\nc,{each("\"Open", "\"Chef\" knife")},d\ne")
  expect places(file.misshapen) == ["4 Customer"]
  expect places(read_rows("{headings}\n\"a,\"\"\nb\",\"\",c,\"Open,\n\"d\",e").misshapen)
    == ["2 Price"]
  expect places(read_rows("Account,\"Open").misshapen) == ["1 column 2"]

  // A quote that's a part of an earlier value doesn't move it.
  text = "{headings}\na,12\" Shop,c,{each("\"Open", "\"Chef\" knife")},e\nf".replace(
    "\n",
    each("\n", "\r"),
  )
  expect places(read_rows(text).misshapen) == ["2 Price"]
}
