// The files that the tests load, and where their mistakes are.
import ./file_rows { Mistake }

pub const headings = "Account,Customer,Plan,Price,Seats,Billing,Renews,Guaranteed through,Features"

pub const rows_of_a: List<Text> = [
  `A1,"Moss, Reed & Co",Pro,40,3,monthly,2027-03-31,,Exports; Webhooks,North`,
  "A2,Kiln Studio,pro ,40.50,8,Yearly,2026-09-15,,exports,South",
  "A3,Kiln Studio,Pro,60,2,monthly,2027-03-10,2027-08-31,,South",
  "A4,Dune Books,Basic,10,1,monthly,2027-03-05,,Exports,North",
  "A5,Tern Clinic,Pro,30,40,monthly,2027-03-20,,Webhooks,North",
]

pub const file_a = with_regions(rows_of_a)

// An export that calls its plans and features by codes.
pub const rows_of_b: List<Text> = [
  "B1,Moss & Reed,pro_2019,40,3,monthly,2027-03-31,,csv_exp; wh_out; Sandbox",
  "B2,Kiln Studio,pro_2019,60,2,monthly,2027-03-10,,csv_exp",
  "B3,Dune Books,lite_v1,10,1,monthly,2027-03-20,,wh_out",
]

pub const file_b = file_of(rows_of_b)

pub fn file_of(rows: [Text]) -> Text { "{headings}\n{rows.join("\n")}\n" }

// For rows that have a tenth cell, as file A's do.
pub fn with_regions(rows: [Text]) -> Text { "{headings},Region\n{rows.join("\n")}\n" }

// As many plans and features as a file can have. Each customer uses about half of the features, and
// hardly any two the same ones.
pub fn crowded_file(count: Size) -> Text {
  file_of(List.filled_by(count, i => {
    used = List.filled_by(30, bit => if (((i + 1) * 2_654_435_761) >> bit) % 2 == 1 {
      "Feature {bit}"
    } else {
      ""
    })

    "N{i},Customer {i},Plan {i % 20},{i % 90},{i % 12 + 1},monthly,2000-01-31,,{used.join(";")}"
  }))
}

// File A's customers over and over, with the accounts N1, N2 and so on.
pub fn repeated_a(count: Size) -> Text {
  with_regions(List.filled_by(count, i => "N{i + 1}{rows_of_a[i % 5][2..]}"))
}

// Each mistake's row and column, as in "3 Price".
pub fn places(mistakes: [Mistake]) -> List<Text> {
  mistakes.map(it => "{it.row} {it.column else "whole"}")
}
