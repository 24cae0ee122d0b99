import ./rules/fixtures { day }
import ./rules/review { Fault, review }

test "the first draft has the same mistakes on whichever day it's opened" {
  today = day(each("2027-01-08", "2027-01-29", "2027-06-30", "2027-12-29", "2028-02-29"))
  proposal = first_draft(today)
  cases = review(proposal, made_up_customers(today).customers)
  found = Fault.all.map(fault => {
    cases
      .filter(case => case.has(fault, proposal.schedule))
      .map(case => case.customer.name)
      .join(", ")
  })

  expect found == [
    "Gannet Robotics, Riverbend Schools, Dunmore County",
    "Pelican Freight, Tamarack Legal, Verity Accountants",
    "Inkwell Press, Kestrel Surveying, Quince Catering",
    "Driftwood Kayaks, Marlow Architects, Atlas Removals",
  ]
}
