# Reviews

## January 9, 2027, at ce33e1b

One small bug, and nothing that breaks one of README.md's five rules for the customers as loaded.

### What was tried

All of it was on the built page in Chromium.

- 25 random requests of 200 customers, with renewals and guarantees on the notice's last day, the
  31st and February 29. The problem counts, the lists, and the letters' dates and losses all matched
  a model written for this review.
- Files with each kind of line end, stray quotes, odd names and other encodings, and files cut short
  or given twice. 4,000 rows of awkward text were loaded, downloaded and loaded again unchanged.
- Names in letters through Undo, a reload, a load, a second tab and the previous build. Guarantees
  for life on the timeline. Bad numbers in the form, a German browser and a phone's width.
- Approving with a field half typed, withdrawing a week later, full storage and a killed browser.
- 2,000 customers with 20 plans and 30 features. Edits took under half a second. Printing their
  2,000 different notices to a PDF took 107 seconds, for about 2,100 sheets.

### Bugs

1. **Small: a file whose lines end in CR alone is refused if a name has a quote in it, for a mistake
   in a column that isn't there.** Load this, with CR after each line:

       Account,Customer,Plan,Price,Seats,Billing,Renews,Guaranteed through,Features
       A1,The 12" Record Shop,Pro,40,3,monthly,2027-03-31,,Exports
       A2,Bo,Pro,40,3,monthly,2027-03-31,,Exports
       A3,Cy,Pro,40,3,monthly,2027-03-31,,Exports

   It should load three customers, as it does with LF or CRLF, or else point at the Customer column.
   The file has nine columns, and the page says "Row 2, column 25: Put quotes around the whole
   value, and double any quote inside it."

### For the owner to decide

Each of these was seen. README.md allows it or leaves it open, but it could hurt someone.

1. **A damaged row can load without warning, and its letter then hides a loss.** With a new plan that
   has only Exports, the letter says "Growth has every feature that you use today" in two cases.
   - The file is cut short in its last row, anywhere from the Renews date's end on. The rest is read
     as blank, and that can include a guarantee.
   - Features is `Exports, Webhooks` with no quotes, and the first row ends in a comma. Webhooks
     lands in the unnamed column and is ignored. A named column with nothing in it takes it too.
2. **Two stray quotes in Features can swallow customers.** With a ditto mark (`"`) as the Features of
   both A2 and A3, A3's row becomes the name of A2's feature, and A3 isn't loaded. The question
   before a load gives counts, but doesn't say which accounts are missing.
3. **Withdrawing an approval after the notices' date is final.** The page says that the record is gone
   "until the request is approved again". But that date has now passed, which blocks approval, and
   Undo is off. So the record of letters already sent can't be made again, even to give a name in
   letters.
4. **Only the first paid year is protected.** Notice ends on February 8, a yearly customer renews on
   February 10, and moves happen on February 11. They go from $40 to $50 and lose a feature one day
   into the year that they've just bought, and the checklist says "every paid year is honored".
5. **The previous build changes an approved request's letters.** After a rollback, an approval with
   wh_out named "Webhooks" still shows as approved, with no warning, and its notices say wh_out.
   Withdrawing and approving it again there drops the names.
6. **A hold can cost a customer more than having no guarantee.** On a $50 plan with 50% off for three
   months, a $40 customer who's guaranteed through 2099 is promised the $25 from January 1, 2100.
7. **A discount can end a few days before a renewal.** A monthly customer who renews on the 31st
   moves on February 28 with three months off. They pay in full from May 28, and not from May 31.
8. **An exemption passes to whoever has the account next.** B3 was exempt as "A charity". After a load
   in which B3 is Other Corp, they're exempt for that reason, and the page says only "1 changed".
9. **The downloaded list changes some accounts.** To stop a formula, `-A12` is written `'-A12`, so a
   program that reads the list won't match it. The same goes for names, such as `@home Ltd`.
10. **Work can still be lost in storage.** Two tabs that were made to save at the same instant lost an
    edit ten times in ten. With storage full, the page shows "Approved" beside a warning that it
    couldn't save, and the approval is gone after a reload.

### What's called proved

Five slips were made together in a copy, and `stet prove` still proved all 161 claims. They aren't
in the program. README.md now says that these things are only tested.

- Some exempt customers were reported as stranded.
- A letter said "you will keep" in place of "you will lose".
- The downloaded list's Loses column was left empty.
- The downloaded record gave the move's date as the new price's.
- Every downloaded letter was headed with the same account.
