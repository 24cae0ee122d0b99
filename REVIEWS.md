# Reviews

## January 9, 2027, at ce33e1b

One small bug, and nothing that breaks one of README.md's five rules for the customers as loaded.

### What was tried

All of it was on the built page in Chromium.

- 25 random requests of 200 customers, with renewals and guarantees on the notice's last day, the
  31st and February 29. The problem counts, the lists, and the letters' dates and losses all matched
  a model written for this review.
- Files with each kind of line end, stray quotes, odd names and other encodings, and files cut short
  or given twice. 4,000 rows of awkward text were loaded, downloaded and loaded again unchanged.
- Names in letters through Undo, a reload, a load, a second tab and the previous build. Guarantees
  for life on the timeline. Bad numbers in the form, a German browser and a phone's width.
- Approving with a field half typed, withdrawing a week later, full storage and a killed browser.
- 2,000 customers with 20 plans and 30 features. Edits took under half a second. Printing their
  2,000 different notices to a PDF took 107 seconds, for about 2,100 sheets.

### Bugs

1. **Small: a file whose lines end in CR alone is refused if a name has a quote in it, for a mistake
   in a column that isn't there.** Load this, with CR after each line:

       Account,Customer,Plan,Price,Seats,Billing,Renews,Guaranteed through,Features
       A1,The 12" Record Shop,Pro,40,3,monthly,2027-03-31,,Exports
       A2,Bo,Pro,40,3,monthly,2027-03-31,,Exports
       A3,Cy,Pro,40,3,monthly,2027-03-31,,Exports

   It should load three customers, as it does with LF or CRLF, or else point at the Customer column.
   The file has nine columns, and the page says "Row 2, column 25: Put quotes around the whole
   value, and double any quote inside it."

### For the owner to decide

Each of these was seen. README.md allows it or leaves it open, but it could hurt someone.

1. **A damaged row can load without warning, and its letter then hides a loss.** With a new plan that
   has only Exports, the letter says "Growth has every feature that you use today" in two cases.
   - The file is cut short in its last row, anywhere from the Renews date's end on. The rest is read
     as blank, and that can include a guarantee.
   - Features is `Exports, Webhooks` with no quotes, and the first row ends in a comma. Webhooks
     lands in the unnamed column and is ignored. A named column with nothing in it takes it too.
2. **Two stray quotes in Features can swallow customers.** With a ditto mark (`"`) as the Features of
   both A2 and A3, A3's row becomes the name of A2's feature, and A3 isn't loaded. The question
   before a load gives counts, but doesn't say which accounts are missing.
3. **Withdrawing an approval after the notices' date is final.** The page says that the record is gone
   "until the request is approved again". But that date has now passed, which blocks approval, and
   Undo is off. So the record of letters already sent can't be made again, even to give a name in
   letters.
4. **Only the first paid year is protected.** Notice ends on February 8, a yearly customer renews on
   February 10, and moves happen on February 11. They go from $40 to $50 and lose a feature one day
   into the year that they've just bought, and the checklist says "every paid year is honored".
5. **The previous build changes an approved request's letters.** After a rollback, an approval with
   wh_out named "Webhooks" still shows as approved, with no warning, and its notices say wh_out.
   Withdrawing and approving it again there drops the names.
6. **A hold can cost a customer more than having no guarantee.** On a $50 plan with 50% off for three
   months, a $40 customer who's guaranteed through 2099 is promised the $25 from January 1, 2100.
7. **A discount can end a few days before a renewal.** A monthly customer who renews on the 31st
   moves on February 28 with three months off. They pay in full from May 28, and not from May 31.
8. **An exemption passes to whoever has the account next.** B3 was exempt as "A charity". After a load
   in which B3 is Other Corp, they're exempt for that reason, and the page says only "1 changed".
9. **The downloaded list changes some accounts.** To stop a formula, `-A12` is written `'-A12`, so a
   program that reads the list won't match it. The same goes for names, such as `@home Ltd`.
10. **Work can still be lost in storage.** Two tabs that were made to save at the same instant lost an
    edit ten times in ten. With storage full, the page shows "Approved" beside a warning that it
    couldn't save, and the approval is gone after a reload.

### What's called proved

Five slips were made together in a copy, and `stet prove` still proved all 161 claims. They aren't
in the program. README.md now says that these things are only tested.

- Some exempt customers were reported as stranded.
- A letter said "you will keep" in place of "you will lose".
- The downloaded list's Loses column was left empty.
- The downloaded record gave the move's date as the new price's.
- Every downloaded letter was headed with the same account.

## January 9, 2027, at 4b87978

A second review of the same code, which looked where the first didn't. One bug: a customer's letter
that's printed to a PDF holds other customers' data, out of sight.

### What was tried

All of it was on the built page in Chromium.

- Printing a draft's tabs, the record and a customer's sheet to PDFs, on Letter and A4 and in dark
  mode. The record of 2,000 customers has every account, and a long letter isn't cut off.
- 1,600 random edits, loads, exceptions, repairs, undos and redos. After every eighth, the page was
  compared with a newly opened tab. Nothing panicked, no edit was lost, and no result was stale.
- Sorting and filtering the customers. Plans and features with commas, quotes, line breaks and names
  such as `none`, through a move's conditions. A reason and an approver of only Unicode spaces.
- Dates typed key by key, Undo and Remove with a field half typed, and seat limits up to 2⁶³ − 1.
- Seven browser languages, with Thai, Persian and Arabic, in time zones from UTC−11 to UTC+14.
- Storage that's blocked, a request saved by a later version, and an approval opened 45 days on.
- 2,000 customers who renew from 2012 and are guaranteed through 2099, with moves as late as 2199.
  Edits took about 0.2 seconds at most. With 30 features, 90 edits left the heap at 7 MB.

### Bugs

1. **One customer's letter, printed to a PDF, invisibly holds the other customers' names, prices and
   exemptions.** Start over with a blank form, and load this:

       Account,Customer,Plan,Price,Seats,Billing,Renews,Guaranteed through,Features
       B1,Moss & Reed,Pro,40,3,monthly,2027-03-31,,
       B2,Kiln Studio,Pro,60,2,monthly,2027-03-10,,
       B3,Dune Books,Pro,10,1,monthly,2027-03-20,,

   Retire Pro, add Growth at $50 and a move to it, exempt Dune Books for "Threatened to sue", and
   approve. Open Moss & Reed from the migration list, and use the browser's Print to make a PDF.
   Only a customer's sheet prints their filled-in letter, and TICKET.md has letters being printed.

   The PDF should hold just what it shows, since whoever checks it will take it as safe to send to
   that customer. It shows Moss & Reed's details and letter, and then a blank sheet. But Select All
   and Copy in Chromium's PDF viewer give the whole record too, with the monthly revenue and these:

       Mar 10, 2027 Kiln Studio (B2) Pro → Growth $60 $50 from Mar 10, 2027 2
       Dune Books (B3) stays on Pro: Threatened to sue

   Both lines are still there if only page 1 is printed, or with backgrounds on. With 2,000
   customers, one letter comes out as 75 sheets. All but the first look blank, and the file holds
   all 2,000 accounts and their prices. In a draft, a customer who's opened from the dry run has its
   findings hidden in their PDF.

### For the owner to decide

Each of these was seen, and none is in the first review. README.md allows it or leaves it open.

1. **A retired plan that matches nobody is no problem, as long as another matches someone.** Retire
   both plans of TICKET.md's file B, and load it again with pro_2019 spelled `pro-2019`. The page
   says "2 changed", and then "Ready to approve". The record is headed "Retire lite_v1 and pro_2019",
   but B1 and B2 aren't in it and get no letter. `Pro Plus` with one space and with two are likewise
   two plans, whose tiles look the same.
2. **Nothing warns that an approved request's letters would now be late.** Approve file B on January
   9, with notices that day and 30 days of notice. On February 23 the letters download as before,
   with no warning. If they're sent then, B2 has 15 days before their move.
3. **"Hold guaranteed prices" also changes moves that break no promise.** Move 2 charges the new
   price anyway, at 50% off $50 for 12 months. So Bo, who's guaranteed $40 through 2027, would pay $25
   from March. Pressing the button for a customer of Move 1 keeps Bo at $40 until January 2028.
4. **Removing a move drops the exceptions that use it, without a word.** A customer who was placed by
   hand on a $12 plan falls to another move and its $50 plan, and the request stays ready to approve.
   Undo brings the move back. A load names each exception that it would drop.
5. **Two accounts with one name get letters that don't say which is which.** Tern Clinic is told in
   one that it will lose Exports, and in the other that Growth "has every feature that you use
   today". The account is only in the heading above each letter.
6. **A year's amount in the Price column is taken as a month's.** A yearly customer at 480, who's
   guaranteed through August 2028, is told that $50 a month is "less than the $480 that you pay
   now". Their rise from $40 a month can be approved inside both the guarantee and the paid year.
7. **The Status filter leaves out customers who have two things wrong.** In the sample, begin moves
   four days after the notices. The dry run has 4 broken promises and 6 customers who lose a feature,
   but those filters give 1 and 4. Three are under "Broken promise, Late notice", and the other two
   losses aren't shown in the table.
8. **No notice at all can be approved.** With 0 days, a letter that's sent on January 9 says that the
   price rises and a feature goes on January 9, and the page finds no problem.
