# Reviews

## January 9, 2027, at a3d3ff3
I ran the built server, and used it through its calls and in Chromium. I found three bugs, and nothing wrong with the pours, the reserves or who may pour.

### Bugs, worst first
1. **A month's mixture can lack its last week with no warning, if its first bottle was collected late.**
   - Input: a stream is sampled on Mondays. Log bottles of 1,000 mL and 100 m³ for Wednesday, June 3, 2026, and for June 8, 15 and 22. June 29 is missed. Request 400 mL for June from all four, and pour it.
   - Right: it's marked as a partial month, since it has no water from June 23 to 30. NOTES.md says that a mixture that lacks a week of its month "is never shown, printed or downloaded without saying so". Its lesser rule, about the weekday of the month's first bottle, can't excuse eight missing days.
   - Seen: the planner, the sheet and the question give no warning. The list has no "Partial month", `missing_weeks` is empty, and the shelf shows no gap. Yet "Plan for exact dates" says of the same bottles that there's none for June 23 to 30. With June 2 in place of June 3, the warning appears.
   - One day late can be enough. August 4, 10, 17 and 24, 2026 get no warning, even between bottles of July 27 and September 7. With August 3, the mixture lacks August 31.
2. **A researcher can sign the records with the manager's name.**
   - Input: the manager is "Lab manager". A researcher who has a request opens their account, and saves the name U+202E, `reganam baL`, U+202C. Or they save `Lab manager` followed by U+2800, which is drawn as a blank.
   - Right: it's refused, or can be told from the manager's. NOTES.md says that nobody requests or cancels in another's name. README.md said that invisible characters don't make a name different, and excepted only letters from another alphabet.
   - Seen: both are saved, and the sheet reads "Requested by Lab manager". The first looks exactly like the real name, and the second only has a wider space after it.
3. **On a screen 1,024 px wide, a sheet for exact dates cuts its pours off in the middle of the number.**
   - Input: log 53 bottles of 4,000 mL and 12,500.5 m³, from each Monday of October 6, 2025 through October 5, 2026. Request 6,500 mL for October 1, 2025 to September 30, 2026. Open its sheet at 1,024 by 768, as on a tablet at the bench.
   - Right: the pours, which are what the sheet is for, read 107 mL, 125 mL, 125 mL and so on.
   - Seen: they read "10", "12", "12", with no unit or heading, until the table is scrolled sideways. No sideways scroll bar is in sight. At 960 px, even the pours of the ticket's case 8 don't fit. A phone and the paper are fine.

### For the owner to decide
I saw each of these. They follow README.md or NOTES.md, or break no rule there, but could hurt a user.
- **Lowering a stream's usual reserve stops field staff from moving the bottles that were logged before.** After 150 became 100 mL, a bottle whose reserve nobody had set was refused, as keeping "more than the usual reserve". So the open question in NOTES.md covers whole shelves, and not just bottles that a manager singled out.
- **Field staff can get round a reserve.** A bottle with a reserve of 100 mL was moved to a stream that keeps 0, and then poured dry. Another, of 1,000 mL with a reserve of 900, was "corrected" to 1,800 mL, and then gave 900.
- **A poured mixture doesn't say that its flows were wrong.** After one of four flows was corrected from 100 to 1,000 m³, the poured sheet still gave it 100 m³ and 25%, with no mark.
- **A bottle that gives 0 mL counts as present.** Flows of 1, 1, 1 and 1,000 m³ make 100 mL from the last alone, and the sheet has no warning. If a 0 mL bottle is moved to another stream after the pouring, a month's mixture then lacks its week, but one for exact dates still lacks nothing.
- **An erased note can't be read again on the page.** After "Ice on the weir" was cleared, the history said only "Corrected the note", and the logging's line doesn't show a note.
- **A bottle that's collected a day early can't have its true date.** Sunday, March 1, 2026 is refused after Monday, February 23. Logging it under the Monday, as NOTES.md says to, shifts the days that exact dates count.

### Tried, and right
- 232 drawn mixtures for exact dates, each at its largest amount, agreed with a separate working of the pours and the missing days. They had up to a year's bottles, with ties, dry and missed weeks, uneven weekdays, a leap day and the largest flows. No limit took over 3 ms to find.
- Of eight calls at once to pour two requests for the same water, one succeeded. A repeated move was made once, and so was a logging that was pressed twice while offline. After a kill with 5,500 bottles, the list and both downloads were the same.
- A stranger can't pour, join or download. Field staff and a researcher can't pour, and a researcher can't move a bottle.
- A pouring, a removal, a move and a new reserve were each stopped by a change that came while the dialog was open. Going Back from the question poured nothing.
- Flows typed in English and German ways, dates typed a key at a time, addresses with the years 1 and 9999, a reload with 53 bottles unticked, and formulas, quotes and line breaks in the bottles download.

## January 9, 2027, again, at 8d05ba5
I ran the built server and Chromium, and looked where the review above didn't: accounts, mail, upgrades, damaged data, lost replies, Back and real paper. I found three small bugs, all on the page. None loses saved data or gives pours that don't follow the flows. The code hasn't changed since the review above, so its three bugs are still open.

### Bugs, worst first
1. **Going back to a plan can give it another plan's amount.**
   - Input: log bottles for February 2, 9, 16 and 23, 2026. Open February's planner, type 500 mL and untick February 2. Follow the stream's link to the shelf, open February's planner again, and type 900 mL. Go back two steps at once, as from the Back button's menu.
   - Right: the first plan, for 500 mL. NOTES.md says that the planner's ticks and amount "outlast a reload or Back, and a link to it shares the plan".
   - Seen: the first plan's ticks come back and the address says `ml=500`, but the field and the pours are for 900 mL. "Request this mixture" saves 900 mL, while that address opens a plan for 500.
   - It also happens with two presses of Back, a quarter of a second apart, on a connection with 400 ms of delay. The planner for exact dates does it too: the earlier dates come back with the later amount.
2. **People can show a disabled member just like one who can still sign in.**
   - Input: invite Maria Fernandez and Christopher Montgomery-Smith, have them accept, and disable both. Open People at 1,024 px wide, and at 1,920.
   - Right: each row says "Disabled", as Ann Lee's does. It's the only list of who can get in.
   - Seen: at 1,024 px, they read "Maria Fernandez …" and "Christopher Montgo…", with no mark. The second has none at 1,920 px either. The manager has to open each Manage menu to find out. Where the mark does show, it covers part of the name's last letter.
3. **On a phone, a month's planner prints its flows over each other.**
   - Input: log six bottles of 1,000 mL from each Monday of January 26 through March 2, 2026, with flows of 12,500.5 m³, 13,611.5 m³ and so on. Open February's planner at 390 px wide.
   - Right: each bottle's flow can be read, since that's what a researcher chooses it by.
   - Seen: each "m³" is drawn over the next flow's first digit, and the first flow's first digit is partly cut off. With flows such as 132,500.5 m³, the row can't be read.

### For the owner to decide
I saw each of these. They follow README.md or NOTES.md, or break no rule there, but could hurt a user.
- **Two sheets can both say "Ready to pour" when there's water for only one.** Four bottles could spare 3,600 mL, and one request wanted 2,000. Another was changed from 400 to 2,000 mL, with no warning in the dialog, on its sheet or in the list. Only the planner warns. A manager who prints and pours both finds out when the second is refused, with the reserves already gone.
- **A canceled year's sheet prints like one that's ready.** It has all 53 pours, each with a box to tick, and only says "Canceled" below them, on the third page.
- **A volume that was typed too low can't be mended after a pour.** A bottle that was logged as 100 mL, and gave 50, couldn't be corrected to 1,000, even by a manager. So its other 900 mL can never be planned with.
- **A name is free as soon as its owner changes it.** After "Lab manager" became Dana, a researcher took "Lab manager", and their earlier request then read as requested by that name.
- **A disabled manager's invitations still work.** One invited a second address as a manager and was then disabled, and that link was still accepted.
- **An invitation that the mail relay refuses looks like one that arrived.** People lists both as invited, and only the server's log says that it gave up.
- **A month with no bottles leaves no gap among the shelf's months.** With all of January missed, February is next to December, and nothing says "No bottle". Only the flow chart has a space.
- **A phone that's held sideways gets the wide sheet.** At 844 by 390, a year's "Record the pouring" is seven screens down.

### Tried, and right
- Two managers demoted each other at the same moment 60 times, and one was always left. Replaced, used and disabled people's links were refused, and a new password ended the other sessions. A restart neither enabled a disabled ADMIN_EMAIL nor promoted a researcher. A page from another port couldn't make a change.
- Someone who was demoted with the logging form open couldn't save it, and once disabled they got no more updates. Back showed nothing after signing out.
- A spill, a request, a new amount and a pouring each lost two replies, and each was saved once. A spill and a cancellation were stopped by a change that came while the dialog was open. Enter, pressed twice or held, poured nothing.
- Data from the first release, f9e4ac7, opened with its bottles, mixtures, spill and removal, and that release's open page was told to reload. The server refused to start on a journal that was cut short, damaged or in use. An invitation outlasted a relay that was down and a restart.
- With 10,400 bottles and 2,600 mixtures, the list and each download took under 30 ms. For the slowest year that a minute's search could find, "Untick all" took 0.3 s.
- Amounts such as 2.5, 1.000 and "500 mL", and flows with two decimals, were refused and never rounded. Eight locales and time zones, formulas in the pours download, the tables' searches and a year's sheet as an A4 PDF were right.
- I couldn't try a backup, since `stet deploy docker` doesn't run here.
