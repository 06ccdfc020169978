# Reviews

## January 9, 2027, at a3d3ff3
I ran the built server, and used it through its calls and in Chromium. I found three bugs, and nothing wrong with the pours, the reserves or who may pour.

### Bugs, worst first
1. **A month's mixture can lack its last week with no warning, if its first bottle was collected late.**
   - Input: a stream is sampled on Mondays. Log bottles of 1,000 mL and 100 m³ for Wednesday, June 3, 2026, and for June 8, 15 and 22. June 29 is missed. Request 400 mL for June from all four, and pour it.
   - Right: it's marked as a partial month, since it has no water from June 23 to 30. NOTES.md says that a mixture that lacks a week of its month "is never shown, printed or downloaded without saying so". Its lesser rule, about the weekday of the month's first bottle, can't excuse eight missing days.
   - Seen: the planner, the sheet and the question give no warning. The list has no "Partial month", `missing_weeks` is empty, and the shelf shows no gap. Yet "Plan for exact dates" says of the same bottles that there's none for June 23 to 30. With June 2 in place of June 3, the warning appears.
   - One day late can be enough. August 4, 10, 17 and 24, 2026 get no warning, even between bottles of July 27 and September 7. With August 3, the mixture lacks August 31.
2. **A researcher can sign the records with the manager's name.**
   - Input: the manager is "Lab manager". A researcher who has a request opens their account, and saves the name U+202E, `reganam baL`, U+202C. Or they save `Lab manager` followed by U+2800, which is drawn as a blank.
   - Right: it's refused, or can be told from the manager's. NOTES.md says that nobody requests or cancels in another's name. README.md said that invisible characters don't make a name different, and excepted only letters from another alphabet.
   - Seen: both are saved, and the sheet reads "Requested by Lab manager". The first looks exactly like the real name, and the second only has a wider space after it.
3. **On a screen 1,024 px wide, a sheet for exact dates cuts its pours off in the middle of the number.**
   - Input: log 53 bottles of 4,000 mL and 12,500.5 m³, from each Monday of October 6, 2025 through October 5, 2026. Request 6,500 mL for October 1, 2025 to September 30, 2026. Open its sheet at 1,024 by 768, as on a tablet at the bench.
   - Right: the pours, which are what the sheet is for, read 107 mL, 125 mL, 125 mL and so on.
   - Seen: they read "10", "12", "12", with no unit or heading, until the table is scrolled sideways. No sideways scroll bar is in sight. At 960 px, even the pours of the ticket's case 8 don't fit. A phone and the paper are fine.

### For the owner to decide
I saw each of these. They follow README.md or NOTES.md, or break no rule there, but could hurt a user.
- **Lowering a stream's usual reserve stops field staff from moving the bottles that were logged before.** After 150 became 100 mL, a bottle whose reserve nobody had set was refused, as keeping "more than the usual reserve". So the open question in NOTES.md covers whole shelves, and not just bottles that a manager singled out.
- **Field staff can get round a reserve.** A bottle with a reserve of 100 mL was moved to a stream that keeps 0, and then poured dry. Another, of 1,000 mL with a reserve of 900, was "corrected" to 1,800 mL, and then gave 900.
- **A poured mixture doesn't say that its flows were wrong.** After one of four flows was corrected from 100 to 1,000 m³, the poured sheet still gave it 100 m³ and 25%, with no mark.
- **A bottle that gives 0 mL counts as present.** Flows of 1, 1, 1 and 1,000 m³ make 100 mL from the last alone, and the sheet has no warning. If a 0 mL bottle is moved to another stream after the pouring, a month's mixture then lacks its week, but one for exact dates still lacks nothing.
- **An erased note can't be read again on the page.** After "Ice on the weir" was cleared, the history said only "Corrected the note", and the logging's line doesn't show a note.
- **A bottle that's collected a day early can't have its true date.** Sunday, March 1, 2026 is refused after Monday, February 23. Logging it under the Monday, as NOTES.md says to, shifts the days that exact dates count.

### Tried, and right
- 232 drawn mixtures for exact dates, each at its largest amount, agreed with a separate working of the pours and the missing days. They had up to a year's bottles, with ties, dry and missed weeks, uneven weekdays, a leap day and the largest flows. No limit took over 3 ms to find.
- Of eight calls at once to pour two requests for the same water, one succeeded. A repeated move was made once, and so was a logging that was pressed twice while offline. After a kill with 5,500 bottles, the list and both downloads were the same.
- A stranger can't pour, join or download. Field staff and a researcher can't pour, and a researcher can't move a bottle.
- A pouring, a removal, a move and a new reserve were each stopped by a change that came while the dialog was open. Going Back from the question poured nothing.
- Flows typed in English and German ways, dates typed a key at a time, addresses with the years 1 and 9999, a reload with 53 bottles unticked, and formulas, quotes and line breaks in the bottles download.
