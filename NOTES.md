# Notes

## Rules that always hold
### People
Only people whom a manager has invited can sign in, and a visitor sees nothing. Everyone in the lab sees every stream, bottle and mixture.

| | Researcher | Field staff | Manager |
|-|-|-|-|
| Log a bottle, correct it, move it or remove it | | yes | yes |
| Move or remove a bottle that keeps more than its stream's present usual reserve | | | yes |
| Request a mixture | yes | | yes |
| Change a request's amount | their own | | their own |
| Cancel a request, or update its pours | their own | | any |
| Record a pouring | | | yes |
| Set a reserve, or record or correct a spill | | | yes |
| Add and edit streams | | | yes |
| Invite people, give roles and see email addresses | | | yes |

- Someone whose role changes can still change or cancel their own requests.
- Nobody requests, cancels or pours in another's name. The records show each person's present name, so nobody can take one that's someone else's, even a disabled member's, or be invited under it. Two names count as one if they differ only in case, spacing or most invisible characters.
- A person's new name has only letters of any alphabet, their accents, digits, spaces and punctuation. Anything else is refused with the reason, in an invitation too. That includes a symbol such as +, an accent that follows no letter, and a letter or a mark that's never drawn. A name that's already saved stays, and can be saved again unchanged.

### Mixtures
A mixture is for a month or for exact dates. In one for exact dates, the counted flows take the place of the flows in these rules.
- The pours are whole milliliters, and add up to exactly the amount requested.
- The pours follow the flows as closely as rounding allows. Each is less than 1 mL from its exact share, and moving a milliliter from one bottle to another never brings them closer.
- A wetter week never gives less than a drier one, and a week with no flow gives nothing.
- The largest mixture can be poured, and no larger one can. The bottle that limits it is one that a milliliter more would take below its reserve, and the earliest if there are several.
- A mixture has water from one stream, and no week counts twice in it. For exact dates, no day counts twice, and no day outside them counts.
- A waiting or poured mixture that lacks a week of its month, or any of its exact dates, is never shown, printed or downloaded without saying so. A month's always says so if it has no bottle for seven or more of its days.
- Every pour on a sheet or in a planner can be read whole, with its unit and its bottle's date, at any width from 360 px and without scrolling sideways.
- A request has just the bottles that were chosen for it. It's never removed, and keeps its requester, purpose, month or dates, and bottles.

### Pouring
- No pouring takes a bottle below its reserve. If one bottle is short, nothing is taken from any.
- A pouring takes exactly its pour from each of its bottles, and changes nothing else about any bottle.
- A mixture is poured only once. One that's been poured or canceled never changes.
- Nothing is poured unless each of its bottles, even one that gives 0 mL, still has the stream, flow and date that the pours were worked out from. For exact dates, that goes for its days too.
- If no ready request warns of other requests, they can all be poured, in any order.
- A request or a pouring that fits is accepted from anyone who may make it.

### Bottles
- A bottle's date gives its week, Monday to Sunday, and a stream has at most one bottle for each week.
- What's left in a bottle is what was collected, less its pours and its spills as last corrected. It's never below zero, and poured water never comes back.
- Once water has left a bottle, it can't be moved or removed, and its date and collected volume can't be changed. One that's full again, having given no pour, is as if no water had left it.
- A move gives a bottle its new stream and that stream's usual reserve. Nothing else about it changes, and no other record does but its history.
- Every change to a bottle is one line of its history, which says what happened, who did it, when, and what was left. No line is ever rewritten, or out of the lab's sight.
- A removed bottle counts for nothing on the shelf, in the planner or in the bottles download, and its week is free.

## Other rules
### The shelf
- A stream can be renamed but not removed, and no two have names that count as one. Each new bottle starts with its stream's usual reserve, and a manager can change any one bottle's.
- A bottle can't be dated before 1900, or on a day that hasn't yet begun anywhere.
- The shelf leads to a list of every stream's removed bottles, latest removal first. Each has its stream, its date, volume and flow as they last stood, and who removed it and when. It opens its whole history, for reading only. If the removal didn't save the stream, as early ones didn't, that says "Not recorded".
- A manager whom the settings add is "Lab manager", or "Lab manager 2" if that's taken.

### Spills
- A spill, or a raised reserve, can leave a bottle below its reserve. That only stops mixtures that need water from it.
- Any spill of a bottle on the shelf can be corrected, again and again, to 0 mL or more and with a reason. It's refused if the amount is the same, or if that spill has been corrected since it was seen, even back to the same amount. The reserve doesn't stop it, and nor do other changes to the bottle.
- A history numbers its spills from the oldest, and a correction's line gives that number, the spill's date, both amounts and the reason.

### Moves
- If the lab has another stream, a bottle's page offers field staff and managers "Move to another stream", even when the move would be refused. They pick the stream, and stay on the page.
- The bottle keeps its address, and is then the new stream's everywhere. Its old week is free, it isn't listed as removed, and it can be moved again, or back. Its line of history gives its new reserve, and both streams under their present names.
- A move is refused, with the reason, if it would break a rule above, if the bottle is already that stream's, or if it has been moved or changed since the sender saw it, even back again. A waiting request doesn't stop it.
- A removal or a spill is refused if the bottle is no longer in the stream that the sender saw.

### Planning
- A month's planner starts with the bottles that were collected in it. A researcher can also tick one from the seven days before or after.
- When two bottles are equally owed a leftover milliliter, it comes from the one that would have more to spare after the rest of its pour, and then from the earlier.
- Rounding can ask a bottle for 1 mL more in one mixture than in a slightly larger one. So now and then an amount below the largest is refused, and the refusal names amounts that work.
- The planner keeps its ticks, its amount and any dates in the address, so they outlast a reload, or any number of steps Back or Forward, and a link to it shares the plan.

### Exact dates
- A bottle's days are those after its stream's bottle of the previous week, through its own date. If that week has no bottle, they're the seven that end on its date. Its page says which, and the logging form explains it.
- Its counted flow is its flow, times its days inside the mixture's dates, divided by all its days, to the nearest 0.1 m³, halves up. Its days and counted flow are saved with its pour.
- Anyone can start a plan from a stream's shelf, where its dates begin blank, or from a month's planner, with that month's. Both ends are included, and they needn't be past.
- It offers each of the stream's bottles that has a day inside the dates, all ticked at first, and no other can be requested. A bottle that's been unticked stays so when the dates are changed.
- The planner and the sheet show each bottle's flow, its days counted and its counted flow. Their dates have their years, and the question before pouring has a line for each of the sheet's pours, even one of 0 mL.
- The pours download ends with the mixture's `first_day` and `last_day`, the bottle's `counted_flow_m3`, and `missing_days`. A range is written 2026-02-10/2026-02-16, even for one day, and ranges go earliest first, with spaces between. Those four are empty for a month's mixture, and `month` and `missing_weeks` are empty for exact dates.

### Requests
- A request's pours are worked out from the shelf as it is when the request arrives, so a correction in the last few seconds can make them differ from the planner's. One that can't be made then is refused. One that later stops fitting stays in the list, marked, until it's changed or canceled.
- Its pours stay as they were worked out. If a bottle's flow, date or days have changed, the sheet says so, and the pours have to be updated, even if they'd come out the same. Logging, redating, moving or removing another bottle can change its days. An update never adds a bottle.
- It has to be made again if one of its bottles is removed, is dated out of its month's reach, or has no day left inside its dates. The same goes for one that's moved, unless it's moved back, and the sheet says where it went.
- Canceling a request takes a reason, which everyone can read.
- The app records the pours that are on the manager's screen, and its question lists each, to check against the paper.
- On a phone, a sheet's stage and buttons are above its pours, and below any warning. In a window that's too narrow for all the columns, a sheet or a planner leaves out the exact shares. The paper has them.

### Warnings
None of these stops a request or a pouring, and a canceled request has none. The planner gives them. So does a sheet, above its pours and on paper too, and so does the question before pouring. The list has a mark for each.
- **Missing weeks.** The shelf shows a week as missing if it has no bottle, under the weekday of its month's first bottle. So is the week of the month's last day, if it has no bottle and its day on the weekday of the month's last bottle is still in the month. That day names it, unless it's named already.
  - A month's mixture lacks those weeks, and any whose bottle it doesn't have, even if that's in the next month or the last. The list says "Partial month", and the pours download has the days in `missing_weeks`.
  - That goes by the shelf as it is now, so moving or removing a bottle can change it, even after the pouring. If all of a request's bottles have gone and its month has no others, the planner names nothing, but the request lacks every week, on the weekday of its first pour.
- **Missing days.** A mixture for exact dates lacks each date that isn't among its bottles' saved days, so only an update changes what it lacks. They're named as ranges, and the list says "Partial period".
- **Not enough for all.** A ready request names each bottle that it takes water from, and that can't spare its pour and those of the stream's other waiting requests together. Those are of either kind, and count even if they can't be poured now. That follows the shelf and the requests as they are now, and the list says "Not enough for all". The planner does the same for a plan, but leaves out a bottle that couldn't give its pour anyway.
