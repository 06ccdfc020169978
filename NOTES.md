# Notes

## Open questions
- Should a person's name be allowed a zero-width joiner or non-joiner between two letters? Some Persian and Sinhala names are spelled with one, but it isn't a letter, an accent, a digit, a space or punctuation. For now it's refused, and such a name has to be typed without it.

## Rules that always hold
### Who may do what
Only people whom a manager has invited can sign in, and a visitor sees nothing. Everyone in the lab sees every stream, bottle and mixture.

| | Researcher | Field staff | Manager |
|-|-|-|-|
| Log a bottle, correct it, move it or remove it | | yes | yes |
| Move or remove a bottle that keeps more than its stream's present usual reserve | | | yes |
| Request a mixture | yes | | yes |
| Change a request's amount | their own | | their own |
| Cancel a request, or update its pours | their own | | any |
| Record a pouring | | | yes |
| Set a reserve, or record or correct a spill | | | yes |
| Add and edit streams | | | yes |
| Invite people, give roles and see email addresses | | | yes |

### Mixtures
A mixture is for a month or for exact dates. In one for exact dates, the counted flows take the place of the flows in these rules.
- The pours are whole milliliters, and add up to exactly the amount requested.
- The pours follow the flows as closely as rounding allows. Each is less than 1 mL from its exact share, and moving a milliliter from one bottle to another never brings them closer.
- A wetter week never gives less than a drier one, and a week with no flow gives nothing.
- The largest mixture can be poured, and no larger one can. The bottle that limits it is one that a milliliter more would take below its reserve.
- A mixture has water from one stream, and no week counts twice in it.
- In a mixture for exact dates, no day counts twice, and no day outside them counts.
- A waiting or poured mixture that lacks a week of its month, or any of its exact dates, is never shown, printed or downloaded without saying so.
- A waiting or poured month's mixture that has no bottle for seven or more of its days always says so.
- Every pour on a sheet or in a planner can be read whole, with its unit and its bottle's date, at any width from 360 px and without scrolling sideways.
- A request has just the bottles that were chosen for it. It's never removed, and keeps its requester, purpose, month or dates, and bottles.
- Nobody requests, cancels or pours in another's name. So nobody can take a name that's someone else's, or be invited under it, whatever its case or spacing.
- A person's new name has only letters of any alphabet, their accents, digits, spaces and punctuation.

### Pouring
- Only a manager records a pouring.
- No pouring takes a bottle below its reserve. If one bottle is short, nothing is taken from any.
- A pouring takes exactly its pour from each of its bottles, and changes nothing else about any bottle.
- A mixture is poured only once. One that's been poured or canceled never changes, so a pouring can't be undone, even if it was recorded by mistake.
- Nothing is poured by a flow or a date that has since been corrected, or for exact dates, by a bottle's days that have since changed.
- Nothing is poured while one of a mixture's bottles is in another stream, even one that gives 0 mL.
- If no ready request warns of other requests, they can all be poured, in any order.
- A request or a pouring that fits is accepted from anyone who may make it.

### Bottles
- A bottle's date gives its week, Monday to Sunday, and a stream has at most one bottle for each week.
- What's left in a bottle is what was collected, less its pours and its spills as last corrected. It's never below zero.
- Only a manager corrects a spill, and that never gives back poured water.
- Once water has left a bottle, it can't be moved or removed, and its date and collected volume can't be changed. One that's full again, having given no pour, is as if no water had left it.
- A move leaves the bottle's water, date and flow as they were, and adds exactly one line to its history. No other record changes.
- Every change to a bottle is one line of its history, which says what happened, who did it, when, and what was left. No line is ever rewritten, or out of the lab's sight.
- A removed bottle counts for nothing on the shelf, in the planner or in the bottles download, and its week is free.

## Other rules
- In a month's mixture, a bottle counts whole, in the month that it was collected. A researcher can also tick one from the seven days before or after.
- A bottle has no week apart from its date. One that's collected on the Sunday before its usual Monday has to be logged under that Monday, which is refused until 10:00 UTC on the Sunday.
- The manager gives each stream a usual reserve, which each new bottle starts with, and can change any one bottle's. Field staff could get round a reserve by giving an untouched bottle a false date or volume, and that's left to its history to show.
- A request holds no water, and the first pouring recorded wins. The planner warns when waiting requests want the same water.
- A ready request warns when it takes water from a bottle that can't spare its pour and those of the stream's other waiting requests together, of either kind and even if they can't be poured now. Its sheet names those bottles above the pours, on paper too, and so does the question before pouring. The list says "Not enough for all". That follows the shelf and the requests as they are now, and stops nothing.
- Printing doesn't lock a request. The app records the pours that are on the manager's screen, and its question lists each, to check against the paper. Water that was poured by an older sheet, or for a canceled request, can only be recorded as spills.
- A flow is in cubic meters for the week, to one decimal place. Only the ratios matter to the pours.
- When two bottles are equally owed a leftover milliliter, it comes from the one that would have more to spare after the rest of its pour, and then from the earlier.
- Rounding can ask a bottle for 1 mL more in one mixture than in a slightly larger one. So now and then an amount below the largest is refused, and the refusal names amounts that work.
- If several bottles limit a mixture at once, the earliest is named.
- The planner keeps its ticks and its amount in the address, so they outlast a reload, or any number of steps Back or Forward, and a link to it shares the plan.
- A request that can't be made now is refused at once. One that later stops fitting stays in the list, marked, until it's changed or canceled.
- A request's pours are worked out from the shelf as it is when the request arrives, so a correction in the last few seconds can make them differ from the planner's.
- A request's pours stay as they were worked out. If one of its bottles has its flow or date corrected, the pours have to be updated before they're recorded. If one is removed, or dated out of its month's reach, the request has to be made again.
- A spill, or a raised reserve, can leave a bottle below its reserve. That only stops mixtures that need water from it.
- Any spill of a bottle on the shelf can be corrected, again and again, to 0 mL or more and with a reason. The last amount stands, and the reserve doesn't stop it. It's refused if the amount is the same, or if the bottle would go below zero.
- A correction is also refused if that spill has been corrected since it was seen, even back to the same amount. Other changes to the bottle don't matter.
- A spill's line stays as it was written. A history numbers its spills from the oldest, and a correction's line gives that number, the spill's date, both amounts and the reason.
- The shelf leads to a list of every stream's removed bottles, latest removal first. Each has its stream, its date, volume and flow as they last stood, and who removed it and when. It opens its whole history, for reading only. If the removal didn't save the stream, as early ones didn't, that says "Not recorded".
- A bottle holds 1 to 20,000 mL, and a week's flow is 0 to 1,000,000,000 m³. An amount can be up to 2,000,000 mL, which is more than any mixture's bottles hold.
- A bottle can't be dated before 1900, or on a day that hasn't yet begun anywhere.
- A week is shown as missing if it has no bottle, under the weekday of its month's first bottle. So is the week of the month's last day, if it has no bottle and its day on the weekday of the month's last bottle is still in the month. That day names it, unless it's named already.
- The planner warns of each missing week, and of one whose bottle isn't ticked, even if that's in the next month or the last.
- A month's mixture lacks the days that the planner would warn of for its bottles, with the shelf as it is now. Its sheet and the question before pouring name them, the list says "Partial month", and the pours download has them in `missing_weeks`. That stops nothing, and a canceled one has no mark.
- So that mark can change after a pouring, as when a bottle that gave 0 mL is moved or removed. If all of a request's bottles have gone and its month has no others, the planner would name nothing, but the request lacks every week, on the weekday of its first pour.
- Canceling a request takes a reason, which everyone can read. Someone whose role changes can still change or cancel their own requests.
- The records show each person's present name, which they can change. A disabled member's stays taken. A manager whom the settings add is "Lab manager", or "Lab manager 2" if that's taken.
- Any other character in a new name is refused, with the reason, in an invitation too. That includes a symbol such as +, an accent that follows no letter, and a letter or a mark that's never drawn. A name that's already saved stays, and can be saved again unchanged.
- A stream can be renamed but not removed, and no two have the same name, whatever their case or spacing.
- On a phone, a sheet's stage and buttons are above its pours, and below any warning.

### Moving a bottle
- If the lab has another stream, a bottle's page offers field staff and managers "Move to another stream", even when the move would be refused. They pick the stream, and stay on the page.
- It keeps its address, note and history, and takes the new stream's usual reserve. It's then that stream's on the shelf, in the planners and in the download, its old week is free, and it isn't listed as removed. It can be moved again, or back.
- Its line of history gives its new reserve, and both streams under their present names.
- A move is refused, with the reason, if water has left the bottle, if the new stream has a bottle for that week, if it's already that stream's, or if it has been moved or changed since the sender saw it, even back again.
- A removal or a spill is refused too if the bottle is no longer in the stream that the sender saw.
- A waiting request doesn't stop a move. It stays with its own stream, can't be poured, and says where the bottle went. It has to be made again, unless the bottle is moved back. A month's mixture lacks the bottle's week meanwhile, as if it had been removed.

### Exact dates
- A bottle's days are those after its stream's bottle of the previous week, through its own date. If that week has no bottle, they're the seven that end on its date. Its page says which, and the logging form explains it.
- Its counted flow is its flow, times its days inside the mixture's dates, divided by all its days, to the nearest 0.1 m³, halves up.
- A plan spans 1 to 366 days, both ends included, and they needn't be past. Anyone can start one from a stream's shelf, where its dates begin blank, or from a month's planner, with that month's.
- It offers each of the stream's bottles that has a day inside the dates, all ticked at first, and no other can be requested. A bottle that's been unticked stays so when the dates are changed. The dates are in the address too.
- The planner and the sheet show each bottle's flow, its days counted and its counted flow. Their dates have their years, and the question before pouring has a line for each of the sheet's pours, even one of 0 mL.
- In a window that's too narrow for all the columns, the exact shares are left out, as they are on a phone. The paper has them.
- Both kinds share the list, and each kind's planner warns of the other's waiting requests.
- Each bottle's days and counted flow are saved with its pour, and a poured or canceled mixture keeps them.
- If a bottle's days are no longer as saved, the pours have to be updated before they're recorded, even if they'd come out the same. Logging, redating, moving or removing another bottle can cause that, and the sheet says so. If one of its own is moved or removed, or has no day left inside the dates, the request has to be made again. An update never adds a bottle.
- A mixture lacks each of its dates that isn't among its bottles' saved days, so only an update changes what it lacks. A bottle that gives 0 mL still covers its days. The planner, the sheet and the question name them as ranges, and the list says "Partial period". That stops nothing, and a canceled one has no mark.
- The pours download ends with the mixture's `first_day` and `last_day`, the bottle's `counted_flow_m3`, and `missing_days`. A range is written 2026-02-10/2026-02-16, even for one day, and ranges go earliest first, with spaces between. Those four are empty for a month's mixture, and `month` and `missing_weeks` are empty for exact dates.
