# Notes

## Open questions
- Should two saved requests whose streets have come to match, as at 14 Route 9A and 14 Route 9-A, be merged with nobody looking? For now the server merges them as it starts, since old data has to open and a patch has only one open request. That can't be undone, and if both are booked it drops one booking.

## Rules that must always hold
Who may see and do what:
- A **resident** is anyone who joins. They report patches, and see and change only the requests that they've reported.
- A **crew** member lists, changes and cancels any dig, and reads its internal notes. They see where and when repairs are due, and the limits and pauses, but not who asked or what they wrote.
- A **coordinator** does all that a crew does. Only they book repairs, trade their days, close them as restored or declined, correct an address, take off a hazard mark, set the waits and the daily limits, add and remove pauses, and open or save a plan.
- An **admin** is a coordinator who also gives out roles. Only an admin enables a disabled staff account. A coordinator can disable a crew member, and disable or enable a resident.
- A link never shows a resident a request that they aren't on.
- No resident sees a crew's notes, or another resident's name, phone number or words.
- Coordinators see who set each hazard mark and on what day, even after a withdrawal or a merge. No crew member or resident does.

Dates:
- A repair is never booked before the last dig at its address has ended and the soil has settled, unless it's hazardous or its deadline comes first.
- Digs never hold a request past the maximum wait, counted from its first report.
- A hazardous request is never held.
- No hazard is booked, moved or confirmed for more than 7 days after today without a reason for the resident. The note of the booking that it replaces doesn't count, unless that was made as a hazard for the same day or later. A booking that was saved before this rule stays as it is.
- Nothing restarts a request's clock: not a second report, a corrected address, a reopening or a longer maximum wait.
- A merge keeps the earlier first report, the shorter of the two promised waits and any hazard mark.
- A merge never leaves a booked repair unbooked, or shows a day as firm that hasn't allowed for every dig at its address, apart from an old one (below).
- The form books only the day that the coordinator read or typed, and says why if it can't.
- Nobody books a repair without having been shown every dig at its address. If one is added meanwhile, they have to confirm again.
- If a dig is added, moved or lengthened after a booking, the booking isn't shown as firm until a coordinator confirms it again. That leaves out an *old* dig: one that, on its present days, had settled before the first report, going by the report and settling period that the booking was made with.
- No booking is firm on a day that a dig holds. An old dig raises doubt only if it now holds the repair past its booked day, and the reason is then the one for a longer wait.
- A booking past the deadline always has a reason for the resident. The note of the on-time booking that it replaces doesn't count.

What the crews can do:
- No repair is booked onto a full or paused day, except a hazard or on its own deadline, however many coordinators book at once. One that's confirmed for the day that it already has keeps its place on a full day. In a trade, each repair takes the place that the other leaves.
- A booking on a paused day isn't shown as firm, unless it's a hazard, or was confirmed for its deadline after that pause was added.
- A plan is saved whole or not at all, and only for days and digs that the coordinator was shown.
- A trade moves both repairs or neither. It changes no day's count, and no other request.
- Limits and pauses never move a deadline or an earliest day, or hold a hazard.

Records:
- One surface at one address has at most one open request.
- A request is never deleted, and its history is never rewritten.
- Nothing that a resident has written is lost, in a merge or by a later follow-up, unless they withdraw it.

## Other rules
- A dig covers an address if the street is the same, and the house is in its range and on its side. README.md says which spellings are one street. House numbers are whole numbers.
- A street field suggests the streets of digs that aren't canceled, and to staff those of open requests too.
- The waits start at 90 days at most, with 21 days of settling for a sidewalk, 30 for a driveway and 14 for a lawn.
- Waits are in calendar days, in the time zone under Settings, which starts as UTC. Settling starts the day after a dig's last day.
- A deadline that falls on a weekend moves back to Friday. Holidays aren't known, and a pause for one moves no deadline.
- A dig that starts after a request's deadline holds nothing, and the coordinator is shown it. One that starts in time but settles too late holds the request up to its deadline.
- A coordinator can't book during a hold, unless they mark the patch as a hazard or correct the dig. They can book past the deadline, as for frost or a full week.
- A resident's word that a patch is a hazard counts at once, until a coordinator takes the mark off. The resident can put it straight back.
- A logged call's hazard mark has the caller's name, and the day that it was logged. A hazard report on a request that's marked already sets no new mark, and marks from before names were saved have none.
- A shorter maximum wait applies to open requests at once. A longer one never takes a request past what it was promised when it was entered.
- A dig is taken to have ended on its last day, unless a crew changes that. One that's canceled holds nothing, and can't be changed. Digs leave the list 180 days after they end.
- Once a dig's first day has come, canceling it asks whether ground was broken, and is refused without an answer. If it was, the dig isn't canceled: it ends today, or on its last day if that's earlier, and the soil settles as usual. A dig that began early needs its first day changed before that.
- A dig has to be within five years of today, and a booking or a logged call within two.
- A booking also has to be confirmed again if the patch becomes a hazard, or if its day falls within a longer hold or after an earlier deadline. A dig that's shortened or canceled raises no doubt.
- A held request with no booking goes under "Needs you" 14 days before its deadline. So does a booking whose day has passed.
- A repair can be marked as restored once its booked day has come, even if that booking was in doubt, since the work may have been done.
- Anyone who reports a patch that has an open request joins it, with no approval, and can read its history and all the coordinator's notes, even earlier ones. Someone who is already on it is pointed to it, unless they tick "It's a hazard" and it isn't marked yet. That marks it, and adds their words.
- A coordinator can log a call with an earlier date, which moves the first report back.
- A corrected address keeps its booking, which stays firm unless the digs or the settling there, or a pause for its new surface, put it in doubt.
- If a corrected address already has an open request, the two merge, and the one that was already there is kept. Of two bookings it keeps one that would show as "Booked" after the merge, then the sooner, then the one already there. That booking keeps its note, which needn't differ from the other's, and has to be confirmed again if the merged request's digs, settling, hazard mark, deadline or pauses put it in doubt. Both histories say what became of each booking.
- A link to a request that was merged away takes a resident to the one that it joined, through any number of merges, if they're on that. Otherwise they're told that they have no such request. A coordinator sees the duplicate.
- If a new release finds that two open requests are for one patch, it corrects the younger one's address to the older one's as it starts. They merge as above, and their reporters are mailed as usual.
- A resident can report, withdraw, reopen or mark a hazard 200 times a day in all, and is then asked to phone. Staff have no limit. Once their follow-ups on one request reach 20,000 characters, they can still act, but can't add words.
- A withdrawal closes a request only if nobody else has reported it and it isn't a hazard.
- A reporter or a coordinator can reopen a request for 60 days, unless it was merged away or its patch has another open request.
- If a patch has no open request, and its last to close was "Closed without repair" at most 60 days before today, any report or logged call reopens and joins that one, even from someone who is already on it. It keeps its number, clock, reporters and hazard mark, and its history says why it reopened. Otherwise a report starts a new request, with a new clock. A corrected address reopens nothing.
- A duplicate that was merged away never counts as the last to close. Of requests that an earlier release closed on one day, the one with the highest number does.
- A resident is mailed whenever staff change their date, put it under a pause, or close, reopen or merge their request, and whenever another resident changes its date or reopens it. After a merge, the mail is about the request that's kept. Someone who phoned isn't mailed.
- The reason for a firm booking after its deadline is like "This is after its deadline of May 28, 2027.", whatever its digs or hazard mark. That's on the page and in the mail, and the note follows.
- "My repairs" shows a booking's note.

Limits and pauses:
- Each surface has a daily limit from 1 to 99, or none, as at first. Every open request's booking counts, firm or not, hazards included. A day that's left over its limit by a lower limit, a correction or a merge disturbs no booking.
- A pause has a first and last day, one or more surfaces and a reason that residents read. Its last day is from today to the same date in two years. Pauses may overlap, and can be removed but not edited.
- A free day is neither full nor paused. A refused booking names the next free weekday, even if that's past the deadline.
- Reporters are mailed the reason of each pause that comes to put their booking in doubt, even if a dig or another pause already had. Removing a pause lifts its doubt.
- "Confirmed for its deadline" goes by the deadline as it was then, so putting back a longer wait raises no doubt.
- If an unbooked request's earliest day is paused, and it's no hazard, its page adds the days and reason of each pause on that day. That sends no mail.
- The booking form suggests the booked day if that still suits, which a paused day does only if it's the deadline. Otherwise it suggests the first free weekday from the earliest day, or today for a hazard. Weekends can be booked by hand.
- An open form keeps its day and note whatever happens to the limits, the pauses or other requests, even under a pause of its own booked day. It suggests a day afresh only when the request, its digs, its waits or today's date change, which stops the next press unless the change was made from that page.
- If a firm booking's wait for digs has shortened, the form says that it could move up to the first free weekday from its earliest day, but only if that's before the booked day.
- The calendar shows pauses, and each day's count against each limit, marking any that's over.

The plan:
- It takes the requests that are unbooked or "To confirm again", on one street or all, by deadline and then by number. One whose booked day has passed isn't among them.
- One to confirm again keeps its day, if that's after today, unpaused, and from its earliest day to its deadline. Any other gets the first free weekday after today, from its earliest day to its deadline. All saved bookings count toward the limits, even those about to move, and so do earlier proposals.
- Hazards, and requests with no such day, are listed apart with the cause. It stops at 200 proposals and counts the requests that remain, but still lists every hazard.
- A row starts ticked, unless a dig there won't have settled by its day. The rows stay as they were shown until the coordinator presses or asks for a fresh plan, and a row that they unticked stays unticked in that.
- One press books the ticked rows as the form would, keeping any note. Nothing is saved if one of them or its digs have changed, if it has become firm, or if its day is no longer free or no longer after today. That goes for a row on its own deadline too, which can then be booked by hand.

Trades:
- Two open requests for the same surface can trade days, if they're booked for different days that are today or later. Weekends and days at their limit can be traded.
- Each half of a trade is a move, so the rules above for holds, deadlines, hazards and pauses apply to it. A refusal names the request and the cause, as soon as the number is looked up.
- A trade takes no new reason. So it's refused if it would put an on-time repair past its deadline, or keep a hazard waiting over a week without a reason for that wait.
- A day that's *over* its limit is still full once a repair has left it, so only a hazard or a repair on its own deadline can be traded onto it.
- The coordinator is shown both addresses, days, notes and digs. A booking that was "To confirm again" can be traded, and is then firm.
- Nothing is saved if either request or its digs have changed since the number was looked up. It then has to be looked up again.
- Each booking keeps its note, and each history gains one "Moved to" line. Neither that nor the mail mentions the other request, so someone who reported both gets a mail for each.
- "Trade days" is on the page of every booked request. If its day has passed, the trade is refused.
