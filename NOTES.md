# Notes

## Open questions
There are none.

## Rules that must always hold
Who may see and do what:
- A **resident** is anyone who joins. They report patches, and see and change only the requests that they've reported, whatever link they follow.
- A **crew** member lists, changes and cancels any dig, and reads its internal notes. They see where and when repairs are due, and the limits and pauses, but not who asked or what they wrote.
- A **coordinator** does all that a crew does, and can disable a crew member, and disable or enable a resident. Only they book repairs, trade their days, close them as restored or declined, correct an address, take off a hazard mark, set the waits and the daily limits, add and remove pauses, and open or save a plan.
- An **admin** is a coordinator who also gives out roles. Only an admin enables a disabled staff account.
- With nobody signed in, no request changes, except that the server merges *twins* as it starts. Those are open requests for one patch, which an earlier release saved under spellings that it didn't match.
- No resident sees a crew's notes, or another resident's name, phone number or words.
- Coordinators see who set each hazard mark and on what day, even after a withdrawal or a merge. No crew member or resident does.

Dates:
- A repair is never booked before the last dig at its address has ended and the soil has settled, unless it's a hazard or its deadline comes first.
- Digs never hold a request past the maximum wait, counted from its first report, and never hold a hazard.
- Nothing restarts a request's clock: not a second report, a corrected address, a reopening or a longer maximum wait.
- No repair is booked past its deadline, and no hazard is booked, moved or confirmed for more than 7 days after today, without a reason for the resident. The note of the booking that it replaces counts only if it was written for such a wait: for a day past the deadline, or for a hazard's day that was no sooner.
- The form, a plan and a trade book only the days that the coordinator read or typed, having been shown every dig at each address. If they can't, as when a dig is added meanwhile, they save nothing and say why.
- No booking is firm on a day that a dig holds. Nor is it firm once a dig has been added, moved or lengthened, until a coordinator confirms it again. An *old* dig raises doubt only if it now holds the booked day, and is then given as a longer wait. That's one that, on its present days, had settled before the first report, going by the report and settling period that the booking was made with.

What the crews can do:
- No repair is booked onto a full or paused day, except a hazard or on its own deadline, however many coordinators book at once. One that's confirmed for the day that it already has keeps its place on a full day.
- A booking on a paused day isn't firm, unless it's a hazard, or was confirmed for its deadline after that pause was added. That goes by the deadline as it was then.
- Limits and pauses never move a deadline or an earliest day, or hold a hazard.
- A plan is saved whole or not at all.
- A trade moves both repairs or neither, and each takes the place that the other leaves. It changes no day's count, and no other request.

Records:
- One surface at one address has at most one open request.
- A request is never deleted, and its history is never rewritten.
- Nothing that a resident has written is lost, in a merge or by a later follow-up, unless they withdraw it.
- A merge keeps the earlier first report, the shorter of the two promised waits, any hazard mark and, if either request was booked, one booking with its note. That's firm only as any booking is, by the merged request's digs, settling, hazard mark, deadline and pauses.

## Other rules
Digs and waits:
- A dig covers an address if the street is the same, and the house is in its range and on its side. House numbers are whole numbers.
- A street field suggests the streets of digs that aren't canceled, and to staff those of open requests too.
- Waits are in calendar days, in the time zone under Settings. Settling starts the day after a dig's last day. Holidays aren't known.
- A dig that starts after a request's deadline holds nothing, and the coordinator is shown it. One that starts in time but settles too late holds the request up to its deadline.
- A shorter maximum wait applies to open requests at once. A longer one never takes a request past what it was promised when it was entered.
- A dig is taken to have ended on its last day, unless a crew changes that. One that's canceled can't be changed. Digs leave the list 180 days after they end.
- Once a dig's first day has come, canceling it asks whether ground was broken, and is refused without an answer. If it was, the dig isn't canceled: it ends today, or on its last day if that's earlier, and the soil settles as usual. A dig that began early needs its first day changed before that.
- A dig has to be within five years of today, and a booking or a logged call within two.

Reports:
- Anyone who reports a patch that has an open request joins it, with no approval. Someone who is already on it is pointed to it, unless they tick "It's a hazard" and it isn't marked yet. That marks it, and adds their words.
- A coordinator can log a call with an earlier date, which moves the first report back.
- A resident's word that a patch is a hazard counts at once, until a coordinator takes the mark off. The resident can put it straight back.
- A logged call's hazard mark has the caller's name, and the day that it was logged. A hazard report on a request that's marked already sets no new mark, and marks from before names were saved have none.
- A resident can report, withdraw, reopen or mark a hazard 200 times a day in all, and is then asked to phone. Staff have no limit. Once their follow-ups on one request reach 20,000 characters, they can still act, but can't add words.

Closing and reopening:
- A repair can be marked as restored once its booked day has come, even if that booking was in doubt, since the work may have been done.
- A withdrawal closes a request only if nobody else has reported it and it isn't a hazard.
- A reporter or a coordinator can reopen a request for 60 days, unless it was merged away or its patch has another open request.
- If a patch has no open request, and its last to close was "Closed without repair" at most 60 days before today, any report or logged call reopens and joins that one, even from someone who is already on it. It keeps its number, clock, reporters and hazard mark, and its history says why it reopened. Otherwise a report starts a new request, with a new clock. A merged duplicate never counts as the last to close, and of those that an earlier release closed on one day, the highest number does.

Corrections and merges:
- A corrected address keeps its booking, which stays firm unless the digs or the settling there, or a pause for its new surface, put it in doubt.
- If the corrected address has an open request, the two merge, and the one that was already there is kept. Twins merge in the same way, into the oldest. Of two bookings, a merge keeps one that would be firm afterward, then the sooner, then the one already there, and both histories say what became of each.
- A link to a duplicate takes a resident to the request that it joined, through any number of merges, if they're on that. Otherwise they're told that they have no such request. A coordinator sees the duplicate.

Bookings:
- A booking also has to be confirmed again if the patch becomes a hazard, or if its day comes to be after an earlier deadline.
- A held request with no booking goes under "Needs you" 14 days before its deadline. So does a booking whose day has passed.
- The Schedule form suggests the booked day if that still suits, which a paused day does only if it's the deadline. Otherwise it suggests the first free weekday from the earliest day, or today for a hazard. A free day is neither full nor paused. Weekends can be booked by hand.
- An open form keeps its day and note whatever happens to the limits, the pauses or other requests, even under a pause of its own booked day. It suggests a day afresh only when the request, its digs, its waits or today's date change, which stops the next press unless the change was made from that page.
- If a firm booking's wait for digs has shortened, the form says that it could move up to the first free weekday from its earliest day, but only if that's before the booked day.
- A booking that's refused for a full or paused day names the next free weekday, even if that's past the deadline.

What a resident is told:
- A resident is mailed whenever staff change their date, or close, reopen or merge their request, and whenever another resident changes its date or reopens it. After a merge, even of twins, the mail is about the request that's kept. Someone who phoned isn't mailed.
- They're mailed the reason of each pause that comes to put their booking in doubt, even if a dig or another pause already had. Removing a pause lifts its doubt.
- The reason for a firm booking after its deadline is like "This is after its deadline of May 28, 2027.", whatever its digs or hazard mark. A booking's note follows its reason, on its page, under "My repairs" and in the mail.
- If an unbooked request's earliest day is paused, and it's no hazard, its page adds the days and reason of each pause on that day. That sends no mail.

Limits and pauses:
- Each surface has a daily limit from 1 to 99, or none. Every open request's booking counts, firm or not, hazards included. A day that's left over its limit by a lower limit, a correction or a merge disturbs no booking.
- A pause has a first and last day, one or more surfaces and a reason that residents read. Its last day is from today to the same date in two years. Pauses may overlap, and can be removed but not edited.
- The calendar shows pauses, and each day's count against each limit, marking any that's over.

The plan:
- It takes the requests that are unbooked or "To confirm again", on one street or all, by deadline and then by number. One whose booked day has passed isn't among them.
- One to confirm again keeps its day, if that's after today, unpaused, and from its earliest day to its deadline. Any other gets the first free weekday after today, from its earliest day to its deadline. All saved bookings count toward the limits, even those about to move, and so do earlier proposals.
- Hazards, and requests with no such day, are listed apart with the cause. It stops at 200 proposals and counts the requests that remain, but still lists every hazard.
- A row starts ticked, unless a dig there won't have settled by its day. The rows stay as they were shown until the coordinator presses or asks for a fresh plan, and a row that they unticked stays unticked in that.
- One press books the ticked rows as the form would, keeping any note. Nothing is saved if one of them or its digs have changed, if it has become firm, or if its day is no longer free or no longer after today. That goes for a row on its own deadline too, which can then be booked by hand.

Trades:
- "Trade days" is on the page of every booked request. Two open requests for the same surface can trade if they're booked for different days that are today or later. Weekends and days at their limit can be traded, but a day that's *over* its limit is still full once a repair has left it.
- Each half is a move that takes no new reason, so the rules for holds, deadlines, hazards and pauses can refuse it. A refusal names the request and the cause, as soon as the number is looked up.
- The coordinator is shown both addresses, days, notes and digs. If either request or its digs change after that, the number has to be looked up again. A booking that was "To confirm again" can be traded, and is then firm.
- Each booking keeps its note, and each history gains one "Moved to" line. Neither that nor the mail mentions the other request, so someone who reported both gets a mail for each.
