# Reviews

## 2027-01-08, at 84eabca
Two bugs were found, and neither is in trades. In the cases below, today is Monday, March 1, 2027, and the waits are the defaults.

### Bugs
**1. A hyphen in a street's name can hide a dig.**
- Input: a crew lists a dig at 10–20 "Route 9-A" for Mar 8 to 10. Ann reports the sidewalk at 14 "Route 9A". Cora books it for Mar 5.
- Right answer: Ann reads "Thu, Apr 1, 2027 at the earliest", and Mar 5 is refused, as happens if she types "Route 9-A". NOTES.md says that punctuation doesn't matter in a street.
- What it did: Ann reads "No dig is holding this up", and Mar 5 is saved as "Booked", three days before the dig. Bo's report of 14 "Route 9-A" then opens a second request for the same patch. It's the same for "CR-12" and "CR12", and for "Highway A-1-A" and "Highway A1A".

**2. A firm booking is put in doubt by an old dig that can't affect it, and the resident is mailed a false reason.**
- Input: a crew lists a dig at 10–20 Elm St for Feb 1 to 4. Ann then reports the sidewalk at 14 Elm St, and Cora books it for Apr 20. Cora raises a sidewalk's settling from 21 days to 30.
- Right answer: Apr 20 stays "Booked", with no mail. No dig was added, moved or lengthened, and the soil has settled by Mar 7, so none of NOTES.md's causes of doubt applies. If the dig ends *later*, on Feb 10, the booking does stay firm.
- What it did: Ann is mailed "Tue, Apr 20, 2027 is being checked again. Water main work at this address ended on Feb 4. We learned that after booking, so the date has to be confirmed again." The dig was listed before she reported.
- With the same dig, the waits unchanged and a booking for Mar 10, each of these sends that mail too: logging a call for the patch dated Feb 15, merging in a duplicate dated Feb 15, and correcting the sidewalk to a driveway.

### For the owner to decide
Each of these was seen. None breaks a written rule, but each could hurt someone.
1. **Correcting a shared request moves everyone on it.** Ann means 41 Elm St but types 14, and so joins Bo's request, booked for Mar 4. Cora corrects it to 41. Bo's repair is now at Ann's house, 14 has no request, and Bo isn't mailed. Should one report be able to leave a request, or at least a new address be mailed?
2. **Other spellings miss a dig with no warning.** "Elm" and "Elm St Apt 2" aren't "Elm St", "South Blvd" isn't "S Blvd", and "US Hwy 1" isn't "U.S. Hwy 1". Each resident reads "No dig is holding this up". Should a coordinator be shown digs on streets with a similar name?
3. **A late repair can be traded into the middle of a dig.** Bo's is booked past its deadline, for Jul 15, to follow a dig on Jun 7 to 9. A trade gives it Jun 8, firm, and he reads "No dig is holding this up" beside his old note, "After the dig". The dialog lists the dig, but doesn't warn as the plan does.
4. **Anyone who joins can read and unsettle any open request.** A new account reported Ann's address as a hazard. It then read her booking's day and note, and her firm booking became "being checked again". A note such as "Away until June" would be read in the same way.
5. **A trailing space makes a note new.** Moving a booking from Apr 20 to Sep 20, past its deadline, is refused with its old note, "Move car", but saved with "Move car ". A note of "." lets a hazard wait until Apr 20.
6. **Some trades are refused though they'd change no count**, as NOTES.md's two open questions say. One extra hazard on a full day stops ordinary repairs from being traded onto it. A hazard that's traded from Mar 19 to Mar 3 can't be traded back, though it still has the reason that was written for Mar 19.
7. **After a merge, the links in earlier mail are dead.** Ann's 1001 is merged into 1002, and its page then tells her "You have no request with that number". She has to find 1002 by the new mail or "My repairs".

### What was tried, and held
- Trades, on the page: odd numbers, a second lookup over a slow one, a lost, late or repeated reply, going offline, a restart before confirming, the Schedule form afterward, and a phone's screen.
- Trades, on the built server: eight callers at once among 12 bookings at a limit of 1, with a kill partway. After 356 trades each day still had one repair, each note was its own, and there were 712 new lines of history.
- A visitor and a neighbor calling staff's routes, a coordinator inviting existing, disabled and higher accounts again, and a dig added while the booking form is open.
- Dates in the years 1 and 9999, odd time zones and page addresses, notes of invisible characters, control characters in mail, and a mailbox that's full or refused among good ones.
- 4,000 open requests under 2,000 digs, on 20 streets. The desk, a plan and saving its 200 rows each took under 0.2 s. Other saves by staff took up to 0.2 s too, and slow down as open requests are added.

## 2027-01-08, second review, at 3266e60
The code is the same as above, and this review looked where that one didn't. Four more bugs were found. Today is again Monday, March 1, 2027, and Ann has just reported the sidewalk at 14 Elm St.

### Bugs
**1. The Schedule form books a different day from the one that the coordinator read.**
- Input: the sidewalk limit is 1. Cora opens Ann's request, where the form offers Mar 1. She leaves that as it is, and types the note "See you today". Meanwhile a colleague books another sidewalk for Mar 1. A second later, Cora presses "Book repair".
- Right answer: nothing is saved, and she's told that Mar 1 is full, as she is if she has typed Mar 1 herself. NOTES.md has a refused booking *name* the next free weekday. A plan and a trade save only the days that were read, and this form stops her press for a new dig.
- What it did: the date field turned to Mar 2 as she worked, with no message, and her first press saved it. Ann is "Booked" for Tue, Mar 2, with the note "See you today". A tenth of a second between the two presses is enough.
- The jump can be long. If the colleague instead pauses sidewalks from Mar 1 to May 31, Cora's press books Jun 1, firm and past the May 28 deadline. Her note, "Please move your car", passes for the reason.

**2. A booking that loses the race for a day's last place is refused without a word.**
- Input: as in 1, but the colleague's booking arrives while Cora's press is on its way, as on a connection that's 0.2 s slow.
- Right answer: "Mar 1 is full for sidewalks. The next free weekday is Tue, Mar 2, 2027.", by NOTES.md. She does get that if she has typed the day herself.
- What it did: the server refused the booking, and her page showed no message at all. The date field turned to Mar 2, and Ann stayed unbooked.

**3. A repair that's booked late, so that the soil can settle, is given a false reason.**
- Input: a dig at 10–20 Elm St is listed for May 20 to Jun 10, so its soil has settled by Jul 2. Cora books Ann for Jul 6, with the note "We are waiting for the dig to settle."
- Right answer: a reason that's true of Jul 6. SPEC.md says that the resident sees the reason for any wait, and NOTES.md allows such a booking.
- What it did: Ann's page and mail say "Tue, Jul 6, 2027", and then "The ground won't have settled in time, but we never hold a repair for more than 90 days from its first report." The ground will have settled, and Jul 6 is 127 days after her report. Cora's note follows, and says the opposite.

**4. A duplicate that the first release merged away can be reopened, and then blocks the real request.** This needs data from that release, and a merge within the last 60 days.
- Input: on a build of 539125b, correct 1002 at 41 Elm St to 14 Elm St, so that it merges into 1001. Book 1001 for today, and mark it as restored. Start today's build on that data, and have a coordinator reopen 1002.
- Right answer: it's refused, since NOTES.md lets a request be reopened "unless it was merged away".
- What it did: 1002 shows as "Closed without repair", offers "Reopen", and reopens with no reporter on it. Reopening 1001, which has the reports, is then refused with "This patch has been reported again, as request 1002", though nobody has reported it again.

### For the owner to decide
Each of these was seen.
1. **The mail for a canceled booking doesn't say that it was canceled, or why.** Cora has to fill in "What to tell the resident", and writes "The mixer broke down". Ann's mail and "My repairs" say only "As soon as we can book it. No dig is holding this up." The words are only in the history. The reason for removing a hazard mark is left out of its mail too. And a note that's added to a booking, such as "Move your car by 7am", sends no mail if the day stays. Should these be mailed?
2. **A correction erases the address that the resident gave.** The history has only the new one. If Cora corrects the wrong request, or mistypes and so merges it, neither request's page says where Ann's patch was. Does "Nothing that a resident has written is lost" cover the address?
3. **A mistyped year on a logged call can't be taken back.** Ann is held until Apr 1 by a dig on Mar 8 to 10. A call for her patch, dated Feb 26, 2026 in place of 2027, ends the hold, and she's mailed "No dig is holding this up" a week before the dig. Closing the request and logging the call again reopens it with the wrong date. Should a date that makes a request overdue be confirmed first?
4. **A plan forgets what was unticked.** Cora unticks a row, and then narrows the plan to its street, or follows "Limits and pauses" and comes back. The row is ticked again, with no notice.
5. **A long mail outage loses the news.** After 26 hours without the relay, Ann's booking was still mailed. After 100 hours it wasn't.

### What was tried, and held
- The Schedule form: a dig added while a booking is being moved or the page is offline, a double click, a reload, going to another request, and midnight passing. Bugs 1 and 2 were seen in Chromium as well as in scenes.
- Two people editing one dig, one address or the settings, and a hazard reported while "Close without repair" is open.
- Lost replies when listing a dig, logging a call and saving a plan, and a plan that's pressed twice or after midnight. Reloading and going back in a half-filled report or dig.
- Joining with an address that's invited or taken, and being demoted or disabled with a request open.
- Starting today's build on the first release's data, apart from bug 4. Its bookings count toward the limits, and a dig on "M.L.K. Blvd" is now found for "MLK Blvd".
- House numbers such as "14A", "014" and "1,400", four kinds of apostrophe, and letters such as ø, ł and ß in streets. The desk's trays, pages, sorting and search. Very long words on a phone's screen.
- 20,000 closed requests, 300 pauses, and 500 open requests under 60 digs each. Searching the closed ones, the desk, a plan and saving it each took under 0.4 s. After a kill it was back in half a second, with the same desk.
