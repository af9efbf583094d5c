# Reviews

## 2027-01-08, at 84eabca
Two bugs were found, and neither is in trades. In the cases below, today is Monday, March 1, 2027, and the waits are the defaults.

### Bugs
**1. A hyphen in a street's name can hide a dig.**
- Input: a crew lists a dig at 10–20 "Route 9-A" for Mar 8 to 10. Ann reports the sidewalk at 14 "Route 9A". Cora books it for Mar 5.
- Right answer: Ann reads "Thu, Apr 1, 2027 at the earliest", and Mar 5 is refused, as happens if she types "Route 9-A". NOTES.md says that punctuation doesn't matter in a street.
- What it did: Ann reads "No dig is holding this up", and Mar 5 is saved as "Booked", three days before the dig. Bo's report of 14 "Route 9-A" then opens a second request for the same patch. It's the same for "CR-12" and "CR12", and for "Highway A-1-A" and "Highway A1A".

**2. A firm booking is put in doubt by an old dig that can't affect it, and the resident is mailed a false reason.**
- Input: a crew lists a dig at 10–20 Elm St for Feb 1 to 4. Ann then reports the sidewalk at 14 Elm St, and Cora books it for Apr 20. Cora raises a sidewalk's settling from 21 days to 30.
- Right answer: Apr 20 stays "Booked", with no mail. No dig was added, moved or lengthened, and the soil has settled by Mar 7, so none of NOTES.md's causes of doubt applies. If the dig ends *later*, on Feb 10, the booking does stay firm.
- What it did: Ann is mailed "Tue, Apr 20, 2027 is being checked again. Water main work at this address ended on Feb 4. We learned that after booking, so the date has to be confirmed again." The dig was listed before she reported.
- With the same dig, the waits unchanged and a booking for Mar 10, each of these sends that mail too: logging a call for the patch dated Feb 15, merging in a duplicate dated Feb 15, and correcting the sidewalk to a driveway.

### For the owner to decide
Each of these was seen. None breaks a written rule, but each could hurt someone.
1. **Correcting a shared request moves everyone on it.** Ann means 41 Elm St but types 14, and so joins Bo's request, booked for Mar 4. Cora corrects it to 41. Bo's repair is now at Ann's house, 14 has no request, and Bo isn't mailed. Should one report be able to leave a request, or at least a new address be mailed?
2. **Other spellings miss a dig with no warning.** "Elm" and "Elm St Apt 2" aren't "Elm St", "South Blvd" isn't "S Blvd", and "US Hwy 1" isn't "U.S. Hwy 1". Each resident reads "No dig is holding this up". Should a coordinator be shown digs on streets with a similar name?
3. **A late repair can be traded into the middle of a dig.** Bo's is booked past its deadline, for Jul 15, to follow a dig on Jun 7 to 9. A trade gives it Jun 8, firm, and he reads "No dig is holding this up" beside his old note, "After the dig". The dialog lists the dig, but doesn't warn as the plan does.
4. **Anyone who joins can read and unsettle any open request.** A new account reported Ann's address as a hazard. It then read her booking's day and note, and her firm booking became "being checked again". A note such as "Away until June" would be read in the same way.
5. **A trailing space makes a note new.** Moving a booking from Apr 20 to Sep 20, past its deadline, is refused with its old note, "Move car", but saved with "Move car ". A note of "." lets a hazard wait until Apr 20.
6. **Some trades are refused though they'd change no count**, as NOTES.md's two open questions say. One extra hazard on a full day stops ordinary repairs from being traded onto it. A hazard that's traded from Mar 19 to Mar 3 can't be traded back, though it still has the reason that was written for Mar 19.
7. **After a merge, the links in earlier mail are dead.** Ann's 1001 is merged into 1002, and its page then tells her "You have no request with that number". She has to find 1002 by the new mail or "My repairs".

### What was tried, and held
- Trades, on the page: odd numbers, a second lookup over a slow one, a lost, late or repeated reply, going offline, a restart before confirming, the Schedule form afterward, and a phone's screen.
- Trades, on the built server: eight callers at once among 12 bookings at a limit of 1, with a kill partway. After 356 trades each day still had one repair, each note was its own, and there were 712 new lines of history.
- A visitor and a neighbor calling staff's routes, a coordinator inviting existing, disabled and higher accounts again, and a dig added while the booking form is open.
- Dates in the years 1 and 9999, odd time zones and page addresses, notes of invisible characters, control characters in mail, and a mailbox that's full or refused among good ones.
- 4,000 open requests under 2,000 digs, on 20 streets. The desk, a plan and saving its 200 rows each took under 0.2 s. Other saves by staff took up to 0.2 s too, and slow down as open requests are added.
