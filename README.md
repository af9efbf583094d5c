# When Will My Sidewalk Return

This is a water utility's desk for restoring dug-up sidewalks, driveways and lawns. It holds off a final repair when a crew is about to dig the same spot again.

Residents report a patch, and crews list their planned digs. Each request gets its earliest sensible day, after the last dig at its address and time for the soil to settle. A coordinator books the repairs, one at a time or from a plan, within the crews' daily limits and pauses. The resident sees the date and the reason for any wait, on the page and by mail.

## Try it
You need Stet, and Node 22.15 or later. Start the server from this folder:

    ADMIN_EMAIL=admin@example.com ADMIN_PASSWORD=a-password stet run

The dates below are for March 1, 2027. On another day, list the dig for next week, and the earliest day will be 22 days after its last.

1. Open http://127.0.0.1:8080, and sign in with that address and password.
2. **List a dig.** Choose Digs, and then "Plan a dig". Enter Elm St, houses 10 to 20, March 8 to 10 and Crew A, and press "List this dig".
3. **Report a patch there.** In a private window, open the same address and choose "Create an account". The code that it asks for is printed in your terminal, like all mail. Choose Report, enter 14 Elm Street, choose Sidewalk and press "Send report".
4. **Read the date and the reason.** The resident's page says:

   > **Thu, Apr 1, 2027 at the earliest**
   >
   > Water main work at this address is planned for Mar 8 – Mar 10, 2027. A repair made sooner would be dug up again, and afterward the soil needs 21 days to settle.

5. **Book it.** In the first window, choose Desk, "On hold" and 14 Elm Street. The Schedule form suggests the first free weekday from the earliest day, so press "Book repair". The resident's page turns to "Booked", and they're mailed "Sidewalk at 14 Elm Street: Thu, Apr 1, 2027."

An admin invites crews and coordinators under People, where admins can also demote or disable each other. Settings has the time zone, which starts as UTC, the daily limits and pauses, of which there are none at first, and the waits. The maximum wait starts at 90 days, with 21 days of settling for a sidewalk, 30 for a driveway and 14 for a lawn.

Anyone can join an open request by reporting its patch, and can then read its history and all the coordinator's notes. NOTES.md has the rest of the rules, and AGENTS.md says where things are in the code.

## What's proved
`stet prove` shows that these hold for every input. A request's *deadline* is the end of its maximum wait, or the Friday before if that's on a weekend. A booking is *firm* if it shows as "Booked", and *in doubt* if it shows as "To confirm again".

The main promises:
- A request's earliest day comes after each dig at its address that starts by the deadline, and its settling, unless the deadline comes first. It's never later than those digs need, and no booking is made for a day that they hold.
- Digs never put the earliest day past the maximum wait from the first report, and never hold a hazard. The first report never moves later, and the wait that was promised never grows.
- No dig that covers an address is overlooked, unless it was canceled or had settled before the first report. A canceled dig holds nothing, and nor does one somewhere else.
- A booking is saved only if the digs that the coordinator's page sent back are the current ones. It isn't firm while it has a dig that's new or reaches beyond the days that were confirmed, unless that dig had settled before the first report, going by what the booking was made with. A shortened or canceled dig leaves it firm.
- If an unbooked request has to wait, the date that it's given is its earliest day, and the reason begins with the dig that sets that day. A booked day is given without a caveat only if the booking is firm.
- A request's page is sent to a resident only if they're on that request. It doesn't depend on anyone else's report, on who set a hazard mark or on a crew's notes.

Bookings:
- No booking is made past its deadline without a note, and no hazard is booked, moved or confirmed for over 7 days ahead without one. The old booking's note serves only if it was for such a wait, though any change to it counts as a new note.
- No booking is made or confirmed for a paused day, or made or moved so that a day goes over its limit, unless it's a hazard or on its own deadline. Limits and pauses change no deadline or earliest day.
- A booking that has just been saved from the form is firm, and is for the day that was asked for.
- No booking is firm on a day that a dig holds, or if its patch is a hazard and wasn't when it was booked. Nor is it on a paused day, unless it's a hazard or was confirmed for its deadline. Apart from those and a dig that it didn't allow for, only an earlier deadline that it misses puts it in doubt.
- A plan proposes no hazard, and only days after today, from the earliest day to the deadline. If it's saved, each row that was sent back is booked for its day, and no other request changes.
- A trade moves both repairs or neither. Each gets the other's day and keeps its note, and no other request or day's count changes.

Records and roles:
- A report or a logged call that's saved has an open request for its patch, whose clock counts from that day or earlier. If it tells of a hazard, that request is marked.
- A request's history is never erased, and one that's closed as merged never changes again.
- The request that a merge keeps has a first report no later than either had, a promised wait no longer, the duplicate's hazard mark, and one of the two bookings if there was any. The rules for making a booking aren't applied again to one that's kept through a merge or a corrected address.
- Only a coordinator books, cancels the booking of a request that stays open, closes one as restored or declined, corrects an address, takes off a hazard mark, or changes the waits, limits or pauses. No resident changes a dig, or a request that they haven't reported. The one exception is a change with nobody signed in that touches only open requests which share a patch, as the server makes when it starts.
- Only an admin gives a role, apart from the one that ADMIN_EMAIL gives, or enables a disabled staff account.
- A crew's notes are opened only for staff, and the record of a hazard mark only for a coordinator. A report is opened only for its owner or a coordinator, or to add to it.

The proofs trust Stet's store, and cover the changes that this build makes, not rows that another saved. They say nothing of a call that panics, as one would for a report made in the year 9999.

## What's checked as it runs
These aren't proved, but the server refuses any change that breaks one.
- No surface at one address gets a second open request.
- The two requests that the server merges as it starts are both open, and are for one patch.
- Only a coordinator sets someone else's name.
- No resident's count of changes in a day goes over 200.

## What's only tested
`stet test` runs the real server and page in a simulation. It also takes steps in generated orders, and compares each date, plan and trade with a plain search. These rest on the tests alone:
- **Which spellings are one street.** Every promise about the digs at an address depends on this.
- That a change which is allowed is saved as it was entered, what a refusal says, and that a refused plan undoes every row.
- Everything that the page draws, and that it sends back what it drew. That includes the day that the Schedule form suggests and keeps, and most of the wording of a reason.
- That the right people are mailed, about the right request, and nobody else.
- That no other route, and no mail or line of history, gives away a resident's details or a crew's notes, and that each query refuses strangers.
- That reports of one patch join one request, when a withdrawal closes it, which closed request a report reopens, and that a resident's changes are counted.
- Which booking a merge keeps, that it closes the duplicate and moves its reporters and their words, and where the duplicate's link leads. Likewise that the server merges every pair for one patch before it serves anyone.
- Which requests a plan takes, in what order and for which days, and that a booking from a plan or a trade is firm.
- That a booking is firm on a paused deadline only if it was confirmed after that pause was added.
- Races, lost replies, restarts and time zones.

## A known bug
A duplicate that the first release merged away can still be reopened for 60 days, with no reporter on it, and while it's open the request that it joined can't be reopened.

## Which spellings are one street
Streets are matched by their spelling alone, with no map or list of real ones. That goes for saved digs and requests too. These make no difference:
- Case, accents, apostrophes, and which spaces or punctuation stand between two words. Wilkes-Barre St is Wilkes Barre St.
- Spaces and punctuation between a letter and a digit. Route 9A is Route 9-A and Route 9 A, and CR-12 is CR12.
- Periods and spaces between initials. M.L.K. is MLK.
- The abbreviations St (Street or Saint), Ave, Av, Rd, Dr, Ln, Ct, Pl, Cir, Sq, Ter, Blvd, Pkwy, Hwy, Trl, Wy, Mt, Ft, 1st to 20th and the eight directions.

Any other difference makes another street, and **a dig there holds nothing, with no warning.** A coordinator can correct the request's address, or a crew the dig's.
- A misspelling, or a word that's added or left out, isn't matched. Elm isn't Elm St, nor is Elm St Apt 2, and Route 9 isn't Route 9A.
- A gap between two digits counts, and so does one between two words. Route 1-2 isn't Route 12, and Wilkesbarre isn't Wilkes Barre.
- No other abbreviation or number in words is known. Rte 9 isn't Route 9, and Twenty-First isn't 21st.
- An N, S, E or W among initials is taken for a direction, so U.S. 1 isn't US 1.
- A street that's named for a direction isn't the one with its letter. East Street isn't E Street, East Street NW isn't E Street NW, and South Blvd isn't S Blvd. In any other longer name, such as E Avenue N, the letter is taken for the direction.

Two real streets can also be taken for one. Route 9N is Route 9 North, and 3rd is 3 Road.

## Putting it online
Stet's pages are experimental. For a hosting service, run `stet release --verify --target x86_64-linux-gnu` and then `stet deploy docker`, which adds a Dockerfile and out/backup. Ship everything in out/, and give it these settings.
- HOST=0.0.0.0 serves other machines, and PORT is 8080 by default. HOSTS lists the names that people call it by, separated by commas, such as notes.example.com or a router's nas.lan or nas.fritz.box. The server refuses any other, apart from an address or a local name such as localhost.
- STET_BEHIND_PROXY=https says that a proxy in front of it handles TLS. With no proxy, as on a local network, set it to `none`. Passwords and cookies then travel unencrypted.
- DATA is the folder that it saves in, which has to be on a disk that lasts. After the first start, set DATA_THERE=1, so that it won't start empty if that disk is missing. Back it up with `out/backup --from FOLDER --to NEW_FOLDER`, and never with cp.
- ADMIN_EMAIL and ADMIN_PASSWORD add an admin. Use an address that's yours, since its mail can reset the password. If no admin can sign in, a new address adds another.
- SMTP is the mail relay's HOST:PORT, and SMTP_LOGIN is user:password@HOST if it needs a login. MAIL_FROM is the sender's address, and SITE_URL is where a mail's links lead.

A release that matches more spellings of a street may find two open requests for one patch, as at 14 Route 9A and 14 Route 9-A. It merges them as it starts, and its log gives their numbers. It may also find a dig for a booked repair, which then shows as "To confirm again" with no mail, so look at the desk after such a deploy. Take a backup before each deploy, since a merge can't be undone, and an older release won't start on data that it can't keep.

## Ready-made parts
The tables are extra/data_table, and the tabs, dialogs, toasts, combobox and icons are Stet's. The plan draws its own tick boxes in a data table, since the table's selection starts empty and the plan's rows start ticked. A pause's three surfaces are plain boxes, and not a MultiSelect, since there's nothing to search. The calendar is a plain list of days and not a data table, since it has no rows to sort or search. There's no part for a chart, so the timeline is drawn by hand. Uploads are left out, since a photo can say where someone was, and this copy of Stet has no package to remove that.
