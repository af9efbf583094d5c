# When Will My Sidewalk Return

A water utility's desk for restoring dug-up sidewalks, driveways and lawns. Residents report a patch, and crews list their planned digs. Each request gets its earliest sensible day, after the last dig at its address and time for the soil to settle. A coordinator books the work, one repair at a time or from a plan, within the crews' daily limits and pauses, and closes it. Two booked repairs can trade days. The resident sees the date and the reason for any wait, on the page and by mail. NOTES.md has the rules.

    ADMIN_EMAIL=you@example.com ADMIN_PASSWORD=… stet run --watch   # http://127.0.0.1:8081
    stet prove && stet test

It needs Node 22.15 or later. Sign in as that admin, set the time zone and any limits or pauses under Settings, and invite crews and coordinators under People. Admins can demote or disable each other. Residents join by themselves, with a mailed code, which `stet run` prints.

Start reading at share/holds.stet and share/bookings.stet, which work out the dates, and share/plans.stet, which proposes many at once. src/state.stet has the rules that every change follows, and src/access.stet says who may see what. The screens are in site/src/.

## Which spellings are one street
Streets are matched by their spelling alone, with no map or list of real ones. That goes for saved digs and requests too. These make no difference:
- Case, accents, apostrophes, and which spaces or punctuation stand between two words. Wilkes-Barre St is Wilkes Barre St.
- Spaces and punctuation between a letter and a digit. Route 9A is Route 9-A and Route 9 A, and CR-12 is CR12.
- Periods and spaces between initials. M.L.K. is MLK.
- The abbreviations St (Street or Saint), Ave, Av, Rd, Dr, Ln, Ct, Pl, Cir, Sq, Ter, Blvd, Pkwy, Hwy, Trl, Wy, Mt, Ft, 1st to 20th and the eight directions.

Any other difference makes another street, and **a dig there holds nothing, with no warning.** A coordinator can correct the request's address, or a crew the dig's.
- A misspelling, or a word that's added or left out, isn't matched. Elm isn't Elm St, nor is Elm St Apt 2, and Route 9 isn't Route 9A.
- A gap between two digits counts, and so does one between two words. Route 1-2 isn't Route 12, and Wilkesbarre isn't Wilkes Barre.
- No other abbreviation or number in words is known. Rte 9 isn't Route 9, and Twenty-First isn't 21st.
- An N, S, E or W among initials is taken for a direction, so U.S. 1 isn't US 1.
- A street that's named for a direction isn't the one with its letter. East Street isn't E Street, East Street NW isn't E Street NW, and South Blvd isn't S Blvd. In any other longer name, such as E Avenue N, the letter is taken for the direction.

Two real streets can also be taken for one. Route 9N is Route 9 North, and 3rd is 3 Road.

## What's proved
A request's *deadline* is the end of its maximum wait, or the Friday before if that's on a weekend. A booking is *firm* if it shows as "Booked", and *in doubt* if it shows as "To confirm again".

Three gaps apply throughout:
- Most of these rules say what's true of a change that's saved. That an allowed change is saved, and what a refusal says, are only tested, except where a rule says otherwise.
- Whether two spellings are one street is only tested. A dig whose street isn't matched holds nothing, and nobody is warned.
- What the page draws, and that it sends back what it drew, are only tested.

About reports and dates:
- A report made online puts its maker on an open request for that patch, whose clock counts from that day or earlier. A logged call likewise gets an open request, whose clock counts from the call's day or earlier.
- A report or call of a hazard marks its request. Such a report is refused only if the request is marked already, or the resident has made 200 changes that day. The button that marks a hazard is only tested.
- When a report looks for a closed request to reopen, it finds only one for the same patch that was closed without repair at most 60 days ago. That it finds the last to close, and then reopens it, is only tested.
- Canceling a dig that has begun only ever cuts it back to today, unless the crew says that no ground was broken. That it's refused with no answer is only tested.
- The earliest day comes after each dig that starts by the deadline, and its settling, unless the deadline comes first. It's never later than those digs need.
- Digs never put the earliest day past the maximum wait from the first report. For a hazard, it's always today.
- A request gets its own surface's settling period, and the shorter of the wait that it was promised and the one that's set now.
- No dig that covers an address is overlooked, unless it was canceled or had settled before the first report. A canceled dig holds nothing, and nor does one somewhere else.

About bookings:
- A booking for the deadline itself is never refused as too early, whatever the digs are.
- A booking is saved only if the digs that the coordinator's page sent back are the current ones.
- A booking that has just been saved from the form is firm, and is for the day that was asked for. That one from a plan or a trade is firm is only tested.
- A booking isn't firm while it has a dig that's new or reaches beyond the days that were confirmed, unless that dig had settled before the first report, by the report and settling period that it was booked with. Nor is it on a day that any dig holds, or if the patch is a hazard, and wasn't when it was booked.
- A booking stays firm if all that has changed is that its digs were shortened or canceled.
- A booking is in doubt only for one of those causes, an earlier deadline that it misses, or a pause on its day. If no crew has changed a dig and the address is the same, no dig is taken for news, whatever has become of the waits, the first report or the surface.

About limits, pauses and plans:
- A booking on a paused day isn't firm, unless it's a hazard or was confirmed for its deadline. That it was confirmed after the pause was added is only tested.
- The form never refuses a hazard or a request's own deadline for being full or paused, and no pause puts a hazard in doubt.
- Setting a limit, or adding or removing a pause, changes no request, dig or wait, and so no deadline or earliest day.
- A day's count is that of the open requests that are booked for it with that surface, firm or not.
- The search for a free weekday finds the first one. That a day with room counts as free, and that the form suggests the day that's found, are only tested.
- A plan never proposes a hazard, or a day that isn't after today and from the earliest day to the deadline. That each request gets the first free weekday, or keeps its day, is only tested.
- A plan has at most 200 proposals. Those, the requests that it sets apart and the ones that it says remain add up to all that it took. Which requests it takes, and in what order, is only tested.
- If a plan is saved, each row that the page sent back is booked for its day, against the digs that came with it, and no other request changes. That a refusal undoes every row is only tested.

About trades:
- A trade moves both repairs or neither. If it's saved, they were open, for one surface and booked for different days, and each now has the other's day, which is today or later. Each keeps its note and gains one "Moved to" line, and is otherwise as it was.
- It changes no other request, and no day's count.
- It's saved only if the bookings and digs that the coordinator's page sent back are the current ones, and only a coordinator can look one up.
- The rules for every mutation, below, hold for each half. That days at their limit can be traded is only tested.

About what a resident is told:
- The date given for an open request with no booking is its earliest day, or "As soon as we can book it" if that's today. If it has to wait, the reason begins with the dig that sets that day, and otherwise no dig is blamed. The rest of that reason, the reasons for other requests, and how a day or a dig is put into words are only tested.
- A booked day is given without a caveat only if the booking is firm, and then it's never before the earliest day.
- A firm booking's reason is that it's after its deadline if, and only if, it is.
- Their list and their request's page are sent the saved booking and the current digs. That the list is complete is only tested.
- A mail words the date and the reason as the page does. That it's written from the request as it stands is only tested.
- The list of people to mail after a change by staff leaves out no reporter whose date has changed, or whose coming booking a new pause has put in doubt. All else about mail is only tested: that the list is made and the mail sent, which request it's about, that it gives a pause's reason, and who hears of a resident's change.

For every mutation:
- No booking is made for a day within a hold. None is made past the deadline without a note, which has to differ from that of an on-time booking that it replaces.
- No hazard is booked, moved or confirmed for over 7 days ahead without a note. That has to differ from the old booking's, unless the old one was made as a hazard for the same day or later. In both rules any difference counts, even a space, so whether the note gives a reason is up to the coordinator.
- No booking is made or confirmed for a paused day, or made or moved so that a day goes over its limit, unless it's a hazard or on its own deadline.
- Those three rules aren't applied again to a booking that's kept through a corrected address or a merge. It's firm only as any booking is.
- If either request in a merge was booked, the one that's kept has one of their bookings, with its day, its note and the digs that it was confirmed against. Which of two is kept, and what the history says, are only tested.
- When a request becomes a hazard, other than by a merge, a record of the mark is saved, and no such record is changed or removed. That it has the right name and day, and is shown after a merge, is only tested.
- The day of a request's first report never moves later, the wait that it was promised never grows, and its history is never erased.
- The request that a merge keeps has a first report no later than its duplicate's, a promised wait no longer, and the duplicate's hazard mark. A request that's closed as merged never changes again. That the duplicate is closed as merged, and that its reporters move over, are only tested.
- Only a coordinator books, cancels the booking of a request that stays open, closes one as restored or declined, corrects an address, takes off a hazard mark, sets the waits or the limits, or adds or removes a pause.
- Only an admin gives or changes a role, apart from that of the admin whom ADMIN_EMAIL adds. Only an admin enables a disabled staff account.
- No resident changes a dig, or a request that they haven't reported. But anyone can join an open request by reporting its patch, and can then read its history and the coordinator's notes.

About privacy:
- Only four functions can open a crew's notes, a resident's report or the record of a hazard mark. Notes go only to staff, a report only to its owner or a coordinator, and a mark only to a coordinator. The fourth adds to a report, and returns it closed, with the same owner.
- A request's page is sent to a resident only if they're on that request, whichever number they asked for. That a duplicate's number leads to the request that it joined is only tested.
- The only query that opens a report is the one for a request's page. What it sends a resident, even as a refusal, doesn't depend on anyone else's report, on who set a hazard mark, on the saved names or on a crew's notes. That no mutation copies those somewhere that others can read, such as the history, is only tested.

The rules for every mutation are also proved of the merges that the server makes as it starts. For those, the rules about who may change a request let off a change with nobody signed in, while some patch has two open requests. That the server merges every such pair before it serves anyone is only tested.

The proofs trust Stet's store, and cover the changes that this build makes, not rows that another saved. They say nothing of a call that panics, as one would for a report made in the year 9999.

## What's checked as it runs
The server refuses any change that breaks one of these, but they aren't proved.
- No surface at one address gets a second open request.
- Only a coordinator sets someone else's name.
- A resident makes at most 200 changes to requests in a day. Counting them is only tested.

## What's only tested
- That no route lets a neighbor, a crew or a visitor tell a resident's name, phone number or description, what they said on reopening or marking a hazard, or a logged caller's details. Likewise that no route lets a resident tell a crew's notes or a member's email address.
- That the mail and the page of a traded request say nothing of the other request.
- That a reporter's details and a crew's notes stay out of a neighbor's mail, and that each query refuses strangers.
- That reports of one patch join one request, and that a withdrawal doesn't close one that someone else has reported.
- Which spellings are one street: each abbreviation and direction, initials, all of Unicode's spacing and punctuation, and what's between a letter and a digit in 111,150 short names. Those are also checked to match wherever the last release's did.
- That a dig, a limit or a pause is saved as it was entered, and that each surface gets its own limit.
- That a booking which is confirmed for its own day keeps its place on a full one.
- That no merge or follow-up loses what a resident wrote, in generated orders.
- That a report goes back to the right closed request, in generated orders of closings, reopenings and merges.
- That mail goes out for digs, bookings, trades, plans, pauses, new waits, corrections, merges, closings, reopenings and a neighbor's hazard mark, and not otherwise. src/generated_scenes.tests also takes those steps in generated orders, and compares each date, each plan and each trade with a plain search.
- That an open Schedule form keeps its day, and books that day or says why not, whenever a limit, a pause or another booking changes. Also which day it says a repair could move up to.
- Races, lost replies, restarts and time zones.
- Everything that the page shows.

## Ready-made parts
The tables are extra/data_table, and the tabs, dialogs, toasts, combobox and icons are Stet's. The plan draws its own tick boxes in a data table, since the table's selection starts empty and the plan's rows start ticked. A pause's three surfaces are plain boxes, and not a MultiSelect, since there's nothing to search. The calendar is a plain list of days and not a data table, since it has no rows to sort or search. There's no part for a chart, so the timeline is drawn by hand. Uploads are left out, since a photo can say where someone was, and this copy of Stet has no package to remove that.

## Putting it online
Stet's pages are experimental, and `stet doc KNOWN.pages` lists their known bugs.

For a hosting service, run `stet release --verify --target x86_64-linux-gnu` and then `stet deploy docker`, which adds a Dockerfile and out/backup. Ship everything in out/, and give it these settings. `stet doc DEPLOY BACKUPS` has the rest.
- HOST=0.0.0.0 serves other machines, and PORT is 8080 by default. HOSTS lists the names that people call it by, separated by commas, such as notes.example.com or a router's nas.lan or nas.fritz.box. The server refuses any other, apart from an address or a local name such as localhost.
- STET_BEHIND_PROXY=https says that a proxy in front of it handles TLS. With no proxy, as on a local network, set it to `none`. Passwords and cookies then travel unencrypted.
- DATA is the folder that it saves in, which has to be on a disk that lasts. After the first start, set DATA_THERE=1, so that it won't start empty if that disk is missing. Back it up with `out/backup --from FOLDER --to NEW_FOLDER`, and never with cp.
- ADMIN_EMAIL and ADMIN_PASSWORD add an admin. Use an address that's yours, since its mail can reset the password. If no admin can sign in, a new address adds another.
- SMTP is the mail relay's HOST:PORT, and SMTP_LOGIN is user:password@HOST if it needs a login. MAIL_FROM is the sender's address, and SITE_URL is where a mail's links lead.

A release that matches more spellings of a street may find two open requests for one patch, as at 14 Route 9A and 14 Route 9-A. It merges them as it starts, and its log gives their numbers. It may also find a dig for a booked repair, which then shows as "To confirm again" with no mail, so look at the desk after such a deploy. Take a backup before each deploy, since a merge can't be undone, and an older release won't start on data that it can't keep.
