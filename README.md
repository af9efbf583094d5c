# When Will My Sidewalk Return

A water utility's desk for restoring dug-up sidewalks, driveways and lawns. Residents report a patch, and crews list their planned digs. Each request gets its earliest sensible day, after the last dig at its address and time for the soil to settle. A coordinator books and closes the work, and the resident sees the date and the reason for any wait, on the page and by mail. NOTES.md has the rules, and the open questions about them.

    ADMIN_EMAIL=you@example.com ADMIN_PASSWORD=… stet run --watch   # http://127.0.0.1:8081
    stet prove && stet test

It needs Node 22.15 or later. Sign in as that admin, set the time zone under Settings, and invite crews and coordinators under People. Admins can demote or disable each other. Residents join by themselves, with a mailed code, which `stet run` prints.

Start reading at share/holds.stet and share/bookings.stet, which work out the dates. src/state.stet has the rules that every change follows, and src/access.stet says who may see what. The screens are in site/src/.

## What's proved
About the dates:
- The earliest day comes after each dig that starts by the deadline, and its settling, unless the deadline comes first. It's never later than those digs need.
- Digs never put it past the maximum wait from the first report, and for a hazard it's always today.
- No dig that covers an address is overlooked, unless it was canceled or had settled before the first report. Whether two spellings are one street is only tested.
- Until the deadline has passed, the check on a booking's day accepts the deadline itself, whatever the digs are.
- A booking is saved only if the digs that the coordinator's page sent back are the current ones. That the page draws them is only tested.
- A booking doesn't count as firm once a dig is added or reaches beyond the days that were confirmed, or the patch becomes a hazard.

For every mutation:
- No booking is made for a day within a hold, or past the deadline without a note.
- A request's first day never moves later, the wait that it was promised never grows, and its history is never erased.
- Only a coordinator books, closes a request as restored or declined, takes off a hazard mark or sets the waits.
- No resident changes a dig, or a request that they haven't reported.

About privacy:
- Only two functions can open a crew's notes or a resident's report. One gives notes only to staff, and the other gives a report only to its owner or a coordinator.

## What's only tested
- That no reply gives those secrets away indirectly, and that each query refuses strangers.
- That reports of one patch join one request, and that a merge keeps the earlier first day.
- That each surface gets its own settling period.
- Races, lost replies, restarts, time zones and mail.
- Everything that the page shows.

## Ready-made parts
The tables are extra/data_table, and the tabs, dialogs, toasts, combobox and icons are Stet's. The calendar is a plain list of days and not a data table, since it has no rows to sort or search. There's no part for a chart, so the timeline is drawn by hand. Uploads are left out, since a photo can say where someone was, and this copy of Stet has no package to remove that.

## Putting it online
Stet's pages are experimental, and `stet doc KNOWN.pages` lists their known bugs.

For a hosting service, run `stet release --verify --target x86_64-linux-gnu` and then `stet deploy docker`, which adds a Dockerfile and out/backup. Ship everything in out/, and give it these settings. `stet doc DEPLOY BACKUPS` has the rest.
- HOST=0.0.0.0 serves other machines, and PORT is 8080 by default. HOSTS lists the names that people call it by, separated by commas, such as notes.example.com or a router's nas.lan or nas.fritz.box. The server refuses any other, apart from an address or a local name such as localhost.
- STET_BEHIND_PROXY=https says that a proxy in front of it handles TLS. With no proxy, as on a local network, set it to `none`. Passwords and cookies then travel unencrypted.
- DATA is the folder that it saves in, which has to be on a disk that lasts. After the first start, set DATA_THERE=1, so that it won't start empty if that disk is missing. Back it up with `out/backup --from FOLDER --to NEW_FOLDER`, and never with cp.
- ADMIN_EMAIL and ADMIN_PASSWORD add an admin. Use an address that's yours, since its mail can reset the password. If no admin can sign in, a new address adds another.
- SMTP is the mail relay's HOST:PORT, and SMTP_LOGIN is user:password@HOST if it needs a login. MAIL_FROM is the sender's address, and SITE_URL is where a mail's links lead.
