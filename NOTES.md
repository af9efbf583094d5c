# Notes

## Open questions about the spec
- **Should a dig that starts after the maximum wait hold a request?** Read literally, a dig three years off would hold it for the whole wait, and the repair would still be dug up. Here it holds nothing, and the coordinator is shown it. A dig that starts in time but settles too late holds the request up to its deadline.
- **May a coordinator book past the maximum wait?** The spec only forbids digs to push it there. Here they may, as for frost or a full week, but only with a reason that the resident sees.
- **Who decides what's hazardous?** Here a resident's word counts at once, until a coordinator takes the mark off.
- **How long are the waits?** The spec gives no figures. They start at 90 days at most, with 21 days of settling for a sidewalk, 30 for a driveway and 14 for a lawn.

## Rules that must always hold
Who may see and do what:
- A **resident** is anyone who joins. They report patches, and see and change only the requests that they've reported.
- A **crew** member lists, changes and cancels any dig, and reads its internal notes. They see where and when repairs are due, but not who asked or what they wrote.
- A **coordinator** does all that a crew does. Only they book repairs, close them as restored or declined, correct an address, take off a hazard mark and set the waits.
- An **admin** is a coordinator who also gives out roles.
- No resident sees a crew's notes, or another resident's name, phone number or words.

Dates:
- A repair is never booked before the last dig at its address has ended and the soil has settled, unless it's hazardous or its deadline comes first.
- Digs never hold a request past the maximum wait, counted from its first report.
- A hazardous request is never held.
- Nothing restarts the clock: not a second report, a corrected address, a reopening or a longer maximum wait.
- Nobody books a repair without having been shown every dig at its address. If one is added meanwhile, they have to confirm again.
- If a dig is added, moved or lengthened after a booking, the booking isn't shown as firm until a coordinator confirms it again.
- A booking past the deadline always has a reason for the resident.

Records:
- One surface at one address has at most one open request.
- A request is never deleted, and its history is never rewritten.
