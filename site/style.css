@import "stet/look";

@palette { color: #155e9c; gray: warm }

/* Each color means the same on every screen. */
:root {
  --dig: light-dark(#e2680f, #f08a3c);
  --soil: light-dark(#b98a55, #a67c4e);
  --repair: light-dark(#1d7f4e, #4cbf87);
  --limit: light-dark(#b3261e, #ff8a80);
}

.account-link { color: inherit; text-decoration: none; --gap: .5rem }
h1, h2 { overflow-wrap: anywhere }
.card h2 { font-size: 1rem }
.entry p, .history p, .advice { margin: 0 }
.written { white-space: pre-wrap; overflow-wrap: anywhere }

.with-aside { display: grid; gap: 1rem; grid-template-columns: minmax(0, 1fr); align-items: start }
@media (min-width: 58rem) { .with-aside { grid-template-columns: minmax(0, 1fr) 22rem } }

.badges { display: inline-flex; flex-wrap: wrap; gap: .35rem }
.badge.held {
  background: color-mix(in srgb, var(--soil) 22%, transparent);
  color: light-dark(#6b4514, #e6c49b);
}

.entry { display: grid; gap: .3rem; overflow-wrap: anywhere }
.entry + .entry { padding-top: 1rem; border-top: 1px solid var(--border) }

/* Tables */
.table-bar {
  display: flex;
  flex-wrap: wrap;
  gap: .75rem;
  align-items: center;
  justify-content: space-between;
}
.row-link { font-weight: 600 }
.two-lines { display: grid }
.excerpt {
  display: -webkit-box;
  -webkit-box-orient: vertical;
  -webkit-line-clamp: 2;
  overflow: hidden;
  color: var(--muted-foreground);
}

/* Forms */
.unframed { display: contents }
.field-row {
  display: grid;
  grid-template-columns: repeat(auto-fit, minmax(8.5rem, 1fr));
  gap: 1rem;
  align-items: start;
}
.form-card { max-width: 42rem }
.address-fields { display: grid; grid-template-columns: 7.5rem minmax(0, 1fr); gap: 1rem }
.choices { display: flex; flex-flow: row wrap; gap: .6rem; border: 0; padding: 0 }
.choices label {
  display: flex;
  gap: .5rem;
  flex: 1 0 10rem;
  padding: .8rem;
  border: 1px solid var(--input);
  border-radius: var(--radius);
  cursor: pointer;
  align-items: center;
}
.choices label:has(:checked) {
  border-color: var(--primary);
  background: color-mix(in srgb, var(--primary) 8%, transparent);
}
.hazard-choice {
  padding: .8rem;
  border-radius: var(--radius);
  background: color-mix(in srgb, var(--dig) 10%, transparent);
}

/* A request */
.headline { font-size: 1.35rem; font-weight: 650; letter-spacing: -.02em; line-height: 1.15 }
.reason { color: var(--muted-foreground); max-width: 42rem; overflow-wrap: anywhere }
.repair-card {
  display: flex;
  gap: 1rem;
  align-items: center;
  color: inherit;
  text-decoration: none;
}
.repair-card:hover { border-color: var(--primary) }
.repair-card > .stack { flex: 1; min-width: 0; --gap: .5rem }
.surface-mark {
  display: grid;
  place-items: center;
  flex: none;
  align-self: start;
  width: 2.75rem;
  height: 2.75rem;
  border-radius: 50%;
  font-size: 1.25rem;
  color: var(--primary-text);
  background: color-mix(in srgb, var(--primary) 12%, transparent);
}
.answer { --tone: var(--primary); --gap: .75rem; border-top: 4px solid var(--tone) }
.answer-held, .answer-settling { --tone: var(--soil) }
.answer-booked, .answer-restored { --tone: var(--repair) }
.answer-to_confirm, .answer-date_passed { --tone: var(--dig) }
.answer-declined, .answer-withdrawn { --tone: var(--input) }
.answer .headline { font-size: clamp(1.5rem, 3.2vw, 2.1rem) }
.answer .reason { font-size: 1.05rem }
.history { display: grid; gap: .7rem; margin: 0; padding: 0; list-style: none }
.history li { display: grid; grid-template-columns: 7rem minmax(0, 1fr); margin: 0 }

/* The plan */
.street-choice { display: grid; grid-template-columns: minmax(0, 20rem) max-content; gap: .5rem }
.plan { max-width: none }
.ticked-place { display: flex; gap: .75rem; align-items: center }
.place { font-weight: 600 }

/* Signing in */
.sign-in { width: 100%; max-width: 24rem; margin-inline: auto }
.sign-in h2 { font-size: 1.3rem }
.sign-in button { width: 100% }
.signed-out { visibility: hidden }
.sign-in-again { width: 26rem; border: 0; background: none; box-shadow: none }
.sign-in-again[open] { display: grid; gap: 1rem }
.sign-in-again > .row { order: -1 }
.sign-in-again::backdrop { background: var(--background) }
fieldset[name=code] { display: contents }
