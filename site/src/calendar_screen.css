.calendar {
  display: grid;
  grid-template-columns: repeat(5, minmax(0, 1.5fr)) repeat(2, minmax(0, 1fr));
  gap: 1px;
  padding: 0;
  list-style: none;
  overflow: hidden;
  border: 1px solid var(--border);
  border-radius: var(--radius);
  background: var(--border);
}
li {
  display: grid;
  align-content: start;
  gap: .25rem;
  min-height: 7.5rem;
  margin: 0;
  padding: .45rem;
  background: var(--card);
}
li.weekend { background: var(--background) }
li[aria-current] { box-shadow: inset 0 3px var(--primary) }
li[aria-current] > small { color: var(--primary-text); font-weight: 700 }

.job {
  --tone: var(--repair);
  display: flex;
  gap: .35rem;
  align-items: center;
  padding: .15rem .4rem;
  font-size: .8rem;
  line-height: 1.3;
  border: 1px solid transparent;
  border-left: 3px solid var(--tone);
  border-radius: 3px;
  color: inherit;
  text-decoration: none;
  overflow-wrap: anywhere;
  background: color-mix(in srgb, var(--tone) 14%, var(--card));
}
.job[href]:hover { border-color: var(--tone) }
.dig { --tone: var(--dig) }
.pause { --tone: var(--primary) }
.pause .excerpt { -webkit-line-clamp: 4; color: inherit }
.in-doubt { border: 1px dashed var(--tone); background: none }

.load { font-size: .75rem; line-height: 1.2; color: var(--muted-foreground) }
.load.over { color: var(--limit); font-weight: 700 }

/* On a phone it's a list of the days that have work or a pause. */
@media (max-width: 48rem) {
  .calendar { grid-template-columns: minmax(0, 1fr) }
  li { min-height: 0; padding: .7rem }
  li:not([aria-current], :has(.job)) { display: none }
  .job { padding: .45rem; font-size: .9rem }
}
