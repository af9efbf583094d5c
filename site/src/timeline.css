.timeline {
  --labels: 11.5rem;
  position: relative;
  display: grid;
  gap: .7rem;
  padding-block: 1.5rem;
}
.lane { display: grid; grid-template-columns: var(--labels) minmax(0, 1fr); align-items: center }
.lane-label { display: grid; padding-right: .75rem }
.track {
  position: relative;
  height: 1.25rem;
  background: linear-gradient(var(--border) 0 0) center / 100% 1px no-repeat;
}
.aside {
  position: relative;
  z-index: 1;
  margin-left: 1rem;
  padding-inline: .4rem;
  background: var(--card);
}

.bar { position: absolute; inset-block: 0; min-width: 3px; border-radius: 3px }
.allowed { background: color-mix(in srgb, var(--primary) 16%, var(--card)) }
.waited { background: var(--primary) }
.digging { background: var(--dig) }
.settling {
  background: repeating-linear-gradient(135deg, var(--soil) 0 2px, color-mix(in srgb, var(--soil) 25%, var(--card)) 2px 6px);
}

.pin {
  position: absolute;
  z-index: 1;
  width: 1.25rem;
  height: 1.25rem;
  translate: -50%;
  border: 3px solid var(--repair);
  border-radius: 50%;
  background: var(--card);
}
.pin.firm { background: var(--repair) }

.guides { position: absolute; inset: 1.2rem 0 1.2rem var(--labels); pointer-events: none }
.guides > span { position: absolute; inset-block: 0; border-left: 1.5px solid }
.guides small { position: absolute; translate: -50%; color: inherit; font-weight: 600 }
.today small { bottom: 100% }
.guides > .deadline { color: var(--limit); border-left-style: dashed }
.deadline small { top: 100% }

.legend { --gap: .25rem 1.25rem }
.legend i {
  display: inline-block;
  width: 1.1rem;
  height: .7rem;
  margin-right: .4rem;
  border-radius: 2px;
}

@media (max-width: 40rem) { .timeline { --labels: 7.5rem } }
