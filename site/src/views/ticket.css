.ticket {
  display: grid;
  gap: 0.7rem;
  padding: 1rem 1.1rem;
  border-radius: 6px;
  outline: 1px solid #c9b27f;
  outline-offset: -6px;
  background: var(--paper);
  color: var(--ink);
  box-shadow: 0 12px 30px #0008;
}

.job { display: grid; gap: 0.7rem }
hgroup { display: grid; gap: 0 }
h2, p { margin: 0 }
h2 { font-size: 1.55rem; line-height: 1.15; overflow-wrap: anywhere; white-space: pre-wrap }
.note { line-height: 1.4 }

.eyebrow {
  color: #9a3027;
  font-size: 0.75rem;
  font-weight: 700;
  letter-spacing: 0.12em;
  text-transform: uppercase;
}

.modes { gap: 0; margin: 0; padding: 0; border: 1px solid #a8843a; border-radius: 6px; overflow: hidden }

.modes :global([role=tab]) {
  flex: 1;
  justify-content: center;
  height: 2.25rem;
  margin: 0;
  border: none;
  border-radius: 0;
  color: var(--ink);
  font-weight: 700;
  outline-offset: -4px;
}

.modes :global([aria-selected=true]) { background: var(--paint); color: var(--gold); box-shadow: none }
.bench { margin: 0; padding: 0 }

.gauge {
  display: grid;
  grid-template-columns: 1fr auto;
  gap: 0.25rem;
  font-variant-numeric: tabular-nums;
}

.gauge.over { color: var(--bad) }

.bar {
  grid-column: 1 / -1;
  height: 12px;
  background: #ddd0b0;
  mask: radial-gradient(circle, transparent 1.5px, #000 2px 5.5px, transparent 6px) 0 0 / 11px 12px;
}

.bar div { height: 100%; background: #a4761c; transition: width 0.3s }
.over .bar div { background: var(--bad) }

.toys {
  display: grid;
  grid-template-columns: repeat(auto-fill, minmax(15rem, 1fr));
  gap: 0.35rem;
  margin: 0;
  padding: 0;
  font-size: 0.875rem;
}

li { display: flex; align-items: center; gap: 0.45rem }

li i {
  display: grid;
  flex: none;
  place-items: center;
  width: 1.45rem;
  height: 1.45rem;
  border-radius: 50%;
  color: #fff;
}

i.clockwise { background: var(--clockwise); color: var(--ink) }
i.counterclockwise { background: var(--counterclockwise) }
i.good { background: var(--good) }
i.bad { background: var(--bad) }

.verdict { display: grid; gap: 0.5rem; padding-top: 0.7rem; border-top: 2px dashed #c9b27f }
.verdict h3 { margin: 0; color: var(--good); font-size: 1.4rem }
.verdict button { height: 2.6rem }

.copy { border: 1px solid #a8843a; background: var(--paper); color: var(--ink) }
.copy:hover { background: #fffdf6 }

/* On a phone, the job and the gauge go above the window, and the rest goes below it, with
   the verdict first. */
@media (max-width: 36rem) and (orientation: portrait) {
  .ticket { display: contents }
  .job, .toys, .bench, .verdict { padding: 0.5rem 0.75rem; border: none; border-radius: 6px; background: var(--paper) }
  .modes :global([role=tab]) { height: 2.1rem; min-height: 0 }
  .bench .toys { padding: 0 }
  .job { order: -1; gap: 0.2rem; font-size: 0.8rem }
  .job hgroup { grid-template-columns: 1fr auto; align-items: baseline }
  .job h2 { order: -1; font-size: 1.15rem }
  .verdict { grid-row: 3; grid-template-columns: 1fr auto; gap: 0 0.5rem; scroll-margin: 0.25rem }
  .verdict p { grid-column: 1; font-size: 0.8rem }
  .verdict button { grid-area: 1 / 2 / 3; align-self: center }

  /* In Try, Share comes straight after the verdict, and is scrolled into sight with it. */
  .bench:has(.toys) { display: flex; flex-direction: column-reverse; gap: 0.5rem }
  .bench:has(.toys) :global(.share) { margin: 0; padding: 0; border: none }
  .bench + .verdict { scroll-margin-bottom: 4.25rem }
}
