.street { width: min(52rem, 100vw - 1rem); max-width: none }

.tiles, .back-streets, .shared {
  display: grid;
  grid-template-columns: repeat(auto-fill, minmax(min(10.5rem, 45%), 1fr));
  align-items: start;
  gap: 0.9rem;
}

.tile { display: grid; gap: 0.1rem; padding: 0; font-size: 0.85rem; text-align: left }
.plan { width: 100%; height: auto; border: 4px solid #6b4226; border-radius: 6px; background: #3a2d45 }
.tile:hover .plan, .tile[aria-current] .plan { border-color: var(--bad) }

.workshop {
  display: grid;
  grid-template-columns: 6rem minmax(0, 1fr);
  align-items: center;
  gap: 0.9rem;
  width: 100%;
  margin: 0 0 0.9rem;
  padding: 0 0 0.9rem;
  border-bottom: 2px dashed #c9b27f;
  text-align: left;
}

.workshop b { display: block; font: 700 1.15rem var(--font-heading) }
.workshop:hover .plan, .workshop[aria-current] .plan { border-color: var(--bad) }

.done { color: var(--good); font-weight: 600 }

h3 { margin: 0 0 0.4rem; font-size: 1.15rem }
.back-streets, .shared { margin: 0; padding: 0 0 1.5rem; list-style: none }
.shared { padding-bottom: 0.5rem }
.shared li { display: grid; margin: 0 }
.shared b { overflow-wrap: anywhere; white-space: pre-wrap }
.back-streets { row-gap: 0 }
.back-streets li { margin: 0; border-top: 1px solid #c9b27f }

/* These are blocks, since a thousand small grids are slow to lay out. */
.back-streets b { display: block }

.back-streets button {
  display: block;
  width: 100%;
  padding: 0.4rem 0;
  font-size: 0.85rem;
  text-align: left;
}

.back-streets :is(button:hover, [aria-current]) { color: var(--bad) }

/* However long the list is, Close and Go stay in sight, and don't hide what has the focus. */
.street:has(.back-streets) {
  padding-block: 0;

  header, form { position: sticky; margin-block: 0; background: var(--paper) }
  header { top: 0; height: 4rem }
  form { top: 4rem; bottom: 0; padding-block: 0.6rem }
  form, label { flex-wrap: nowrap; align-items: center }
  .plain { scroll-margin-block: 9rem 5rem }
}

.crank { fill: #d63c2f }
.idler { fill: #8e979f }
.clockwise { fill: var(--clockwise) }
.counterclockwise { fill: var(--counterclockwise) }

input { flex: none; width: 4.5rem }
label { flex: 0 1 auto }
