.sill {
  display: flex;
  flex-wrap: wrap;
  align-items: center;
  gap: 0.4rem 1rem;
  padding: 0.6rem 0.3rem 0;
}

p {
  display: flex;
  flex: 1 1 13.5rem;
  align-items: center;
  min-height: 2.7em;
  margin: 0;
  font-size: 1rem;
  line-height: 1.3;
}

.notice { color: var(--gold); font-weight: 600 }

.controls { display: flex; flex-wrap: wrap; justify-content: end; gap: 0.25rem; margin-left: auto }

button {
  gap: 0.3rem;
  min-width: 2.375rem;
  height: 2.6rem;
  padding: 0 0.45rem;
  border: none;
  background: #4c2d18;
  color: var(--paper);
}

button:hover:enabled { filter: brightness(1.15) }
button:focus-visible { outline-color: var(--paper) }
.go { min-width: 9rem; background: var(--gold); color: var(--ink); font-weight: 700 }

/* On the narrowest phones, the five buttons only fit on a line without the crank's icon. */
@media (max-width: 22rem) {
  .go { min-width: 7rem }
  .go :global(svg) { display: none }
}
