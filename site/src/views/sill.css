.sill {
  display: flex;
  flex-wrap: wrap;
  align-items: center;
  gap: 0.4rem 1rem;
  padding: 0.6rem 0.3rem 0;
}

p {
  display: flex;
  flex: 1 1 15rem;
  align-items: center;
  min-height: 2.7em;
  margin: 0;
  font-size: 1rem;
  line-height: 1.3;
}

.controls { display: flex; gap: 0.35rem; margin-left: auto }

button {
  height: 2.6rem;
  border: none;
  background: #4c2d18;
  color: var(--paper);
}

button:hover:enabled { filter: brightness(1.15) }
button:focus-visible { outline-color: var(--paper) }
.go { min-width: 10rem; background: var(--gold); color: var(--ink); font-weight: 700 }
