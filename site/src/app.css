.shop {
  display: flex;
  flex-direction: column;
  min-height: 100dvh;
  color: var(--paper);
  background: none;
  outline: none;
}

.fascia {
  display: flex;
  align-items: center;
  gap: 0.25rem;
  height: 3.5rem;
  padding: 0 1.25rem;
  background: #0b231f;
  border-bottom: 2px solid #a8843a;
}

.fascia button { color: var(--gold) }
.fascia button:hover { background: #fff2 }

h1 {
  margin: 0 auto 0 0;
  color: var(--gold);
  font-size: clamp(1.05rem, 4.4vw, 1.9rem);
  font-style: italic;
  letter-spacing: 0.02em;
  white-space: nowrap;
}

.awning {
  height: 30px;
  background: linear-gradient(#0006, transparent 60%),
    repeating-linear-gradient(90deg, #b3362c 0 44px, #f4e7c8 44px 88px);
  mask: radial-gradient(22px 18px at 22px 12px, #000 96%, transparent) 0 0 / 44px 30px,
    linear-gradient(#000 12px, transparent 0);
}

/* The window is as large as it can be without making the page scroll. */
main {
  display: grid;
  grid-template-columns: minmax(0, max(30rem, (100dvh - 13rem) * 1.6)) 18.5rem;
  justify-content: center;
  align-items: start;
  gap: 1.25rem;
  padding: 0.9rem 1.25rem 0;
}

.frame {
  border: 10px solid #6b4226;
  border-radius: 10px;
  background: #6b4226;
  box-shadow: 0 0 0 2px #a8843a, 0 12px 30px #0008;
}

@media (max-width: 52rem), (orientation: portrait) {
  main {
    grid-template-columns: minmax(0, 1fr);
    gap: 0.75rem;
    padding: 0.5rem 0.5rem 0;
  }
}

@media (max-width: 52rem) and (orientation: landscape) {
  main { grid-template-columns: minmax(0, 135dvh) }
}

@media (max-width: 36rem) and (orientation: portrait) {
  .fascia { gap: 0; height: 2.75rem; padding: 0 0.25rem 0 0.75rem }
  .fascia button { padding: 0 0.7rem }
  .frame { border-width: 6px }
  .awning { zoom: 0.5 }
  main { gap: 0.4rem; padding-top: 0.25rem }
}
