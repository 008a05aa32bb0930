.share {
  display: grid;
  grid-template-columns: minmax(0, 1fr) 7.2em;
  align-items: center;
  gap: 0.4rem;
  margin-top: 0.6rem;
  padding-top: 0.6rem;
  border-top: 2px dashed #c9b27f;
}

.share p { min-height: 2.6em; margin: 0; align-content: center; font-size: 0.8rem; line-height: 1.3 }
.share button { height: 2.6rem }

.address { width: min(32rem, 100vw - 1rem); max-width: none }
.address > p { margin-top: 0.5rem; color: inherit }

textarea {
  width: 100%;
  border: 1px solid #a8843a;
  background: #fffdf6;
  color: var(--ink);
  font-family: ui-monospace, monospace;
  word-break: break-all;
  resize: none;
}

footer { align-items: center; margin-top: 0 }
footer p { flex: 1 1 4rem; margin: 0; font-weight: 600 }
