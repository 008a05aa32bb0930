.help { width: min(38rem, 100vw - 1rem); max-width: none }
h2 { outline: none }
ol { display: grid; gap: 0.4rem; padding-left: 1.3rem }
