.help { width: min(38rem, 100vw - 1rem); max-width: none }
h2 { margin-bottom: 0.75rem; outline: none }
h3 { font-size: 1.15rem }
ol { display: grid; gap: 0.4rem; padding-left: 1.3rem }
