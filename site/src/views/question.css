.question { width: min(26rem, 100vw - 1rem); max-width: none }
p { margin-top: 0.5rem; color: inherit; overflow-wrap: anywhere }
