path { fill: none; stroke: #8fe9c4; stroke-width: 4; stroke-linecap: round; stroke-linejoin: round }

/* The chalk shows against the wall, and its dark backing shows against the chain. Any chain
   that's underneath shows in the gaps. */
.backing, .hint { stroke-dasharray: 16 28 }
.backing { stroke: #06201a; stroke-width: 13 }
.hint { stroke: #5cffc0; stroke-width: 7 }
.arrow { fill: #5cffc0; stroke: #06201a; stroke-width: 3 }

.demonstration { stroke: #fff8e866; stroke-width: 5; stroke-dasharray: 1 }
text.invitation { fill: #fff8e8b0; font: italic 34px var(--font-heading) }

@media (prefers-reduced-motion: no-preference) {
  .demonstration { animation: chalk 4.5s ease-in-out infinite }
}

@keyframes chalk {
  0% { stroke-dashoffset: 1 }
  65%, 85% { stroke-dashoffset: 0; opacity: 1 }
  100% { opacity: 0 }
}
