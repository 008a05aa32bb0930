.lights {
  position: relative;
  display: flex;
  justify-content: space-around;
  height: 0;
  pointer-events: none;
}

.lights span {
  width: min(9px, 1.5vw);
  height: min(13px, 2.2vw);
  margin-top: -3px;
  border-radius: 40% 40% 50% 50%;
  background: currentColor;
  color: #ffd866;
  opacity: 0.25;
}

.lights span:nth-child(3n) { color: #ff8274 }
.lights span:nth-child(3n + 1) { color: #8fe9c4 }
.lights.on span { opacity: 1; box-shadow: 0 3px 16px 4px currentColor }

/* The crowd stands below everything else, and shrinks to the room that's left there. */
.crowd {
  container-type: size;
  flex: 1 0 0.5rem;
  max-height: 82px;
  margin-top: auto;
  overflow: hidden;
  display: flex;
  justify-content: center;
  align-items: end;
  gap: 1.5vw;
  fill: #070b12;
  stroke-linecap: round;
  pointer-events: none;
}

.crowd:has(svg) {
  flex-basis: 2.75rem;
  background: radial-gradient(50% 100% at 50% 100%, #f0c86977, transparent);
}

@media (prefers-reduced-motion: no-preference) {
  .lights.on span { animation: twinkle 0.7s alternate infinite }
  .lights.on span:nth-child(2n) { animation-delay: -0.7s }
  .crowd svg { animation: arrive 0.6s backwards cubic-bezier(0.2, 0.9, 0.4, 1) }
}

@media (max-width: 52rem) {
  .crowd:has(svg) { flex-basis: 82px }
}

@keyframes twinkle { to { opacity: 0.5 } }
@keyframes arrive { from { translate: 0 100% } }
