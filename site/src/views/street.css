.street { width: min(52rem, 100vw - 1rem); max-width: none }

.tiles {
  display: grid;
  grid-template-columns: repeat(auto-fill, minmax(min(10.5rem, 45%), 1fr));
  align-items: start;
  gap: 0.9rem;
}

.tile { display: grid; gap: 0.1rem; padding: 0; font-size: 0.85rem; text-align: left }
.plan { width: 100%; height: auto; border: 4px solid #6b4226; border-radius: 6px; background: #3a2d45 }
.tile:hover .plan, .tile[aria-current] .plan { border-color: var(--bad) }
.done { color: var(--good); font-weight: 600 }

.crank { fill: #d63c2f }
.idler { fill: #8e979f }
.clockwise { fill: var(--clockwise) }
.counterclockwise { fill: var(--counterclockwise) }

input { width: 4.5rem }
label { flex: 0 1 auto }
