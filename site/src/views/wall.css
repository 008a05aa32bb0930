#wall {
  display: block;
  width: 100%;
  border-radius: 3px;
  fill: #fff;
  font-size: 16px;
  font-weight: 700;
  text-anchor: middle;
  cursor: crosshair;
  touch-action: none;
  user-select: none;
}

#wall.building { cursor: default }
#wall.building :global(.mount), #wall.building :global(.chain) { pointer-events: none }

#wall :global(text) { dominant-baseline: central }
stop { transition: stop-color 1s }
.faded { opacity: 0.25 }

.cursor { display: none; fill: #fff3; stroke: #fff; stroke-width: 3 }
#wall:focus { outline: none }
#wall:focus-visible { outline: 2px solid var(--gold) }
#wall:focus-visible .cursor { display: inline }

/* Toys and labels stay the right way up when the wall stands on end. */
.on-end :global(.upright) { rotate: -90deg }
.on-end :global(.tooth-count .upright) { scale: 1.4 }
#wall.on-end :global(.fault text) { font-size: 18px }

/* A finger on the wall can't scroll, so leave room on the screen for the controls. */
#wall.on-end { width: min(100%, max(16rem, (100dvh - 19.25rem) * 0.625)); margin: auto }
