#wall {
  display: block;
  width: 100%;
  border-radius: 3px;
  cursor: crosshair;
  touch-action: none;
  user-select: none;
}

.faded { opacity: 0.25 }
