.lamps { display: inline-flex; flex: none; gap: 3px; color: var(--warning-mark) }
.lamps.both { color: var(--success-mark) }
.lamp { width: .7rem; height: .7rem; border: 1.5px solid var(--muted-foreground); border-radius: 50%; opacity: .55 }
.lamp.lit { border-color: currentColor; background: currentColor; opacity: 1; print-color-adjust: exact }

.need, .carry-hint { display: flex; gap: .5rem; font-size: .875rem }
.carry-hint { margin-block: 0 }
:is(.need, .carry-hint) :global(svg) { flex: none; margin-top: .15em; color: var(--warning-mark) }
.need.written-off :global(svg) { color: var(--muted-foreground) }
