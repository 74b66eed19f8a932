.needed { display: flex; gap: .75rem; padding: .875rem 1rem; border-radius: var(--radius); background: var(--destructive-soft); color: var(--destructive) }
.needed :global(svg) { flex: none; width: 1.5rem; height: 1.5rem }
.needed > div { display: grid; gap: .25rem; min-width: 0 }
strong { overflow-wrap: anywhere }
p, ul { margin: 0 }
ul { padding-left: 1.25rem }
a { color: inherit; font-weight: 550 }
