.interview { --gap: .75rem }
header { flex-wrap: nowrap; align-items: start }
header hgroup { flex: 1 1 0; min-width: 0 }
header .end { flex: none }
h3 { font: 600 1.25rem / 1.3 var(--font-heading) }
.lacking { display: grid; gap: .25rem; padding: .625rem .875rem; border-radius: var(--radius); background: var(--warning-soft) }
.lacking.is-written-off { background: var(--secondary) }
