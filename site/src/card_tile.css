.tile { --tone: var(--muted-foreground); --gap: .75rem }
.is-safe { --tone: var(--success-mark); border-color: var(--success-mark) }
.is-not_safe { --tone: var(--warning-mark) }
.is-needed { --tone: var(--destructive); border-color: var(--destructive) }
.is-lost { --tone: var(--destructive); border-style: dashed; background: none; box-shadow: none }

header { display: flex; gap: .875rem; align-items: center }
h3 { font-size: 1.25rem }
.picture { flex: none; width: 2.25rem; height: 2.875rem; color: var(--tone) }

.recording { display: grid; gap: .25rem; padding-top: .75rem; border-top: 1px solid var(--border) }
.title { display: flex; gap: 1rem; align-items: center; justify-content: space-between; font-weight: 550 }
.title a { color: inherit; text-decoration: none }
.title a:hover { text-decoration: underline }
