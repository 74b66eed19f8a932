.copy { flex-wrap: wrap }
.copy > div:first-child { flex: 1 1 16rem }
.copy > .actions { flex: 0 1 auto }
.verdicts { flex: 0 1 auto }
small { white-space: normal }
.problem { color: var(--destructive) }
