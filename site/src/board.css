.board { display: grid; gap: 2.5rem 1rem; margin-top: 2rem }
section { align-content: start; margin: 0; padding-top: .875rem; border-top: 3px solid var(--input) }
.tone-success { border-color: var(--success-mark) }
.tone-warning { border-color: var(--warning-mark) }
.tone-danger { border-color: var(--destructive) }

@media (min-width: 70rem) {
  .board { grid-template-columns: repeat(3, 1fr) }
  .span-2 { grid-column: span 2 }
  .span-3 { grid-column: span 3 }
}
