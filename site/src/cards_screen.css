.board { display: grid; gap: 2.5rem 1rem }
.board > section { align-content: start; margin: 0; padding-top: .875rem; border-top: 3px solid var(--input) }
#cards-safe { border-color: var(--success-mark) }
#cards-not_safe { border-color: var(--warning-mark) }
#cards-lost { border-color: var(--destructive) }

/* Small groups share a row. */
@media (min-width: 70rem) {
  .board { grid-template-columns: repeat(3, 1fr) }
  .span-2 { grid-column: span 2 }
  .span-3 { grid-column: span 3 }
}
