.copy { flex-wrap: wrap }
.copy > div:first-child { flex: 1 1 16rem }
.copy > .actions { flex: 0 1 auto }
.buttons { flex: 0 1 auto; flex-wrap: nowrap }
small { white-space: normal }
.problem { color: var(--destructive) }

/* On the smallest phones, all three only fit without the icon. */
@media (width < 23rem) {
  .buttons { --gap: .25rem }
  .buttons :global(button:not(.icon) svg) { display: none }
}
