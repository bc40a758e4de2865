/* Your votes have a column of their own, so that placing one doesn't move the buttons below. */
.group-votes { display: grid; grid-template-columns: minmax(0, 1fr) 4.75rem; align-items: center; padding: .375rem .625rem; border-radius: var(--radius); background: var(--muted); font-size: .8rem }
.group-votes .tally { color: var(--foreground) }
.group-votes strong { --gap: .375rem }
.yours { color: var(--primary-text); font-weight: 600; text-align: end; white-space: nowrap }
