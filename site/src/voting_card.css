.group-votes { padding: .375rem .625rem; border-radius: var(--radius); background: var(--muted); color: var(--foreground) }
.group-votes strong { --gap: .375rem }
