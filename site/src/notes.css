.notes, form { flex-basis: 100%; max-width: none }
form { order: -2 }
.notes { padding: .5rem .75rem; border-radius: var(--radius); background: var(--muted); white-space: pre-line }
