.row-link, .past-notes { white-space: normal }
.past-notes { display: block; color: var(--muted-foreground); font-weight: normal }
.stats { margin-bottom: 1.5rem }
