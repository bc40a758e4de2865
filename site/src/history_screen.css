.row-link, .other-title, .past-notes { white-space: normal }
.past-notes { display: block; color: var(--muted-foreground); font-weight: normal }
.other-title { display: block; margin-block: .125rem; padding-inline-start: .5rem; border-inline-start: 2px solid var(--border); font-weight: normal }
.stats { margin-bottom: 1.5rem }
