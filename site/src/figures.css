.figures { display: grid; grid-template-columns: auto auto; align-items: baseline; justify-content: space-between; gap: .625rem .5rem; margin: 0 }
dt { color: var(--muted-foreground) }
dd { margin: 0; font-weight: 600; text-align: end }
