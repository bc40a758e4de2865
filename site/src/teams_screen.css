.tiles { display: grid; grid-template-columns: repeat(auto-fill, minmax(min(18rem, 100%), 1fr)); gap: 1rem }
.team-card { display: grid; gap: .75rem; justify-items: start; color: inherit; text-decoration: none; overflow-wrap: anywhere }
.team-card h2 { margin: 0 }
.team-card:hover { border-color: var(--primary-text) }
