.place { display: grid; flex: none; place-items: center; min-width: 2rem; height: 2rem; border-radius: 1rem; background: var(--muted); font-weight: 700 }
.agenda .place { background: var(--primary); color: var(--primary-foreground) }
.agenda .discussed .place { background: #15803d; color: white }

.tally { margin-top: .25rem }
.total { flex: none; color: var(--muted-foreground); font-size: .75rem; text-align: center }
.total strong { display: block; color: var(--foreground); font-size: 1.5rem; line-height: 1.1 }

.merged { margin-inline-start: 2.875rem }
.share { margin: 0 }

.follow-up { display: flex; flex-wrap: wrap; align-items: center; gap: .5rem; padding-top: .625rem; border-top: 1px solid var(--border) }
.follow-up > .end { margin-inline-start: auto }

.cut { margin-top: .75rem; padding-top: 1.25rem; border-top: 2px dashed var(--carried) }
.left-over .topic { background: none }
