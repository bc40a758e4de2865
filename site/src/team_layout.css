.badge { padding-inline: .4rem; border-radius: 1rem; background: var(--primary); color: var(--primary-foreground) }
