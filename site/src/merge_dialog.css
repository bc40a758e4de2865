.chooser :global([role=listbox]) { max-height: 45dvh; overflow-y: auto }
.choice { display: grid; min-width: 0; padding-block: .375rem; white-space: normal }
.choice small { padding-inline-start: .75rem; color: var(--muted-foreground) }
