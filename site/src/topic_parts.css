h3 { font-size: 1rem; line-height: 1.35 }
h4 { font-size: .875rem; line-height: 1.35 }
h4 + .details { font-size: .875rem }
.details { color: var(--muted-foreground); white-space: pre-line }
.facts { display: flex; flex-wrap: wrap; gap: .125rem .875rem; color: var(--muted-foreground); font-size: .8rem }
.wait, .kind { display: inline-flex; align-items: center; gap: .3rem }
.wait :global(svg) { flex: none; width: .85rem; height: .85rem }
.long { color: light-dark(#9a3412, #fdba74); font-weight: 600 }
.edited { color: var(--foreground); font-style: italic }

.kind::before { content: ""; width: .6rem; height: .6rem; border-radius: 2px; background: var(--kind-color) }
.kind-annoyance { --kind-color: #f0707c }
.kind-idea { --kind-color: #eab308 }
.kind-question { --kind-color: #4aa8e8 }
.kind-win { --kind-color: #3fb97d }
