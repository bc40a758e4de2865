.dots { display: inline-flex; flex-wrap: wrap; align-items: center; gap: calc(var(--dot, .75rem) / 4); font-size: .75rem }
.dots:empty { display: none }
i { width: var(--dot, .75rem); height: var(--dot, .75rem); border-radius: 50% }
.dots-carried i { background: var(--carried) }
.dots-fresh i, .dots-mine i { background: var(--primary-text) }
.dots-spent i { box-shadow: inset 0 0 0 2px var(--border) }

@media (prefers-reduced-motion: no-preference) {
  .dots-mine i { transition: scale .2s; @starting-style { scale: 0 } }
}
