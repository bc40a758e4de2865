aside { position: sticky; top: 4.5rem }
.allowance { --dot: 1.5rem; display: flex; flex-wrap: wrap; gap: .75rem; align-items: center; justify-content: space-between }
.allowance h2 { margin: 0 }
.purse { display: flex; flex-wrap: wrap; gap: calc(var(--dot) / 4) }
.turnout { --gap: .75rem }
progress { width: 100% }

/* On a phone, the votes that are left stay in view above the topics. */
@media (width < 56rem) {
  aside { display: contents }
  .allowance { --dot: 1rem; position: sticky; top: 3.5rem; z-index: 1; order: -1; padding: .625rem 1rem }
  .allowance h2 { font-size: .9rem }
}
