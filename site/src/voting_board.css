aside { position: sticky; top: 4.5rem }
.allowance { --dot: 1.5rem; display: flex; flex-wrap: wrap; gap: .75rem; align-items: center; justify-content: space-between }
.allowance h2 { margin: 0 }
.purse { display: flex; flex-wrap: wrap; gap: calc(var(--dot) / 4) }
.turnout { --gap: .75rem }
progress { width: 100% }

.filters { display: flex; flex-wrap: wrap; gap: .5rem }
.filters input { flex: 1 1 18rem; width: auto }

.vote-bar { display: flex; align-items: center; justify-content: space-between; gap: 1rem }
.stepper { display: flex; flex: none; align-items: center; border: 1px solid var(--border); border-radius: 2rem }
.stepper button { border-radius: 2rem }
.stepper output { min-width: 1.5rem; font-weight: 600; text-align: center }
.stepper.used { border-color: var(--primary-text); color: var(--primary-text) }

/* On a phone, the votes that are left stay in view above the topics. */
@media (width < 56rem) {
  .with-aside { display: flex; flex-direction: column; align-items: stretch }
  aside { display: contents }
  .allowance { --dot: 1rem; position: sticky; top: 3.5rem; z-index: 1; order: -1; padding: .625rem 1rem }
  .allowance h2 { font-size: .9rem }
}
