.vote-bar { display: flex; align-items: center; justify-content: space-between; gap: 1rem }
.stepper { display: flex; flex: none; align-items: center; border: 1px solid var(--border); border-radius: 2rem }
.stepper button { border-radius: 2rem }
.stepper output { min-width: 1.5rem; font-weight: 600; text-align: center }
.stepper.used { border-color: var(--primary-text); color: var(--primary-text) }
