main { display: grid; align-content: center; gap: 2rem 5rem; max-width: 62rem; min-height: 100dvh; margin-inline: auto; padding: 2rem 1rem }
h1 { font-size: clamp(2rem, 5vw, 3rem); line-height: 1.05 }
.pitch .muted { font-size: 1.1rem }

figure { --dot: 1rem; display: grid; gap: .75rem; margin: 0 }
figcaption { margin: 0; color: var(--foreground); font-size: 1rem; font-weight: 600 }
.example { display: grid; grid-template-columns: auto 1fr auto; align-items: center; gap: 1rem }

@media (width >= 56rem) {
  main { grid-template-columns: 1fr 24rem }
  .entrance { grid-area: 1 / 2 / span 2; align-self: center }
}
