.welcome { display: grid; min-height: 100dvh }
@media (min-width: 52rem) { .welcome { grid-template-columns: 1fr 1fr } }

.pitch, .door { display: grid; gap: 1.5rem; align-content: center; padding: clamp(1.5rem, 6vw, 5rem) }
.pitch { background: var(--dusk); color: white }
.pitch p { margin: 0 }
.name { font-weight: 650 }
.headline { font-size: clamp(1.75rem, 4vw, 3.25rem); font-weight: 700; line-height: 1.1 }
ul { display: grid; gap: .75rem; margin: 0; padding: 0 }
li, .name { display: flex; gap: .75rem; align-items: center }
.pitch :global(svg) { flex: none; width: 1.4rem; height: 1.4rem; color: #ffc2b2 }
