.class-card {
  position: relative;
  display: grid;
  grid-template-columns: 5.5rem minmax(0, 1fr) auto;
  gap: .5rem 1rem;
  align-items: center;
  padding: 1rem 1.25rem;
}

h3, p { margin: 0 }
h3 { font-size: 1.1rem }
.time { display: grid; align-self: start; white-space: nowrap }
.time strong { color: var(--primary-text); font-size: 1.1rem }
.about { display: grid; gap: .2rem; overflow-wrap: anywhere }
.line { display: flex; flex-wrap: wrap; gap: .2rem .75rem; align-items: center }
small { font-size: .875rem }
small:not(.warning) { color: var(--muted-foreground) }
.mine { border-color: color-mix(in srgb, var(--success) 55%, var(--border)) }

/* The title's link covers the whole card, apart from its button. */
h3 a { color: inherit; text-decoration: none }
h3 a::after { content: ""; position: absolute; inset: 0 }
.class-card:hover { border-color: var(--primary) }
.action { position: relative }
.action:empty { display: none }

@media (max-width: 40rem) {
  .class-card { grid-template-columns: minmax(0, 1fr); gap: .25rem }
  .time { display: flex; gap: .5rem; align-items: baseline }
  .action { display: grid; margin-top: .5rem }
}
