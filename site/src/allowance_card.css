.with-allowance { display: grid; grid-template-columns: minmax(0, 1fr); gap: 1.5rem 2.5rem; align-items: start }
.main { --gap: 1.5rem }

@media (min-width: 58rem) {
  .with-allowance { grid-template: auto 1fr / minmax(0, 1fr) 18rem }
  .main { grid-area: 1 / 1 / 3 }
}

.allowance {
  display: grid;
  gap: .75rem;
  padding: 1.25rem;
  border-radius: var(--radius);
  background: var(--dusk);
  color: white;
}

.allowance p { margin: 0 }
.allowance a { color: inherit; text-decoration: underline }
.count { font-size: 1.15rem; font-weight: 650 }
.reason { font-size: .9rem }
.slots { display: flex; gap: .5rem }
.slot { display: grid; flex: 1; height: 2.25rem; place-items: center; border-radius: .5rem }
.held { background: white; color: #3b3396 }
.free { border: 2px dashed #fff8 }
.locked { background: #0004; color: #ffc2b2 }

.house-rules { color: var(--muted-foreground); font-size: .9rem }
.house-rules h2 { margin: 0 0 .5rem; color: var(--foreground); font-size: 1rem }
.house-rules ul { display: grid; gap: .5rem; margin: 0; padding-inline-start: 1.1rem }
