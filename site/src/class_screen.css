.facts {
  display: grid;
  grid-template-columns: repeat(auto-fit, minmax(8.5rem, 1fr));
  gap: 1.25rem;
}

dt { display: flex; gap: .4rem; align-items: center; color: var(--muted-foreground); font-size: .875rem }
dd { margin: .15rem 0 0 }
dd:first-of-type { font-weight: 600 }
dd, h1, .notes { overflow-wrap: anywhere }
.notes { max-width: 65ch; white-space: pre-line }

.own-part { display: flex; flex-wrap: wrap; gap: 1rem 2rem; align-items: center }
.own-part > .stack { flex: 1 1 20rem; --gap: .5rem }
.own-part > .row:empty { display: none }
.own-part :is(h2, p) { margin: 0 }
