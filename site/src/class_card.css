.class-card {
  position: relative;
  display: grid;
  grid-template-columns: 5.5rem minmax(0, 1fr) auto;
  gap: .5rem 1rem;
  align-items: center;
  padding: 1rem 1.25rem;
}

h3, p { margin: 0 }
h3 { font-size: 1.1rem }
.time { display: grid; align-self: start; white-space: nowrap }
.time strong { color: var(--primary-text); font-size: 1.1rem }
.about { display: grid; gap: .2rem; overflow-wrap: anywhere }
