/* It stays on the screen, under the page's top bar, however far down the names go. */
.headcount {
  position: sticky;
  top: 3.25rem;
  z-index: 1;
  display: flex;
  gap: .75rem;
  align-items: center;
  padding-block: .6rem;
}

/* It always has two lines, so a tick never moves the names under a finger. */
.headcount p { display: grid; flex: 1; max-width: none; margin: 0 }
.headcount button, .walk-ins button { flex: none }
.overfull { border-color: var(--destructive); color: var(--destructive) }

.walk-ins { --gap: .5rem }
.walk-ins li { align-items: center }

/* It stays at the top, clear of a phone's keyboard, however many people match. */
.adding { margin-top: 1rem }
.adding h2 { margin: 0 }
.adding :global([role=option]) { padding-block: .5rem }
