.headcount { display: flex; gap: .75rem; align-items: center; padding-block: .6rem }
.headcount p { flex: 1; margin: 0; font-weight: 600 }
.headcount button { flex: none }
.overfull { border-color: var(--destructive); color: var(--destructive) }

.walk-ins { --gap: .5rem }
.walk-ins li { align-items: center }

/* It stays at the top, clear of a phone's keyboard, however many people match. */
.adding { margin-top: 1rem }
.adding h2 { margin: 0 }
