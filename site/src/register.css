.columns { align-items: start; --gap: 1rem }
.card { --gap: .5rem }
.list > li { align-items: center }
.list:empty { display: none }

/* The whole row is the target, since ticks are made on a phone at the door. */
.tick { display: flex; flex: 1; gap: .75rem; align-items: center; font: inherit; cursor: pointer }
.tick input { width: 1.5rem; height: 1.5rem; margin: 0 }

.position { width: 2rem; color: var(--muted-foreground); font-weight: 600; text-align: center }

/* On a phone a badge goes under the address, which it would otherwise squeeze. */
.entry { display: flex; flex-wrap: wrap; gap: .25rem .75rem; align-items: center; justify-content: space-between }
.entry > div { flex: auto }
