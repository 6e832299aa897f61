.columns { align-items: start; --gap: 1rem }
.card { --gap: .5rem }
.row h2 { margin: 0 }
.list > li { align-items: center }
.list:empty { display: none }

/* The whole row is the target, since ticks are made on a phone at the door. */
.tick { display: flex; flex: 1; gap: .75rem; align-items: center; font: inherit; cursor: pointer }
.tick input { width: 1.5rem; height: 1.5rem; margin: 0; scroll-margin-top: 8rem }

.position { width: 2rem; color: var(--muted-foreground); font-weight: 600; text-align: center }
