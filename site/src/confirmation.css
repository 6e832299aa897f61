.bar { display: flex; flex-wrap: wrap; gap: .75rem; align-items: center; border-color: var(--primary) }
.bar p { flex: 1 1 18rem; max-width: none; margin: 0; overflow-wrap: anywhere }
